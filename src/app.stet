// The state of the interface, and what the curator can do to it.
import ./archive { Archive }

pub data App { archive: Frozen<Archive>, selected: Size = 0 }

pub fn App.new(take archive: Archive) -> App { App { archive: Frozen.of(archive) } }
