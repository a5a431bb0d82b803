// The state of the interface, and what the curator can do to it.
import ./archive { Archive }

pub data App {
  archive: Frozen<Archive>,
  // The origin that has the most captures, which the lanes leave off their addresses.
  site: Text,
  selected: Size = 0,
  is_folded: Bool = false,
}

pub fn App.new(take archive: Archive) -> App {
  site = archive.origins.entry_list().max_by(entry => entry.value)?.key else ""
  App { archive: Frozen.of(archive), site }
}
