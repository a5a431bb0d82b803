// The captures that the library has made. Nothing changes them once they're loaded.
import ./stamps { Stamp }

pub type Kind = page | image | style | other

pub data Details {
  address: Text,
  date: Stamp,
  kind: Kind,
  // Two captures of an address are identical if they have the same label.
  label: Text,
  visit: Text? = none,
}

pub type Capture = Frozen<Details>

pub type Archive {
  // By date, and then by address.
  pub readonly pages: List<Capture>,
}

pub fn Archive.new(take captures: List<Capture>) -> Archive {
  captures.sort_by(capture => (capture.date.earliest, capture.address[..]))
  Archive { pages: captures.filter(capture => capture.kind is :page) }
}
