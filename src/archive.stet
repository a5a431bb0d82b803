// The captures that the library has made. Nothing changes them once they're loaded.
import ./addresses
import ./stamps { Stamp }

pub type Kind = page | image | style | other

pub data Details {
  address: Text,
  date: Stamp,
  kind: Kind,
  // Two captures of an address are identical if they have the same label.
  label: Text,
  visit: Text? = none,
  embeds: List<Text> = [],
  links: List<Text> = [],
}

pub type Capture = Frozen<Details>

// What tells a capture from every other. It doesn't depend on the capture's place in the list.
pub data Identity { address: Text, date: Text, label: Text, visit: Text? = none }

pub fn Details.identity(self) -> Identity {
  Identity { address: @address, date: @date.written, label: @label, visit: @visit }
}

pub type Archive {
  // By date, and then by address.
  pub readonly pages: List<Capture>,
  // How many captures each origin has, such as http://example.org.
  pub readonly origins: Map<Text, Int>,
  histories: Map<Text, List<Capture>>,
}
  claim every address, history in @histories {
    every capture in history { capture.address == address }
  }

pub fn Archive.new(take captures: List<Capture>) -> Archive {
  captures.sort_by(capture => (capture.date.earliest, capture.address[..]))
  var histories = Map<Text, List<Capture>>(), origins = Map<Text, Int>()
  for capture in captures {
    histories.get_or_insert(capture.address, []).push(capture)
    origins.increment(addresses.origin(capture.address))
  }

  Archive { pages: captures.filter(capture => capture.kind is :page), origins, histories }
}

// Returns every capture of this address, the oldest first.
pub fn Archive.history(self, address: Str) -> [Capture] {
  claim every capture in result { capture.address == address }

  @histories.get(address) else return []
}
