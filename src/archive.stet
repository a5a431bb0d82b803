// The captures that the library has made. Nothing changes them once they're loaded.
import ./addresses
import ./stamps { Stamp }
import ./timelines { Timeline }

pub type Kind = page | image | style | other

pub data Details {
  address: Text,
  date: Stamp,
  kind: Kind,
  // Two captures of an address are identical if they have the same label.
  label: Text,
  visit: Text? = none,
  embeds: List<Text> = [],
  links: List<Text> = [],
}

pub type Capture = Frozen<Details>

// What tells a capture from every other. It doesn't depend on the capture's place in the list.
pub data Identity { address: Text, date: Text, label: Text, visit: Text? = none }

pub fn Details.identity(self) -> Identity {
  Identity { address: @address, date: @date.written, label: @label, visit: @visit }
}

pub type Archive {
  // By date, and then by address.
  pub readonly pages: List<Capture>,
  // How many captures each origin has, such as http://example.org.
  pub readonly origins: Map<Text, Int>,
  // The site's hosts, which are those that have a capture, as `addresses.site_host` gives them.
  pub readonly hosts: Set<Text>,
  // Whether the list has a links column. Without one, nothing is known of any capture's links.
  pub readonly knows_links: Bool,
  // The addresses that the list wrote with a space, as it wrote them but in lowercase. A search
  // needs them to tell such an address from several words. They aren't kept in the captures, since
  // rows that differ only in spelling are one capture.
  pub readonly spaced_spellings: Set<Text>,
  timelines: Map<Text, Timeline>,
}
  claim every address, timeline in @timelines {
    every capture in timeline.captures { capture.address == address }
  }

pub spec fn is_oldest_first(captures: [Capture]) -> Bool {
  every later in 0..captures.size {
    every earlier in 0..later {
      captures[earlier].date.earliest <= captures[later].date.earliest
    }
  }
}

pub fn Archive.new(
  take captures: List<Capture>,
  knows_links: Bool = true,
  take spaced_spellings: Set<Text> = Set(),
) -> Archive {
  // **Nothing goes missing.** A history has each capture of its address, and no other.
  claim every capture in old captures { result.history(capture.address).has(capture) }
  claim every address: Text {
    every capture in result.history(address) { (old captures).has(capture) }
  }

  claim every capture: Capture {
    result.pages.has(capture) == ((old captures).has(capture) and capture.kind is :page)
  }

  claim result.knows_links == knows_links

  captures.sort_by(capture => (capture.date.earliest, capture.address[..]))
  var histories = Map<Text, List<Capture>>(), origins = Map<Text, Int>()
  for at, capture in captures {
    invariant every done in captures[..at] {
      histories.get(done.address) is some(history) and history.has(done)
    }

    invariant every address, history in histories {
      every done in history { done.address == address and captures[..at].has(done) }
    }

    invariant every _, history in histories { is_oldest_first(history) }

    histories.get_or_insert(capture.address, []).push(capture)
    origins.increment(addresses.origin(capture.address))
  }

  pages = captures.filter(capture => capture.kind is :page)
  hosts = Set.of(origins.filter_map((origin, _) => addresses.site_host(origin)))
  var timelines = Map<Text, Timeline>()
  for address, history in histories {
    invariant every other: Text {
      timelines.get(other)?.captures == if _rest.has(other) { none } else { histories.get(other) }
    }

    timelines[address] = Timeline.of(copy history)
  }

  Archive { pages, origins, hosts, knows_links, spaced_spellings, timelines }
}

// Returns every capture of this address, the oldest first.
pub fn Archive.history(self, address: Str) -> [Capture] {
  claim every capture in result { capture.address == address }
  claim is_oldest_first(result)

  @timeline(address).captures
}

pub fn Archive.find(self, identity: Identity) -> Capture? {
  // The date is tested first only for speed, since making an identity copies its texts.
  @history(identity.address).first_where(capture => {
    capture.date.written == identity.date and capture.identity() == identity
  })
}

const never_captured = Timeline.of([])

pub fn Archive.timeline(self, address: Str) -> read Timeline {
  @timelines.get(address) else never_captured
}
