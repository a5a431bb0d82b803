// What an edition's readers would find, and what they'd miss.
import ./addresses
import ./archive { Archive, Capture }
import ./board { Edition }
import ./holdings { Holdings, Nest, Spread }

// An address that the edition doesn't hold, and the pages that refer to it.
pub data Missing { address: Text, pages: List<Capture> }

pub data Survey {
  holdings: Holdings,
  // These lists are in order of address.
  pages: List<Capture>,
  gaps: List<Missing>,
  dead_links: List<Missing>,
  // The pages that have a substitute, whose parts may never have existed together.
  doubtful: List<Capture>,
  // It covers the pages and their files, and is none if there are no pages.
  spread: Spread?,
}

pub fn Survey.of(archive: Archive, edition: Edition) -> Survey {
  holdings = Holdings.of(archive, edition.pages)
  pages = edition.pages.values().sorted_by(page => page.address[..])
  var gaps = Map<Text, List<Capture>>(), dead_links = Map<Text, List<Capture>>()
  var doubtful = List<Capture>()
  for page in pages {
    nest = holdings.nest(archive, page)
    if nest.standing() is :substitute { doubtful.push(page) }
    for part in nest.parts {
      if part.found is none { gaps.get_or_insert(part.address, []).push(page) }
    }

    for address in dead_links_of(nest, holdings) {
      dead_links.get_or_insert(address, []).push(page)
    }
  }

  Survey {
    spread: Spread.of(holdings.by_address.values()),
    holdings,
    pages,
    gaps: by_address(gaps),
    dead_links: by_address(dead_links),
    doubtful,
  }
}

fn by_address(missing: Map<Text, List<Capture>>) -> List<Missing> {
  missing.map((address, pages) => Missing { address, pages }).sorted_by(one => one.address[..])
}

// The links on a page, or in its frames, that lead to nothing in its edition.
pub fn dead_links_of(nest: Nest, holdings: Holdings) -> List<Text> {
  var dead = Set<Text>()
  for capture in nest.captures() {
    for link in capture.links {
      if not holdings.by_address.has(link) { dead.add(link) }
    }
  }

  dead.keys()
}

// Why a link is dead. The curator can mend only the first kind.
pub table Cause  | text: Str {
  left_out       | "captured, but not in this edition"
  never_captured | "never captured"
  off_site       | "outside the site"
}

pub fn Cause.of(archive: Archive, link: Str) -> Cause {
  if not archive.history(link).is_empty() { return :left_out }
  if archive.origins.has(addresses.origin(link)) { :never_captured } else { :off_site }
}
