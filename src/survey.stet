// What an edition's readers would find, and what they'd miss.
import ./addresses
import ./archive { Archive, Capture }
import ./board { Edition }
import ./choices
import ./embeds
import ./holdings { Holdings, Nest, Spread }
import ./referrers { Referrers }

// An address that the edition doesn't hold, and the pages that refer to it.
pub data Missing { address: Text, pages: List<Capture> }

pub data Survey {
  holdings: Holdings,
  // These lists are in order of address.
  pages: List<Capture>,
  gaps: List<Missing>,
  // None if links weren't checked, which mustn't be shown as a count of 0.
  dead_links: List<Missing>?,
  // The pages that have a substitute, whose parts may never have existed together.
  doubtful: List<Capture>,
  // It covers the pages and their files, and is none if there are no pages.
  spread: Spread?,
}

// What a lane says of its edition.
pub data Figures { spread: Spread?, doubtful: Size, gaps: Size, dead_links: Size? }

pub fn Survey.figures(self) -> Figures {
  Figures {
    spread: @spread,
    doubtful: @doubtful.size,
    gaps: @gaps.size,
    dead_links: @dead_links?.size,
  }
}

// Whether the list names this address, with this page.
pub spec fn reports(all: [Missing], address: Text, page: Capture) -> Bool {
  all.any(missing => missing.address == address and missing.pages.has(page))
}

// Whether the page, or a frame in it, links to this address, and the edition has nothing for it.
pub spec fn is_dead_link(holdings: Holdings, page: Capture, link: Text) -> Bool {
  held = holdings.by_address
  not held.has(link)
    and (page.links.has(link)
      or any address, file in held { embeds.needs(held, page, address) and file.links.has(link) })
}

pub fn Survey.of(archive: Archive, edition: Edition) -> Survey {
  claim choices.has_best_files(archive, edition.pages, edition.pins, result.holdings.by_address)
  claim result.holdings.applies(edition.pages, edition.pins)
  claim is_permutation(result.pages, edition.pages.values())

  // **Nothing goes unreported,** and nothing is reported falsely.
  claim every address: Text {
    every page: Capture {
      reports(result.gaps, address, page)
        == (result.pages.has(page) and result.holdings.is_gap(page, address))
    }
  }

  claim (result.dead_links is not none) == archive.knows_links
  claim if result.dead_links is some(dead) {
    every link: Text {
      every page: Capture {
        reports(dead, link, page)
          == (result.pages.has(page) and is_dead_link(result.holdings, page, link))
      }
    }
  }

  claim every page: Capture {
    result.doubtful.has(page)
      == (result.pages.has(page) and result.holdings.has_substitute(archive, page))
  }

  // The library is never told that it lacks a file that it has.
  claim every gap in result.gaps { archive.history(gap.address).is_empty() }

  // The spread covers every page and file.
  claim every _, capture in result.holdings.by_address {
    result.spread is some(spread)
      and spread.oldest.date.earliest <= capture.date.earliest <= spread.newest.date.earliest
  }

  holdings = Holdings.of(archive, edition.pages, edition.pins)
  pages = edition.pages.values().sorted_by(page => page.address[..])
  var gaps = Referrers(), dead_links = Referrers(), doubtful = List<Capture>()
  for at, page in pages {
    invariant every address: Text {
      every other: Capture {
        referrers.of(gaps, address).has(other)
          == (pages[..at].has(other) and holdings.is_gap(other, address))
      }
    }

    invariant every link: Text {
      every other: Capture {
        referrers.of(dead_links, link).has(other)
          == (pages[..at].has(other) and is_dead_link(holdings, other, link))
      }
    }

    invariant every other: Capture {
      doubtful.has(other) == (pages[..at].has(other) and holdings.has_substitute(archive, other))
    }

    invariant every address, _ in gaps { archive.history(address).is_empty() }

    nest = holdings.nest(archive, page)
    if nest.standing() is :substitute { doubtful.push(page) }
    prove edition.pages.values().has(page)
    prove every address: Text {
      if holdings.is_gap(page, address) { archive.history(address).is_empty() }
    } by {
      prove choices.users_of(holdings.by_address, edition.pages.values(), address).has(page)
    }

    lacking = nest.parts.filter(part => part.found is none).map(part => part.address)
    referrers.add(edit gaps, lacking, page)
    referrers.add(edit dead_links, dead_links_of(nest, holdings), page)
  }

  // They're sorted so that a tie for either end doesn't go by the order in which the pages came in.
  captures = holdings.by_address.values().sorted_by(capture => capture.address[..])
  Survey {
    spread: Spread.of(captures),
    holdings,
    pages,
    gaps: by_address(gaps),
    dead_links: if archive.knows_links { by_address(dead_links) } else { none },
    doubtful,
  }
}

fn by_address(missing: Referrers) -> List<Missing> {
  claim every address: Text {
    every page: Capture {
      reports(result, address, page) == referrers.of(missing, address).has(page)
    }
  }

  claim every one in result { missing.has(one.address) }

  missing.map((address, pages) => Missing { address, pages }).sorted_by(one => one.address[..])
}

// The links on a page, or in its frames, that lead to nothing in its edition.
pub fn dead_links_of(nest: Nest, holdings: Holdings) -> List<Text> {
  claim referrers.are_distinct(result)
  claim every link: Text {
    result.has(link)
      == (not holdings.by_address.has(link)
        and (nest.page.links.has(link)
          or nest.parts.any(part => part.found is some(found) and found.capture.links.has(link))))
  }

  var dead = Set<Text>()
  captures = nest.captures()
  for at, capture in captures {
    invariant every link: Text {
      dead.has(link)
        == (not holdings.by_address.has(link) and captures[..at].any(done => done.links.has(link)))
    }

    spec before = dead
    for link_at, link in capture.links {
      invariant every other: Text {
        dead.has(other)
          == (before.has(other)
            or (not holdings.by_address.has(other) and capture.links[..link_at].has(other)))
      }

      if not holdings.by_address.has(link) { dead.add(link) }
    }
  }

  dead.keys()
}

// Why an edition lacks the address of a gap or a dead link. Only a dead link can have been left
// out, and that's the only cause that the curator can mend.
pub table Cause  | text: Str {
  left_out       | "captured, but not in this edition"
  never_captured | "never captured"
  off_site       | "outside the site"
}

pub fn Cause.of(archive: Archive, address: Str) -> Cause {
  claim (result is :left_out) == not archive.history(address).is_empty()

  if not archive.history(address).is_empty() { return :left_out }
  host = addresses.site_host(address) else return :off_site
  if archive.hosts.has(host) { :never_captured } else { :off_site }
}
