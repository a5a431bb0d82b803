// What an edition holds once each of its pages has been given its files.
import ./archive { Archive, Capture }
import ./choices
import ./consistency { Fit }
import ./embeds { Embed }

pub type Holdings {
  pub readonly by_address: Map<Text, Capture>,
  // The addresses whose pins aren't idle.
  pub readonly pinned: Set<Text>,
}
  // **One capture of any address,** since each is held under its own.
  claim every address, capture in @by_address { capture.address == address }
  claim every address in @pinned { @by_address.has(address) }

// Gives these pages, which are listed by address, the captures of their files that are pinned, or
// else that suit them best.
pub fn Holdings.of(
  archive: Archive,
  pages: Map<Text, Capture>,
  pins: Map<Text, Capture> = Map(),
) -> Holdings {
  proved require every address, page in pages { page.address == address }
  proved require every address, file in pins { file.address == address }

  // A file never takes a page's place, even if the page is also a frame in another.
  claim every address, page in pages { result.by_address.get(address) == page }
  claim choices.has_best_files(archive, pages, pins, result.by_address)
  claim result.applies(pages, pins)

  by_address = choices.settle(archive, pages, pins)
  pinned = pins.keys().filter(address => by_address.has(address) and not pages.has(address))
  Holdings { by_address, pinned: Set.of(pinned) }
}

// Whether the files that are called pinned are just those that are held in place of the best.
pub spec fn Holdings.applies(self, pages: Map<Text, Capture>, pins: Map<Text, Capture>) -> Bool {
  every address: Text {
    @pinned.has(address)
      == (pins.has(address) and @by_address.has(address) and not pages.has(address))
  }
}

pub data Found { capture: Capture, fit: Fit, is_pinned: Bool }

// One of a page's files. It's a gap if nothing was found. A style sheet's images are one deeper.
pub data Part { address: Text, depth: Size, found: Found? }

// A page with its files under it.
pub data Nest { page: Capture, parts: List<Part> }

// Whether the edition's capture of this address is one that the page may never have been seen with.
pub spec fn Holdings.is_substitute(self, archive: Archive, page: Capture, address: Text) -> Bool {
  @by_address.get(address) is some(file)
    and not consistency.is_consistent(archive.history(address), page, file)
}

pub spec fn Holdings.has_substitute(self, archive: Archive, page: Capture) -> Bool {
  any address: Text {
    embeds.needs(@by_address, page, address) and @is_substitute(archive, page, address)
  }
}

// Whether the page needs this address, and the edition has nothing for it.
pub spec fn Holdings.is_gap(self, page: Capture, address: Text) -> Bool {
  embeds.needs(@by_address, page, address) and not @by_address.has(address)
}

pub spec fn Holdings.has_gap(self, page: Capture) -> Bool {
  any address: Text { @is_gap(page, address) }
}

// Every page is given the edition's one capture of a file, and it's judged against that page in
// the same way whether or not it's pinned.
pub spec fn Holdings.is_part(self, archive: Archive, page: Capture, part: Part) -> Bool {
  match part.found {
    none => not @by_address.has(part.address)
    some(found) => @by_address.get(part.address) == found.capture
      and consistency.is_true_fit(archive.history(part.address), page, found.capture, found.fit)
      and found.is_pinned == @pinned.has(part.address)
  }
}

pub fn Holdings.nest(self, archive: Archive, page: Capture) -> Nest {
  claim result.page == page

  // **Every file is listed,** once, at whatever depth it's embedded.
  claim every address: Text {
    embeds.needs(@by_address, page, address) == result.parts.any(part => part.address == address)
  }

  claim every later in 0..result.parts.size {
    every earlier in 0..later { result.parts[earlier].address != result.parts[later].address }
  }

  claim every part in result.parts { @is_part(archive, page, part) }

  // **Substitutes are marked,** and so is each page that has one.
  claim every part in result.parts {
    (part.standing() is :substitute) == @is_substitute(archive, page, part.address)
      and (part.standing() is :gap) == @is_gap(page, part.address)
  }

  claim (result.standing() is :substitute) == @has_substitute(archive, page)
  claim (result.standing() is :consistent) == not (@has_substitute(archive, page) or @has_gap(page))

  var parts = List<Part>()
  for Embed { address, depth } in embeds.of(page, @by_address) {
    found = @by_address.get(address).map(capture => Found {
      capture,
      fit: consistency.fit(archive.timeline(address), page, capture),
      is_pinned: @pinned.has(address),
    })

    parts.push(Part { address, depth, found })
  }

  Nest { page, parts }
}

// A page that's in no edition shares its files with no other, and has no pins.
pub fn Nest.alone(archive: Archive, page: Capture) -> Nest {
  claim result.page == page

  // It lists all that the page embeds, through the captures that it lists.
  claim any held: Map<Text, Capture> {
    (every address: Text {
      embeds.needs(held, page, address) == result.parts.any(part => part.address == address)
    }) and every part in result.parts { held.get(part.address) == part.found?.capture }
  }

  // Only what was never captured is a gap, and the rest are the best for this page.
  claim every part in result.parts {
    history = archive.history(part.address)
    match part.found {
      none => history.is_empty()
      some(found) => choices.is_good_choice(archive, part.address, [page], found.capture)
        and consistency.is_true_fit(history, page, found.capture, found.fit)
    }
  }

  var pages = Map<Text, Capture>()
  pages[page.address] = page
  holdings = Holdings.of(archive, pages)
  prove every address: Text {
    if embeds.needs(holdings.by_address, page, address) {
      not pages.has(address)
        and choices.users_of(holdings.by_address, pages.values(), address) == [page]
    }
  }

  holdings.nest(archive, page)
}

pub type Standing = consistent | substitute | gap

pub fn Part.standing(self) -> Standing {
  found = @found else return :gap
  if found.fit is :substitute { :substitute } else { :consistent }
}

pub fn Nest.count(self, standing: Standing) -> Size {
  claim (result > 0) == @parts.any(part => part.standing() == standing)

  @parts.count(part => part.standing() == standing)
}

// A substitute outranks a gap, since a reader can see for themselves that something's missing.
pub fn Nest.standing(self) -> Standing {
  if @count(:substitute) > 0 { return :substitute }
  if @count(:gap) > 0 { :gap } else { :consistent }
}

// The page and the files that were found for it.
pub fn Nest.captures(self) -> List<Capture> {
  claim every capture: Capture {
    result.has(capture) == (capture == @page or @parts.any(part => part.found?.capture == capture))
  }

  [@page] + @parts.filter_map(part => part.found?.capture)
}

// The oldest and the newest of some captures.
pub data Spread { oldest: Capture, newest: Capture }

pub fn Spread.of(captures: [Capture]) -> Spread? {
  claim (result is none) == captures.is_empty()
  claim if result is some(spread) {
    captures.has(spread.oldest) and captures.has(spread.newest) and every capture in captures {
      spread.oldest.date.earliest <= capture.date.earliest <= spread.newest.date.earliest
    }
  }

  Spread {
    oldest: try captures.min_by(capture => capture.date.earliest),
    newest: try captures.max_by(capture => capture.date.earliest),
  }
}

pub fn Spread.length(self) -> Duration { @newest.date.earliest - @oldest.date.earliest }

pub fn Nest.spread(self) -> Spread { Spread.of(@captures()) else panic("there's the page") }
