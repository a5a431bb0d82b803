// What an edition holds once each of its pages has been given its files.
import ./archive { Archive, Capture }
import ./choices
import ./consistency { Fit }
import ./embeds { Embed }

pub type Holdings { pub readonly by_address: Map<Text, Capture> }
  // **One capture of any address,** since each is held under its own.
  claim every address, capture in @by_address { capture.address == address }

// Gives these pages, which are listed by address, the captures of their files that suit them best.
pub fn Holdings.of(archive: Archive, pages: Map<Text, Capture>) -> Holdings {
  proved require every address, page in pages { page.address == address }

  // A file never takes a page's place, even if the page is also a frame in another.
  claim every address, page in pages { result.by_address.get(address) == page }
  claim choices.has_best_files(archive, pages, result.by_address)

  Holdings { by_address: choices.settle(archive, pages) }
}

pub data Found { capture: Capture, fit: Fit }

// One of a page's files. It's a gap if nothing was found. A style sheet's images are one deeper.
pub data Part { address: Text, depth: Size, found: Found? }

// A page with its files under it.
pub data Nest { page: Capture, parts: List<Part> }

pub fn Holdings.nest(self, archive: Archive, page: Capture) -> Nest {
  claim result.page == page

  // **Every file is listed,** once, at whatever depth it's embedded.
  claim every address: Text {
    embeds.needs(@by_address, page, address) == result.parts.any(part => part.address == address)
  }

  claim every later in 0..result.parts.size {
    every earlier in 0..later { result.parts[earlier].address != result.parts[later].address }
  }

  // Every page is given the edition's one capture of a file, and it's judged against that page.
  claim every part in result.parts {
    match part.found {
      none => not @by_address.has(part.address)
      some(found) => @by_address.get(part.address) == found.capture
        and (found.fit is :substitute)
          == not consistency.is_consistent(archive.history(part.address), page, found.capture)
    }
  }

  var parts = List<Part>()
  for Embed { address, depth } in embeds.of(page, @by_address) {
    found = @by_address.get(address).map(capture => Found {
      capture,
      fit: consistency.fit(archive.history(address), page, capture),
    })

    parts.push(Part { address, depth, found })
  }

  Nest { page, parts }
}

// A page that's in no edition shares its files with no other.
pub fn Nest.alone(archive: Archive, page: Capture) -> Nest {
  var pages = Map<Text, Capture>()
  pages[page.address] = page
  Holdings.of(archive, pages).nest(archive, page)
}

pub type Standing = consistent | substitute | gap

pub fn Part.standing(self) -> Standing {
  found = @found else return :gap
  if found.fit is :substitute { :substitute } else { :consistent }
}

pub fn Nest.count(self, standing: Standing) -> Size {
  @parts.count(part => part.standing() == standing)
}

// A substitute outranks a gap, since a reader can see for themselves that something's missing.
pub fn Nest.standing(self) -> Standing {
  if @count(:substitute) > 0 { return :substitute }
  if @count(:gap) > 0 { :gap } else { :consistent }
}

// The page and the files that were found for it.
pub fn Nest.captures(self) -> List<Capture> {
  [@page] + @parts.filter_map(part => part.found?.capture)
}

// The oldest and the newest of some captures.
pub data Spread { oldest: Capture, newest: Capture }

pub fn Spread.of(captures: [Capture]) -> Spread? {
  claim (result is none) == captures.is_empty()
  claim if result is some(spread) {
    captures.has(spread.oldest) and captures.has(spread.newest) and every capture in captures {
      spread.oldest.date.earliest <= capture.date.earliest <= spread.newest.date.earliest
    }
  }

  Spread {
    oldest: try captures.min_by(capture => capture.date.earliest),
    newest: try captures.max_by(capture => capture.date.earliest),
  }
}

pub fn Spread.length(self) -> Duration { @newest.date.earliest - @oldest.date.earliest }

pub fn Nest.spread(self) -> Spread { Spread.of(@captures()) else panic("there's the page") }
