// The curator's sorting: the editions, and the pages and pins in each. A page that's in none is
// unsorted.
import time { Date }
import ./archive { Capture }

pub type Edition {
  pub readonly title: Text,
  pub readonly pages: Map<Text, Capture>,
  // The captures that the curator wants for its files, whether or not a page needs them now.
  pub readonly pins: Map<Text, Capture>,
}
  // **One capture of any address,** since each is held under its own.
  claim every address, page in @pages { page.address == address }
  claim every address, file in @pins { file.address == address }

// An edition is known by its date. Copies of a board share the editions that they agree on.
pub type Board { pub readonly editions: Map<Date, Frozen<Edition>> }
  // **One lane.** No page is in two editions.
  claim every date, edition in @editions {
    every other_date, other in @editions {
      date == other_date
        or every address, page in edition.pages { other.pages.get(address) != page }
    }
  }

pub data DateTaken {}

pub fn Board.new() -> Board { Board { editions: Map() } }

pub fn Board.dates(self) -> List<Date> { @editions.keys().sorted() }

pub fn Board.holds(self, date: Date, page: Capture) -> Bool {
  @editions.get(date) is some(edition) and edition.pages.get(page.address) == page
}

pub fn Board.is_unsorted(self, page: Capture) -> Bool {
  not @editions.any((_, edition) => edition.pages.get(page.address) == page)
}

pub spec fn Board.pin_of(self, date: Date, address: Text) -> Capture? {
  edition = @editions.get(date) else return none
  edition.pins.get(address)
}

pub spec fn have_same_pages(one: Board, other: Board) -> Bool {
  every date: Date {
    every page: Capture { one.holds(date, page) == other.holds(date, page) }
  }
}

pub spec fn have_same_pins(one: Board, other: Board) -> Bool {
  every date: Date {
    every address: Text { one.pin_of(date, address) == other.pin_of(date, address) }
  }
}

pub fn Board.add_edition(edit self, date: Date, title: Str) {
  claim fails == (old @editions).has(date)
  claim every any_date: Date {
    every page: Capture { @holds(any_date, page) == (old self).holds(any_date, page) }
  }

  if @editions.has(date) { fail DateTaken {} }
  @editions[date] = Frozen.of(Edition { title, pages: Map(), pins: Map() })
}

// Gives an edition another date or title. It keeps its pages and pins, which keep their dates.
pub fn Board.revise_edition(edit self, date: Date, new_date: Date, title: Str) {
  require @editions.has(date)

  claim fails == (new_date != date and (old @editions).has(new_date))
  claim if succeeds {
    identical(@editions[new_date].pages, (old @editions)[date].pages)
      and identical(@editions[new_date].pins, (old @editions)[date].pins)
  }

  if new_date != date and @editions.has(new_date) { fail DateTaken {} }
  edition = @editions.swap_remove(date) else panic("that's required")
  @editions[new_date] = Frozen.of(Edition { title, pages: edition.pages, pins: edition.pins })
}

// Removes the edition of `date`, and puts its pages and pins in the one of `into`, in place of any
// at the same addresses. That one takes `title` only if it has none.
pub fn Board.join(edit self, date: Date, into: Date, title: Str) {
  require date != into and @editions.has(date) and @editions.has(into)

  spec before = old @editions
  claim not @editions.has(date) and @editions.has(into)
  claim every address: Text {
    @editions[into].pages.get(address)
        == (before[date].pages.get(address) else before[into].pages.get(address))
      and @editions[into].pins.get(address)
        == (before[date].pins.get(address) else before[into].pins.get(address))
  }

  claim @editions[into].title == if before[into].title == "" { title } else { before[into].title }

  // **No third edition changes.**
  claim every other: Date {
    other == date or other == into or identical(@editions.get(other), before.get(other))
  }

  // No sorting is lost, unless two pages were competing for one address.
  claim every any_date: Date {
    every page: Capture {
      if (old self).holds(any_date, page) and @is_unsorted(page) {
        before[date].pages.has(page.address) and before[into].pages.has(page.address)
      }
    }
  }

  going = @editions.swap_remove(date) else panic("that's required")
  staying = @editions[into]
  @editions[into] = Frozen.of(Edition {
    title: if staying.title.is_empty() { title } else { staying.title },
    pages: overlay(staying.pages, going.pages),
    pins: overlay(staying.pins, going.pins),
  })
}

fn overlay(under: Map<Text, Capture>, over: Map<Text, Capture>) -> Map<Text, Capture> {
  claim every address: Text {
    result.get(address) == (over.get(address) else under.get(address))
  }

  var both = copy under
  for address, capture in over { both[address] = capture }
  both
}

// How many of these pages or pins a join would replace with another capture from `over`.
pub fn count_replaced(under: Map<Text, Capture>, over: Map<Text, Capture>) -> Size {
  under.count((address, capture) => over.get(address) is some(other) and other != capture)
}

// Its pages become unsorted.
pub fn Board.remove_edition(edit self, date: Date) { _ = @editions.swap_remove(date) }

pub fn Board.unsort(edit self, page: Capture) {
  claim have_same_pins(self, old self)
  claim every date: Date { @editions.has(date) == (old @editions).has(date) }
  claim every date: Date {
    every other: Capture {
      @holds(date, other) == (other != page and (old self).holds(date, other))
    }
  }

  date = @editions.keys().first_where(date => @holds(date, page)) else return
  prove every other_date: Date { other_date == date or not @holds(other_date, page) }
  @editions[date].edit_value(edition => _ = edition.pages.swap_remove(page.address))
}

// Moves a page into an edition. If that had another capture of its address, the other is unsorted.
pub fn Board.place(edit self, page: Capture, date: Date) {
  require @editions.has(date)

  claim @holds(date, page)
  claim have_same_pins(self, old self)

  // No other page moves, apart from the one that's replaced.
  claim every any_date: Date {
    every other: Capture {
      other == page
        or (any_date == date and other.address == page.address)
        or @holds(any_date, other) == (old self).holds(any_date, other)
    }
  }

  @unsort(page)
  prove every any_date, edition in @editions { edition.pages.get(page.address) != page } by {
    prove not @holds(any_date, page)
  }

  @editions[date].edit_value(edition => edition.pages[page.address] = page)
}

// Adds unsorted pages to an edition, skipping any whose address it has. Inside a key's handler each
// `edit_value` copies the edition, so calling `place` for every page would take quadratic time.
pub fn Board.fill(edit self, date: Date, pages: [Capture]) {
  require @editions.has(date)
  require every page in pages { @is_unsorted(page) }

  claim have_same_pins(self, old self)

  // No page is displaced.
  claim every any_date: Date {
    every page: Capture {
      if (old self).holds(any_date, page) { @holds(any_date, page) }
    }
  }

  // The edition ends up with each of their addresses, and gains no page but these.
  claim every page in pages { @editions[date].pages.has(page.address) }
  claim every any_date: Date {
    every page: Capture {
      if @holds(any_date, page) {
        (old self).holds(any_date, page) or (any_date == date and pages.has(page))
      }
    }
  }

  var filled = copy @editions[date].pages
  for at, page in pages {
    invariant every done in pages[..at] { filled.has(done.address) }
    invariant every address, held in filled {
      @editions[date].pages.get(address) == held or pages.has(held)
    }

    invariant every address, held in @editions[date].pages { filled.get(address) == held }
    invariant every address, held in filled {
      held.address == address and every other_date, other in @editions {
        other_date == date or other.pages.get(address) != held
      }
    }

    if not filled.has(page.address) { filled[page.address] = page }
  }

  @editions[date] = Frozen.of(Edition { ..copy @editions[date].value, pages: filled })
}

// Pins a capture of this address in an edition, or with none removes its pin.
pub fn Board.set_pin(edit self, date: Date, address: Str, file: Capture?) {
  require @editions.has(date)
  require if file is some(capture) { capture.address == address }

  // No other pin changes, here or in another edition.
  claim every any_date: Date {
    every other: Text {
      @pin_of(any_date, other)
        == if any_date == date and other == address {
          file
        } else {
          (old self).pin_of(any_date, other)
        }
    }
  }

  // **No page moves,** even if the file is a frame.
  claim every any_date: Date { @editions.has(any_date) == (old @editions).has(any_date) }
  claim have_same_pages(self, old self)

  @editions[date].edit_value(edition => match file {
    none => _ = edition.pins.swap_remove(address)
    some(capture) => edition.pins[address] = capture
  })
}

pub fn days_apart(date: Date, page: Capture) -> Int {
  time.days_between(date, time.date(page.date.earliest)).abs()
}

// For each address that the edition lacks, returns the candidate that's nearest to its date, if
// that's at most `max_days` away. A tie goes to the first.
pub fn Board.fillers(self, date: Date, candidates: [Capture], max_days: Int) -> List<Capture> {
  require @editions.has(date)

  var nearest = Map<Text, Capture>()
  for page in candidates {
    days = days_apart(date, page)
    if days > max_days or @editions[date].pages.has(page.address) { continue }
    edit best = nearest.get_or_insert(page.address, page)
    if days < days_apart(date, best) { best = page }
  }

  nearest.values()
}
