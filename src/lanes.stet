// The board as lanes: the unsorted pages, and then the editions in order of date.
import time { Date }
import ./archive { Archive, Capture, Identity }
import ./board { Board, Edition }
import ./holdings { Nest }
import ./searches { Search }
import ./survey { Survey }

pub data Surveyed { date: Date, edition: Frozen<Edition>, survey: Frozen<Survey> }

pub data Lane {
  // None for the unsorted lane.
  surveyed: Surveyed?,
  // The pages that match the search, out of `total`.
  pages: Frozen<List<Capture>>,
  total: Size,
  row: Size = 0,
}

// The `earlier` lanes lend their selections, and the surveys of editions that haven't changed.
pub fn lay_out(archive: Archive, board: Board, typed: Str, earlier: [Lane]) -> List<Lane> {
  search = Search.of(archive, typed)
  var lanes: List<Lane> = [Lane.of(none, unsorted_pages(archive, board), search)]
  for date in board.dates() {
    edition = board.editions[date]
    known = earlier.filter_map(lane => lane.surveyed).first_where(one => one.edition == edition)
    survey = known?.survey else Frozen.of(Survey.of(archive, edition.value))
    lanes.push(Lane.of(Surveyed { date, edition, survey }, survey.pages, search))
  }

  for edit lane in lanes {
    before = earlier.first_where(one => one.date() == lane.date()) else continue
    lane.row = max(min(before.row, lane.pages.size - 1), 0)
    if before.selected() is some(page) { lane.select(page) }
  }

  lanes
}

fn Lane.of(take surveyed: Surveyed?, pages: [Capture], search: Search) -> Lane {
  Lane { surveyed, pages: Frozen.of(pages.filter(page => search.finds(page))), total: pages.size }
}

fn unsorted_pages(archive: Archive, board: Board) -> List<Capture> {
  // **One lane.** A page is listed as unsorted exactly when no edition has a page with its
  // identity.
  claim every page: Capture {
    result.has(page)
      == (archive.pages.has(page) and not any _, edition in board.editions {
        has_identity(edition.pages.values(), page.identity())
      })
  }

  var sorted = Set<Identity>()
  for _, edition in board.editions {
    invariant every identity: Identity {
      sorted.has(identity) == any date, done in board.editions {
        not _rest.has(date) and has_identity(done.pages.values(), identity)
      }
    }

    sorted.extend(edition.pages.map((_, page) => page.identity()))
  }

  archive.pages.filter(page => not sorted.has(page.identity()))
}

spec fn has_identity(pages: [Capture], identity: Identity) -> Bool {
  pages.any(page => page.identity() == identity)
}

pub fn Lane.date(self) -> Date? { @surveyed?.date }

pub fn Lane.name(self) -> Text {
  surveyed = @surveyed else return "Unsorted"
  "{surveyed.date} {surveyed.edition.title}".trim()
}

pub fn Lane.selected(self) -> Capture? { @pages.get(@row) }

// Does nothing if the page isn't in this lane.
pub fn Lane.select(edit self, page: Capture) {
  if @pages.find(page) is some(row) { @row = row }
}

// The other capture of this page's address that moving it here would displace.
pub fn Lane.rival_of(self, page: Capture) -> Capture? {
  held = try (try @surveyed).edition.pages.get(page.address)
  if held == page { none } else { held }
}

pub fn Lane.nest(self, archive: Archive, page: Capture) -> Nest {
  surveyed = @surveyed else return Nest.alone(archive, page)
  surveyed.survey.holdings.nest(archive, page)
}
