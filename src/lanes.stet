// The board as lanes: the unsorted pages, and then the editions in order of date.
import time { Date }
import ./archive { Archive, Capture, Identity }
import ./board { Board, Edition }
import ./holdings { Nest }
import ./survey { Survey }

pub data Surveyed { date: Date, edition: Frozen<Edition>, survey: Frozen<Survey> }

pub data Lane {
  // None for the unsorted lane.
  surveyed: Surveyed?,
  pages: Frozen<List<Capture>>,
  row: Size = 0,
}

// The `earlier` lanes lend their selections, and the surveys of editions that haven't changed.
pub fn lay_out(archive: Archive, board: Board, earlier: [Lane]) -> List<Lane> {
  var lanes: List<Lane> = [
    Lane { surveyed: none, pages: Frozen.of(unsorted_pages(archive, board)) },
  ]
  for date in board.dates() {
    edition = board.editions[date]
    known = earlier.filter_map(lane => lane.surveyed).first_where(one => one.edition == edition)
    survey = known?.survey else Frozen.of(Survey.of(archive, edition.value))
    lanes.push(Lane {
      surveyed: Surveyed { date, edition, survey },
      pages: Frozen.of(survey.pages),
    })
  }

  for edit lane in lanes {
    before = earlier.first_where(one => one.date() == lane.date()) else continue
    lane.row = max(min(before.row, lane.pages.size - 1), 0)
    if before.selected() is some(page) { lane.select(page) }
  }

  lanes
}

fn unsorted_pages(archive: Archive, board: Board) -> List<Capture> {
  var sorted = Set<Identity>()
  for _, edition in board.editions {
    for _, page in edition.pages { sorted.add(page.identity()) }
  }

  archive.pages.filter(page => not sorted.has(page.identity()))
}

pub fn Lane.date(self) -> Date? { @surveyed?.date }

pub fn Lane.name(self) -> Text {
  surveyed = @surveyed else return "Unsorted"
  "{surveyed.date} {surveyed.edition.title}".trim()
}

pub fn Lane.selected(self) -> Capture? { @pages.get(@row) }

// Does nothing if the page isn't in this lane.
pub fn Lane.select(edit self, page: Capture) {
  if @pages.find(page) is some(row) { @row = row }
}

// The other capture of this page's address that moving it here would displace.
pub fn Lane.rival_of(self, page: Capture) -> Capture? {
  held = try (try @surveyed).edition.pages.get(page.address)
  if held == page { none } else { held }
}

pub fn Lane.nest(self, archive: Archive, page: Capture) -> Nest {
  surveyed = @surveyed else return Nest.alone(archive, page)
  surveyed.survey.holdings.nest(archive, page)
}
