// The captures of one address side by side, each with what choosing it would do to an edition.
import cores
import time { Date }
import ./archive { Archive, Capture }
import ./board { Board, days_apart, have_same_pages, have_same_pins }
import ./holdings { Holdings, Standing }
import ./survey { Figures, Survey }

// What choosing a row does: it moves a page in, pins a capture of a file, or removes an address's
// pin.
pub type Action = page(Capture) | pin(Capture) | automatic(Text)

pub fn Action.capture(self) -> Capture? {
  match self {
    :page(capture) | :pin(capture) => capture
    :automatic(_) => none
  }
}

// Returns the board once this is chosen for the edition of that date.
pub fn Action.apply(self, board: Board, date: Date) -> Board {
  require board.editions.has(date)

  claim result.editions.has(date)

  // Only a page's row moves a page, and only a file's changes a pin.
  claim match self {
    :page(page) => result.holds(date, page) and have_same_pins(result, board)
    :pin(file) => result.pin_of(date, file.address) == file and have_same_pages(result, board)
    :automatic(address) => result.pin_of(date, address) is none and have_same_pages(result, board)
  }

  var chosen = copy board
  match self {
    :page(page) => chosen.place(page, date)
    :pin(file) => chosen.set_pin(date, file.address, file)
    :automatic(address) => chosen.set_pin(date, address, none)
  }

  chosen
}

pub data Row {
  action: Action,
  is_held: Bool,
  // The other edition that a page would be taken from.
  taken_from: Date? = none,
}

// `start` is the row that's selected at first.
pub data Comparison { date: Date, address: Text, rows: List<Row>, start: Size }

// Why there's nothing to offer.
pub type Refusal = never_captured | not_a_page

pub fn Comparison.of_pages(
  archive: Archive,
  board: Board,
  date: Date,
  held: Holdings,
  address: Str,
) -> Comparison {
  require board.editions.has(date)

  history = archive.history(address)
  if history.is_empty() { fail Refusal.never_captured }
  pages = history.filter(capture => capture.kind is :page)
  nearest = pages.find_min_by(page => days_apart(date, page)) else fail Refusal.not_a_page
  others = board.dates().filter(other => other != date)
  rows = pages.map(page => Row {
    ..Row.of(held, :page(page)),
    taken_from: others.first_where(other => board.holds(other, page)),
  })

  Comparison { date, address, rows, start: rows.find_where(row => row.is_held) else nearest }
}

pub fn Comparison.of_file(
  archive: Archive,
  board: Board,
  date: Date,
  held: Holdings,
  address: Str,
) -> Comparison {
  require board.editions.has(date)

  history = archive.history(address)
  if history.is_empty() { fail Refusal.never_captured }
  actions = [Action.automatic(address)] + history.map(file => Action.pin(file))
  rows = actions.map(action => Row.of(held, action))
  pin = board.editions[date].pins.get(address)
  start = actions.find_where(action => action.capture() == pin) else panic("a pin is in the list")
  Comparison { date, address, rows, start }
}

fn Row.of(held: Holdings, action: Action) -> Row {
  is_held = action.capture() is some(capture) and held.by_address.get(capture.address) == capture
  Row { action, is_held }
}

// What the lane would show if a row were chosen.
pub data Outcome {
  figures: Figures,
  // The mark that a page would get. A file has none, since each page judges it differently.
  mark: Standing?,
}

// It takes the action on a copy of the board, and surveys the edition as its lane would.
fn Outcome.of(archive: Archive, board: Board, date: Date, action: Action) -> Outcome {
  require board.editions.has(date)

  survey = Survey.of(archive, action.apply(board, date).editions[date].value)
  figures = survey.figures()
  :page(page) = action else return Outcome { figures, mark: none }
  Outcome { figures, mark: survey.holdings.nest(archive, page).standing() }
}

// Returns the outcomes of the rows at these positions. Each is slow for a large edition, so they're
// worked out on several cores.
pub fn Comparison.outcomes(
  self,
  archive: Archive,
  board: Board,
  positions: [Size],
) -> List<Outcome> {
  require board.editions.has(@date)

  cores.map(positions, at => Outcome.of(archive, board, @date, @rows[at].action))
}
