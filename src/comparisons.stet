// The captures of one address side by side, each with what choosing it would do to an edition.
import cores
import time { Date }
import ./archive { Archive, Capture }
import ./board { Board, days_apart, have_same_pages, have_same_pins }
import ./holdings { Holdings, Standing }
import ./survey { Figures, Survey }

// What choosing a row does: it moves a page in, pins a capture of a file, or removes an address's
// pin.
pub type Action = page(Capture) | pin(Capture) | automatic(Text)

pub fn Action.capture(self) -> Capture? {
  match self {
    :page(capture) | :pin(capture) => capture
    :automatic(_) => none
  }
}

// Returns the board once this is chosen for the edition of that date.
pub fn Action.apply(self, board: Board, date: Date) -> Board {
  require board.editions.has(date)

  claim result.editions.has(date)

  // Only a page's row moves a page, and only a file's changes a pin.
  claim match self {
    :page(page) => result.holds(date, page) and have_same_pins(result, board)
    :pin(file) => result.pin_of(date, file.address) == file and have_same_pages(result, board)
    :automatic(address) => result.pin_of(date, address) is none and have_same_pages(result, board)
  }

  var chosen = copy board
  match self {
    :page(page) => chosen.place(page, date)
    :pin(file) => chosen.set_pin(date, file.address, file)
    :automatic(address) => chosen.set_pin(date, address, none)
  }

  chosen
}

pub data Row {
  action: Action,
  is_held: Bool,
  // The other edition that a page would be taken from.
  taken_from: Date? = none,
}

// Its methods have to be given the archive and the board that it was made from.
pub type Comparison {
  pub readonly date: Date,
  pub readonly address: Text,
  pub readonly rows: Frozen<List<Row>>,
  // The row that's selected at first.
  pub readonly start: Size,
  // The outcomes that have been worked out so far, by row. Each is slow for a large edition, and
  // there may be thousands of rows, so they're worked out only as they're asked for.
  known: Frozen<Map<Size, Outcome>> = Frozen.of(Map()),
}

// Why there's nothing to offer.
pub type Refusal = never_captured | not_a_page

pub fn Comparison.of_pages(
  archive: Archive,
  board: Board,
  date: Date,
  held: Holdings,
  address: Str,
) -> Comparison {
  require board.editions.has(date)

  history = archive.history(address)
  if history.is_empty() { fail Refusal.never_captured }
  pages = history.filter(capture => capture.kind is :page)
  nearest = pages.find_min_by(page => days_apart(date, page)) else fail Refusal.not_a_page
  others = board.dates().filter(other => other != date)
  rows = pages.map(page => Row {
    ..Row.of(held, :page(page)),
    taken_from: others.first_where(other => board.holds(other, page)),
  })

  start = rows.find_where(row => row.is_held) else nearest
  Comparison { date, address, rows: Frozen.of(rows), start }
}

pub fn Comparison.of_file(
  archive: Archive,
  board: Board,
  date: Date,
  held: Holdings,
  address: Str,
) -> Comparison {
  require board.editions.has(date)

  history = archive.history(address)
  if history.is_empty() { fail Refusal.never_captured }
  actions = [Action.automatic(address)] + history.map(file => Action.pin(file))
  rows = actions.map(action => Row.of(held, action))
  pin = board.editions[date].pins.get(address)
  start = actions.find_where(action => action.capture() == pin) else panic("a pin is in the list")
  Comparison { date, address, rows: Frozen.of(rows), start }
}

fn Row.of(held: Holdings, action: Action) -> Row {
  is_held = action.capture() is some(capture) and held.by_address.get(capture.address) == capture
  Row { action, is_held }
}

// What the lane would show if a row were chosen.
pub data Outcome {
  figures: Figures,
  // The mark that a page would get. A file has none, since each page judges it differently.
  mark: Standing?,
}

// It takes the action on a copy of the board, and surveys the edition as its lane would.
fn Outcome.of(archive: Archive, board: Board, date: Date, action: Action) -> Outcome {
  require board.editions.has(date)

  survey = Survey.of(archive, action.apply(board, date).editions[date].value)
  figures = survey.figures()
  :page(page) = action else return Outcome { figures, mark: none }
  Outcome { figures, mark: survey.holdings.nest(archive, page).standing() }
}

// A row that's asked for is worked out with so many on each side of it, so as to use several cores.
const look_ahead = 7

// Returns a row's outcome, which it works out first if it has to.
pub fn Comparison.outcome(edit self, archive: Archive, board: Board, row: Size) -> Outcome {
  if not @known.has(row) { @work_out(archive, board, row, look_ahead) }
  @known[row]
}

// Returns every outcome that's known, by row, once those within `reach` rows of this one are.
pub fn Comparison.outcomes_so_far(
  edit self,
  archive: Archive,
  board: Board,
  row: Size,
  reach: Size,
) -> Frozen<Map<Size, Outcome>> {
  @work_out(archive, board, row, reach)
  @known
}

fn Comparison.work_out(edit self, archive: Archive, board: Board, row: Size, reach: Size) {
  require board.editions.has(@date)

  var lacking = List<Size>()
  for at in max(row - reach, 0)..min(row + reach + 1, @rows.size) {
    if not @known.has(at) { lacking.push(at) }
  }

  if lacking.is_empty() { return }
  found = cores.map(lacking, at => Outcome.of(archive, board, @date, @rows[at].action))
  @known.edit_value(known => {
    for index, at in lacking { known[at] = found[index] }
  })
}
