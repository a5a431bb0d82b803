// What's different between two boards. Undo keeps this, since a whole board can take megabytes.
import time { Date }
import ./archive { Capture }
import ./board { Board }

// What happened to the edition of one date. It has no old title if it was made.
pub data Change {
  date: Date,
  old_title: Text?,
  gained: List<Capture>,
  lost: List<Capture>,
  // Each address whose pin changed, and the pin that it had.
  old_pins: List<(Text, Capture?)>,
}

pub fn between(before: Board, after: Board) -> List<Change> {
  dates = Set.of(before.dates() + after.dates()).keys()
  dates.filter(date => before.editions.get(date) != after.editions.get(date)).map(date => Change {
    date,
    old_title: before.editions.get(date)?.title,
    gained: pages_of(after, date).filter(page => not before.holds(date, page)),
    lost: pages_of(before, date).filter(page => not after.holds(date, page)),
    old_pins: changed_pins(pins_of(before, date), pins_of(after, date)),
  })
}

fn changed_pins(before: Map<Text, Capture>, after: Map<Text, Capture>) -> List<(Text, Capture?)> {
  addresses = Set.of(before.keys() + after.keys()).keys()
  changed = addresses.filter(address => before.get(address) != after.get(address))
  changed.map(address => (address, before.get(address)))
}

// Returns the board that these changes were made to.
pub fn revert(after: Board, all: [Change]) -> Board {
  var before = copy after
  for change in all { before.remove_edition(change.date) }
  for change in all {
    title = change.old_title else continue
    before.add_edition(change.date, title) catch _ { panic("it has just been removed") }

    // The pins go first, since setting each may copy the edition.
    for address, file in pins_of(after, change.date) { before.set_pin(change.date, address, file) }
    for (address, file) in change.old_pins { before.set_pin(change.date, address, file) }
    gained = Set.of(change.gained.map(page => page.address))
    kept = pages_of(after, change.date).filter(page => not gained.has(page.address))
    before.fill(change.date, kept + change.lost)
  }

  before
}

fn pages_of(board: Board, date: Date) -> List<Capture> {
  edition = board.editions.get(date) else return []
  edition.pages.values()
}

fn pins_of(board: Board, date: Date) -> Map<Text, Capture> {
  edition = board.editions.get(date) else return Map()
  edition.pins
}
