// The board as a JSON file. It names each page and pin, and leaves the facts about it to the list.
import json { Json }
import time { Date }
import ./addresses
import ./archive { Archive, Capture, Identity }
import ./board { Board, Edition }

// Names a page or a pinned capture. It's apart from Identity so that the file's layout stays put.
data SavedCapture { address: Text, date: Text, label: Text, visit: Text? = none }

data SavedEdition {
  date: Date,
  title: Text,
  pages: List<SavedCapture>,
  pins: List<SavedCapture> = [],
}

data SavedBoard { editions: List<SavedEdition> }

SavedBoard is Json { is_saved = true }

pub data BadBoard { reason: Text }

// **Dates are never altered.**
spec fn names(named: SavedCapture, capture: Capture) -> Bool {
  named.address == capture.address
    and named.date == capture.date.written
    and named.label == capture.label
    and named.visit == capture.visit
}

// Whether it names these captures and no others.
spec fn names_all(saved: [SavedCapture], captures: Map<Text, Capture>) -> Bool {
  (every _, capture in captures { saved.any(named => names(named, capture)) })
    and every named in saved {
      captures.get(named.address) is some(capture) and names(named, capture)
    }
}

spec fn records(saved: SavedEdition, edition: Edition) -> Bool {
  saved.title == edition.title
    and names_all(saved.pages, edition.pages)
    and names_all(saved.pins, edition.pins)
}

fn name_all(captures: Map<Text, Capture>) -> List<SavedCapture> {
  proved require every address, capture in captures { capture.address == address }

  claim names_all(result, captures)

  captures.map((address, capture) => {
    SavedCapture { address, date: capture.date.written, label: capture.label, visit: capture.visit }
  })
}

fn SavedEdition.of(date: Date, edition: Edition) -> SavedEdition {
  claim result.date == date and records(result, edition)

  SavedEdition {
    date,
    title: edition.title,
    pages: name_all(edition.pages),
    pins: name_all(edition.pins),
  }
}

fn SavedBoard.of(board: Board) -> SavedBoard {
  // **No sorting is lost.**
  claim every date, _ in board.editions { result.editions.any(saved => saved.date == date) }
  claim every saved in result.editions {
    board.editions.get(saved.date) is some(edition) and records(saved, edition.value)
  }

  SavedBoard {
    editions: board.dates().map(date => SavedEdition.of(date, board.editions[date].value)),
  }
}

pub fn encode(board: Board) -> Text { json.pretty(json.encode(SavedBoard.of(board))) }

// The file may have been edited, or the list changed. Whatever doesn't fit is refused, since the
// next save would drop it.
pub fn decode(bytes: [u8], archive: Archive) -> Board {
  saved = json.decode_saved<SavedBoard>(bytes) catch e { fail BadBoard { reason: "{e}" } }
  var board = Board.new()
  for edition in saved.editions {
    date = edition.date
    board.add_edition(date, edition.title) catch _ {
      fail BadBoard { reason: "two editions are dated {date}" }
    }

    for named in edition.pages { restore(edit board, archive, date, :page, named) }
    for named in edition.pins { restore(edit board, archive, date, :pin, named) }
  }

  board
}

// What an edition keeps a capture as, and a refusal's words for that.
table Role | verb: Str | before_name: Str {
  page     | "has"     | "the page "
  pin      | "pins"    | ""
}

// Gives the edition of this date one of its saved pages or pins. A pin may be of any kind.
fn restore(edit board: Board, archive: Archive, date: Date, role: Role, named: SavedCapture) {
  require board.editions.has(date)

  name = "{role.before_name}{named.address} of {named.date}"
  found = archive.find(named.identity())
  capture = (if role is :pin or found?.kind == :page { found } else { none })
    else fail BadBoard { reason: "edition {date} {role.verb} {name}, which isn't in the list" }

  is_second = match role {
    :page => board.editions[date].pages.has(capture.address)
    :pin => board.editions[date].pins.has(capture.address)
  }

  if is_second {
    fail BadBoard { reason: "edition {date} {role.verb} two captures of {capture.address}" }
  }

  match role {
    :page if board.is_unsorted(capture) => board.place(capture, date)
    :page => fail BadBoard { reason: "{name} is in two editions" }
    :pin => board.set_pin(date, capture.address, capture)
  }
}

// An earlier version may have saved the address in a spelling that's no longer the normal one, such
// as with a | that's now %7C. So it's normalized again, as the list's addresses were.
fn SavedCapture.identity(self) -> Identity {
  address = addresses.normalize(@address) else @address
  Identity { address, date: @date, label: @label, visit: @visit }
}
