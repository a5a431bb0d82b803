// The board as a JSON file. It names each page and pin, and leaves the facts about it to the list.
import json { Json }
import time { Date }
import ./addresses
import ./archive { Archive, Capture }
import ./board { Board, Edition }

data SavedPage { address: Text, date: Text, label: Text, visit: Text? = none }

// A pinned capture is named as a page is.
data SavedEdition { date: Date, title: Text, pages: List<SavedPage>, pins: List<SavedPage> = [] }
data SavedBoard { editions: List<SavedEdition> }

SavedBoard is Json { is_saved = true }

pub data BadBoard { reason: Text }

// **Dates are never altered.**
spec fn names(named: SavedPage, page: Capture) -> Bool {
  named.address == page.address
    and named.date == page.date.written
    and named.label == page.label
    and named.visit == page.visit
}

// Whether it names these captures and no others.
spec fn names_all(saved: [SavedPage], captures: Map<Text, Capture>) -> Bool {
  (every _, capture in captures { saved.any(named => names(named, capture)) })
    and every named in saved {
      captures.get(named.address) is some(capture) and names(named, capture)
    }
}

spec fn records(saved: SavedEdition, edition: Edition) -> Bool {
  saved.title == edition.title
    and names_all(saved.pages, edition.pages)
    and names_all(saved.pins, edition.pins)
}

fn name_all(captures: Map<Text, Capture>) -> List<SavedPage> {
  proved require every address, capture in captures { capture.address == address }

  claim names_all(result, captures)

  captures.map((address, capture) => {
    SavedPage { address, date: capture.date.written, label: capture.label, visit: capture.visit }
  })
}

fn SavedEdition.of(date: Date, edition: Edition) -> SavedEdition {
  claim result.date == date and records(result, edition)

  SavedEdition {
    date,
    title: edition.title,
    pages: name_all(edition.pages),
    pins: name_all(edition.pins),
  }
}

fn SavedBoard.of(board: Board) -> SavedBoard {
  // **No sorting is lost.**
  claim every date, _ in board.editions { result.editions.any(saved => saved.date == date) }
  claim every saved in result.editions {
    board.editions.get(saved.date) is some(edition) and records(saved, edition.value)
  }

  SavedBoard {
    editions: board.dates().map(date => SavedEdition.of(date, board.editions[date].value)),
  }
}

pub fn encode(board: Board) -> Text { json.pretty(json.encode(SavedBoard.of(board))) }

// The file may have been edited, or the list changed. Whatever doesn't fit is refused, since the
// next save would drop it.
pub fn decode(bytes: [u8], archive: Archive) -> Board {
  saved = json.decode_saved<SavedBoard>(bytes) catch e { fail BadBoard { reason: "{e}" } }
  var board = Board.new()
  for edition in saved.editions {
    date = edition.date
    board.add_edition(date, edition.title) catch _ {
      fail BadBoard { reason: "two editions are dated {date}" }
    }

    for named in edition.pages {
      name = "the page {named.address} of {named.date}"
      page = captures_named(archive, named).first_where(capture => capture.kind is :page)
        else fail BadBoard { reason: "edition {date} has {name}, which isn't in the list" }

      if board.editions[date].pages.has(page.address) {
        fail BadBoard { reason: "edition {date} has two captures of {page.address}" }
      }

      if not board.is_unsorted(page) { fail BadBoard { reason: "{name} is in two editions" } }
      board.place(page, date)
    }

    for named in edition.pins {
      name = "{named.address} of {named.date}"
      [file, ..] = captures_named(archive, named)
        else fail BadBoard { reason: "edition {date} pins {name}, which isn't in the list" }

      if board.editions[date].pins.has(file.address) {
        fail BadBoard { reason: "edition {date} pins two captures of {file.address}" }
      }

      board.set_pin(date, file.address, file)
    }
  }

  board
}

fn captures_named(archive: Archive, named: SavedPage) -> List<Capture> {
  address = addresses.normalize(named.address) else named.address
  archive.history(address).filter(capture => {
    capture.date.written == named.date
      and capture.label == named.label
      and capture.visit == named.visit
  })
}
