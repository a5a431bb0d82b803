// The board as a JSON file. It names each page, and leaves the facts about it to the list.
import json { Json }
import time { Date }
import ./addresses
import ./archive { Archive, Capture }
import ./board { Board, Edition }

data SavedPage { address: Text, date: Text, label: Text, visit: Text? = none }
data SavedEdition { date: Date, title: Text, pages: List<SavedPage> }
data SavedBoard { editions: List<SavedEdition> }

SavedBoard is Json { is_saved = true }

pub data BadBoard { reason: Text }

// **Dates are never altered.**
spec fn names(named: SavedPage, page: Capture) -> Bool {
  named.address == page.address
    and named.date == page.date.written
    and named.label == page.label
    and named.visit == page.visit
}

// Whether it has the edition's title, and names its pages and no others.
spec fn records(saved: SavedEdition, edition: Edition) -> Bool {
  saved.title == edition.title
    and (every _, page in edition.pages { saved.pages.any(named => names(named, page)) })
    and every named in saved.pages {
      edition.pages.get(named.address) is some(page) and names(named, page)
    }
}

fn SavedEdition.of(date: Date, edition: Edition) -> SavedEdition {
  claim result.date == date and records(result, edition)

  pages = edition.pages.map((address, page) => {
    SavedPage { address, date: page.date.written, label: page.label, visit: page.visit }
  })

  SavedEdition { date, title: edition.title, pages }
}

fn SavedBoard.of(board: Board) -> SavedBoard {
  // **No sorting is lost.**
  claim every date, _ in board.editions { result.editions.any(saved => saved.date == date) }
  claim every saved in result.editions {
    board.editions.get(saved.date) is some(edition) and records(saved, edition.value)
  }

  SavedBoard {
    editions: board.dates().map(date => SavedEdition.of(date, board.editions[date].value)),
  }
}

pub fn encode(board: Board) -> Text { json.pretty(json.encode(SavedBoard.of(board))) }

// The file may have been edited, or the list changed. Whatever doesn't fit is refused, since the
// next save would drop it.
pub fn decode(bytes: [u8], archive: Archive) -> Board {
  saved = json.decode_saved<SavedBoard>(bytes) catch e { fail BadBoard { reason: "{e}" } }
  var board = Board.new()
  for edition in saved.editions {
    date = edition.date
    board.add_edition(date, edition.title) catch _ {
      fail BadBoard { reason: "two editions are dated {date}" }
    }

    for named in edition.pages {
      name = "the page {named.address} of {named.date}"
      address = addresses.normalize(named.address) else named.address
      page = archive.history(address).first_where(capture => {
        capture.date.written == named.date
          and capture.label == named.label
          and capture.visit == named.visit
          and capture.kind is :page
      }) else fail BadBoard { reason: "edition {date} has {name}, which isn't in the list" }

      if board.editions[date].pages.has(page.address) {
        fail BadBoard { reason: "edition {date} has two captures of {page.address}" }
      }

      if not board.is_unsorted(page) { fail BadBoard { reason: "{name} is in two editions" } }
      board.place(page, date)
    }
  }

  board
}
