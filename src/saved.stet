// The board as a JSON file. It names each page, and leaves the facts about it to the list.
import json { Json }
import time { Date }
import ./archive { Archive }
import ./board { Board }

data SavedPage { address: Text, date: Text, label: Text, visit: Text? = none }
data SavedEdition { date: Date, title: Text, pages: List<SavedPage> }
data SavedBoard { editions: List<SavedEdition> }

SavedBoard is Json { is_saved = true }

pub data BadBoard { reason: Text }

pub fn encode(board: Board) -> Text {
  editions = board.dates().map(date => {
    edition = board.editions[date]
    pages = edition.pages.map((address, page) => {
      SavedPage { address, date: page.date.written, label: page.label, visit: page.visit }
    })

    SavedEdition { date, title: edition.title, pages }
  })

  json.pretty(json.encode(SavedBoard { editions }))
}

// The file may have been edited, or the list changed. Whatever doesn't fit is refused, since the
// next save would drop it.
pub fn decode(bytes: [u8], archive: Archive) -> Board {
  saved = json.decode_saved<SavedBoard>(bytes) catch e { fail BadBoard { reason: "{e}" } }
  var board = Board.new()
  for edition in saved.editions {
    date = edition.date
    board.add_edition(date, edition.title) catch _ {
      fail BadBoard { reason: "two editions are dated {date}" }
    }

    for named in edition.pages {
      name = "the page {named.address} of {named.date}"
      page = archive.history(named.address).first_where(capture => {
        capture.date.written == named.date
          and capture.label == named.label
          and capture.visit == named.visit
          and capture.kind is :page
      }) else fail BadBoard { reason: "edition {date} has {name}, which isn't in the list" }

      if board.editions[date].pages.has(page.address) {
        fail BadBoard { reason: "edition {date} has two captures of {page.address}" }
      }

      if not board.is_unsorted(page) { fail BadBoard { reason: "{name} is in two editions" } }
      board.place(page, date)
    }
  }

  board
}
