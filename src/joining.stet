// Joining one edition into another. The join is worked out before the curator is asked about it,
// and the board that the question describes is the one that's saved.
import time { Date }
import ./app { App }
import ./board { Board, count_replaced }
import ./survey { Figures, Survey }

// The board once the edition of `date` is joined into another, and what that one's lane would show.
pub data Join {
  date: Date,
  into: Date,
  board: Frozen<Board>,
  pages: Size,
  figures: Figures,
  // How many of its own pages and pins the edition that stays would lose.
  replaced_pages: Size,
  replaced_pins: Size,
}

pub fn Join.plan(app: App, date: Date, into: Date, title: Str) -> Join {
  (going, staying) = (app.workspace.board.editions[date], app.workspace.board.editions[into])
  var board = copy app.workspace.board.value
  board.join(date, into, title)
  survey = Survey.of(app.archive.value, board.editions[into].value)
  Join {
    date,
    into,
    board: Frozen.of(board),
    pages: survey.pages.size,
    figures: survey.figures(),
    replaced_pages: count_replaced(staying.pages, going.pages),
    replaced_pins: count_replaced(staying.pins, going.pins),
  }
}

pub fn Join.finish(self, edit app: App) {
  var description = "Joined {@date} into {@into}."
  if @replaced_pages > 0 {
    description.add(" {@replaced_pages.with_noun("page is", "pages are")} unsorted again.")
  }

  if @replaced_pins > 0 {
    description.add(" {@replaced_pins.with_noun("pin was", "pins were")} replaced.")
  }

  if app.commit(@board.value, description) { app.go_to(@into) }
}
