// Making an edition, changing its date or title, and deleting it.
import time { Date }
import ./app { App }
import ./board { DateTaken }
import ./joining { Join }

// An edition's date and title as they're being typed. `editing` is none for a new edition.
pub data Form {
  editing: Date?,
  date: Text,
  title: Text = "",
  // The join that the curator is being asked about, if the date is another edition's.
  join: Join? = none,
}

// The form starts with the selected page's day, since that page is likely to go in.
pub fn begin_edition(edit app: App) {
  date = app.current().selected().map(page => "{time.date(page.date.earliest)}") else ""
  app.mode = :naming(Form { editing: none, date })
}

pub fn begin_revision(edit app: App) {
  surveyed = app.selected_edition() else return
  date = surveyed.date
  app.mode = :naming(Form { editing: date, date: "{date}", title: surveyed.edition.title })
}

pub fn Form.submit(self, edit app: App) {
  date = Date.parse(@date.trim()) else return app.warn("Write a real date, like 2001-03-04.")
  title = @title.trim()
  match @editing {
    none => make(edit app, date, title) catch DateTaken(_) {
      app.warn("There's already an edition dated {date}.")
    }
    some(before) => revise(edit app, before, date, title) catch DateTaken(_) {
      app.mode = :naming(Form { ..self, join: Join.plan(app, before, date, title) })
    }
  }
}

fn make(edit app: App, date: Date, title: Str) {
  var board = copy app.workspace.board.value
  board.add_edition(date, title)
  _ = app.commit(board, "Made edition {date}.")
}

fn revise(edit app: App, before: Date, date: Date, title: Str) {
  var board = copy app.workspace.board.value
  board.revise_edition(before, date, title)
  if app.commit(board, "Changed edition {date}.") { app.go_to(date) }
}

pub fn begin_removal(edit app: App) {
  surveyed = app.selected_edition() else return
  app.mode = :removing(surveyed.date)
}

pub fn remove(edit app: App, date: Date) {
  var board = copy app.workspace.board.value
  board.remove_edition(date)
  _ = app.commit(board, "Deleted edition {date}.")
}
