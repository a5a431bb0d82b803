// Filling an edition with the nearest unsorted page at each address that it lacks.
import time { Date }
import ./app { App }
import ./archive { Capture }

// An edition to fill, and the most days that its new pages may be from it, as that's being typed.
pub data Fill { date: Date, days: Text = "30" }

pub fn begin(edit app: App) {
  surveyed = app.selected_edition() else return
  app.mode = :filling(Fill { date: surveyed.date })
}

// Returns the pages that it would add, or none if the days aren't a number. Only the unsorted pages
// that the search shows are candidates.
pub fn Fill.pages(self, app: App) -> List<Capture>? {
  days = try Size.of(try @days.trim().to_int())
  app.workspace.board.fillers(@date, app.lanes[0].pages.value, days)
}

pub fn Fill.finish(self, edit app: App) {
  pages = @pages(app) else return app.warn("Write a whole number of days, 0 or more.")
  if pages.is_empty() { return app.warn("There's nothing to add.") }
  var board = copy app.workspace.board.value
  board.fill(@date, pages)
  _ = app.commit(board, "Added {pages.size.with_noun("page", "pages")} to edition {@date}.")
}
