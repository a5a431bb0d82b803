// Moving a page to another lane.
import io
import ./app { App }
import ./archive { Capture }
import ./board { days_apart }
import ./lanes { Lane }
import ./wording

// A page, and the lane that's proposed for it.
pub data Move { page: Capture, lane: Size }

// Proposes the edition that's nearest in date, or Unsorted for a page that's in an edition.
pub fn begin(edit app: App) {
  page = app.current().selected() else return
  nearest = app.workspace.board.dates().find_min_by(date => days_apart(date, page))
    else return app.warn("Make an edition first, with n.")
  app.mode = :moving(Move { page, lane: if app.lane == 0 { nearest + 1 } else { 0 } })
}

// Moves the selected page at once, unless that would displace another, which is asked about first.
pub fn send_to(edit app: App, lane: Size) {
  page = app.current().selected() else return
  target = app.lanes.get(lane) else return app.warn("There's no lane {lane}.")
  move = Move { page, lane }
  if target.rival_of(page) is none { return move.finish(edit app) }

  // There's no point in asking about a move that would be refused. Saving reports any other fault.
  _ = app.unless_changed_elsewhere((edit inner) => {
    _ = inner.workspace.check_unchanged() catch io.Error(_) {}
    inner.mode = :moving(move)
  })
}

pub fn Move.finish(self, edit app: App) {
  app.mode = :browsing
  if @lane == app.lane { return }
  target = app.lanes[@lane]
  description = describe(app.site, @page, target)
  var board = copy app.workspace.board.value
  if target.date() is some(date) { board.place(@page, date) } else { board.unsort(@page) }
  if app.commit(board, description) { app.lanes[@lane].select(@page) }
}

// `target` is the lane as it is before the move.
pub fn describe(site: Str, page: Capture, target: Lane) -> Text {
  moved = "Moved {wording.short_address(site, page.address)} to {target.name()}."
  rival = target.rival_of(page) else return moved
  "{moved} Its capture of {rival.date.written} is unsorted again."
}
