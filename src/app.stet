// The state of the interface, and the one way in which a change is saved, shown and undone. Each
// task that changes or exports the editions has a module of its own, such as moving.stet.
import io
import time { Date }
import ./archive { Archive }
import ./board { Board }
import ./comparing { Comparing }
import ./editing { Form }
import ./filling { Fill }
import ./lanes { Lane, Surveyed }
import ./moving { Move }
import ./outlines { Outline }
import ./workspace { ChangedElsewhere, Workspace }

pub type Mode =
  | browsing
  | naming(Form)
  | removing(Date)
  | moving(Move)
  | filling(Fill)
  | finding(Text)
  | reading(Outline)
  | comparing(Comparing)

pub data Notice { text: Text, is_problem: Bool = false }

pub data App {
  archive: Frozen<Archive>,
  // The origin that has the most captures, which the lanes leave off their addresses.
  site: Text,
  workspace: Workspace,
  lanes: List<Lane>,
  lane: Size = 0,
  mode: Mode = :browsing,
  search: Text = "",
  is_folded: Bool = false,
  // It's shown until the next key.
  notice: Notice? = none,
}

pub fn App.new(take archive: Archive, take workspace: Workspace) -> App {
  site = archive.origins.entry_list().max_by(entry => entry.value)?.key else ""
  laid_out = lanes.lay_out(archive, workspace.board.value, "", [])
  App { archive: Frozen.of(archive), site, workspace, lanes: laid_out }
}

pub fn App.current(self) -> read Lane { @lanes[@lane] }

pub fn App.step_lane(edit self, step: Int) { @lane = (@lane + step).clamp(0, @lanes.size - 1) }

pub fn App.inform(edit self, text: Str) { @notice = Notice { text } }

pub fn App.warn(edit self, text: Str) { @notice = Notice { text, is_problem: true } }

pub fn App.go_to(edit self, date: Date?) {
  @lane = @lanes.find_where(lane => lane.date() == date) else min(@lane, @lanes.size - 1)
}

fn App.refresh(edit self) {
  date = @current().date()
  @lanes = lanes.lay_out(@archive.value, @workspace.board.value, @search, @lanes)
  @go_to(date)
}

pub fn App.find(edit self, search: Str) {
  @mode = :browsing
  @search = search.trim()
  @refresh()
}

// Does work that needs the saved work to be as this window last saw it. If it isn't, this tells the
// curator and returns false. Any other failure is left to the caller, to put in its own words.
pub fn App.unless_changed_elsewhere<E>(
  edit self,
  work: fn(edit App) fails ChangedElsewhere | E,
) -> Bool {
  work(edit self) catch ChangedElsewhere(_) {
    @warn("The saved work was changed elsewhere. Quit and restart to see it.")
    return false
  }

  true
}

// Saves a new board and shows it. Returns false if it couldn't be saved.
pub fn App.commit(edit self, take board: Board, description: Str) -> Bool {
  @mode = :browsing
  @unless_changed_elsewhere((edit app) => {
    app.workspace.commit(board, description)
    app.refresh()
    app.inform(description)
  }) catch io.Error(problem) {
    @warn("Not done, because it couldn't be saved: {problem}")
    false
  }
}

pub fn App.undo(edit self) {
  _ = @unless_changed_elsewhere((edit app) => {
    description = app.workspace.undo() else return app.warn("There's nothing to undo.")
    app.refresh()
    app.inform("Undone: {description}")
  }) catch io.Error(problem) {
    @warn("Not undone, because it couldn't be saved: {problem}")
  }
}

// Tells the curator if the selected lane isn't an edition.
pub fn App.selected_edition(edit self) -> Surveyed? {
  if @lane == 0 { @warn("Go to an edition first, with → or n.") }
  @current().surveyed
}

pub fn App.open_page(edit self) {
  page = @current().selected() else return
  @mode = :reading(Outline.of_page(@archive.value, @current(), page))
}

pub fn App.open_report(edit self) {
  surveyed = @selected_edition() else return
  @mode = :reading(Outline.of_edition(surveyed))
}
