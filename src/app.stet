// The state of the interface, and what the curator can do to it.
import io
import time { Date }
import ./archive { Archive }
import ./board { Board }
import ./comparisons { Action, Comparison, Outcome }
import ./editing { Form }
import ./filling { Fill }
import ./lanes { Lane, Surveyed }
import ./moving { Move }
import ./outlines { Outline }
import ./wording
import ./workspace { ChangedElsewhere, Workspace }

// A comparison, its selected row, and the sheet that it was opened from, if any.
pub data Comparing {
  comparison: Frozen<Comparison>,
  row: Size,
  opened_from: Outline?,
  // Those of the rows that have come near the screen, by position. There may be thousands more.
  outcomes: Frozen<Map<Size, Outcome>> = Frozen.of(Map()),
  // Whether the curator is being asked about taking that row's page from another edition.
  is_asking: Bool = false,
}

pub type Mode =
  | browsing
  | naming(Form)
  | removing(Date)
  | moving(Move)
  | filling(Fill)
  | finding(Text)
  | reading(Outline)
  | comparing(Comparing)

pub data Notice { text: Text, is_problem: Bool = false }

pub data App {
  archive: Frozen<Archive>,
  // The origin that has the most captures, which the lanes leave off their addresses.
  site: Text,
  workspace: Workspace,
  lanes: List<Lane>,
  lane: Size = 0,
  mode: Mode = :browsing,
  search: Text = "",
  is_folded: Bool = false,
  // It's shown until the next key.
  notice: Notice? = none,
}

pub fn App.new(take archive: Archive, take workspace: Workspace) -> App {
  site = archive.origins.entry_list().max_by(entry => entry.value)?.key else ""
  laid_out = lanes.lay_out(archive, workspace.board.value, "", [])
  App { archive: Frozen.of(archive), site, workspace, lanes: laid_out }
}

pub fn App.current(self) -> read Lane { @lanes[@lane] }

pub fn App.step_lane(edit self, step: Int) { @lane = (@lane + step).clamp(0, @lanes.size - 1) }

pub fn App.inform(edit self, text: Str) { @notice = Notice { text } }

pub fn App.warn(edit self, text: Str) { @notice = Notice { text, is_problem: true } }

pub fn App.go_to(edit self, date: Date?) {
  @lane = @lanes.find_where(lane => lane.date() == date) else min(@lane, @lanes.size - 1)
}

fn App.refresh(edit self) {
  date = @current().date()
  @lanes = lanes.lay_out(@archive.value, @workspace.board.value, @search, @lanes)
  @go_to(date)
}

pub fn App.find(edit self, search: Str) {
  @mode = :browsing
  @search = search.trim()
  @refresh()
}

// Does work that needs the saved work to be as this window last saw it. If it isn't, this tells the
// curator and returns false. Any other failure is left to the caller, to put in its own words.
pub fn App.unless_changed_elsewhere<E>(
  edit self,
  work: fn(edit App) fails ChangedElsewhere | E,
) -> Bool {
  work(edit self) catch ChangedElsewhere(_) {
    @warn("The saved work was changed elsewhere. Quit and restart to see it.")
    return false
  }

  true
}

// Saves a new board and shows it. Returns false if it couldn't be saved.
pub fn App.commit(edit self, take board: Board, description: Str) -> Bool {
  @mode = :browsing
  @unless_changed_elsewhere((edit app) => {
    app.workspace.commit(board, description)
    app.refresh()
    app.inform(description)
  }) catch io.Error(problem) {
    @warn("Not done, because it couldn't be saved: {problem}")
    false
  }
}

pub fn App.undo(edit self) {
  _ = @unless_changed_elsewhere((edit app) => {
    description = app.workspace.undo() else return app.warn("There's nothing to undo.")
    app.refresh()
    app.inform("Undone: {description}")
  }) catch io.Error(problem) {
    @warn("Not undone, because it couldn't be saved: {problem}")
  }
}

// Tells the curator if the selected lane isn't an edition.
pub fn App.selected_edition(edit self) -> Surveyed? {
  if @lane == 0 { @warn("Go to an edition first, with → or n.") }
  @current().surveyed
}

pub fn App.open_page(edit self) {
  page = @current().selected() else return
  @mode = :reading(Outline.of_page(@archive.value, @current(), page))
}

pub fn App.open_report(edit self) {
  surveyed = @selected_edition() else return
  @mode = :reading(Outline.of_edition(surveyed))
}

pub fn App.compare_page(edit self) {
  surveyed = @selected_edition() else return
  page = @current().selected() else return @warn("There's no page to compare.")
  @compare(surveyed, page.address, as_pages: true, opened_from: none)
}

pub fn App.compare_entry(edit self, outline: Outline) {
  surveyed = @selected_edition() else return
  selected = outline.selected() else return @warn("There's nothing to compare.")
  entry = outline.lines[selected].entry() else panic("only entries are selected")
  as_pages = match entry.section {
    :doubtful | :dead_links => true
    :files => surveyed.edition.pages.has(entry.address)
    :gaps | :pins => false
  }

  @compare(surveyed, entry.address, as_pages, outline)
}

fn App.compare(
  edit self,
  surveyed: Surveyed,
  address: Str,
  as_pages: Bool,
  take opened_from: Outline?,
) {
  (board, held) = (@workspace.board, surveyed.survey.holdings)
  comparison = {
    if as_pages {
      Comparison.of_pages(@archive.value, board.value, surveyed.date, held, address)
    } else {
      Comparison.of_file(@archive.value, board.value, surveyed.date, held, address)
    }
  } catch refusal {
    name = wording.short_address(@site, address)
    return @warn(match refusal {
      :never_captured => "{name} was never captured, so there's nothing to compare."
      :not_a_page => "{name} wasn't captured as a page, and only pages can be moved."
    })
  }

  @mode =
    :comparing(Comparing { row: comparison.start, comparison: Frozen.of(comparison), opened_from })
}

// Works out any outcome that's lacking within `reach` rows of this one.
pub fn App.survey_rows(self, edit comparing: Comparing, row: Size, reach: Size) {
  var lacking = List<Size>()
  for at in max(row - reach, 0)..min(row + reach + 1, comparing.comparison.rows.size) {
    if not comparing.outcomes.has(at) { lacking.push(at) }
  }

  if lacking.is_empty() { return }
  found = comparing.comparison.outcomes(@archive.value, @workspace.board.value, lacking)
  comparing.outcomes.edit_value(known => {
    for index, at in lacking { known[at] = found[index] }
  })
}

// Chooses the selected row at once, unless that takes a page from another edition, which is asked
// about first.
pub fn App.choose(edit self, comparing: Comparing) {
  row = comparing.comparison.rows[comparing.row]
  if row.taken_from is not none and not comparing.is_asking {
    @mode = :comparing(Comparing { ..comparing, is_asking: true })
    return
  }

  board = row.action.apply(@workspace.board.value, comparing.comparison.date)
  if board != @workspace.board.value { _ = @commit(board, @describe_action(row.action)) }
  @end_comparison(comparing)
}

fn App.describe_action(self, action: Action) -> Text {
  match action {
    :page(page) => moving.describe(@site, page, @current())
    :pin(file) => "Pinned {wording.short_address(@site, file.address)} of {file.date.written}."
    :automatic(address) => "Removed the pin of {wording.short_address(@site, address)}."
  }
}

pub fn App.end_comparison(edit self, comparing: Comparing) {
  @mode = match comparing.opened_from {
    none => :browsing
    some(outline) => :reading(outline.renewed(@archive.value, @current()))
  }
}
