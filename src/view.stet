// What the screen shows, and what each key does.
import extra/term_ui as ui
import extra/tui { Run, Style }
import ./app { App }
import ./cards
import ./comparing
import ./comparison_sheet
import ./dialogs
import ./editing
import ./exporting
import ./filling
import ./lanes { Lane }
import ./moving
import ./paging
import ./sheets

// The lists highlight one line of the selected item themselves, so that a card keeps its colors.
pub const theme = ui.Theme { selection: Style {}, inactive_selection: Style {} }

const min_lane_width = 26

pub fn show(edit app: App) {
  ui.intercept_keys(_ => {
    app.notice = none
    false
  })

  ui.with_size((columns, _) => all_lanes(edit app, columns))
  status_line(app)
  key_help()
  lane_keys(edit app)
  match copy app.mode {
    :browsing => ui.focus(list_name(app.current()))
    :naming(form) => dialogs.edition_form(edit app, form)
    :removing(date) => dialogs.confirm_removal(edit app, date)
    :moving(move) => dialogs.choose_lane(edit app, move)
    :filling(fill) => dialogs.fill_form(edit app, fill)
    :finding(search) => dialogs.find(edit app, search)
    :reading(outline) => sheets.sheet(edit app, outline)
    :comparing(comparing) => comparison_sheet.show(edit app, comparing)
  }
}

fn lane_keys(edit app: App) {
  if ui.is_pressed(:left) { app.step_lane(-1) }
  if ui.is_pressed(:right) { app.step_lane(1) }
  if ui.is_pressed(:enter) { app.open_page() }
  if ui.is_pressed(:char('m')) { moving.begin(edit app) }
  for lane, digit in "0123456789".char_list() {
    if ui.is_pressed(:char(digit)) { moving.send_to(edit app, lane) }
  }

  if ui.is_pressed(:char('/')) { app.mode = :finding(app.search) }
  if ui.is_pressed(:escape) { app.find("") }
  if ui.is_pressed(:char('z')) { app.is_folded = not app.is_folded }
  if ui.is_pressed(:char('u')) { app.undo() }
  if ui.is_pressed(:char('q')) { ui.quit() }

  if ui.is_pressed(:char('n')) { editing.begin_edition(edit app) }
  if ui.is_pressed(:char('f')) { filling.begin(edit app) }
  if ui.is_pressed(:char('r')) { app.open_report() }
  if ui.is_pressed(:char('c')) { comparing.begin_with_page(edit app) }
  if ui.is_pressed(:char('e')) { editing.begin_revision(edit app) }
  if ui.is_pressed(:char('d')) { editing.begin_removal(edit app) }
  if ui.is_pressed(:char('x')) { exporting.export_all(edit app) }
}

// The help has a fixed height, so that the lanes don't jump.
fn key_help() {
  help_line("Pages   ", [
    ("←→↑↓", "select"),
    ("Enter", "open"),
    ("m/0-9", "move"),
    ("/", "find"),
    ("z", "fold"),
    ("u", "undo"),
    ("q", "quit"),
  ])
  help_line("Editions", [
    ("n", "new"),
    ("f", "fill"),
    ("r", "report"),
    ("c", "compare"),
    ("e", "edit"),
    ("d", "delete"),
    ("x", "export all"),
  ])
}

fn help_line(topic: Str, keys: [(Str, Str)]) {
  var runs: List<Run> = [Run { text: topic, style: cards.muted }]
  for (key, action) in keys {
    runs.push(Run { text: "  {key} ", style: Style { bold: true } })
    runs.push(Run { text: action, style: cards.muted })
  }

  ui.styled_text(runs, wraps: false)
}

// The unsorted lane stays on the left, and the editions that fit are shown beside it.
fn all_lanes(edit app: App, columns: Size) {
  room = max(columns / min_lane_width - 1, 1)
  first = max(app.lane - room + 1, 1)
  end = min(first + room, app.lanes.size)
  ui.row(gap: 1, () => {
    heading = if app.search.is_empty() { app.site } else { "Finding {app.search} (Esc shows all)" }
    ui.label(" {heading}", style: Style { bold: true }, width: :fill)
    if first > 1 { ui.label("‹ {first - 1} earlier") }
    if end < app.lanes.size { ui.label("{app.lanes.size - end} later ›") }
    cards.legend()
  })

  ui.row(height: :fill, () => {
    lane_panel(edit app, 0)
    for index in first..end { lane_panel(edit app, index) }
    if app.lanes.size == 1 {
      ui.column(width: :fill, padding: (2, 2), () => {
        ui.text("There are no editions yet. Press n to make one.", style: cards.muted)
      })
    }
  })
}

fn list_name(lane: Lane) -> Text { lane.date().map(date => "{date}") else "unsorted" }

fn lane_panel(edit app: App, index: Size) {
  lane = app.lanes[index]
  ui.panel("{index} {lane.name()}", width: :fill, height: :fill, () => {
    lane_summary(lane)
    ui.separator()
    has_keys = index == app.lane and app.mode is :browsing
    selected = if has_keys {
      paging.turn_from_selection(list_name(lane), lane.pages.size, lane.row)
    } else {
      lane.row
    }

    row = ui.list(list_name(lane), lane.pages.size, selected, at => {
      nest = lane.nest(app.archive.value, lane.pages[at])
      cards.card(nest, app.site, index == app.lane and at == lane.row, app.is_folded)
    })

    app.lanes[index].row = row
  })
}

fn lane_summary(lane: Lane) {
  shown = if lane.pages.size < lane.total { "{lane.pages.size.with_commas()} of " } else { "" }
  pages = "{shown}{lane.total.with_noun("page", "pages")}"
  figures = lane.surveyed?.survey.figures() else return ui.label(pages)
  cards.summary(pages, figures)
}

fn status_line(app: App) {
  if app.mode is :browsing and app.notice is some(notice) { return sheets.notice_line(notice) }
  ui.label(app.current().selected().map(page => "{page.date.written}  {page.address}") else "")
}
