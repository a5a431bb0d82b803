// The sheet on which an address's captures are compared, and one is chosen.
import extra/term_ui as ui
import extra/tui { Run, Style }
import ./app { App }
import ./cards
import ./comparing { Comparing }
import ./comparisons { Outcome, Row }
import ./dialogs
import ./paging
import ./wording

pub fn show(edit app: App, take comparing: Comparing) {
  rows = copy comparing.comparison.rows
  ui.dialog(
    "comparison",
    "Captures for {app.current().name()}",
    width: :fill,
    height: :fill,
    () => {
      name = wording.short_address(app.site, comparing.comparison.address)
      ui.label(name, style: Style { bold: true })
      ui.label(
        "Each row has the figures that the lane would show if it were chosen.",
        style: cards.muted,
      )
      ui.separator()
      if not comparing.is_asking {
        comparing.row = paging.turn_from_selection("captures", rows.size, comparing.row)
      }

      ui.with_size((columns, height) => list_rows(app, edit comparing, columns, height))
      ui.label("↑↓ select  Enter choose  Esc back", style: cards.muted)
      app.mode = :comparing(comparing)
      if ui.is_pressed(:enter) { comparing.choose(edit app) }
      if ui.is_pressed(:escape) { comparing.close(edit app) }
    },
  )

  if comparing.is_asking { dialogs.confirm_taking(edit app, comparing) }
}

fn list_rows(app: App, edit comparing: Comparing, columns: Size, height: Size) {
  (archive, board) = (app.archive.value, app.workspace.board.value)
  rows = copy comparing.comparison.rows
  selected = comparing.row

  // The selected row is in view, so the columns are measured over at least the rows on the screen.
  outcomes = comparing.comparison.outcomes_so_far(archive, board, selected, reach: height)
  widths = Widths.of(rows.value, outcomes.value)
  comparing.row = ui.list("captures", rows.size, selected, at => {
    outcome = comparing.comparison.outcome(archive, board, at)
    draw_row(rows[at], outcome, widths, columns, at == selected)
  })
}

fn name_of(row: Row) -> Text {
  capture = row.action.capture() else return "automatic"
  "{capture.date.written}  {capture.label}  {capture.visit else "-"}"
}

fn place_of(row: Row) -> Text {
  if row.is_held { "held" } else { row.taken_from.map(date => "in {date}") else "" }
}

fn spread_of(outcome: Outcome) -> Text {
  outcome.figures.spread.map(dates => "↔ {wording.length_of(dates)}") else ""
}

// The widest that each part of a row is, so that they line up. Figures count once they're known.
data Widths { name: Size = 0, place: Size = 0, spread: Size = 0, tallies: Size = 0 }

fn Widths.of(rows: [Row], outcomes: Map<Size, Outcome>) -> Widths {
  var widths = Widths {}
  for row in rows {
    widths.name = max(widths.name, tui.display_width(name_of(row)))
    widths.place = max(widths.place, tui.display_width(place_of(row)))
  }

  for _, outcome in outcomes {
    widths.spread = max(widths.spread, tui.display_width(spread_of(outcome)))
    widths.tallies = max(widths.tallies, tui.row_width(cards.tallies(outcome.figures)))
  }

  widths
}

// The mark, the spaces between the parts, and the list's scrollbar.
const margins = 8

// A row that's too wide has its figures on a second line, so that nothing is cut short.
fn draw_row(row: Row, outcome: Outcome, widths: Widths, columns: Size, is_selected: Bool) {
  fits = widths.name + widths.place + widths.spread + widths.tallies + margins <= columns
  ui.row(gap: 1, () => {
    match outcome.mark {
      none => ui.label(" ")
      some(mark) => ui.label(cards.sign(mark), style: cards.color(mark))
    }

    style = Style { reverse: is_selected }
    if fits {
      ui.row(gap: 2, style: style, () => {
        ui.label(name_of(row), width: :fixed(widths.name))
        draw_outcome(row, outcome, widths)
      })
    } else {
      ui.column(width: :fill, style: style, () => {
        ui.text(name_of(row))
        ui.row(padding: (2, 0), () => draw_outcome(row, outcome, widths))
      })
    }
  })
}

fn draw_outcome(row: Row, outcome: Outcome, widths: Widths) {
  start: List<Run> = [
    Run { text: place_of(row).pad_end(widths.place), style: Style { bold: true } },
    Run { text: "  {spread_of(outcome).pad_end(widths.spread)} " },
  ]

  ui.styled_text(start + cards.tallies(outcome.figures))
}
