// The sheet on which an address's captures are compared, and one is chosen.
import extra/term_ui as ui
import extra/tui { Run, Style }
import ./app { App, Comparing }
import ./cards
import ./comparisons { Outcome, Row }
import ./dialogs
import ./paging
import ./wording

// The list asks for other rows too, as when it jumps. They're surveyed a few at a time, so as to
// use several cores.
const look_ahead = 7

pub fn show(edit app: App, take comparing: Comparing) {
  comparison = copy comparing.comparison
  rows = comparison.rows
  ui.dialog(
    "comparison",
    "Captures for {app.current().name()}",
    width: :fill,
    height: :fill,
    () => {
      ui.label(wording.short_address(app.site, comparison.address), style: Style { bold: true })
      ui.label(
        "Each row has the figures that the lane would show if it were chosen.",
        style: cards.muted,
      )
      ui.separator()
      if not comparing.is_asking {
        comparing.row = paging.turn_from_selection("captures", rows.size, comparing.row)
      }

      ui.with_size((columns, height) => {
        // The selected row is in view, so this covers the screen before the columns are measured.
        app.survey_rows(edit comparing, comparing.row, height)
        widths = Widths.of(rows, comparing.outcomes.value)
        selected = comparing.row
        comparing.row = ui.list("captures", rows.size, selected, at => {
          if not comparing.outcomes.has(at) { app.survey_rows(edit comparing, at, look_ahead) }
          draw_row(rows[at], comparing.outcomes[at], widths, columns, at == selected)
        })
      })

      ui.label("↑↓ select  Enter choose  Esc back", style: cards.muted)
      app.mode = :comparing(comparing)
      if ui.is_pressed(:enter) { app.choose(comparing) }
      if ui.is_pressed(:escape) { app.end_comparison(comparing) }
    },
  )

  if comparing.is_asking { dialogs.confirm_taking(edit app, comparing) }
}

fn name_of(row: Row) -> Text {
  capture = row.action.capture() else return "automatic"
  "{capture.date.written}  {capture.label}  {capture.visit else "-"}"
}

fn place_of(row: Row) -> Text {
  if row.is_held { "held" } else { row.taken_from.map(date => "in {date}") else "" }
}

fn spread_of(outcome: Outcome) -> Text {
  outcome.figures.spread.map(dates => "↔ {wording.length_of(dates)}") else ""
}

// The widest that each part of a row is, so that they line up. Figures count once they're known.
data Widths { name: Size = 0, place: Size = 0, spread: Size = 0, tallies: Size = 0 }

fn Widths.of(rows: [Row], outcomes: Map<Size, Outcome>) -> Widths {
  var widths = Widths {}
  for row in rows {
    widths.name = max(widths.name, tui.display_width(name_of(row)))
    widths.place = max(widths.place, tui.display_width(place_of(row)))
  }

  for _, outcome in outcomes {
    widths.spread = max(widths.spread, tui.display_width(spread_of(outcome)))
    widths.tallies = max(widths.tallies, tui.row_width(cards.tallies(outcome.figures)))
  }

  widths
}

// The mark, the spaces between the parts, and the list's scrollbar.
const margins = 8

// A row that's too wide has its figures on a second line, so that nothing is cut short.
fn draw_row(row: Row, outcome: Outcome, widths: Widths, columns: Size, is_selected: Bool) {
  fits = widths.name + widths.place + widths.spread + widths.tallies + margins <= columns
  ui.row(gap: 1, () => {
    match outcome.mark {
      none => ui.label(" ")
      some(mark) => ui.label(cards.sign(mark), style: cards.color(mark))
    }

    style = Style { reverse: is_selected }
    if fits {
      ui.row(gap: 2, style: style, () => {
        ui.label(name_of(row), width: :fixed(widths.name))
        draw_outcome(row, outcome, widths)
      })
    } else {
      ui.column(width: :fill, style: style, () => {
        ui.text(name_of(row))
        ui.row(padding: (2, 0), () => draw_outcome(row, outcome, widths))
      })
    }
  })
}

fn draw_outcome(row: Row, outcome: Outcome, widths: Widths) {
  start: List<Run> = [
    Run { text: place_of(row).pad_end(widths.place), style: Style { bold: true } },
    Run { text: "  {spread_of(outcome).pad_end(widths.spread)} " },
  ]

  ui.styled_text(start + cards.tallies(outcome.figures))
}
