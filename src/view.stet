// What the screen shows, and what each key does.
import extra/term_ui as ui
import extra/tui { Style }
import ./app { App }
import ./cards
import ./holdings { Nest }

// The lists highlight one line of the selected item themselves, so that a card keeps its colors.
pub const theme = ui.Theme { selection: Style {}, inactive_selection: Style {} }

pub fn show(edit app: App) {
  ui.row(() => {
    ui.label(" {app.site}", style: Style { bold: true }, width: :fill)
    cards.legend()
  })

  pages = app.archive.pages
  ui.panel("Unsorted", height: :fill, () => {
    app.selected = ui.list("pages", pages.size, app.selected, row => {
      nest = Nest.alone(app.archive.value, pages[row])
      cards.card(nest, app.site, row == app.selected, app.is_folded)
    })
  })

  if ui.is_pressed(:char('z'), help: "fold") { app.is_folded = not app.is_folded }
  if ui.is_pressed(:char('q'), help: "quit") { ui.quit() }
  ui.key_help()
}
