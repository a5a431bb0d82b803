// What the screen shows, and what each key does.
import extra/term_ui as ui
import ./app { App }

pub fn show(edit app: App) {
  pages = app.archive.pages
  ui.panel("Unsorted", height: :fill, () => {
    app.selected = ui.list("pages", pages.size, app.selected, row => {
      ui.label("{pages[row].date.written} {pages[row].address}")
    })
  })

  if ui.is_pressed(:char('q'), help: "quit") { ui.quit() }
  ui.key_help()
}
