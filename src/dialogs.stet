// The questions that are asked over the lanes.
import time { Date }
import extra/term_ui as ui
import extra/tui { Style }
import ./app { App, Form }

// A dialog that Esc closes. It shows a problem with its answer inside itself.
fn question(edit app: App, title: Str, enter_does: Str, children: fn(edit App)) {
  ui.dialog("question", title, width: :fixed(64), () => {
    children(edit app)
    ui.label(app.notice?.text else "", style: Style { color: :red })
    ui.label("Enter {enter_does}  Esc cancel", style: Style { dim: true })
    if ui.is_pressed(:escape) { app.mode = :browsing }
  })
}

// Returns true at Enter.
fn field(name: Str, edit value: Text, placeholder: Str = "") -> Bool {
  var is_entered = false
  ui.row(() => {
    ui.label(name, style: Style { bold: true }, width: :fixed(7))
    is_entered = ui.text_input(name, edit value, placeholder: placeholder)
  })

  is_entered
}

pub fn edition_form(edit app: App, take form: Form) {
  title = if form.editing is none { "New edition" } else { "Change the edition" }
  question(edit app, title, "save  Tab next field", (edit inner) => {
    at_date = field("Date", edit form.date, "YYYY-MM-DD")
    at_title = field("Title", edit form.title, "optional")
    inner.mode = :naming(form)
    if at_date or at_title { inner.submit(form) }
  })
}

pub fn confirm_removal(edit app: App, date: Date) {
  question(edit app, "Delete edition {date}?", "delete", (edit inner) => {
    ui.text("Its pages go back to Unsorted.")
    if ui.is_pressed(:enter) { inner.remove_edition(date) }
  })
}
