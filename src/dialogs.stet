// The questions that are asked over the lanes.
import time { Date }
import extra/term_ui as ui
import extra/tui { Style }
import ./app { App, Fill, Form, Join, Move }
import ./archive { Capture }
import ./cards
import ./wording

// A dialog that Esc closes. It shows a problem with its answer inside itself.
fn question(edit app: App, title: Str, enter_does: Str, children: fn(edit App)) {
  ui.dialog("question", title, width: :fixed(76), () => {
    children(edit app)
    ui.label(app.notice?.text else "", style: Style { color: :red })
    ui.label("Enter {enter_does}  Esc cancel", style: Style { dim: true })
    if ui.is_pressed(:escape) { app.mode = :browsing }
  })
}

// Returns true at Enter.
fn field(name: Str, edit value: Text, placeholder: Str = "") -> Bool {
  var is_entered = false
  ui.row(() => {
    ui.label(name, style: Style { bold: true }, width: :fixed(7))
    is_entered = ui.text_input(name, edit value, placeholder: placeholder)
  })

  is_entered
}

pub fn edition_form(edit app: App, take form: Form) {
  title = if form.editing is none { "New edition" } else { "Change the edition" }
  question(edit app, title, "save  Tab next field", (edit inner) => {
    at_date = field("Date", edit form.date, "YYYY-MM-DD")
    at_title = field("Title", edit form.title, "optional")
    inner.mode = :naming(form)
    if at_date or at_title { inner.submit(form) }
  })

  // The form stays open below the question, so that it keeps its focus and its cursor.
  if form.join is some(join) { confirm_join(edit app, form, join) }
}

fn confirm_join(edit app: App, form: Form, join: Join) {
  ui.dialog("join", "Join {join.date} into {join.into}?", width: :fixed(76), () => {
    ui.text("Its pages and pins go into {join.into}, which will then have:")
    cards.summary(join.pages.with_noun("page", "pages"), join.figures)
    if join.replaced_pages > 0 {
      pages = join.replaced_pages.with_noun("page", "pages")
      ui.text(
        "This sends {pages} of {join.into} back to Unsorted, where both have the same address.",
        style: Style { color: :yellow },
      )
    }

    if join.replaced_pins > 0 {
      pins = join.replaced_pins.with_noun("pin", "pins")
      ui.text(
        "This replaces {pins} of {join.into}, where both pin the same address.",
        style: Style { color: :yellow },
      )
    }

    ui.label("")
    ui.label("Enter join  Esc back", style: cards.muted)
    if ui.is_pressed(:enter) { app.finish_join(join) }
    if ui.is_pressed(:escape) { app.mode = :naming(Form { ..form, join: none }) }
  })
}

pub fn confirm_removal(edit app: App, date: Date) {
  question(edit app, "Delete edition {date}?", "delete", (edit inner) => {
    ui.text("Its pages go back to Unsorted.")
    if ui.is_pressed(:enter) { inner.remove_edition(date) }
  })
}

pub fn fill_form(edit app: App, take fill: Fill) {
  question(edit app, "Fill edition {fill.date}", "fill", (edit inner) => {
    among = if inner.search.is_empty() { "" } else { " that the search shows" }
    ui.text(
      "For each address that it lacks, add the nearest unsorted page{among}, if that's within so many days of its date."
    )
    is_entered = field("Days", edit fill.days)
    ui.label(
      inner.fillers(fill).map(pages => "That adds {pages.size.with_noun("page", "pages")}.") else ""
    )
    inner.mode = :filling(fill)
    if is_entered { inner.finish_fill(fill) }
  })
}

pub fn find(edit app: App, take search: Text) {
  question(edit app, "Show only some pages", "find", (edit inner) => {
    is_entered = field("Find", edit search, "part of an address or a visit, or the start of a date")
    inner.mode = :finding(search)
    if is_entered { inner.find(search) }
  })
}

const max_lanes_shown = 8

pub fn choose_lane(edit app: App, move: Move) {
  page = move.page

  // The date goes first, since a long title is cut short.
  title = "Move the {page.date.written} capture of {wording.short_address(app.site, page.address)}"
  question(edit app, title, "move  ↑↓ choose", (edit inner) => {
    height: ui.Length = :fixed(min(inner.lanes.size, max_lanes_shown))
    lane = ui.list("lanes", inner.lanes.size, move.lane, height: height, index => {
      target = inner.lanes[index]
      ui.row(gap: 2, style: Style { reverse: index == move.lane }, () => {
        ui.label("{index} {target.name()}", width: :fill)
        if target.rival_of(page) is not none { ui.label("has this address") }
        distance = target.date().map(date => days_after(page, date)) else ""
        ui.label(
          if index == inner.lane { "here" } else { distance },
          align: :right,
          width: :fixed(11),
        )
      })
    })

    warning = inner.lanes[lane].rival_of(page).map(rival => {
      "This sends the capture of {rival.date.written} back to Unsorted."
    })

    ui.separator()
    ui.label(warning else "", style: Style { color: :yellow })
    inner.mode = :moving(Move { page, lane })
    if ui.is_pressed(:enter) { inner.finish_move(Move { page, lane }) }
  })
}

fn days_after(page: Capture, date: Date) -> Text {
  day = time.date(page.date.earliest)
  if day == date { "same day" } else { wording.offset(day.start_of_day(), date.start_of_day()) }
}
