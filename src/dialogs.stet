// The questions that are asked over the lanes, or over a comparison.
import time { Date }
import extra/term_ui as ui
import extra/tui { Style }
import ./app { App, Mode }
import ./archive { Capture }
import ./cards
import ./comparing { Comparing }
import ./editing { Form }
import ./filling { Fill }
import ./joining { Join }
import ./moving { Move }
import ./wording

// The words that frame a question, and the mode that Esc goes back to.
data Question {
  title: Text,
  enter_does: Text,
  escape_does: Text = "cancel",
  back: Mode = :browsing,
  // A question that's asked over another needs a name of its own.
  name: Text = "question",
}

// Draws a question, with any problem with its answer inside it. Enter is left to `children`, since
// a text input takes that key for itself.
fn ask(edit app: App, question: Question, children: fn(edit App)) {
  ui.dialog(question.name, question.title, width: :fixed(76), () => {
    children(edit app)
    ui.label(app.notice?.text else "", style: Style { color: :red })
    ui.label("Enter {question.enter_does}  Esc {question.escape_does}", style: cards.muted)
    if ui.is_pressed(:escape) { app.mode = question.back }
  })
}

// The style for what the curator would give up by going on.
const warning = Style { color: :yellow }

fn sends_back(rival: Capture) -> Text {
  "This sends the capture of {rival.date.written} back to Unsorted."
}

// Returns true at Enter.
fn field(name: Str, edit value: Text, placeholder: Str = "") -> Bool {
  var is_entered = false
  ui.row(() => {
    ui.label(name, style: Style { bold: true }, width: :fixed(7))
    is_entered = ui.text_input(name, edit value, placeholder: placeholder)
  })

  is_entered
}

pub fn edition_form(edit app: App, take form: Form) {
  title = if form.editing is none { "New edition" } else { "Change the edition" }
  ask(edit app, Question { title, enter_does: "save  Tab next field" }, (edit inner) => {
    at_date = field("Date", edit form.date, "YYYY-MM-DD")
    at_title = field("Title", edit form.title, "optional")
    inner.mode = :naming(form)
    if at_date or at_title { form.submit(edit inner) }
  })

  // The form stays open below the question, so that it keeps its focus and its cursor.
  if form.join is some(join) { confirm_join(edit app, form, join) }
}

fn confirm_join(edit app: App, form: Form, join: Join) {
  question = Question {
    title: "Join {join.date} into {join.into}?",
    enter_does: "join",
    escape_does: "back",
    back: :naming(Form { ..form, join: none }),
    name: "join",
  }

  ask(edit app, question, (edit inner) => {
    ui.text("Its pages and pins go into {join.into}, which will then have:")
    cards.summary(join.pages.with_noun("page", "pages"), join.figures)
    if join.replaced_pages > 0 {
      pages = join.replaced_pages.with_noun("page", "pages")
      ui.text(
        "This sends {pages} of {join.into} back to Unsorted, where both have the same address.",
        style: warning,
      )
    }

    if join.replaced_pins > 0 {
      pins = join.replaced_pins.with_noun("pin", "pins")
      ui.text(
        "This replaces {pins} of {join.into}, where both pin the same address.",
        style: warning,
      )
    }

    if ui.is_pressed(:enter) { join.finish(edit inner) }
  })
}

pub fn confirm_removal(edit app: App, date: Date) {
  ask(
    edit app,
    Question { title: "Delete edition {date}?", enter_does: "delete" },
    (edit inner) => {
      ui.text("Its pages go back to Unsorted.")
      if ui.is_pressed(:enter) { editing.remove(edit inner, date) }
    },
  )
}

pub fn fill_form(edit app: App, take fill: Fill) {
  ask(
    edit app,
    Question { title: "Fill edition {fill.date}", enter_does: "fill" },
    (edit inner) => {
      among = if inner.search.is_empty() { "" } else { " that the search shows" }
      ui.text(
        "For each address that it lacks, add the nearest unsorted page{among}, if that's within so many days of its date."
      )
      is_entered = field("Days", edit fill.days)
      ui.label(
        fill.pages(inner).map(pages => "That adds {pages.size.with_noun("page", "pages")}.") else ""
      )
      inner.mode = :filling(fill)
      if is_entered { fill.finish(edit inner) }
    },
  )
}

pub fn find(edit app: App, take search: Text) {
  ask(edit app, Question { title: "Show only some pages", enter_does: "find" }, (edit inner) => {
    is_entered = field("Find", edit search, "part of an address or a visit, or the start of a date")
    inner.mode = :finding(search)
    if is_entered { inner.find(search) }
  })
}

const max_lanes_shown = 8

pub fn choose_lane(edit app: App, move: Move) {
  page = move.page

  // The date goes first, since a long title is cut short.
  title = "Move the {page.date.written} capture of {wording.short_address(app.site, page.address)}"
  ask(edit app, Question { title, enter_does: "move  ↑↓ choose" }, (edit inner) => {
    height: ui.Length = :fixed(min(inner.lanes.size, max_lanes_shown))
    lane = ui.list("lanes", inner.lanes.size, move.lane, height: height, index => {
      target = inner.lanes[index]
      ui.row(gap: 2, style: Style { reverse: index == move.lane }, () => {
        ui.label("{index} {target.name()}", width: :fill)
        if target.rival_of(page) is not none { ui.label("has this address") }
        distance = target.date().map(date => days_after(page, date)) else ""
        ui.label(
          if index == inner.lane { "here" } else { distance },
          align: :right,
          width: :fixed(11),
        )
      })
    })

    // A label always takes one row, so the question keeps its height from lane to lane.
    ui.separator()
    ui.label(inner.lanes[lane].rival_of(page).map(sends_back) else "", style: warning)
    proposed = Move { page, lane }
    inner.mode = :moving(proposed)
    if ui.is_pressed(:enter) { proposed.finish(edit inner) }
  })
}

fn days_after(page: Capture, date: Date) -> Text {
  day = time.date(page.date.earliest)
  if day == date { "same day" } else { wording.offset(day.start_of_day(), date.start_of_day()) }
}

pub fn confirm_taking(edit app: App, comparing: Comparing) {
  row = comparing.comparison.rows[comparing.row]
  (:page(page), some(other)) =
    (row.action, row.taken_from) else panic("nothing else is asked about")
  question = Question {
    title: "Take this page from edition {other}?",
    enter_does: "move",
    back: :comparing(Comparing { ..comparing, is_asking: false }),
  }

  ask(edit app, question, (edit inner) => {
    ui.text("The capture of {page.date.written} leaves it, and moves to {inner.current().name()}.")
    if inner.current().rival_of(page) is some(rival) { ui.text(sends_back(rival), style: warning) }
    if ui.is_pressed(:enter) { comparing.choose(edit inner) }
  })
}
