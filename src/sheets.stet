// The full-screen sheets: all about one page, and all that's wrong with one edition.
import extra/term_ui as ui
import extra/tui { Style }
import ./app { App, Notice }
import ./archive { Capture }
import ./cards
import ./comparing
import ./evidence
import ./holdings { Nest, Part, Spread, Standing }
import ./outlines { Outline }
import ./paging { Turn }
import ./survey { Cause, Missing, Survey }
import ./wording

const bar_width = 24

// Deeper files are indented no further, so that their names stay on the screen.
const max_indents = 8

pub fn sheet(edit app: App, take outline: Outline) {
  // The list has room for every line, however many there are.
  claim before ui.list(count: rows) { rows == (old outline).lines.size }

  lane = app.current().name()
  title = if outline.nest is none { "Edition {lane}" } else { "Page in {lane}" }
  ui.dialog("sheet", title, width: :fill, height: :fill, () => {
    is_unsorted = app.current().surveyed is none
    if is_unsorted {
      // Nothing is selected, since only an edition has anything to compare. Such a list pages by
      // rows of the screen and not by items, so its own paging skips nothing.
      ui.scroll_list("rows", outline.lines.size, at => draw_line(app, outline, at, false))
    } else {
      if paging.turn_from_screen("rows", outline.lines.size) is some(turn) {
        follow(edit outline, turn)
      }

      selected = outline.selected()
      cursor = ui.list("rows", outline.lines.size, outline.cursor, at => {
        draw_line(app, outline, at, selected == at)
      })

      outline.step_to(cursor)
    }

    if app.notice is some(notice) { notice_line(notice) }
    help = if is_unsorted { "↑↓ scroll" } else { "↑↓ select  c compare" }
    ui.label("{help}  Esc back", style: cards.muted)
    app.mode = :reading(outline)
    if ui.is_pressed(:char('c')) { comparing.begin_with_entry(edit app, outline) }
    if ui.is_pressed(:escape) or ui.is_pressed(:enter) or ui.is_pressed(:char('q')) {
      app.mode = :browsing
    }
  })
}

// The cursor never goes against the key, so one that's already past the line stays where it is.
fn follow(edit outline: Outline, turn: Turn) {
  match turn {
    :down(line) => if line > outline.cursor { outline.step_to(line) }
    :up(line) => if line < outline.cursor { outline.step_to(line) }
  }
}

pub fn notice_line(notice: Notice) {
  ui.text(notice.text, style: Style { color: if notice.is_problem { :red } else { :cyan } })
}

fn draw_line(app: App, outline: Outline, at: Size, is_selected: Bool) {
  match outline.lines[at] {
    :facts => if outline.nest is some(nest) {
      page_facts(nest.value)
    } else {
      edition_facts(current_survey(app).value)
    }
    :heading(text) => heading(text)
    :file(part) => {
      nest = outline.nest else panic("only a page's sheet has files")
      part_entry(app, nest.page, part, nest.spread(), is_selected)
    }
    :dead_link_of_page(address) => {
      cause = Cause.of(app.archive.value, address)
      entry(:gap, wording.short_address(app.site, address), cause.text, is_selected)
    }
    :doubtful(page) => doubtful_entry(app, app.current().nest(app.archive.value, page), is_selected)
    :gap(missing) => missing_entry(app, missing, "embedded in", is_selected)
    :dead_link_of_edition(missing) => missing_entry(app, missing, "linked from", is_selected)
    :pin(file) => pin_entry(app, file, is_selected)
  }
}

fn current_survey(app: App) -> Frozen<Survey> {
  app.current().surveyed?.survey else panic("only an edition has a report")
}

fn heading(text: Str) {
  ui.label("")
  ui.label(text, style: Style { bold: true, underline: true })
}

// A line for the name and any bar, and the explanation below.
fn entry(standing: Standing, name: Str, note: Str, is_selected: Bool, bar: Str = "") {
  claim ui.label(content: cards.sign(standing)) called and ui.text(content: name) called

  ui.column(width: :fill, () => {
    ui.row(gap: 1, () => {
      ui.label(cards.sign(standing), style: cards.color(standing))
      ui.text(name, style: Style { reverse: is_selected }, width: :fill)
      ui.label(bar, style: cards.color(standing))
    })

    ui.column(padding: (2, 0), () => ui.text(note, style: cards.muted))
  })
}

fn page_facts(nest: Nest) {
  claim any ui.text(content: line) returned _ {
    line.starts_with("Captured {nest.page.date.written},")
  }

  page = nest.page
  standing = nest.standing()
  verdict = match standing {
    :consistent => "Every file is consistent with this page."
    :substitute => "These parts may never have existed together."
    :gap => "Some files were never captured. The rest are consistent with this page."
  }

  ui.text(page.address, style: Style { bold: true })
  ui.text("Captured {page.date.written}, label {page.label}, visit {page.visit else "unknown"}")
  ui.text("Spread {evidence.for_spread(nest.spread())}")
  ui.text("{cards.sign(standing)} {verdict}", style: cards.color(standing))
  heading(
    if nest.parts.is_empty() { "No files" } else { "Files (◆ the page's date, ● the file's)" }
  )
}

fn part_entry(app: App, page: Capture, part: Part, spread: Spread, is_selected: Bool) {
  // The file has its own mark, and its date as the list wrote it.
  claim any entry(standing: mark, name: title) returned _ {
    mark == part.standing()
      and if part.found is some(found) { title.ends_with(found.capture.date.written) }
  }

  standing = part.standing()
  date = part.found.map(found => "  {found.capture.date.written}") else ""
  name = "{wording.short_address(app.site, part.address)}{date}"
  note = "{standing.name}: {evidence.for_part(app.archive.value, page, part)}"
  bar = part.found.map(found => spread_bar(spread, page, found.capture)) else ""
  ui.row(() => {
    ui.label("", width: :fixed(2 * min(part.depth, max_indents)))
    entry(standing, name, note, is_selected, bar)
  })
}

// Draws the page's spread as a bar, with the stretch between the page and the file in bold.
fn spread_bar(spread: Spread, page: Capture, file: Capture) -> Text {
  (page_at, file_at) = (column_of(spread, page), column_of(spread, file))
  cells = List.filled_by(bar_width, column => {
    if column == page_at { return "◆" }
    if column == file_at { return "●" }
    if min(page_at, file_at) < column < max(page_at, file_at) { "━" } else { "·" }
  })

  cells.join("")
}

// The bar is at least a day long, so that the seconds of one visit don't look like years.
fn column_of(spread: Spread, capture: Capture) -> Int {
  since_oldest = capture.date.earliest - spread.oldest.date.earliest
  length = max(spread.length(), 24h).ms()
  (since_oldest.ms() * (bar_width - 1) + length / 2) / length
}

fn edition_facts(survey: Survey) {
  files = survey.holdings.by_address.size - survey.pages.size
  ui.text("{survey.pages.size.with_noun("page", "pages")} and {files.with_noun("file", "files")}")
  if survey.spread is some(spread) { ui.text("Spread {evidence.for_spread(spread)}") }
}

fn doubtful_entry(app: App, nest: Nest, is_selected: Bool) {
  substitutes = nest.count(:substitute).with_noun("substitute", "substitutes")
  note = "{substitutes}, spread {wording.length_of(nest.spread())}"
  entry(:substitute, wording.short_address(app.site, nest.page.address), note, is_selected)
}

fn missing_entry(app: App, missing: Missing, relation: Str, is_selected: Bool) {
  first = wording.short_address(app.site, missing.pages[0].address)
  others = if missing.pages.size > 1 { " and {missing.pages.size - 1} more" } else { "" }
  cause = Cause.of(app.archive.value, missing.address)
  note = "{cause.text}; {relation} {first}{others}"
  entry(:gap, wording.short_address(app.site, missing.address), note, is_selected)
}

// A pin has no mark, since each page judges its file for itself.
fn pin_entry(app: App, file: Capture, is_selected: Bool) {
  idle = if current_survey(app).holdings.pinned.has(file.address) { "" } else { "  idle" }
  name = "{wording.short_address(app.site, file.address)}  {file.date.written}{idle}"
  ui.column(padding: (2, 0), () => ui.text(name, style: Style { reverse: is_selected }))
}
