// The full-screen sheets: all about one page, and all that's wrong with one edition.
import extra/term_ui as ui
import extra/tui { Style }
import ./app { App }
import ./archive { Capture }
import ./cards
import ./evidence
import ./holdings { Nest, Part, Spread, Standing }
import ./survey { Cause, Missing, Survey }
import ./wording

const timeline_width = 24
const links_not_checked = "Dead links: not checked"

// Deeper files are indented no further, so that their names stay on the screen.
const max_indents = 8

fn sheet(edit app: App, title: Str, children: fn(App)) {
  ui.dialog("sheet", title, width: :fill, height: :fill, () => {
    children(app)
    ui.label("↑↓ scroll  Esc back", style: cards.muted)
    if ui.is_pressed(:escape) or ui.is_pressed(:enter) or ui.is_pressed(:char('q')) {
      app.mode = :browsing
    }
  })
}

fn heading(text: Str) {
  ui.label("")
  ui.label(text, style: Style { bold: true, underline: true })
}

// A line for the name and its timeline, and the explanation below.
fn entry(standing: Standing, name: Str, note: Str, line: Str = "") {
  claim ui.label(content: cards.sign(standing)) called and ui.text(content: name) called

  ui.column(width: :fill, () => {
    ui.row(gap: 1, () => {
      ui.label(cards.sign(standing), style: cards.color(standing))
      ui.text(name, width: :fill)
      ui.label(line, style: cards.color(standing))
    })

    ui.column(padding: (2, 0), () => ui.text(note, style: cards.muted))
  })
}

pub fn page_sheet(edit app: App, page: Capture) {
  sheet(edit app, "Page in {app.current().name()}", shown => {
    archive = shown.archive
    nest = shown.current().nest(archive.value, page)
    spread = nest.spread()
    dead_links = match shown.current().surveyed {
      none => List<Text>()
      some(surveyed) => survey.dead_links_of(nest, surveyed.survey.holdings)
    }

    is_unchecked = shown.current().surveyed is some(surveyed) and surveyed.survey.dead_links is none
    link_rows = if is_unchecked { 1 } else { dead_links.size }
    ui.scroll_list("rows", 1 + nest.parts.size + link_rows, row => {
      link = row - 1 - nest.parts.size
      if row == 0 { return page_facts(nest) }
      if link < 0 { return part_entry(shown, page, nest.parts[row - 1], spread) }
      if is_unchecked { return heading(links_not_checked) }
      if link == 0 { heading("Dead links") }
      address = dead_links[link]
      entry(:gap, wording.short_address(shown.site, address), Cause.of(archive.value, address).text)
    })
  })
}

fn page_facts(nest: Nest) {
  claim any ui.text(content: line) returned _ {
    line.starts_with("Captured {nest.page.date.written},")
  }

  page = nest.page
  standing = nest.standing()
  verdict = match standing {
    :consistent => "Every file is consistent with this page."
    :substitute => "These parts may never have existed together."
    :gap => "Some files were never captured. The rest are consistent with this page."
  }

  ui.text(page.address, style: Style { bold: true })
  ui.text("Captured {page.date.written}, label {page.label}, visit {page.visit else "unknown"}")
  ui.text("Spread {evidence.for_spread(nest.spread())}")
  ui.text("{cards.sign(standing)} {verdict}", style: cards.color(standing))
  heading(
    if nest.parts.is_empty() { "No files" } else { "Files (◆ the page's date, ● the file's)" }
  )
}

fn part_entry(app: App, page: Capture, part: Part, spread: Spread) {
  // The file has its own mark, and its date as the list wrote it.
  claim any entry(standing: mark, name: title) returned _ {
    mark == part.standing()
      and if part.found is some(found) { title.ends_with(found.capture.date.written) }
  }

  standing = part.standing()
  date = part.found.map(found => "  {found.capture.date.written}") else ""
  name = "{wording.short_address(app.site, part.address)}{date}"
  note = "{standing.name}: {evidence.for_part(app.archive.value, page, part)}"
  line = part.found.map(found => timeline(spread, page, found.capture)) else ""
  ui.row(() => {
    ui.label("", width: :fixed(2 * min(part.depth, max_indents)))
    entry(standing, name, note, line)
  })
}

// Draws the page's spread as a line, with the stretch between the page and the file in bold.
fn timeline(spread: Spread, page: Capture, file: Capture) -> Text {
  (page_at, file_at) = (column_of(spread, page), column_of(spread, file))
  cells = List.filled_by(timeline_width, column => {
    if column == page_at { return "◆" }
    if column == file_at { return "●" }
    if min(page_at, file_at) < column < max(page_at, file_at) { "━" } else { "·" }
  })

  cells.join("")
}

// The line is at least a day long, so that the seconds of one visit don't look like years.
fn column_of(spread: Spread, capture: Capture) -> Int {
  since_oldest = capture.date.earliest - spread.oldest.date.earliest
  length = max(spread.length(), 24h).ms()
  (since_oldest.ms() * (timeline_width - 1) + length / 2) / length
}

pub fn edition_sheet(edit app: App, report: Survey) {
  // The list has room for its three headings and every entry, however many there are.
  claim before ui.scroll_list(count: rows) {
    rows == 3 + report.doubtful.size + report.gaps.size + (report.dead_links?.size else 0)
  }

  sheet(edit app, "Edition {app.current().name()}", shown => {
    // Each section has a row for its heading.
    gaps_at = 1 + report.doubtful.size
    links_at = gaps_at + 1 + report.gaps.size
    ui.scroll_list("rows", links_at + 1 + (report.dead_links?.size else 0), row => {
      if row == 0 {
        edition_facts(report)
        heading("Pages whose parts may never have existed together: {report.doubtful.size}")
      } else if row < gaps_at {
        doubtful_entry(shown, report.holdings.nest(shown.archive.value, report.doubtful[row - 1]))
      } else if row == gaps_at {
        heading("Gaps: {report.gaps.size}")
      } else if row < links_at {
        missing_entry(shown, report.gaps[row - gaps_at - 1], "embedded in")
      } else {
        dead_links = report.dead_links else return heading(links_not_checked)
        if row == links_at { return heading("Dead links: {dead_links.size}") }
        missing_entry(shown, dead_links[row - links_at - 1], "linked from")
      }
    })
  })
}

fn edition_facts(report: Survey) {
  files = report.holdings.by_address.size - report.pages.size
  ui.text("{report.pages.size.with_noun("page", "pages")} and {files.with_noun("file", "files")}")
  if report.spread is some(spread) { ui.text("Spread {evidence.for_spread(spread)}") }
}

fn doubtful_entry(app: App, nest: Nest) {
  substitutes = nest.count(:substitute).with_noun("substitute", "substitutes")
  note = "{substitutes}, spread {wording.length_of(nest.spread())}"
  entry(:substitute, wording.short_address(app.site, nest.page.address), note)
}

fn missing_entry(app: App, missing: Missing, relation: Str) {
  first = wording.short_address(app.site, missing.pages[0].address)
  others = if missing.pages.size > 1 { " and {missing.pages.size - 1} more" } else { "" }
  cause = Cause.of(app.archive.value, missing.address)
  note = "{cause.text}; {relation} {first}{others}"
  entry(:gap, wording.short_address(app.site, missing.address), note)
}
