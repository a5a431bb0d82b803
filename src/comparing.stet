// Opening a comparison of an address's captures, and choosing one of its rows.
import ./app { App }
import ./comparisons { Action, Comparison }
import ./lanes { Surveyed }
import ./moving
import ./outlines { Outline }
import ./wording

// A comparison, its selected row, and the sheet that it was opened from, if any.
pub data Comparing {
  comparison: Comparison,
  row: Size,
  opened_from: Outline?,
  // Whether the curator is being asked about taking that row's page from another edition.
  is_asking: Bool = false,
}

pub fn begin_with_page(edit app: App) {
  surveyed = app.selected_edition() else return
  page = app.current().selected() else return app.warn("There's no page to compare.")
  begin(edit app, surveyed, page.address, as_pages: true, opened_from: none)
}

pub fn begin_with_entry(edit app: App, outline: Outline) {
  surveyed = app.selected_edition() else return
  selected = outline.selected() else return app.warn("There's nothing to compare.")
  entry = outline.lines[selected].entry() else panic("only entries are selected")
  as_pages = match entry.section {
    :doubtful | :dead_links => true
    :files => surveyed.edition.pages.has(entry.address)
    :gaps | :pins => false
  }

  begin(edit app, surveyed, entry.address, as_pages, outline)
}

fn begin(
  edit app: App,
  surveyed: Surveyed,
  address: Str,
  as_pages: Bool,
  take opened_from: Outline?,
) {
  (board, held) = (app.workspace.board, surveyed.survey.holdings)
  comparison = {
    if as_pages {
      Comparison.of_pages(app.archive.value, board.value, surveyed.date, held, address)
    } else {
      Comparison.of_file(app.archive.value, board.value, surveyed.date, held, address)
    }
  } catch refusal {
    name = wording.short_address(app.site, address)
    return app.warn(match refusal {
      :never_captured => "{name} was never captured, so there's nothing to compare."
      :not_a_page => "{name} wasn't captured as a page, and only pages can be moved."
    })
  }

  app.mode = :comparing(Comparing { row: comparison.start, comparison, opened_from })
}

// Chooses the selected row at once, unless that takes a page from another edition, which is asked
// about first.
pub fn Comparing.choose(self, edit app: App) {
  row = @comparison.rows[@row]
  if row.taken_from is not none and not @is_asking {
    app.mode = :comparing(Comparing { ..self, is_asking: true })
    return
  }

  board = row.action.apply(app.workspace.board.value, @comparison.date)
  if board != app.workspace.board.value { _ = app.commit(board, describe(app, row.action)) }
  @close(edit app)
}

fn describe(app: App, action: Action) -> Text {
  match action {
    :page(page) => moving.describe(app.site, page, app.current())
    :pin(file) => "Pinned {wording.short_address(app.site, file.address)} of {file.date.written}."
    :automatic(address) => "Removed the pin of {wording.short_address(app.site, address)}."
  }
}

pub fn Comparing.close(self, edit app: App) {
  app.mode = match @opened_from {
    none => :browsing
    some(outline) => :reading(outline.renewed(app.archive.value, app.current()))
  }
}
