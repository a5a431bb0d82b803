import ./samples { capture, day, site }

// An edition of 2001-01-10 that has these pages, and an empty one of 2005.
fn board_with(pages: [Capture]) -> Board {
  var board = Board.new()
  board.add_edition(day("2001-01-10"), "")
  board.add_edition(day("2005-01-01"), "")
  board.fill(day("2001-01-10"), pages)
  board
}

fn compare(archive: Archive, board: Board, path: Str, as_pages: Bool) -> Comparison {
  date = day("2001-01-10")
  held = Survey.of(archive, board.editions[date].value).holdings
  if as_pages {
    return Comparison.of_pages(archive, board, date, held, site + path)
  }

  Comparison.of_file(archive, board, date, held, site + path)
}

// Each row's label, with a > if it's selected, and where its capture is.
fn outline(comparison: Comparison) -> List<Text> {
  List.filled_by(comparison.rows.size, at => {
    row = comparison.rows[at]
    selected = if at == comparison.start { ">" } else { "" }
    place = if row.is_held { " held" } else { row.taken_from.map(date => " in {date}") else "" }
    "{selected}{row.action.capture()?.label else "automatic"}{place}"
  })
}

test "pages start on the held one, or else on the nearest in whole days, and then the oldest" {
  far = capture(:page, "a", "2009-01-01", "far")
  before = capture(:page, "a", "2001-01-08T00:00:00Z", "before")
  archive = Archive.new([
    far,
    capture(:page, "a", "2001-01-12T00:00:00Z", "after"),
    capture(:page, "a", "2001-01-08T23:00:00Z", "later that day"),
    before,
    capture(:other, "a", "2001-01-10", "redirect"),
    capture(:page, "a", "2000-01-01", "old"),
  ])
  var board = board_with([])
  board.place(before, day("2005-01-01"))
  expect outline(compare(archive, board, "a", as_pages: true))
    == ["old", ">before in 2005-01-01", "later that day", "after", "far"]
  expect outline(compare(archive, board_with([far]), "a", as_pages: true))
    == ["old", "before", "later that day", "after", ">far held"]
}

test "a file has every capture, whatever its kind or lane, and starts on its pin" {
  home = capture(:page, "", "2001-01-10", "H", embeds: "a")
  frame = capture(:page, "a", "2005-01-01", "frame")
  archive = Archive.new([home, frame, capture(:other, "a", "2001-01-10", "redirect")])
  var board = board_with([home])
  board.place(frame, day("2005-01-01"))
  expect outline(compare(archive, board, "a", as_pages: false))
    == [">automatic", "redirect held", "frame"]
  board.set_pin(day("2001-01-10"), frame.address, frame)
  expect outline(compare(archive, board, "a", as_pages: false))
    == ["automatic", "redirect", ">frame held"]
  board.unsort(home)
  expect outline(compare(archive, board, "a", as_pages: false))
    == ["automatic", "redirect", ">frame"]
}

test "there's nothing to offer for what was never captured, or for a link to an image" {
  archive = Archive.new([capture(:image, "logo.gif", "2001-01-01", "L")])
  expect compare(archive, board_with([]), "lost", each(false, true)) fails :never_captured
  expect compare(archive, board_with([]), "logo.gif", as_pages: true) fails :not_a_page
}

test "a page's row has its own mark, and the figures of the edition with it" {
  archive = Archive.new([
    capture(:page, "", "2001-01-01", "H1", "v1", "logo.gif", links: "a b"),
    capture(:page, "", "2001-01-02", "H2", "v1", "logo.gif lost.gif"),
    capture(:page, "", "2001-01-03", "H3", "v2", "logo.gif"),
    capture(:image, "logo.gif", "2001-01-01", "L", "v1"),
  ])
  board = board_with([])
  var comparison = compare(archive, board, "", as_pages: true)
  expect comparison.rows.size == 3
  rows = List.filled_by(3, row => comparison.outcome(archive, board, row))
  expect rows.filter_map(row => row.mark) == [:consistent, :gap, :substitute]
  expect rows.filter_map(row => row.figures.spread?.length()) == [0s, 24h, 48h]
  expect rows.map(row => (row.figures.doubtful, row.figures.gaps)) == [(0, 0), (0, 1), (1, 0)]
  expect rows.filter_map(row => row.figures.dead_links) == [2, 0, 0]
}
