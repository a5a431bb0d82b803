// Comparing an address's captures on the screen, and choosing one. See pinning.tests too.
import system { FakeDisk }
import ./archive { Archive, Details, Kind }
import ./board { Board }
import ./desk {
  Desk, captures_of_both, card_lines, clear, down, end, escape, has_lines, home, left, page_down,
  page_up, right, up,
}
import ./samples { Drawn, DrawnSite, list_of }
import ./survey { Survey }
import ./wording
import ./workspace { Workspace }

with Fs, Disk, FileInfo, FileControl = FakeDisk.new()

test "a dead link is mended from the report" {
  var desk = Desk.in_edition()
  expect desk.summary() == "1 page ↔ 0s !0 ✗0 1 dead link" and desk.press("").contains("c compare")
  expect desk.select("r") == "/news" and desk.press("").contains("c compare")
  expect desk.rows("c")
    == ["✓ 2001-03-02 n1 v1 ↔ 1d !0 ✗0 0 dead links", "✓ 2001-06-02 n2 v2 ↔ 3mo !1 ✗0 0 dead links"]
  expect desk.select("").starts_with("2001-03-02")
  expect desk.press(escape).contains("Dead links: 1") and desk.select("") == "/news"
  expect has_lines(desk.press("c{down}\r"), [
    "together: 1", "! / ", "1 substitute", "Dead links: 0",
  ])
  expect desk.select("") == "/"
}

test "taking a page from another edition is asked about, whatever the search shows" {
  var desk = Desk.in_first_of_two()
  before = desk.app.workspace.board
  expect desk.rows("/2001-03\rc") == [
    "✓ 2001-03-01 h1 v1 held ↔ 0s !0 ✗0 1 dead link",
    "✗ 2001-06-01 h2 v2 in 2001-06-01 ↔ 0s !0 ✗1 2 dead links",
  ]
  expect desk.press("{down}\r").contains("Take this page from edition 2001-06-01?")
  expect not desk.press(escape).contains("Take") and desk.app.workspace.board == before
  expect desk.summary("\r\r") == "0 of 1 page ↔ 0s !0 ✗1 2 dead links"
  _ = desk.press(escape)
  expect desk.labels(0) == ["h1", "n1", "n2"]
    and desk.labels(1) == ["h2"]
    and desk.labels(2).is_empty()
  expect desk.press("u").contains("Undone") and desk.app.workspace.board == before
}

test "with nothing to offer, c says why and changes nothing" {
  (keys, reason) = each(
    ("{right}rc", "/lost.gif was never captured"),
    ("{right}r{down}c", "/bg.gif wasn't captured as a page, and only pages can be moved."),
    ("{right}\r{down}c", "/lost.gif was never captured"),
    ("{right}\r{end}c", "only pages can be moved"),
    ("{left}c", "Go to an edition first"),
    ("{left}\rc", "Go to an edition first"),
    ("/nothing\rc", "There's no page to compare."),
  )
  var desk = Desk.in_first_of_two()
  before = desk.app.workspace.board
  expect desk.press(keys).contains(reason)
  expect desk.app.mode is not :comparing(_) and desk.app.workspace.board == before
}

test "a choice that can't be saved isn't made, and the sheet says so" {
  var desk = Desk.in_edition()
  before = desk.app.workspace.board
  Fs.free_bytes = 0
  screen = desk.press("{each("r", "\r")}c{end}\r")
  expect screen.contains("Not done") and screen.contains("c compare Esc back")
  expect desk.app.workspace.board == before
}

test "a comparison returns to its entry, wherever that now is, or else to the next" {
  var desk = Desk.in_edition("""
    address,date,kind,label,visit,embeds,links
    http://a.org/,2001-03-01,page,h1,v1,,a b c d
    http://a.org/b,2001-03-02,page,b1,v1,lost1 lost2,
    http://a.org/d,2001-03-02,page,d1,v1,,
    """)
  expect desk.select("r{down}c{escape}") == "/b"
  expect desk.select("c\r") == "/c"
  expect desk.select("{down}c\r") == "/c"
  expect desk.select("{escape}uu{home}\r{down}c\r") == "/c"
}

test "if none of a report's entries is left, it returns with a new one in view" {
  var desk = Desk.new(
    """
      address,date,kind,label,visit,embeds,links
      http://a.org/,2001-03-01,page,h1,v1,,b
      http://a.org/b,2001-03-02,page,b1,v1,lost,
      """,
    (80, each(8, 9, 10, 24)),
  )
  expect desk.select("n\r1{right}rc\r") == "/lost"
}

test "nothing in a row is cut short at 80 columns" {
  (date, label) = ("2001-03-04T10:20:30+02:00", "sha256:{"0123456789abcdef".repeat(4)}")
  files = List.filled_by(1000, at => "{at}.gif").join(" ")
  var desk = Desk.in_edition("""
    address,date,kind,label,visit,embeds
    http://a.org/,1990-04-01,page,h1,,
    http://a.org/,{date},page,{label},national-crawl-2001,old.gif {files}
    http://a.org/old.gif,1990-04-01,image,g1,,
    """)
  screen = desk.press("{left}n\r2{right}c")
  expect not screen.contains("…") and has_lines(screen, [
    "✓ 1990-04-01 h1 -",
    "held ↔ 0s !0 ✗0 links not checked",
    "! {date}",
    label,
    "national-crawl-2001",
    "in 2001-03-04 ↔ 10y 11mo !1 ✗1000 links not checked",
  ])
}

// Each step picks a lane's page, its sheet or the report, then an entry, and then a row.
test "a row says what the lane shows once it's chosen, and undo takes back just that" (
  drawn: DrawnSite,
  recaptured: DrawnSite,
  steps: [(u8, u8, u8); 5],
) {
  var desk = Desk.new(list_of(captures_of_both(drawn, recaptured)), (140, 50))
  _ = desk.press("n\rn{clear}2002-01-01\r21{right}")
  for (place, entry, row) in steps {
    _ = desk.press("{["", "\r", "r"][place % 3]}{home}{down.repeat(entry % 6)}c")
    :comparing(comparing) = copy desk.app.mode else {
      _ = desk.press(escape)
      continue
    }

    at = row % comparing.comparison.rows.size
    rows = desk.rows("{home}{down.repeat(at)}")
    highlighted = desk.select("")
    said = rows.first_where(one => one.ends_with(highlighted)) else panic("the row is in view")
    before = desk.app.workspace.board
    if desk.press("\r").contains("Take this page") { _ = desk.press("\r") }
    expect desk.summary(escape).cut_text("↔ ").1 is some(figures) and said.ends_with(" ↔ {figures}")
    action = comparing.comparison.rows[at].action
    if action is :page(page) {
      card = card_lines(desk.app.lanes[1].nest(desk.app.archive.value, page))[0]
      expect desk.app.lanes[1].pages.has(page) and said.cut(' ').0 == card.cut(' ').0
    } else {
      expect desk.app.workspace.board.editions.all(
        (date, one) => one.pages == before.editions[date].pages
      )
    }

    after = desk.app.workspace.board
    expect Workspace.open(".", desk.app.archive.value).board == after
    if after == before { continue }
    _ = desk.press("u")
    expect desk.app.workspace.board == before
    desk.app.workspace.commit(copy after.value, "")
    desk.app.find("")
  }
}

// What a comparison's row has to end with, if choosing it leaves this board.
fn true_figures(archive: Archive, board: Board) -> Text {
  figures = Survey.of(archive, board.editions.values()[0].value).figures()
  spread = wording.length_of(figures.spread else panic("it has a page"))
  " ↔ {spread} !{figures.doubtful} ✗{figures.gaps} {wording.dead_link_count(figures)}"
}

test "wherever a long comparison is scrolled, each row on the screen has its true figures" (
  drawn: DrawnSite,
  rivals: [(Drawn, u8); 40],
  steps: [(u8, u8); 6],
) {
  (kind, path, opening) = each((Kind.page, "p0", "c"), (Kind.style, "s", "{end}\rc"))
  offered = List.filled_by(rivals.size, at => {
    (one, pick) = rivals[at]
    rival = one.to_capture(kind, path, "f{pick % 4}", "p{pick / 4 % 4}")
    Frozen.of(Details { ..copy rival.value, label: "L{at}." })
  })

  styled = samples.capture(:page, "z", "2001-01-03", "Z", embeds: "s")
  var desk = Desk.new(list_of(drawn.captures() + offered + [styled]), (140, 30))
  _ = desk.press("n\r{right}f\r{opening}")
  for (key, height) in steps {
    if height % 3 == 1 { desk.session.resize((140, 9 + height % 25)) }
    screen = desk.press([up, down, page_up, page_down, home, end][key % 6])
    expect screen.contains("↔")
    for capture in offered {
      row = screen.lines().first_where(line => line.contains(" {capture.label} ")) else continue
      var board = copy desk.app.workspace.board.value
      date = board.dates()[0]
      if kind is :page {
        board.place(capture, date)
      } else {
        board.set_pin(date, capture.address, capture)
      }

      expect row.contains(true_figures(desk.app.archive.value, board))
    }
  }
}
