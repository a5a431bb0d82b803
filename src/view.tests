// Tests of the screen as a whole.
import system { FakeDisk }
import ./capture_list
import ./desk {
  Desk, card_lines, clear, down, escape, has_lines, home, left, path_of, right, sign_of,
}
import ./holdings { Nest }
import ./samples { DrawnSite, list_of }
import ./survey
import ./workspace { Workspace }

with Fs, Disk, FileInfo, FileControl = FakeDisk.new()

test "each page has its spread, and each file its mark" {
  var desk = Desk.new()
  screen = desk.press("")
  expect screen.contains("✓ / ↔ 7s") and screen.contains("✓ logo.gif visit")
  expect screen.contains("! /timetable.html ↔ 2y 4mo") and screen.contains("! route.gif +2y 4mo")
  expect screen.contains("✗ /fares.html") and screen.contains("✗ counter.cgi gap")
  expect screen.contains("✓ logo.gif bracket") and screen.contains("1999-05-12T09:14:02Z")
}

test "a folded card still has its mark" {
  var desk = Desk.new()
  screen = desk.press("{down}z")
  expect screen.contains("! /timetable.html") and not screen.contains("route.gif")
}

test "a substitute is marked even if the card has no room for it" {
  var desk = Desk.new("""
    address,date,kind,label,embeds
    http://a.org/,2001-01-01,page,H,1 2 3 4 5 6 7 8
    http://a.org/8,2001-01-01,image,L,
    """)
  expect desk.press("").contains("! and 2 more")
}

test "a long date is shown whole in a narrow lane, and beside a long address" {
  date = "2001-03-04T10:20:30+02:00"
  list = "address,date,kind,label,embeds\nhttp://a.org/{"long/".repeat(20)},{date},page,H,"
  var desk = Desk.new(list, (80, 24))
  lines = desk.press("n\rn{clear}2002-01-01\r").lines()
  unsorted = lines.filter_map(line => line.split_text("│").get(1))
  expect unsorted.map(cell => cell.trim()).join("").contains(date)
  expect desk.press("m").lines().any(line => line.contains("Move") and line.contains(date))
}

test "editions are made, redated, deleted and brought back" {
  var desk = Desk.new()
  _ = desk.press("n\tFirst\rn{clear}2001-10-01\r")
  expect desk.lane_names() == ["Unsorted", "1999-05-12 First", "2001-10-01"]
  _ = desk.press("{right}e{clear}2009-01-01\r")
  expect desk.lane_names() == ["Unsorted", "2001-10-01", "2009-01-01 First"] and desk.app.lane == 2
  _ = desk.press("d{escape}")
  expect desk.lane_names().size == 3
  _ = desk.press("d\r")
  expect desk.lane_names() == ["Unsorted", "2001-10-01"]
  expect desk.press("u").contains("Undone: Deleted edition 2009-01-01.")
  expect Desk.new().lane_names() == ["Unsorted", "2001-10-01", "2009-01-01 First"]
}

test "a date that's wrong or taken stays in the form, to be corrected" {
  var desk = Desk.new()
  expect desk.press("n\rn\r").contains("There's already an edition dated 1999-05-12.")
  expect desk.press("x\r").contains("Write a real date")
  expect desk.press("\x7f\x7f3\r").contains("Made edition 1999-05-13.")
}

test "the lanes scroll sideways to the selected one" {
  var desk = Desk.new(size: (80, 24))
  for year in 2001..=2004 { _ = desk.press("n{clear}{year}-01-01\r") }
  expect desk.press(left).contains("2 later")
  screen = desk.press(right.repeat(9))
  expect screen.contains("2 earlier")
    and screen.contains("4 2004-01-01")
    and screen.contains("Unsorted")
  expect desk.session.focused_name() == "2004-01-01"
}

test "a change that can't be saved isn't shown as done" {
  var desk = Desk.new()
  Fs.free_bytes = 0
  expect desk.press("n\r").contains("Not done") and desk.lane_names() == ["Unsorted"]
}

test "a date with a time in UTC takes one line, even in a narrow lane" {
  var desk = Desk.with_editions((80, 24))
  expect desk.press("").contains("│ 1999-05-12T09:15:40Z")
}

test "a digit moves a page to that lane, and the next page takes its place" {
  var desk = Desk.with_editions()
  screen = desk.press("11")
  expect desk.labels(1) == ["home-1", "times-1"] and desk.labels(0)[0] == "fares-1"
  expect screen.contains("2 pages ↔ 2y 4mo") and screen.contains("!1 ✗0 2 dead links")
  expect desk.press("1").contains("!1 ✗1 1 dead link")
  expect desk.press("7").contains("There's no lane 7.")
  _ = desk.press("{right}0")
  expect desk.labels(1) == ["home-1", "times-1"] and desk.labels(0)[0] == "fares-1"
}

test "an undo that can't be saved, or a move to the page's own lane, leaves the page where it is" {
  var desk = Desk.with_editions()
  expect not desk.press("1{right}1").contains("Moved") and desk.labels(1) == ["home-1"]
  Fs.free_bytes = 0
  expect desk.press("u").contains("Not undone") and desk.labels(1) == ["home-1"]
  expect Desk.new().labels(1) == ["home-1"]
}

test "m proposes the edition that's nearest in date" {
  var desk = Desk.new()
  expect desk.press("m").contains("Make an edition first")
  desk = Desk.with_editions()
  _ = desk.press("m\r{down}{down}m\r")
  expect desk.labels(1) == ["home-1"] and desk.labels(2) == ["home-2"]
}

test "a second capture of an address is asked about, and replaces the first" {
  var desk = Desk.with_editions()
  expect desk.press("1{down}{down}1").contains("sends the capture of 1999-05-12T09:14:02Z back")
  _ = desk.press(escape)
  expect desk.labels(1) == ["home-1"]
  _ = desk.press("1\r")
  expect desk.labels(1) == ["home-2"] and desk.labels(0)[0] == "home-1"
  _ = desk.press("u")
  expect desk.labels(1) == ["home-1"]
}

// Types keys that the screen is listening for, with the common ones given extra weight.
fn Desk.wander(edit self, choice: u8) -> Text {
  common = ["1", "2", "\r", "m", "c", down, right, left]
  if choice % 2 == 0 { return @press(common[choice / 2 % common.size]) }
  events = @session.active_events().filter(event => event is not :key(:char('q'), _))
  @session.send_event(events[choice / 2 % events.size])
  @press("")
}

test "whatever is typed, each page is in one lane, and the screen shows what's saved" (
  choices: [u8; 30],
  columns: u8,
  rows: u8,
) {
  var desk = Desk.with_editions((Int(columns), Int(rows % 50)))
  for choice in choices {
    _ = desk.wander(choice)
    var unfiltered = copy desk.app
    unfiltered.find("")
    shown = unfiltered.lanes.flat_map(lane => lane.pages.map(page => page.label))
    expect shown.sorted() == desk.app.archive.pages.map(page => page.label).sorted()

    // A fresh start has no surveys to reuse, so this would show a stale one.
    archive = desk.app.archive.value
    expect App.new(archive, Workspace.open(".", archive)).lanes.map(lane => lane.surveyed)
      == desk.app.lanes.map(lane => lane.surveyed)
  }
}

// What's in a survey and a nest is proved, so this only has to show that the screen says the same.
test "cards, sheets and the report have each file, gap and dead link, with its mark and date" (
  drawn: DrawnSite,
) {
  var desk = Desk.new(list_of(drawn.captures()), (110, 60))
  archive = copy desk.app.archive.value
  expect has_lines(
    desk.press(""),
    archive.pages.flat_map(page => card_lines(Nest.alone(archive, page))),
  )

  screen = desk.press("n\r111{right}{home}")
  report = desk.app.lanes[1].surveyed?.survey else panic("it's an edition")
  nests = report.pages.map(page => report.holdings.nest(archive, page))
  expect nests.size == 3 and has_lines(screen, nests.flat_map(nest => card_lines(nest)))
  for nest in nests {
    files = nest.parts.map(part => {
      "{sign_of(part)} {path_of(part.address)} {part.found?.capture.date.written else ""}"
    })

    links = survey.dead_links_of(nest, report.holdings).map(link => "✗ {path_of(link)} ")
    expect has_lines(desk.press("\r"), ["Captured {nest.page.date.written},"] + files + links)
    _ = desk.press("{escape}{down}")
  }

  dead_links = report.dead_links else panic("the list has a links column")
  expect has_lines(
    desk.press("r"),
    ["together: {report.doubtful.size}"]
      + report.doubtful.map(page => "! {path_of(page.address)} ")
      + ["Gaps: {report.gaps.size}"]
      + report.gaps.map(gap => "✗ {path_of(gap.address)} ")
      + ["Dead links: {dead_links.size}"]
      + dead_links.map(link => "✗ {path_of(link.address)} "),
  )
}

test "wherever the screen shows a capture's date, it's the list's own spelling" {
  (first, second) = ("20010304102030", "2001-03-05T10:20:30+02:00")
  list = """
    address,date,kind,label,visit,embeds
    http://a.org/,{first},page,H1,v1,logo.gif
    http://a.org/,{second},page,H2,v2,logo.gif
    http://a.org/logo.gif,20010309000000,image,L,,
    """
  var desk = Desk.new(list, (120, 30))
  expect desk.press("").contains("{first} http://a.org/")
  expect desk.press("n\r11").contains("the capture of {first} back")
  expect desk.press("\r").contains("Its capture of {first} is unsorted again.")
  expect desk.press(right).contains("{second} http://a.org/")
  expect desk.press("r").contains("from {second} to 20010309000000")
}

test "a fill says how many pages it will add, and is undone in one step" {
  var desk = Desk.with_editions()
  expect desk.press("{right}{right}f").contains("That adds 3 pages.")
  expect desk.press("{clear}-1\r").contains("Write a whole number")
  expect desk.press("{clear}0\r").contains("There's nothing to add.")
  expect desk.press("{clear}200\r").contains("Added 4 pages")
  expect desk.labels(2) == ["home-3", "fares-2", "news-1", "times-2"]
  _ = desk.press("u/autumn\rf\r")
  expect desk.labels(2) == ["home-2", "times-2"] and desk.app.lanes[2].total == 2
}

test "dates at the ends of the calendar are refused at the start, or work throughout" {
  date = each("0000-01-01", "0000-01-01T00:00:00+23:59", "9999-12-31", "9999-12-31T23:59:59-23:59")
  list = """
    address,date,kind,label,embeds
    http://a.org/,{date},page,H,a b
    http://a.org/a,0000-01-01,image,A,
    http://a.org/b,9999-12-31,image,B,
    """
  var desk = Desk.new(list) catch capture_list.BadList { line: 2, .. } {
    expect date.contains("T")
    return
  }

  expect desk.press("n\rm\r{right}\r").contains("Captured {date},")
  expect desk.press("\rx").contains("Exported 1 edition")
}

test "no key does harm to an empty list" {
  var desk = Desk.new("address,date,kind,label,embeds\n")
  _ = desk.press("\rm01zun2001-01-01\r{right}\rm0f\r{escape}r\r")
  expect desk.press("x").contains("Exported 1 edition")
}

test "an edition takes one capture of an address, and finds its files, however they're spelled" {
  var desk = Desk.new("""
    address,date,kind,label,visit,embeds
    http://a.org/p?a|b,2001-01-01,page,A,v1,x[1].gif
    http://a.org/p?a|b#é,2001-01-02,page,B,v1,
    http://a.org/x%5B1%5D.gif,2001-01-01,image,X,v1,
    """)
  expect desk.press("n\r{right}f\r").contains("Added 1 page to")
  expect desk.press("").contains("!0 ✗0")
}

test "captures that are a year apart have a spread of a year" {
  var desk = Desk.new("""
    address,date,kind,label,embeds
    http://a.org/,2001-01-01,page,H,logo.gif
    http://a.org/logo.gif,2002-01-01,image,L,
    """)
  screen = desk.press("")
  expect screen.contains("! / ↔ 1y ") and screen.contains("! logo.gif +1y ")
}
