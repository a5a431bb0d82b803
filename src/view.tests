// Tests of the screen as a whole.
import io
import system { FakeDisk }
import ./capture_list
import ./desk {
  Desk, card_lines, clear, down, escape, has_lines, home, left, path_of, right, sign_of,
}
import ./holdings { Nest }
import ./samples { DrawnSite, list_of }
import ./survey { dead_links_of }
import ./workspace { Workspace }

with Fs, Disk, FileInfo, FileControl = FakeDisk.new()

test "the lanes scroll sideways to the selected one" {
  var desk = Desk.new(size: (80, 24))
  for year in 2001..=2004 { _ = desk.press("n{clear}{year}-01-01\r") }
  expect desk.press(left).contains("2 later")
  screen = desk.press(right.repeat(9))
  expect screen.contains("2 earlier")
    and screen.contains("4 2004-01-01")
    and screen.contains("Unsorted")
  expect desk.session.focused_name() == "2004-01-01"
}

// Types keys that the screen is listening for, with the common ones given extra weight.
fn Desk.wander(edit self, choice: u8) -> Text {
  common = ["1", "2", "\r", "m", "c", down, right, left]
  if choice % 2 == 0 { return @press(common[choice / 2 % common.size]) }
  events = @session.active_events().filter(event => event is not :key(:char('q'), _))
  @session.send_event(events[choice / 2 % events.size])
  @press("")
}

test "whatever is typed, each page is in one lane, and the screen shows what's saved" (
  choices: [u8; 30],
  columns: u8,
  rows: u8,
) {
  var desk = Desk.with_editions((Int(columns), Int(rows % 50)))
  for choice in choices {
    _ = desk.wander(choice)
    var unfiltered = copy desk.app
    unfiltered.find("")
    shown = unfiltered.lanes.flat_map(lane => lane.pages.map(page => page.label))
    expect shown.sorted() == desk.app.archive.pages.map(page => page.label).sorted()

    // A fresh start has no surveys to reuse, so this would show a stale one.
    archive = desk.app.archive.value
    expect App.new(archive, Workspace.open(".", archive)).lanes.map(lane => lane.surveyed)
      == desk.app.lanes.map(lane => lane.surveyed)
  }
}

// What's in a survey and a nest is proved, so this only has to show that the screen says the same.
test "cards, sheets and the report have each file, gap and dead link, with its mark and date" (
  drawn: DrawnSite,
) {
  var desk = Desk.new(list_of(drawn.captures()), (110, 60))
  archive = copy desk.app.archive.value
  expect has_lines(
    desk.press(""),
    archive.pages.flat_map(page => card_lines(Nest.alone(archive, page))),
  )

  screen = desk.press("n\r111{right}{home}")
  survey = desk.app.lanes[1].surveyed?.survey else panic("it's an edition")
  nests = survey.pages.map(page => survey.holdings.nest(archive, page))
  expect nests.size == 3 and has_lines(screen, nests.flat_map(nest => card_lines(nest)))
  for nest in nests {
    files = nest.parts.map(part => {
      "{sign_of(part)} {path_of(part.address)} {part.found?.capture.date.written else ""}"
    })

    links = dead_links_of(nest, survey.holdings).map(link => "✗ {path_of(link)} ")
    expect has_lines(desk.press("\r"), ["Captured {nest.page.date.written},"] + files + links)
    _ = desk.press("{escape}{down}")
  }

  dead_links = survey.dead_links else panic("the list has a links column")
  expect has_lines(
    desk.press("r"),
    ["together: {survey.doubtful.size}"]
      + survey.doubtful.map(page => "! {path_of(page.address)} ")
      + ["Gaps: {survey.gaps.size}"]
      + survey.gaps.map(gap => "✗ {path_of(gap.address)} ")
      + ["Dead links: {dead_links.size}"]
      + dead_links.map(link => "✗ {path_of(link.address)} "),
  )
}

test "wherever the screen shows a capture's date, it's the list's own spelling" {
  (first, second) = ("20010304102030", "2001-03-05T10:20:30+02:00")
  list = """
    address,date,kind,label,visit,embeds
    http://a.org/,{first},page,H1,v1,logo.gif
    http://a.org/,{second},page,H2,v2,logo.gif
    http://a.org/logo.gif,20010309000000,image,L,,
    """
  var desk = Desk.new(list, (120, 30))
  expect desk.press("").contains("{first} http://a.org/")
  expect desk.press("n\r11").contains("the capture of {first} back")
  expect desk.press("\r").contains("Its capture of {first} is unsorted again.")
  expect desk.press(right).contains("{second} http://a.org/")
  expect desk.press("r").contains("from {second} to 20010309000000")
}

test "dates at the ends of the calendar are refused at the start, or work throughout" {
  date = each("0000-01-01", "0000-01-01T00:00:00+23:59", "9999-12-31", "9999-12-31T23:59:59-23:59")
  list = """
    address,date,kind,label,embeds
    http://a.org/,{date},page,H,a b
    http://a.org/a,0000-01-01,image,A,
    http://a.org/b,9999-12-31,image,B,
    """
  var desk = Desk.new(list) catch capture_list.BadList { line: 2, .. } {
    expect date.contains("T")
    return
  }

  expect desk.press("n\rm\r{right}\r").contains("Captured {date},")
  expect desk.press("\rx").contains("Exported 1 edition")
}

test "no key does harm to an empty list" {
  var desk = Desk.new("address,date,kind,label,embeds\n")
  _ = desk.press("\rm01zun2001-01-01\r{right}\rm0f\r{escape}r\r")
  expect desk.press("x").contains("Exported 1 edition")
}

test "the heading is the origin with the most captures, and any other is named in full" {
  var desk = Desk.new(
    """
      address,date,kind,label,visit,embeds
      http://a.org/,2004-01-30,page,H,,a b
      http://a.org/a,2004-02-29,image,A,,
      http://a.org/b,2004-03-01,image,B,,
      http://b.org/x,2004-03-01,page,X,,
      """,
    (80, 24),
  )
  screen = desk.press("")
  expect screen.starts_with("http://a.org ")
  expect has_lines(screen, ["! / ↔ 1mo", "! a +30d", "! b +1mo", "✓ http://b.org/x "])
}

test "README.md's example runs as shown" {
  var desk = Desk.new(size: (80, 24))
  expect desk.press("").contains("10 pages")
  expect has_lines(desk.press("n\r111"), [
    "╭ 1 1999-05-12 ",
    "│3 pages ↔ 2y 4mo ",
    "│!1 ✗1 1 dead link ",
    "││✓ / ↔ 7s ",
    "││✗ /fares.html ↔ 3mo ",
    "││ ✓ logo.gif bracket ",
    "││ ✗ counter.cgi gap ",
    "││! /timetable.html ↔ 2y 4mo ",
    "││ ! route.gif +2y 4mo ",
  ])
  expect has_lines(desk.press("{right}r"), [
    "! /timetable.html", "✗ /counter.cgi", "✗ /guestbook.html",
  ])
  expect desk.press("{escape}x").contains("Exported 1 edition to ")
  expect io.list_names("export") == ["1999-05-12.csv", "1999-05-12.html"]
}
