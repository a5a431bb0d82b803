// Tests of the screen as a whole.
import system { FakeDisk }
import ./capture_list
import ./desk {
  Desk, card_lines, clear, down, escape, has_lines, home, left, missing_names, page_down, path_of,
  right, sign_of, unlinked_list, up, with_column,
}
import ./holdings { Nest }
import ./samples { DrawnSite, list_of }
import ./survey
import ./wording
import ./workspace { Workspace }

with Fs, Disk, FileInfo, FileControl = FakeDisk.new()

test "each page has its spread, and each file its mark" {
  var desk = Desk.new()
  screen = desk.press("")
  expect screen.contains("✓ / ↔ 7s") and screen.contains("✓ logo.gif visit")
  expect screen.contains("! /timetable.html ↔ 2y 4mo") and screen.contains("! route.gif +2y 4mo")
  expect screen.contains("✗ /fares.html") and screen.contains("✗ counter.cgi gap")
  expect screen.contains("✓ logo.gif bracket") and screen.contains("1999-05-12T09:14:02Z")
}

test "a folded card still has its mark" {
  var desk = Desk.new()
  screen = desk.press("{down}z")
  expect screen.contains("! /timetable.html") and not screen.contains("route.gif")
}

test "a substitute is marked even if the card has no room for it" {
  var desk = Desk.new("""
    address,date,kind,label,embeds
    http://a.org/,2001-01-01,page,H,1 2 3 4 5 6 7 8
    http://a.org/8,2001-01-01,image,L,
    """)
  expect desk.press("").contains("! and 2 more")
}

test "a long date is shown whole in a narrow lane, and beside a long address" {
  date = "2001-03-04T10:20:30+02:00"
  list = "address,date,kind,label,embeds\nhttp://a.org/{"long/".repeat(20)},{date},page,H,"
  var desk = Desk.new(list, (80, 24))
  lines = desk.press("n\rn{clear}2002-01-01\r").lines()
  unsorted = lines.filter_map(line => line.split_text("│").get(1))
  expect unsorted.map(cell => cell.trim()).join("").contains(date)
  expect desk.press("m").lines().any(line => line.contains("Move") and line.contains(date))
}

test "editions are made, redated, deleted and brought back" {
  var desk = Desk.new()
  _ = desk.press("n\tFirst\rn{clear}2001-10-01\r")
  expect desk.lane_names() == ["Unsorted", "1999-05-12 First", "2001-10-01"]
  _ = desk.press("{right}e{clear}2009-01-01\r")
  expect desk.lane_names() == ["Unsorted", "2001-10-01", "2009-01-01 First"] and desk.app.lane == 2
  _ = desk.press("d{escape}")
  expect desk.lane_names().size == 3
  _ = desk.press("d\r")
  expect desk.lane_names() == ["Unsorted", "2001-10-01"]
  expect desk.press("u").contains("Undone: Deleted edition 2009-01-01.")
  expect Desk.new().lane_names() == ["Unsorted", "2001-10-01", "2009-01-01 First"]
}

test "a date that's wrong or taken stays in the form, to be corrected" {
  var desk = Desk.new()
  expect desk.press("n\rn\r").contains("There's already an edition dated 1999-05-12.")
  expect desk.press("x\r").contains("Write a real date")
  expect desk.press("\x7f\x7f3\r").contains("Made edition 1999-05-13.")
}

test "the lanes scroll sideways to the selected one" {
  var desk = Desk.new(size: (80, 24))
  for year in 2001..=2004 { _ = desk.press("n{clear}{year}-01-01\r") }
  expect desk.press(left).contains("2 later")
  screen = desk.press(right.repeat(9))
  expect screen.contains("2 earlier")
    and screen.contains("4 2004-01-01")
    and screen.contains("Unsorted")
  expect desk.session.focused_name() == "2004-01-01"
}

test "a change that can't be saved isn't shown as done" {
  var desk = Desk.new()
  Fs.free_bytes = 0
  expect desk.press("n\r").contains("Not done") and desk.lane_names() == ["Unsorted"]
}

test "a date with a time in UTC takes one line, even in a narrow lane" {
  var desk = Desk.with_editions((80, 24))
  expect desk.press("").contains("│ 1999-05-12T09:15:40Z")
}

test "a digit moves a page to that lane, and the next page takes its place" {
  var desk = Desk.with_editions()
  screen = desk.press("11")
  expect desk.labels(1) == ["home-1", "times-1"] and desk.labels(0)[0] == "fares-1"
  expect screen.contains("2 pages ↔ 2y 4mo") and screen.contains("!1 ✗0 2 dead links")
  expect desk.press("1").contains("!1 ✗1 1 dead link")
  expect desk.press("7").contains("There's no lane 7.")
  _ = desk.press("{right}0")
  expect desk.labels(1) == ["home-1", "times-1"] and desk.labels(0)[0] == "fares-1"
}

test "an undo that can't be saved, or a move to the page's own lane, leaves the page where it is" {
  var desk = Desk.with_editions()
  expect not desk.press("1{right}1").contains("Moved") and desk.labels(1) == ["home-1"]
  Fs.free_bytes = 0
  expect desk.press("u").contains("Not undone") and desk.labels(1) == ["home-1"]
  expect Desk.new().labels(1) == ["home-1"]
}

test "m proposes the edition that's nearest in date" {
  var desk = Desk.new()
  expect desk.press("m").contains("Make an edition first")
  desk = Desk.with_editions()
  _ = desk.press("m\r{down}{down}m\r")
  expect desk.labels(1) == ["home-1"] and desk.labels(2) == ["home-2"]
}

test "a second capture of an address is asked about, and replaces the first" {
  var desk = Desk.with_editions()
  expect desk.press("1{down}{down}1").contains("sends the capture of 1999-05-12T09:14:02Z back")
  _ = desk.press(escape)
  expect desk.labels(1) == ["home-1"]
  _ = desk.press("1\r")
  expect desk.labels(1) == ["home-2"] and desk.labels(0)[0] == "home-1"
  _ = desk.press("u")
  expect desk.labels(1) == ["home-1"]
}

// Types keys that the screen is listening for, with the common ones given extra weight.
fn Desk.wander(edit self, choice: u8) -> Text {
  common = ["1", "2", "\r", "m", "c", down, right, left]
  if choice % 2 == 0 { return @press(common[choice / 2 % common.size]) }
  events = @session.active_events().filter(event => event is not :key(:char('q'), _))
  @session.send_event(events[choice / 2 % events.size])
  @press("")
}

test "whatever is typed, each page is in one lane, and the screen shows what's saved" (
  choices: [u8; 30],
  columns: u8,
  rows: u8,
) {
  var desk = Desk.with_editions((Int(columns), Int(rows % 50)))
  for choice in choices {
    _ = desk.wander(choice)
    var unfiltered = copy desk.app
    unfiltered.find("")
    shown = unfiltered.lanes.flat_map(lane => lane.pages.map(page => page.label))
    expect shown.sorted() == desk.app.archive.pages.map(page => page.label).sorted()

    // A fresh start has no surveys to reuse, so this would show a stale one.
    archive = desk.app.archive.value
    expect App.new(archive, Workspace.open(".", archive)).lanes.map(lane => lane.surveyed)
      == desk.app.lanes.map(lane => lane.surveyed)
  }
}

// What's in a survey and a nest is proved, so this only has to show that the screen says the same.
test "cards, sheets and the report have each file, gap and dead link, with its mark and date" (
  drawn: DrawnSite,
) {
  var desk = Desk.new(list_of(drawn.captures()), (110, 60))
  archive = copy desk.app.archive.value
  expect has_lines(
    desk.press(""),
    archive.pages.flat_map(page => card_lines(Nest.alone(archive, page))),
  )

  screen = desk.press("n\r111{right}{home}")
  report = desk.app.lanes[1].surveyed?.survey else panic("it's an edition")
  nests = report.pages.map(page => report.holdings.nest(archive, page))
  expect nests.size == 3 and has_lines(screen, nests.flat_map(nest => card_lines(nest)))
  for nest in nests {
    files = nest.parts.map(part => {
      "{sign_of(part)} {path_of(part.address)} {part.found?.capture.date.written else ""}"
    })

    links = survey.dead_links_of(nest, report.holdings).map(link => "✗ {path_of(link)} ")
    expect has_lines(desk.press("\r"), ["Captured {nest.page.date.written},"] + files + links)
    _ = desk.press("{escape}{down}")
  }

  dead_links = report.dead_links else panic("the list has a links column")
  expect has_lines(
    desk.press("r"),
    ["together: {report.doubtful.size}"]
      + report.doubtful.map(page => "! {path_of(page.address)} ")
      + ["Gaps: {report.gaps.size}"]
      + report.gaps.map(gap => "✗ {path_of(gap.address)} ")
      + ["Dead links: {dead_links.size}"]
      + dead_links.map(link => "✗ {path_of(link.address)} "),
  )
}

test "wherever the screen shows a capture's date, it's the list's own spelling" {
  (first, second) = ("20010304102030", "2001-03-05T10:20:30+02:00")
  list = """
    address,date,kind,label,visit,embeds
    http://a.org/,{first},page,H1,v1,logo.gif
    http://a.org/,{second},page,H2,v2,logo.gif
    http://a.org/logo.gif,20010309000000,image,L,,
    """
  var desk = Desk.new(list, (120, 30))
  expect desk.press("").contains("{first} http://a.org/")
  expect desk.press("n\r11").contains("the capture of {first} back")
  expect desk.press("\r").contains("Its capture of {first} is unsorted again.")
  expect desk.press(right).contains("{second} http://a.org/")
  expect desk.press("r").contains("from {second} to 20010309000000")
}

test "a page's sheet gives each file's date and the reason for its mark" {
  var desk = Desk.with_editions((160, 40))
  var screen = desk.press("{down}{down}\r")
  expect screen.contains("✓ /logo.gif 1999-11-02") and screen.contains("gap: never captured")
  expect screen.contains("consistent: identical on 1999-05-12T09:14:05Z and 1999-11-02")
  expect not screen.contains("Dead links")

  screen = desk.press("{escape}{down}2{right}{right}\r")
  expect screen.contains("These parts may never have existed together.")
  expect screen.contains("! /boat.jpg 1999-05-12T09:14:09Z ●━━━━━━━━━━━━━━━━━━━━━")
  expect screen.contains("substitute: -2y 4mo from the page; no capture is consistent with it")
  expect screen.contains("✗ http://tides.example/") and screen.contains("outside the site")
}

test "a substitute that comes of sharing a file says so" {
  var desk = Desk.with_editions((160, 40))
  screen = desk.press("11{down}{down}{down}{down}{down}1{right}\r")
  expect screen.contains("! /logo.gif 1999-05-12T09:14:05Z")
  expect screen.contains(
    "the capture of 2002-02-14T11:00:04Z is consistent with it, but an edition"
  )
}

test "an edition's report lists its doubtful pages, gaps and dead links" {
  var desk = Desk.with_editions()
  expect desk.press("r").contains("Go to an edition first")
  screen = desk.press("111{right}r")
  expect screen.contains("3 pages and 3 files") and screen.contains("1 substitute, spread 2y 4mo")
  expect screen.contains("Spread 2y 4mo, from 1999-05-12T09:14:02Z to 2001-09-20T17:04:33Z")
  expect screen.contains("✗ /counter.cgi") and screen.contains("embedded in /fares.html")
  expect screen.contains("✗ /guestbook.html") and screen.contains("never captured; linked from /")
  expect desk.press("{escape}{right}r").contains("0 pages and 0 files")
}

test "a fill says how many pages it will add, and is undone in one step" {
  var desk = Desk.with_editions()
  expect desk.press("{right}{right}f").contains("That adds 3 pages.")
  expect desk.press("{clear}-1\r").contains("Write a whole number")
  expect desk.press("{clear}0\r").contains("There's nothing to add.")
  expect desk.press("{clear}200\r").contains("Added 4 pages")
  expect desk.labels(2) == ["home-3", "fares-2", "news-1", "times-2"]
  _ = desk.press("u/autumn\rf\r")
  expect desk.labels(2) == ["home-2", "times-2"] and desk.app.lanes[2].total == 2
}

test "dates at the ends of the calendar are refused at the start, or work throughout" {
  date = each("0000-01-01", "0000-01-01T00:00:00+23:59", "9999-12-31", "9999-12-31T23:59:59-23:59")
  list = """
    address,date,kind,label,embeds
    http://a.org/,{date},page,H,a b
    http://a.org/a,0000-01-01,image,A,
    http://a.org/b,9999-12-31,image,B,
    """
  var desk = Desk.new(list) catch capture_list.BadList { line: 2, .. } {
    expect date.contains("T")
    return
  }

  expect desk.press("n\rm\r{right}\r").contains("Captured {date},")
  expect desk.press("\rx").contains("Exported 1 edition")
}

test "no key does harm to an empty list" {
  var desk = Desk.new("address,date,kind,label,embeds\n")
  _ = desk.press("\rm01zun2001-01-01\r{right}\rm0f\r{escape}r\r")
  expect desk.press("x").contains("Exported 1 edition")
}

test "an edition takes one capture of an address, and finds its files, however they're spelled" {
  var desk = Desk.new("""
    address,date,kind,label,visit,embeds
    http://a.org/p?a|b,2001-01-01,page,A,v1,x[1].gif
    http://a.org/p?a|b#é,2001-01-02,page,B,v1,
    http://a.org/x%5B1%5D.gif,2001-01-01,image,X,v1,
    """)
  expect desk.press("n\r{right}f\r").contains("Added 1 page to")
  expect desk.press("").contains("!0 ✗0")
}

test "a reference that a browser would follow is no gap or dead link" {
  var desk = Desk.new("""
    address,date,kind,label,visit,embeds,links
    http://a.org/,2001-01-01,page,H,v1,images\\logo.gif,10:30.html http:10:30.html
    http://a.org/10:30.html,2001-01-01,page,T,v1,,
    http://a.org/images/logo.gif,2001-01-01,image,L,v1,,
    """)
  expect desk.press("n\r{right}f\r").contains("!0 ✗0 0 dead links")
}

test "captures that are a year apart have a spread of a year" {
  var desk = Desk.new("""
    address,date,kind,label,embeds
    http://a.org/,2001-01-01,page,H,logo.gif
    http://a.org/logo.gif,2002-01-01,image,L,
    """)
  screen = desk.press("")
  expect screen.contains("! / ↔ 1y ") and screen.contains("! logo.gif +1y ")
}

test "a list with no links column says that links weren't checked, until it has one" {
  var desk = Desk.new(each(copy unlinked_list, with_column(unlinked_list, "outlinks", "lost.html")))
  expect desk.press("n\r1").contains("!0 ✗1 links not checked")
  expect has_lines(desk.press("{right}r"), ["Gaps: 1", "Dead links: not checked"])
  expect has_lines(desk.press("{escape}\r"), ["✗ /l.gif", "Dead links: not checked"])
  expect not desk.press("{escape}").contains("Dead links")
  html = desk.export("html")
  expect html.contains("1 gap") and html.contains("links not checked")
  expect html.contains("Not checked: the list has no links column.")
  expect not html.contains("0 dead links")
  rows: List<Str> = [
    "record,page,address,status,date,label,visit,identical_before,identical_after,spread_seconds",
    "page,http://a.org/,http://a.org/,has_gaps,2001-03-04,h1,,,,0",
    "file,http://a.org/,http://a.org/l.gif,gap,,,,,,",
    "links,http://a.org/,,not_checked,,,,,,",
  ]
  expect desk.export("csv").lines() == rows

  desk = Desk.new(with_column(unlinked_list, "Links", "-"))
  expect desk.press("").contains("!0 ✗1 0 dead links") and desk.labels(1) == ["h1"]
  expect desk.export("csv").lines() == rows[..3]
  expect desk.export("html").contains("0 dead links")
}

test "dead links are counted if the list has a links column, and else are said to be unchecked" (
  drawn: DrawnSite,
  moves: u8,
) {
  (column, is_checked) = each(("links", true), (" LINKS ", true), ("link", false), ("", false))
  list = list_of(drawn.captures()).replace(",links\n", ",{column}\n")
  var desk = Desk.new(list, (110, 60))
  pages = Int(moves % 4)
  lane = desk.press("n{clear}2001-03-04\r{"1".repeat(pages)}")
  expect lane.contains("dead link") == is_checked
  expect lane.contains("links not checked") != is_checked

  // An unsorted page has no dead links to check for.
  expect not desk.press("\r").contains("Dead links")
  sheet = desk.press("{escape}{right}\r")
  expect sheet.contains("Dead links: not checked") == (pages > 0 and not is_checked)
  expect desk.press("{escape}r").contains("Dead links: not checked") != is_checked

  _ = desk.press(escape)
  html = desk.export("html")
  expect html.contains("dead link") == is_checked
  expect html.contains("links not checked") != is_checked
  expect html.ends_with("<p>Not checked: the list has no links column.</p>\n</html>\n")
    != is_checked

  by_page = desk.export("csv").split_text("\npage,").list()[1..].map(rows => copy rows)
  expect by_page.size == pages
  for rows in by_page {
    expect rows.count("not_checked") == if is_checked { 0 } else { 1 }
    expect is_checked or rows.trim().ends_with("\nlinks,{rows.cut(',').0},,not_checked,,,,,,")
  }
}

test "a narrow lane doesn't cut short that links weren't checked" {
  files = List.filled_by(1000, at => "{at}.gif").join(" ")
  var desk = Desk.new(unlinked_list.replace("l.gif", files), (80, 24))
  expect has_lines(desk.press("n\r1n2002-01-01\r"), ["!0 ✗1000 links not", "checked"])
}

// Expects the report and the HTML export to give each address this reason.
fn Desk.expect_causes(edit self, addresses: Str, cause: Str) {
  report = @press("{right}r").lines()
  _ = @press(escape)
  html = @export("html")
  for address in addresses.words() {
    name = wording.short_address(@app.site, address)
    expect report.find_where(line => line.contains("✗ {name} ")) is some(at)
      and report[at + 1].contains("{cause};")
    expect html.contains("<tr><td>{address}</td><td>{cause}</td>")
  }
}

test "a dead link is outside the site only if nothing on its host was captured" {
  inside = "https://a.org/ http://www.a.org/news http://a.org:8080/x ftp://anon@a.org/f.zip "
    + "http://ads.example/click"
  outside = "http://news.a.org/ http://wwwa.org/ http://b.org/"
  var desk = Desk.new(
    """
      address,date,kind,label,embeds,links
      http://a.org/,2001-03-04,page,h1,,{inside} {outside}
      http://ads.example/b.gif,2001-03-04,image,b1,,
      """,
    (100, 40),
  )
  expect desk.press("n\r1").contains("8 dead links")
  desk.expect_causes(inside, "never captured")
  desk.expect_causes(outside, "outside the site")
  expect desk.export("csv").lines()[2..].map(row => copy row)
    == inside.words().map(link => "dead_link,http://a.org/,{link},never_captured,,,,,,")
      + outside.words().map(link => "dead_link,http://a.org/,{link},off_site,,,,,,")
}

test "a capture's scheme, port and www. don't put a gap or a dead link outside the site" {
  var desk = Desk.new(
    with_column(
      """
        address,date,kind,label,embeds
        https://www.a.org:8443/,2001-03-04,page,h1,http://a.org/l.gif http://img.a.org/m.gif
        """,
      "links",
      "http://A.org/old http://www.www.a.org/",
    )
  )
  expect desk.press("n\r1").contains("!0 ✗2 2 dead links")
  desk.expect_causes("http://a.org/l.gif http://a.org/old", "never captured")
  desk.expect_causes("http://img.a.org/m.gif http://www.www.a.org/", "outside the site")
}

test "scrolling the report, or the page's sheet, shows each of 60 dead links" {
  (keys, heading) = each(("r", "Dead links: 60"), ("\r", "Dead links"))
  paths = List.filled_by(60, at => "/d{(at + 1).zero_pad(2)}")
  list = with_column(unlinked_list.replace("l.gif", ""), "links", paths.join(" "))
  var desk = Desk.new(list, (80, 24))
  expect desk.press("n\r1{right}{keys}").contains(heading)
  expect missing_names(desk.scroll(down, 130)) == paths
}

test "the report and both exports have every gap and dead link, on the site or off it" (
  gaps: u8,
  links: u8,
) {
  hosts = ["a.org", "b.org"]
  embeds = List.filled_by(gaps, at => "http://{hosts[at % 2]}/g{at}").sorted()
  dead = List.filled_by(links, at => "http://{hosts[at % 2]}/d{at}").sorted()
  list = with_column(unlinked_list.replace("l.gif", embeds.join(" ")), "links", dead.join(" "))
  var desk = Desk.new(list, (60, 60))
  _ = desk.press("n\r1")
  (html, table) = (desk.export("html"), desk.export("csv"))
  for address in embeds + dead {
    cause = if address.starts_with(samples.site) { "never captured" } else { "outside the site" }
    expect html.contains("<tr><td>{address}</td><td>{cause}</td>") and table.contains(",{address},")
  }

  _ = desk.press("{right}r")
  expect missing_names(desk.scroll(page_down, (embeds.size + dead.size) / 20 + 1))
    == (embeds + dead).map(address => copy path_of(address))
}

test "the arrows select each entry of a report or a sheet in turn, and no heading" {
  var desk = Desk.with_editions((80, each(12, 24)))
  (keys, entries) = each(
    ("r", ["/timetable.html", "/counter.cgi", "/guestbook.html"]),
    (
      "{home}\r",
      ["/logo.gif 1999-05-12T09:14:05Z", "/boat.jpg 1999-05-12T09:14:09Z", "/guestbook.html"],
    ),
  )
  expect desk.select("111{right}{keys}") == entries[0]
  for entry in entries[1..] { expect desk.select(down) == entry }
  expect desk.select(down) == entries[2]
  for entry in reverse entries[..2] { expect desk.select(up) == entry }

  // The facts above the first entry come back into view.
  expect desk.press(up).contains("Spread") and desk.select("") == entries[0]
  expect desk.select(down) == entries[1]
}

test "an empty report, and an unsorted page's sheet, have nothing selected" {
  var desk = Desk.with_editions()
  expect desk.select(each("\r{down}", "{right}r{down}{down}{up}")) == ""
}
