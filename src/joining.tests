// Joining one edition into another, from the keys to the screen and the saved work.
import io
import system { FakeDisk }
import ./board { Board }
import ./desk {
  Desk, captures_of_both, clear, down, end, escape, has_lines, home, left, redate, right, up,
}
import ./samples { DrawnSite, day, list_of }

with Fs, Disk, FileInfo, FileControl = FakeDisk.new()

const split_crawl = """
  address,date,kind,label,visit,embeds,links
  http://a.org/,2001-03-01,page,h1,v1,logo.gif,news shop
  http://a.org/news,2001-03-04,page,n1,v1,logo.gif photo.jpg,/
  http://a.org/shop,2001-09-01,page,s1,v2,lost.gif,
  http://a.org/logo.gif,2001-03-01,image,g1,v1,,
  http://a.org/photo.jpg,2001-03-04,image,p1,v1,,
  http://a.org/photo.jpg,2001-09-01,image,p2,v2,,
  """

// A desk with an edition for each of the list's first three pages, in the lane of the second.
fn Desk.in_second_of_three(list: Str = split_crawl) -> Desk {
  var desk = Desk.new(list, (80, 24))
  _ = desk.press("n\r1n\r2n\r3{right}{right}")
  desk
}

// Types the keys, and returns the title and the figures of the question that's then on the screen.
fn Desk.question(edit self, keys: Str) -> Text {
  lines = @press(keys).lines()
  top = lines.find_where(line => line.contains("╭ Join ")) else panic("it asks about a join")
  title = lines[top].cut_text("╭ Join ").1?.cut('?').0 else ""
  cells = lines[top + 2..top + 4].filter_map(line => line.split_text("│").get(2)?.trim())
  "Join {title}? {cells.join(" ")}"
}

test "another edition's date asks to join them, Esc goes back to the form, and Enter joins" {
  var desk = Desk.in_second_of_three()
  work = io.read_text("editions.json")
  figures = "2 pages ↔ 3d !0 ✗0 1 dead link"
  expect desk.question(redate("2001-03-01")) == "Join 2001-03-04 into 2001-03-01? {figures}"
  form = desk.press(escape)
  expect form.contains("Date 2001-03-01") and not form.contains("Join")
  expect io.read_text("editions.json") == work

  expect desk.press("\r\r").contains("\nJoined 2001-03-04 into 2001-03-01.\n")
  expect desk.lane_names() == ["Unsorted", "2001-03-01", "2001-09-01"]
  expect desk.app.lane == 1 and desk.summary() == figures

  desk = Desk.new(split_crawl, (80, 24))
  expect desk.lane_names() == ["Unsorted", "2001-03-01", "2001-09-01"]
  expect desk.summary(right) == figures
}

test "after a join, the export has the joined edition, and the third as it was" {
  var desk = Desk.in_second_of_three()
  _ = desk.press("x")
  third = ["csv", "html"].map(extension => io.read_text("export/2001-09-01.{extension}"))
  _ = desk.press("{redate("2001-03-01")}\rx")
  expect io.list_names("export")
    == ["2001-03-01.csv", "2001-03-01.html", "2001-09-01.csv", "2001-09-01.html"]
  expect ["csv", "html"].map(extension => io.read_text("export/2001-09-01.{extension}")) == third
  expect io.read_text("export/2001-03-01.csv").lines()[1..] == [
    "page,http://a.org/,http://a.org/,consistent,2001-03-01,h1,v1,,,0",
    "file,http://a.org/,http://a.org/logo.gif,same_visit,2001-03-01,g1,v1,,,",
    "dead_link,http://a.org/,http://a.org/shop,left_out,,,,,,",
    "page,http://a.org/news,http://a.org/news,consistent,2001-03-04,n1,v1,,,259200",
    "file,http://a.org/news,http://a.org/logo.gif,same_visit,2001-03-01,g1,v1,,,",
    "file,http://a.org/news,http://a.org/photo.jpg,same_visit,2001-03-04,p1,v1,,,",
  ]
}

test "a pin follows its edition into a join, and one undo brings it back" {
  var desk = Desk.in_second_of_three()
  expect desk.press("\r{down}c{end}\r").contains("Pinned /photo.jpg of 2001-09-01.")
  before = desk.app.workspace.board
  figures = "2 pages ↔ 6mo !1 ✗0 1 dead link"
  expect desk.question(escape + redate("2001-03-01"))
    == "Join 2001-03-04 into 2001-03-01? {figures}"
  expect desk.summary("\r") == figures
  expect has_lines(desk.press("r"), ["Dead links: 1", "Pins: 1", "/photo.jpg 2001-09-01"])
  expect desk.press("{escape}u").contains("Undone: Joined 2001-03-04 into 2001-03-01.")
  expect desk.app.workspace.board == before
    and desk.labels(1) == ["h1"]
    and desk.labels(2) == ["n1"]
  expect not desk.press("r").contains("Pins:")
    and desk.press("{escape}{right}r").contains("Pins: 1")
}

test "a joined edition keeps its title, or else takes the one in the form" {
  var desk = Desk.in_second_of_three()
  _ = desk.press("e\tSpring\r{redate("2001-03-01")}\r")
  expect desk.lane_names() == ["Unsorted", "2001-03-01 Spring", "2001-09-01"]
  _ = desk.press("u")
  expect desk.lane_names() == ["Unsorted", "2001-03-01", "2001-03-04 Spring", "2001-09-01"]
  _ = desk.press("e\tLaunch\r{right}{redate("2001-03-01")}\r")
  expect desk.lane_names() == ["Unsorted", "2001-03-01 Launch", "2001-09-01"]
}

test "keys at the question don't reach the form, and typing goes on where it stopped" {
  var desk = Desk.in_second_of_three()
  _ = desk.press("e{clear} 2001-03-01 \t Sprng {left}{left}{left}\rux1\t{escape}i\r\r")
  expect desk.lane_names() == ["Unsorted", "2001-03-01 Spring", "2001-09-01"]
}

test "a join takes every page, whatever the search shows, and may go into a later edition" {
  var desk = Desk.in_second_of_three()
  third = desk.app.lanes[2].surveyed
  expect desk.question("/shop\r{left}{redate("2001-09-01")}")
    == "Join 2001-03-01 into 2001-09-01? 2 pages ↔ 6mo !0 ✗1 1 dead link"
  expect desk.summary("\r") == "1 of 2 pages ↔ 6mo !0 ✗1 1 dead link"
  expect desk.lane_names() == ["Unsorted", "2001-03-04", "2001-09-01"]
  expect desk.app.lane == 2 and desk.app.lanes[1].surveyed == third
}

test "either edition of a join may be empty, or both" {
  var desk = Desk.in_second_of_three()
  start = desk.app.workspace.board
  figures = "1 page ↔ 0s !0 ✗1 0 dead links"
  expect desk.question("n{clear}2001-12-01\r{right}{right}{redate("2001-09-01")}")
    == "Join 2001-12-01 into 2001-09-01? {figures}"
  expect desk.summary("\r") == figures and desk.app.workspace.board == start

  expect desk.question("u{redate("2001-12-01")}") == "Join 2001-09-01 into 2001-12-01? {figures}"
  expect desk.summary("\r") == figures
  expect desk.lane_names() == ["Unsorted", "2001-03-01", "2001-03-04", "2001-12-01"]
  expect has_lines(desk.press(""), ["✗ /shop", "2001-09-01"])

  expect desk.question("0n{clear}2002-01-01\r{redate("2002-01-01")}")
    == "Join 2001-12-01 into 2002-01-01? 0 pages !0 ✗0 0 dead links"
  expect desk.summary("\r") == "0 pages !0 ✗0 0 dead links"
}

test "n offers no join, and nor does e with a free date or the edition's own" {
  var desk = Desk.in_second_of_three()
  screen = desk.press("n{clear}2001-03-01\r")
  expect screen.contains("There's already an edition dated 2001-03-01.")
    and not screen.contains("Join")
  expect desk.press(escape + redate("2001-03-05")).contains("Changed edition 2001-03-05.")
  expect desk.press("e\r").contains("Changed edition 2001-03-05.")
}

test "a join that can't be saved isn't made" {
  var desk = Desk.in_second_of_three()
  before = desk.app.workspace.board
  Fs.free_bytes = 0
  expect desk.press("{redate("2001-03-01")}\r").contains("Not done")
  expect desk.app.workspace.board == before and desk.app.lane == 2
}

test "a join says how many of the other edition's choices give way, and undo brings them back" {
  var desk = Desk.in_first_of_two()

  // Both have the home page. They pin the same style sheet, and different logos.
  _ = desk.press("\rc{end}\r{end}{up}c{home}{down}\r{escape}")
  _ = desk.press("{right}\rc{end}\r{down}{down}c{end}\r{escape}")
  before = desk.app.workspace.board
  pins = before.editions.map((_, edition) => edition.pins.map((_, file) => file.label))
  expect pins == [["s2", "g1"], ["s2", "g2"]]
  expect has_lines(desk.press(redate("2001-03-01")), [
    "1 page ↔ 0s",
    "This sends 1 page of 2001-03-01 back to Unsorted,",
    "This replaces 1 pin of 2001-03-01,",
  ])
  expect desk.press("\r").contains("2001-03-01. 1 page is unsorted again. 1 pin was replaced.")
  expect desk.labels(0) == ["h1", "n1", "n2"] and desk.labels(1) == ["h2"]
  expect has_lines(desk.press("r"), ["Pins: 2", "/logo.gif 2001-06-01", "/s.css 2001-06-01"])
  expect desk.press("{escape}u").contains("Undone") and desk.app.workspace.board == before
}

// The number that follows these words on the screen, or 0 if they aren't there.
fn number_after(screen: Str, words: Str) -> Int {
  rest = screen.cut_text(words).1 else return 0
  rest.cut(' ').0.to_int() else panic("a number follows {words}")
}

// `places` puts each page in one of three editions or in none, and `pins` pins captures in them.
test "a join does what its question says, leaves the third edition alone, and is undone exactly" (
  drawn: DrawnSite,
  recaptured: DrawnSite,
  places: [u8; 6],
  pins: [(u8, u8); 6],
  direction: u8,
) {
  list = list_of(captures_of_both(drawn, recaptured))
  var desk = Desk.new(list, (80, 24)), before = Board.new()
  addresses = ["p0", "p1", "p2", "f0", "f1", "f2"].map(path => samples.site + path)
  captures = addresses.flat_map(address => copy desk.app.archive.history(address))
  dates = [day("2001-01-01"), day("2002-01-01"), day("2003-01-01")]
  for at, date in dates { before.add_edition(date, ["", "B", "C"][at]) }
  for at, page in desk.app.archive.pages {
    if dates.get(places[at] % 4) is some(date) { before.place(page, date) }
  }

  for (lane, pick) in pins {
    file = captures[pick % captures.size]
    before.set_pin(dates[lane % 3], file.address, file)
  }

  desk.app.workspace.commit(copy before, "")
  desk.app.find("")
  lane = Int(direction % 3)
  (date, into) = (dates[lane], dates[(lane + 1 + direction / 3 % 2) % 3])
  said = desk.question(right.repeat(lane + 1) + redate("{into}"))
  warnings = desk.press("")
  expect said == "Join {date} into {into}? {desk.summary("\r")}"

  after = desk.app.workspace.board
  expect after.dates() == dates.filter(one => one != date)
  expect after.editions.all((one, edition) => one == into or edition == before.editions[one])
  expect number_after(warnings, "This sends ")
    == captures.count(page => after.is_unsorted(page) and not before.is_unsorted(page))
  had_pins = before.editions[date].pins.values() + before.editions[into].pins.values()
  expect number_after(warnings, "This replaces ")
    == had_pins.count(file => after.editions[into].pins.get(file.address) != file)
  expect Desk.new(list).app.lanes.map(one => one.surveyed)
    == desk.app.lanes.map(one => one.surveyed)

  _ = desk.press("u")
  expect desk.app.workspace.board.value == before
    and Desk.new(list).app.workspace.board.value == before
}

test "where a spread's ends tie, the report names the same dates after a restart or an undo" {
  list = """
    address,date,kind,label,embeds
    http://a.org/a,2001-03-01,page,a1,
    http://a.org/b,20010301000000,page,b1,
    http://a.org/a,2001-09-01,page,a2,
    """
  spread = "Spread 0s, from 2001-03-01 to 2001-03-01"
  var desk = Desk.new(list)
  expect desk.press("n\r11n\r2{right}r").contains(spread)
  expect desk.press("{escape}{right}{redate("2001-03-01")}\rur").contains(spread)

  // The first page is joined into an edition that has the second, so they come in the other order.
  _ = desk.press("{escape}{end}0{left}{home}n{clear}2001-01-01\r1{right}{right}")
  expect desk.press("{redate("2001-01-01")}\rr").contains(spread)
  desk = Desk.new(list)
  expect desk.labels(1) == ["a1", "b1"] and desk.press("{right}r").contains(spread)
}
