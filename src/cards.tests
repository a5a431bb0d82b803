// What a page's card shows.
import system { FakeDisk }
import ./desk { Desk, clear, down }

with Fs, Disk, FileInfo, FileControl = FakeDisk.new()

test "each page has its spread, and each file its mark" {
  var desk = Desk.new()
  screen = desk.press("")
  expect screen.contains("✓ / ↔ 7s") and screen.contains("✓ logo.gif visit")
  expect screen.contains("! /timetable.html ↔ 2y 4mo") and screen.contains("! route.gif +2y 4mo")
  expect screen.contains("✗ /fares.html") and screen.contains("✗ counter.cgi gap")
  expect screen.contains("✓ logo.gif bracket") and screen.contains("1999-05-12T09:14:02Z")
}

test "a folded card still has its mark" {
  var desk = Desk.new()
  screen = desk.press("{down}z")
  expect screen.contains("! /timetable.html") and not screen.contains("route.gif")
}

test "a substitute is marked even if the card has no room for it" {
  var desk = Desk.new("""
    address,date,kind,label,embeds
    http://a.org/,2001-01-01,page,H,1 2 3 4 5 6 7 8
    http://a.org/8,2001-01-01,image,L,
    """)
  expect desk.press("").contains("! and 2 more")
}

test "a long date is shown whole in a narrow lane, and beside a long address" {
  date = "2001-03-04T10:20:30+02:00"
  list = "address,date,kind,label,embeds\nhttp://a.org/{"long/".repeat(20)},{date},page,H,"
  var desk = Desk.new(list, (80, 24))
  lines = desk.press("n\rn{clear}2002-01-01\r").lines()
  unsorted = lines.filter_map(line => line.split_text("│").get(1))
  expect unsorted.map(cell => cell.trim()).join("").contains(date)
  expect desk.press("m").lines().any(line => line.contains("Move") and line.contains(date))
}

test "a date with a time in UTC takes one line, even in a narrow lane" {
  var desk = Desk.with_editions((80, 24))
  expect desk.press("").contains("│ 1999-05-12T09:15:40Z")
}

test "captures that are a year apart have a spread of a year" {
  var desk = Desk.new("""
    address,date,kind,label,embeds
    http://a.org/,2001-01-01,page,H,logo.gif
    http://a.org/logo.gif,2002-01-01,image,L,
    """)
  screen = desk.press("")
  expect screen.contains("! / ↔ 1y ") and screen.contains("! logo.gif +1y ")
}
