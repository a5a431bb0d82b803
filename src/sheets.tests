// What a page's sheet and an edition's report show, and which entry the arrows select.
import system { FakeDisk }
import ./desk { Desk, down, escape, home, missing_names, right, unlinked_list, up, with_column }

with Fs, Disk, FileInfo, FileControl = FakeDisk.new()

test "a page's sheet gives each file's date and the reason for its mark" {
  var desk = Desk.with_editions((160, 40))
  var screen = desk.press("{down}{down}\r")
  expect screen.contains("✓ /logo.gif 1999-11-02") and screen.contains("gap: never captured")
  expect screen.contains("consistent: identical on 1999-05-12T09:14:05Z and 1999-11-02")
  expect not screen.contains("Dead links")

  screen = desk.press("{escape}{down}2{right}{right}\r")
  expect screen.contains("These parts may never have existed together.")
  expect screen.contains("! /boat.jpg 1999-05-12T09:14:09Z ●━━━━━━━━━━━━━━━━━━━━━")
  expect screen.contains("substitute: -2y 4mo from the page; no capture is consistent with it")
  expect screen.contains("✗ http://tides.example/") and screen.contains("outside the site")
}

test "a substitute that comes of sharing a file says so" {
  var desk = Desk.with_editions((160, 40))
  screen = desk.press("11{down}{down}{down}{down}{down}1{right}\r")
  expect screen.contains("! /logo.gif 1999-05-12T09:14:05Z")
  expect screen.contains(
    "the capture of 2002-02-14T11:00:04Z is consistent with it, but an edition"
  )
}

test "an edition's report lists its doubtful pages, gaps and dead links" {
  var desk = Desk.with_editions()
  expect desk.press("r").contains("Go to an edition first")
  screen = desk.press("111{right}r")
  expect screen.contains("3 pages and 3 files") and screen.contains("1 substitute, spread 2y 4mo")
  expect screen.contains("Spread 2y 4mo, from 1999-05-12T09:14:02Z to 2001-09-20T17:04:33Z")
  expect screen.contains("✗ /counter.cgi") and screen.contains("embedded in /fares.html")
  expect screen.contains("✗ /guestbook.html") and screen.contains("never captured; linked from /")
  expect desk.press("{escape}{right}r").contains("0 pages and 0 files")
}

test "the arrows select each entry of a report or a sheet in turn, and no heading" {
  var desk = Desk.with_editions((80, each(12, 24)))
  (keys, entries) = each(
    ("r", ["/timetable.html", "/counter.cgi", "/guestbook.html"]),
    (
      "{home}\r",
      ["/logo.gif 1999-05-12T09:14:05Z", "/boat.jpg 1999-05-12T09:14:09Z", "/guestbook.html"],
    ),
  )
  expect desk.select("111{right}{keys}") == entries[0]
  for entry in entries[1..] { expect desk.select(down) == entry }
  expect desk.select(down) == entries[2]
  for entry in reverse entries[..2] { expect desk.select(up) == entry }

  // The facts above the first entry come back into view.
  expect desk.press(up).contains("Spread") and desk.select("") == entries[0]
  expect desk.select(down) == entries[1]
}

test "an empty report, and an unsorted page's sheet, have nothing selected" {
  var desk = Desk.with_editions()
  expect desk.select(each("\r{down}", "{right}r{down}{down}{up}")) == ""
}

test "scrolling the report, or the page's sheet, shows each of 60 dead links" {
  (keys, heading) = each(("r", "Dead links: 60"), ("\r", "Dead links"))
  paths = List.filled_by(60, at => "/d{(at + 1).zero_pad(2)}")
  list = with_column(unlinked_list.replace("l.gif", ""), "links", paths.join(" "))
  var desk = Desk.new(list, (80, 24))
  expect desk.press("n\r1{right}{keys}").contains(heading)
  expect missing_names(desk.scroll(down, 130)) == paths
}
