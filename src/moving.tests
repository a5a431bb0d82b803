// Moving a page to another lane.
import system { FakeDisk }
import ./desk { Desk, clear, down, escape, has_lines, home, right, up }

with Fs, Disk, FileInfo, FileControl = FakeDisk.new()

test "a digit moves a page to that lane, and the next page takes its place" {
  var desk = Desk.with_editions()
  screen = desk.press("11")
  expect desk.labels(1) == ["home-1", "times-1"] and desk.labels(0)[0] == "fares-1"
  expect screen.contains("2 pages ↔ 2y 4mo") and screen.contains("!1 ✗0 2 dead links")
  expect desk.press("1").contains("!1 ✗1 1 dead link")
  expect desk.press("7").contains("There's no lane 7.")
  _ = desk.press("{right}0")
  expect desk.labels(1) == ["home-1", "times-1"] and desk.labels(0)[0] == "fares-1"
}

test "m proposes the edition that's nearest in date" {
  var desk = Desk.new()
  expect desk.press("m").contains("Make an edition first")
  desk = Desk.with_editions()
  _ = desk.press("m\r{down}{down}m\r")
  expect desk.labels(1) == ["home-1"] and desk.labels(2) == ["home-2"]
}

test "a second capture of an address is asked about, and replaces the first" {
  var desk = Desk.with_editions()
  expect desk.press("1{down}{down}1").contains("sends the capture of 1999-05-12T09:14:02Z back")
  _ = desk.press(escape)
  expect desk.labels(1) == ["home-1"]
  _ = desk.press("1\r")
  expect desk.labels(1) == ["home-2"] and desk.labels(0)[0] == "home-1"
  _ = desk.press("u")
  expect desk.labels(1) == ["home-1"]
}

test "an undo that can't be saved, or a move to the page's own lane, leaves the page where it is" {
  var desk = Desk.with_editions()
  expect not desk.press("1{right}1").contains("Moved") and desk.labels(1) == ["home-1"]
  Fs.free_bytes = 0
  expect desk.press("u").contains("Not undone") and desk.labels(1) == ["home-1"]
  expect Desk.new().labels(1) == ["home-1"]
}

test "m gives each lane's distance from the page, and warns only if a capture would be replaced" {
  var desk = Desk.new(size: (80, 24))
  _ = desk.press("n\rn{clear}2001-09-20\rn{clear}2004-07-01\r")
  screen = desk.press("1{down}{down}m")
  expect has_lines(screen, [
    "Move the 2001-09-20T17:02:11Z capture of / ",
    "0 Unsorted here",
    "1 1999-05-12 has this address -2y 4mo",
    "2 2001-09-20 same day",
    "3 2004-07-01 +2y 9mo",
  ])
  expect desk.select("").contains("2 2001-09-20 same day") and not screen.contains("This sends")
  expect desk.press(up).contains("This sends the capture of 1999-05-12T09:14:02Z back to Unsorted.")
}
