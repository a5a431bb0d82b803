// Making, changing and deleting editions.
import system { FakeDisk }
import ./desk { Desk, clear, escape, right }

with Fs, Disk, FileInfo, FileControl = FakeDisk.new()

test "editions are made, redated, deleted and brought back" {
  var desk = Desk.new()
  _ = desk.press("n\tFirst\rn{clear}2001-10-01\r")
  expect desk.lane_names() == ["Unsorted", "1999-05-12 First", "2001-10-01"]
  _ = desk.press("{right}e{clear}2009-01-01\r")
  expect desk.lane_names() == ["Unsorted", "2001-10-01", "2009-01-01 First"] and desk.app.lane == 2
  _ = desk.press("d{escape}")
  expect desk.lane_names().size == 3
  _ = desk.press("d\r")
  expect desk.lane_names() == ["Unsorted", "2001-10-01"]
  expect desk.press("u").contains("Undone: Deleted edition 2009-01-01.")
  expect Desk.new().lane_names() == ["Unsorted", "2001-10-01", "2009-01-01 First"]
}

test "a date that's wrong or taken stays in the form, to be corrected" {
  var desk = Desk.new()
  expect desk.press("n\rn\r").contains("There's already an edition dated 1999-05-12.")
  expect desk.press("x\r").contains("Write a real date")
  expect desk.press("\x7f\x7f3\r").contains("Made edition 1999-05-13.")
}

test "a change that can't be saved isn't shown as done" {
  var desk = Desk.new()
  Fs.free_bytes = 0
  expect desk.press("n\r").contains("Not done") and desk.lane_names() == ["Unsorted"]
}
