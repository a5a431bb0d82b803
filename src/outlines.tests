import ./board { Board }
import ./lanes
import ./samples { capture, day }

// The report of an edition that has all of these pages, and the other captures as pins.
fn report_of(captures: List<Capture>) -> Outline {
  archive = Archive.new(captures)
  var board = Board.new()
  board.add_edition(day("2001-01-01"), "")
  board.fill(day("2001-01-01"), archive.pages)
  for file in captures.filter(one => one.kind is not :page) {
    board.set_pin(day("2001-01-01"), file.address, file)
  }

  surveyed = lanes.lay_out(archive, board, "", [])[1].surveyed else panic("it's an edition")
  Outline.of_edition(surveyed)
}

test "a report ends with its pins in order of address, if it has any" {
  (first, second) =
    (capture(:image, "a", "2002-01-01", "A"), capture(:image, "b", "2001-01-01", "B"))
  expect report_of([second, first]).lines.last_items(3)
    == [:heading("Pins: 2"), :pin(first), :pin(second)]
  expect report_of([]).lines.last() == :heading("Dead links: 0")
}
