import ./lanes
import ./samples { board_of, capture }

// The report of an edition that has all of these pages, and the other captures as pins.
fn report_of(captures: List<Capture>) -> Outline {
  archive = Archive.new(captures)
  board = board_of(archive.pages, captures.filter(one => one.kind is not :page))
  surveyed = lanes.lay_out(archive, board, "", [])[1].surveyed else panic("it's an edition")
  Outline.of_edition(surveyed)
}

test "a report ends with its pins in order of address, if it has any" {
  (first, second) =
    (capture(:image, "a", "2002-01-01", "A"), capture(:image, "b", "2001-01-01", "B"))
  expect report_of([second, first]).lines.last_items(3)
    == [:heading("Pins: 2"), :pin(first), :pin(second)]
  expect report_of([]).lines.last() == :heading("Dead links: 0")
}
