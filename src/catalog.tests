import ./board { Board }
import ./samples { capture, day }

test "the catalog marks substitutes, lists what's missing, and escapes what it's given" {
  home = capture(:page, "", "20010102000000", "H", "v1", "a b <c>", links: "gone")
  archive = Archive.new([
    home,
    capture(:image, "a", "2001-01-02", "A", "v1"),
    capture(:image, "b", "2003-01-03T01:00:00+01:00", "B"),
  ])
  var board = Board.new()
  board.add_edition(day("2001-01-01"), "")
  board.place(home, day("2001-01-01"))
  report = Survey.of(archive, board.editions[day("2001-01-01")].value)
  page = of(archive, "Q&A", report).text().replace("\n", "").replace("http://a.org", "")
  expect page.contains("<h1>Edition Q&amp;A</h1><p>1 page, 1 with substitutes.")
  expect page.contains("Captured 20010102000000. Spread 2y,")
  expect page.contains("may never have existed together")
  expect page.contains("<td>/a</td><td>2001-01-02</td><td><b>consistent</b>")
  expect page.contains("<td>/b</td><td>2003-01-03T01:00:00+01:00</td><td><b>substitute</b>")
  expect page.contains("<td>/&lt;c&gt;</td><td></td><td><b>gap</b>")
  expect page.contains("<td>/&lt;c&gt;</td><td>never captured</td><td><div>/</div>")
  expect page.contains("<td>/gone</td><td>never captured</td><td><div>/</div>")
}
