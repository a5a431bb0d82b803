import ./samples { capture, site }

test "a ring takes two files, and leaves out those above and below it" {
  archive = Archive.new([
    capture(:style, "above", "2001-01-01", "A", embeds: "above a"),
    capture(:style, "a", "2001-01-01", "A", embeds: "b below"),
    capture(:style, "b", "2001-01-01", "B", embeds: "c"),
    capture(:style, "c", "2001-01-01", "C1"),
    capture(:style, "c", "2002-01-01", "C2", embeds: "a"),
    capture(:style, "below", "2001-01-01", "B", embeds: "lost"),
  ])
  paths = ["above", "a", "b", "c", "below", "lost"]
  expect paths.filter(path => is_in_ring(archive, site + path)) == ["a", "b", "c"]
}
