import system { FakeDisk }
import ./board { Board }
import ./lanes
import ./samples { day }

with Fs, Disk, FileInfo, FileControl = FakeDisk.new()

// Exports empty editions with these dates.
fn export(dates: [Str], title: Str = "") {
  archive = Archive.new([])
  var board = Board.new()
  for date in dates { board.add_edition(day(date), title) }
  write_all(".", archive, lanes.lay_out(archive, board, "", []))
}

test "no export changes or removes a file that no export wrote" (contents: List<u8>) {
  name = each("2001-01-01", "2002-01-01", "notes") + each(".csv", ".html", ".txt")
  start = each("", "address,date,kind\n", "<!doctype html>\n<title>Mine</title>")
  io.make_folders("export")
  io.save("export/{name}", start.bytes + contents)
  export(["2001-01-01"]) catch _ {}
  expect io.read("export/{name}") == start.bytes + contents
}

test "an export replaces and removes what earlier ones wrote" (title: Text) {
  export(["2001-01-01", "2002-01-01"], title)
  export(["2001-01-01"], "Renamed")
  expect io.list_names("export") == ["2001-01-01.csv", "2001-01-01.html"]
  expect io.read_text("export/2001-01-01.html").contains("Renamed")
}

test "a file that only begins a little like an export is left alone" {
  (name, contents) = each(
    ("2002-01-01.csv", "record,page,address,status,date,"),
    ("2002-01-01.html", "<!doctype html>\n<title>Edition 2002-01-01: my notes</title>"),
  )
  io.make_folders("export")
  io.save("export/{name}", contents)
  export([])
  expect io.read_text("export/{name}") == contents
}
