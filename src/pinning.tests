// Pinning a file's capture, and what the screen and the exports then say.
import system { FakeDisk }
import ./desk { Desk, clear, down, end, escape, has_lines, home, left, right }
import ./samples

with Fs, Disk, FileInfo, FileControl = FakeDisk.new()

test "a file is pinned from its page's sheet, and both exports say so" {
  var desk = Desk.in_edition()
  expect desk.select("rc{down}\r{escape}\r{down}{down}") == "/logo.gif 2001-06-01"
  figures = "↔ 3mo !1 ✗0 0 dead links"
  expect desk.rows("c")
    == ["automatic {figures}", "2001-03-01 g1 v1 {figures}", "2001-06-01 g2 v2 held {figures}"]
  expect desk.select("").starts_with("automatic")
  expect desk.select("{down}\r") == "/logo.gif 2001-03-01"
  expect has_lines(desk.press(escape), ["││✓ / ↔", "││! /news ↔"])
  expect desk.export("csv", "2001-03-01").lines()[1..] == [
    "page,http://a.org/,http://a.org/,consistent,2001-03-01,h1,v1,,,0",
    "file,http://a.org/,http://a.org/s.css,same_visit,2001-03-01,s1,v1,,,",
    "file,http://a.org/,http://a.org/bg.gif,same_visit,2001-03-01,b1,v1,,,",
    "file,http://a.org/,http://a.org/logo.gif,same_visit,2001-03-01,g1,v1,,,",
    "pin,http://a.org/,http://a.org/logo.gif,pinned,,,,,,",
    "page,http://a.org/news,http://a.org/news,has_substitutes,2001-06-02,n2,v2,,,8035200",
    "file,http://a.org/news,http://a.org/logo.gif,substitute,2001-03-01,g1,v1,,,",
    "pin,http://a.org/news,http://a.org/logo.gif,pinned,,,,,,",
  ]
  expect desk.export("html", "2001-03-01").count("pinned by the curator") == 2

  // Choosing it again leaves nothing more to undo.
  expect desk.select("\r{end}c").starts_with("2001-03-01 g1 v1 held")
  expect has_lines(desk.press("\r{escape}u"), ["││! / ↔", "││✓ /news ↔", "Undone: Pinned"])
}

test "a pinned style sheet brings its own files" {
  var desk = Desk.in_edition()
  expect desk.rows("\rc") == [
    "automatic ↔ 0s !0 ✗0 1 dead link",
    "2001-03-01 s1 v1 held ↔ 0s !0 ✗0 1 dead link",
    "2001-06-01 s2 v2 ↔ 3mo !1 ✗1 1 dead link",
  ]
  sheet = desk.press("{end}\r")
  expect has_lines(sheet, ["! /s.css 2001-06-01", "substitute:", "✗ /lost.gif", "✓ /logo.gif"])
  expect sheet.replace(" │\n│", "").contains("pinned by the curator")
    and not sheet.contains("/bg.gif")
  expect desk.summary(escape) == "1 page ↔ 3mo !1 ✗1 1 dead link"
  expect has_lines(desk.press("r"), ["Dead links: 1", "Pins: 1", "│ /s.css 2001-06-01 │"])
}

test "a pin is idle while no page needs it, and applies again after a new date and a restart" {
  var desk = Desk.in_edition()
  expect desk.press("\rc{end}\r{escape}0{left}{home}").contains("│✓ / ↔ 0s")
  expect desk.summary("{down}1{right}") == "1 page ↔ 1d !0 ✗0 0 dead links"
  expect desk.press("r").contains("/s.css 2001-06-01 idle")
  expect not desk.rows("c").any(row => row.contains("held"))
  _ = desk.press("{escape}{escape}")
  for extension in ["csv", "html"] {
    expect not desk.export(extension, "2001-03-01").contains("s.css")
  }

  _ = desk.press("e{clear}2001-04-01\r")

  desk = Desk.new(samples.two_visits, (80, 24))
  expect desk.summary("1{right}") == "2 pages ↔ 3mo !1 ✗1 0 dead links"
  expect desk.select("r{end}c").starts_with("2001-06-01 s2 v2 held")
  expect not desk.press("{home}\r").contains("Pins:")
  expect desk.summary(escape) == "2 pages ↔ 1d !0 ✗0 0 dead links"
}

test "pinning a frame moves no page, and the edition's own page there makes the pin idle" {
  var desk = Desk.in_edition("""
    address,date,kind,label,visit,embeds,links
    http://a.org/,2001-03-01,page,h1,v1,menu,
    http://a.org/menu,2001-03-02,page,m1,v1,,
    http://a.org/menu,2001-06-01,page,m2,v2,,old
    """)
  expect desk.summary("\rc{end}\r{escape}") == "1 page ↔ 3mo !1 ✗0 1 dead link"
  expect desk.labels(0) == ["m1", "m2"]
  expect desk.summary("{left}1{right}") == "2 pages ↔ 1d !0 ✗0 0 dead links"
  expect not desk.export("csv", "2001-03-01").contains("pin")
  expect desk.select("r") == "/menu 2001-06-01 idle" and desk.rows("c")[0].starts_with("automatic")
  expect desk.rows("{escape}{escape}{home}\rc") == [
    "✓ 2001-03-02 m1 v1 held ↔ 1d !0 ✗0 0 dead links",
    "✓ 2001-06-01 m2 v2 ↔ 3mo !1 ✗0 1 dead link",
  ]
}
