// Filling an edition with the nearest unsorted pages.
import system { FakeDisk }
import ./desk { Desk, clear, right }

with Fs, Disk, FileInfo, FileControl = FakeDisk.new()

test "a fill says how many pages it will add, and is undone in one step" {
  var desk = Desk.with_editions()
  expect desk.press("{right}{right}f").contains("That adds 3 pages.")
  expect desk.press("{clear}-1\r").contains("Write a whole number")
  expect desk.press("{clear}0\r").contains("There's nothing to add.")
  expect desk.press("{clear}200\r").contains("Added 4 pages")
  expect desk.labels(2) == ["home-3", "fares-2", "news-1", "times-2"]
  _ = desk.press("u/autumn\rf\r")
  expect desk.labels(2) == ["home-2", "times-2"] and desk.app.lanes[2].total == 2
}

test "an edition takes one capture of an address, and finds its files, however they're spelled" {
  var desk = Desk.new("""
    address,date,kind,label,visit,embeds
    http://a.org/p?a|b,2001-01-01,page,A,v1,x[1].gif
    http://a.org/p?a|b#é,2001-01-02,page,B,v1,
    http://a.org/x%5B1%5D.gif,2001-01-01,image,X,v1,
    """)
  expect desk.press("n\r{right}f\r").contains("Added 1 page to")
  expect desk.press("").contains("!0 ✗0")
}

// These are three of README.md's warnings.
test "a date spelled two ways counts twice, a visit has no limit, and a fill goes by whole days" {
  var desk = Desk.new(
    """
      address,date,kind,label,visit,embeds
      http://a.org/,2001-03-01T00:05:00Z,page,A,weekly,l.gif
      http://a.org/,20010301000500,page,A,weekly,l.gif
      http://a.org/,2001-03-01T23:55:00Z,page,B,weekly,l.gif
      http://a.org/l.gif,2009-03-02,image,L,weekly,
      """,
    (80, 24),
  )
  screen = desk.press("")
  expect screen.contains("3 pages")
  expect screen.count("✓ / ↔ 8y") == 3 and screen.count("✓ l.gif visit") == 3
  _ = desk.press("n{clear}2001-03-02\r{right}f\r")
  expect desk.app.lanes[1].pages.map(page => page.date.written) == ["2001-03-01T00:05:00Z"]
}
