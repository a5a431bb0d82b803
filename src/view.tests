// A Session runs the view with no terminal.
import ./capture_list

const ferry: Str = embed "../example/ferry.csv"
const down = "\x1b[B"

data Desk { app: App, session: ui.Session }

fn Desk.new(list: Str = ferry, size: (Int, Int) = (100, 30)) -> Desk {
  Desk { app: App.new(capture_list.parse(list)), session: ui.Session.new(size, theme) }
}

// Types the keys, and returns the screen with each run of spaces cut down to one.
fn Desk.press(edit self, keys: Str) -> Text {
  @session.send_keys(keys, uses_alt: false)
  frame = @session.render((edit provider) => with ui.View = edit provider { show(edit @app) })
  frame.text().lines().map(line => line.words().list().join(" ")).join("\n")
}

test "each page has its spread, and each file its mark" {
  var desk = Desk.new()
  screen = desk.press("")
  expect screen.contains("✓ / ↔ 7s") and screen.contains("✓ logo.gif visit")
  expect screen.contains("! /timetable.html ↔ 2y 4mo") and screen.contains("! route.gif +2y 4mo")
  expect screen.contains("✗ /fares.html") and screen.contains("✗ counter.cgi gap")
  expect screen.contains("✓ logo.gif bracket") and screen.contains("1999-05-12T09:14:02Z")
}

test "a folded card still has its mark" {
  var desk = Desk.new()
  screen = desk.press("{down}z")
  expect screen.contains("! /timetable.html") and not screen.contains("route.gif")
}

test "a substitute is marked even if the card has no room for it" {
  var desk = Desk.new("""
    address,date,kind,label,embeds
    http://a.org/,2001-01-01,page,H,1 2 3 4 5 6 7 8
    http://a.org/8,2001-01-01,image,L,
    """)
  expect desk.press("").contains("! and 2 more")
}
