// What the tests of the screen share. A Desk is the program at work with no terminal, in the
// current folder, so a test file that uses one provides a fake disk.
import io
import extra/term_ui as ui
import ./app { App }
import ./archive { Capture }
import ./capture_list
import ./holdings { Nest, Part }
import ./samples { DrawnSite }
import ./view
import ./workspace { Workspace }

const ferry: Str = embed "../example/ferry.csv"

pub const up = "\x1b[A"
pub const down = "\x1b[B"
pub const home = "\x1b[H"
pub const end = "\x1b[F"
pub const page_up = "\x1b[5~"
pub const page_down = "\x1b[6~"
pub const right = "\x1b[C"
pub const left = "\x1b[D"
pub const escape = "\x1b"
pub const clear = "\x15"

// The keys that give the selected edition this date.
pub fn redate(date: Str) -> Text { "e{clear}{date}\r" }

pub data Desk { app: App, session: ui.Session }

pub fn Desk.new(list: Str = ferry, size: (Int, Int) = (100, 30)) -> Desk {
  archive = capture_list.parse(list)
  Desk {
    app: App.new(archive, Workspace.open(".", archive)),
    session: ui.Session.new(size, view.theme),
  }
}

// A desk with editions for 1999 and 2001.
pub fn Desk.with_editions(size: (Int, Int) = (100, 30)) -> Desk {
  var desk = Desk.new(size: size)
  _ = desk.press("n\rn{clear}2001-10-01\r")
  desk
}

// A desk in the lane of an edition that has the list's first page.
pub fn Desk.in_edition(list: Str = samples.two_visits) -> Desk {
  var desk = Desk.new(list, (80, 24))
  _ = desk.press("n\r1{right}")
  desk
}

// A desk with a second edition too, which has the later home page.
pub fn Desk.in_first_of_two() -> Desk {
  var desk = Desk.in_edition()
  _ = desk.press("{left}{down}n\r2{right}")
  desk
}

// Types the keys, and returns the screen with each run of spaces cut down to one.
pub fn Desk.press(edit self, keys: Str) -> Text {
  @session.send_keys(keys, uses_alt: false)
  frame = @session.render((edit provider) => with ui.View = edit provider { view.show(edit @app) })
  frame.text().lines().map(line => line.words().list().join(" ")).join("\n")
}

// Types the keys, and returns the text that's selected.
pub fn Desk.select(edit self, keys: Str) -> Text {
  _ = @press(keys)
  frame = @session.render((edit provider) => with ui.View = edit provider { view.show(edit @app) })
  ui.highlighted_text(frame).words().list().join(" ")
}

// Types the keys, and returns the count and the figures that the selected lane then shows.
pub fn Desk.summary(edit self, keys: Str = "") -> Text {
  lines = @press(keys).lines()
  name = "{@app.lane} {@app.current().name()} "
  panel = lines[1].split_text("╭ ").list().find_where(title => title.starts_with(name))
    else panic("the selected lane is in view")
  lines[2..4].filter_map(line => line.split_text("│").get(2 * panel - 1)?.trim()).join(" ")
}

// Types the keys, and returns the rows of the comparison that's then on the screen.
pub fn Desk.rows(edit self, keys: Str) -> List<Text> {
  screen = @press(keys)
  expect screen.contains("Enter choose")
  rows = screen.lines().filter(line => line.contains("↔"))
  rows.map(line => copy line.replace("│", "").replace("┃", "").trim())
}

// Presses the key so many times, and returns every screen on the way. Given a goal, it stops once
// the selected text has that, and fails the test if it never does.
pub fn Desk.scroll(edit self, key: Str, presses: Int = 200, goal: Text? = none) -> Text {
  var screens = @press("")
  for _ in 0..presses {
    if goal is some(text) and @select("").contains(text) { return screens }
    screens.add("\n{@press(key)}")
  }

  if goal is some(text) { panic("scrolling never reached {text}") }
  screens
}

pub fn Desk.lane_names(self) -> List<Text> { @app.lanes.map(lane => lane.name()) }

pub fn Desk.labels(self, lane: Size) -> List<Text> {
  @app.lanes[lane].pages.map(page => page.label)
}

// Exports, and returns the text of the file for the edition of that date.
pub fn Desk.export(edit self, extension: Str, date: Str = "2001-03-04") -> Text {
  expect @press("x").contains("Exported 1 edition")
  io.read_text("export/{date}.{extension}")
}

// Whether the screen has these pieces of text in this order, each on a line of its own.
pub fn has_lines(screen: Str, expected: [Text]) -> Bool {
  var next = 0
  for line in screen.lines() {
    if next < expected.size and line.contains(expected[next]) { next += 1 }
  }

  next == expected.size
}

// Each name that has a ✗ on these screens of a sheet, once, in the order that they came.
pub fn missing_names(screens: Str) -> List<Text> {
  var seen = Set<Text>()
  for line in screens.lines() {
    if line.cut_text("│ ✗ ").1 is some(rest) { seen.add(rest.cut(' ').0) }
  }

  seen.keys()
}

pub fn sign_of(part: Part) -> Str {
  match part.found?.fit {
    none => "✗"
    some(:substitute) => "!"
    some(:same_visit | :bracketed(_)) => "✓"
  }
}

pub fn card_lines(nest: Nest) -> List<Text> {
  signs = nest.parts.map(part => sign_of(part))
  worst = ["!", "✗"].first_where(sign => signs.has(sign)) else "✓"
  files = nest.parts.map(part => "{sign_of(part)} {part.address.trim_prefix(samples.site)} ")
  ["{worst} /{nest.page.address.trim_prefix(samples.site)} ", nest.page.date.written] + files
}

pub fn path_of(address: Str) -> Str { address.trim_prefix("http://a.org") }

pub const unlinked_list = """
  address,date,kind,label,embeds
  http://a.org/,2001-03-04,page,h1,l.gif
  """

pub fn with_column(list: Str, name: Str, cell: Str) -> Text {
  lines = list.lines()
  (["{lines[0]},{name}"] + lines[1..].map(row => "{row},{cell}")).join("\n")
}

// The captures of a site that was crawled twice, so that its pages have rivals.
pub fn captures_of_both(drawn: DrawnSite, recaptured: DrawnSite) -> List<Capture> {
  var captures = drawn.captures()
  for one in recaptured.captures() {
    if not captures.any(other => other.identity() == one.identity()) { captures.push(one) }
  }

  captures
}
