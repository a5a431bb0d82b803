// Which pages `/` finds, one page at a time and then on the screen.
import system { FakeDisk }
import ./board { Board }
import ./capture_list
import ./desk { Desk, clear, escape, right }
import ./lanes

with Fs, Disk, FileInfo, FileControl = FakeDisk.new()

// Whether the search shows the one page of a list.
fn finds(search: Str, address: Str = "http://a.org/", date: Str = "1999-09-09") -> Bool {
  archive = capture_list.parse("address,date,kind,label,embeds\n{address},{date},page,H,\n")
  lanes.lay_out(archive, Board.new(), search, [])[0].pages.size == 1
}

// Each is some spellings of one character, starting with the character itself.
const letters: List<List<Text>> = [
  ["é", "%C3%A9", "%c3%a9"],
  ["É", "%C3%89"],
  ["н", "%D0%BD"],
  ["😀", "%F0%9F%98%80"],
  ["q", "%71"],
  ["Q", "%51"],
  ["~", "%7E", "%7e"],
  ["[", "%5B"],
  ["|", "%7c"],
  ["%", "%25"],
  [" ", "%20"],
]

// Each pair picks a character, and a spelling of it.
fn spelled(picks: [(u8, u8)]) -> Text {
  picks
    .map(((letter, way)) => {
      ways = letters[letter % letters.size]
      ways[way % ways.size]
    })
    .join("")
}

fn unescaped(picks: [(u8, u8)]) -> Text { spelled(picks.map(((letter, _)) => (letter, u8(0)))) }

fn drawn_address(picks: [(u8, u8)], way: u8) -> Text {
  start = ["http://a.org/", "HTTP://A.org:80/", "http://a.org/old/../", "http://a.org/./"][way % 4]
  "{start}{spelled(picks)}z{["", "#top", "#the top"][way / 4 % 3]}"
}

test "a page is found by its whole address, however the list and the search spell it" (
  picks: List<(u8, u8, u8)>,
  listed_way: u8,
  typed_way: u8,
) {
  listed = drawn_address(picks.map(((letter, way, _)) => (letter, way)), listed_way)
  typed = drawn_address(picks.map(((letter, _, way)) => (letter, way)), typed_way)
  expect finds(listed, listed) and finds(typed.replace(" ", "%20"), listed)
}

test "a word finds just the addresses that have its characters, with case ignored only for A to Z" (
  path: List<(u8, u8)>,
  word: [(u8, u8); 2],
  length: Bool,
) {
  part = word[..1 + Int(length)]
  typed = spelled(part).replace(" ", "%20")
  address = "http://a.org/{spelled(path)}z"
  shown = addresses.normalize(address) else panic("it's whole")
  expect finds(typed, address)
    == (unescaped(path).lower_ascii().contains(unescaped(part).lower_ascii())
      or shown.lower_ascii().contains(typed.lower_ascii()))
}

test "a date is found by each start of either spelling, and by no digit that it doesn't have" {
  (written, dashed, digits) = each(
    ("20040701233005", "2004-07-01T23:30:05Z", "20040701233005"),
    ("2004-07-01T23:30:05Z", "2004-07-01T23:30:05Z", "20040701233005"),
    ("2004-07-01T23:30:05-05:00", "2004-07-01T23:30:05-05:00", "20040701233005"),
    ("2004-07-01 23:30:05.5+0200", "2004-07-01t23:30:05.5+0200", "20040701233005"),
    ("2004-07-01", "2004-07-01", "20040701"),
  )
  for spelling in [dashed, digits] {
    for size in 1..=spelling.size { expect finds(spelling[..size], date: written) }
    expect not ["0", "5", "T"].any(more => finds(spelling + more, date: written))
    expect not finds(spelling[1..], date: written)
  }

  expect not finds(each("2004-07-02", "20040702", "2004070121", "2004-0701"), date: written)
}

test "an address that counts as another, or only starts with the word's, isn't found by it" {
  search = each("https://a.org/x", "http://www.a.org/x", "http://a.org:81/x", "http://a.org:80/")
  expect not finds(search, "http://a.org/x")
}

test "a word is found beside an escape that isn't UTF-8" {
  expect finds(each("café", "%E9", "é/%e9"), "http://a.org/café/%E9")
}

test "a word after an address's fragment still narrows the search" {
  expect finds("http://a.org/#top 1999") and not finds("http://a.org/#top 2004")
}

test "a search narrows every lane by address, date and visit, and Esc ends it" {
  var desk = Desk.with_editions()
  expect desk.press("11/TIMEtable\r").contains("1 of 2 pages")
  expect desk.labels(0) == ["times-2", "times-3"] and desk.labels(1) == ["times-1"]
  _ = desk.press("/ 2004\r2")
  expect desk.labels(0).is_empty() and desk.labels(2) == ["times-3"]
  _ = desk.press("/{clear}storm\r")
  expect desk.labels(0) == ["home-3", "news-1"]
  expect desk.press(escape).contains("7 pages") and desk.labels(1).size == 2
}

const respelled_list = """
  address,date,kind,label,visit,embeds
  http://a.org/café,20040701080000,page,h,v,
  http://a.org/новости,2004-07-01T23:30:00-05:00,page,h,v,
  http://a.org/th%C3%A9,2004-07-02,page,h,v,
  http://a.org/%7Ebob,1999-12-20T04:07:00Z,page,h,v,
  http://a.org:80/a[],2001-01-01,page,h,v,
  """

// The positions in that list of a lane's pages, counted from 1.
fn Desk.row_numbers(self, lane: Size) -> List<Int> {
  rows = respelled_list.lines()
  @app.lanes[lane].pages
    .filter_map(page => {
      rows.find_where(row => row.contains(",{page.date.written},"))
    })
    .sorted()
}

test "a search finds a page by any spelling of its address or its date" {
  cases: List<(List<Str>, List<Int>)> = [
    (["café", "http://a.org/café", "caf%C3%A9", "2004-07-01T08:00", "é 20040701"], [1]),
    (["новости"], [2]),
    (["thé", "20040702"], [3]),
    (["%7Ebob", "~bob"], [4]),
    (["a[]", "http://a.org:80/a[]"], [5]),
    (["é", "%C3"], [1, 3]),
    (["2004-07-01", "20040701"], [1, 2]),
    (["2004-07", "200407"], [1, 2, 3]),
  ]
  var desk = Desk.new(respelled_list, (80, 24))
  for (searches, expected) in cases {
    for search in searches {
      _ = desk.press("/{clear}{search}\r")
      expect desk.row_numbers(0) == expected
    }
  }
}

test "a fill takes the pages that a date finds in either spelling, and exports them as before" {
  var desk = Desk.new(respelled_list, (80, 24))
  expect desk.press("n{clear}2004-07-01\r/2004-07-01\r{right}f\r").contains("Added 2 pages")
  expect desk.row_numbers(1) == [1, 2]
  expect desk.export("csv", "2004-07-01")
    .contains("\npage,http://a.org/caf%C3%A9,http://a.org/caf%C3%A9,consistent,20040701080000,")
}
