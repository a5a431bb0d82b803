import ./addresses
import ./capture_list

// Whether the search shows the one page of a list.
fn finds(search: Str, address: Str = "http://a.org/", date: Str = "1999-09-09") -> Bool {
  archive = capture_list.parse("address,date,kind,label,embeds\n{address},{date},page,H,\n")
  lay_out(archive, Board.new(), search, [])[0].pages.size == 1
}

// Each is some spellings of one character, starting with the character itself.
const letters: List<List<Text>> = [
  ["é", "%C3%A9", "%c3%a9"],
  ["É", "%C3%89"],
  ["н", "%D0%BD"],
  ["😀", "%F0%9F%98%80"],
  ["q", "%71"],
  ["Q", "%51"],
  ["~", "%7E", "%7e"],
  ["[", "%5B"],
  ["|", "%7c"],
  ["%", "%25"],
  [" ", "%20"],
]

// Each pair picks a character, and a spelling of it.
fn spelled(picks: [(u8, u8)]) -> Text {
  picks
    .map(((letter, way)) => {
      ways = letters[letter % letters.size]
      ways[way % ways.size]
    })
    .join("")
}

fn unescaped(picks: [(u8, u8)]) -> Text { spelled(picks.map(((letter, _)) => (letter, u8(0)))) }

fn whole_address(picks: [(u8, u8)], way: u8) -> Text {
  start = ["http://a.org/", "HTTP://A.org:80/", "http://a.org/old/../", "http://a.org/./"][way % 4]
  "{start}{spelled(picks)}z{["", "#top", "#the top"][way / 4 % 3]}"
}

test "a page is found by its whole address, however the list and the search spell it" (
  picks: List<(u8, u8, u8)>,
  listed_way: u8,
  typed_way: u8,
) {
  listed = whole_address(picks.map(((letter, way, _)) => (letter, way)), listed_way)
  typed = whole_address(picks.map(((letter, _, way)) => (letter, way)), typed_way)
  expect finds(listed, listed) and finds(typed.replace(" ", "%20"), listed)
}

test "a word finds just the addresses that have its characters, with case ignored only for A to Z" (
  path: List<(u8, u8)>,
  word: [(u8, u8); 2],
  length: Bool,
) {
  part = word[..1 + Int(length)]
  typed = spelled(part).replace(" ", "%20")
  address = "http://a.org/{spelled(path)}z"
  shown = addresses.normalize(address) else panic("it's whole")
  expect finds(typed, address)
    == (unescaped(path).lower_ascii().contains(unescaped(part).lower_ascii())
      or shown.lower_ascii().contains(typed.lower_ascii()))
}

test "a date is found by each start of either spelling, and by no digit that it doesn't have" {
  (written, dashed, digits) = each(
    ("20040701233005", "2004-07-01T23:30:05Z", "20040701233005"),
    ("2004-07-01T23:30:05Z", "2004-07-01T23:30:05Z", "20040701233005"),
    ("2004-07-01T23:30:05-05:00", "2004-07-01T23:30:05-05:00", "20040701233005"),
    ("2004-07-01 23:30:05.5+0200", "2004-07-01t23:30:05.5+0200", "20040701233005"),
    ("2004-07-01", "2004-07-01", "20040701"),
  )
  for spelling in [dashed, digits] {
    for end in 1..=spelling.size { expect finds(spelling[..end], date: written) }
    expect not ["0", "5", "T"].any(more => finds(spelling + more, date: written))
    expect not finds(spelling[1..], date: written)
  }

  expect not finds(each("2004-07-02", "20040702", "2004070121", "2004-0701"), date: written)
}

test "an address that counts as another, or only starts with the word's, isn't found by it" {
  search = each("https://a.org/x", "http://www.a.org/x", "http://a.org:81/x", "http://a.org:80/")
  expect not finds(search, "http://a.org/x")
}

test "a word is found beside an escape that isn't UTF-8" {
  expect finds(each("café", "%E9", "é/%e9"), "http://a.org/café/%E9")
}

test "a word after an address's fragment still narrows the search" {
  expect finds("http://a.org/#top 1999") and not finds("http://a.org/#top 2004")
}
