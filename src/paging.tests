// Page Down and Page Up, in the lanes, in comparisons and on the sheets.
import io
import system { FakeDisk }
import time
import ./desk {
  Desk, down, escape, home, left, missing_names, page_down, page_up, right, unlinked_list,
  with_column,
}
import ./samples { day }

with Fs, Disk, FileInfo, FileControl = FakeDisk.new()

// A list of pages from /p00 on, which embed so many files each.
fn list_of_cards(files: [Int]) -> Text {
  rows = List.filled_by(files.size, at => {
    embeds = ["a", "b", "c", "d", "e", "f", "g"].first_items(files[at]).join(" ")
    "http://a.org/p{at.zero_pad(2)},2001-01-01,page,H,{embeds}\n"
  })

  "address,date,kind,label,embeds\n{rows.join("")}"
}

// A list of daily captures of one page, whose labels have so many letters added.
fn list_of_rows(letters: [Int]) -> Text {
  rows = List.filled_by(letters.size, at => {
    "http://a.org/,{nth_day(at)},page,L{at.zero_pad(2)}{"x".repeat(letters[at])},\n"
  })

  "address,date,kind,label,embeds\n{rows.join("")}"
}

fn nth_day(at: Int) -> Text { "{time.date(day("2001-01-01").start_of_day() + at * 24h)}" }

// Up to 30 heights, in runs, since a screenful of short items before tall ones is the hard case.
fn in_runs(runs: [(u8, u8); 5]) -> List<Int> {
  runs.flat_map(((length, height)) => List.filled(1 + length % 6, Int(height % 8)))
}

test "paging through short and tall cards shows each page's name and mark" {
  var desk = Desk.new(list_of_cards(List.filled_by(12, at => if at < 5 { 0 } else { 6 })), (80, 24))
  for (key, goal) in [(page_down, "/p11"), (page_up, "/p00")] {
    screens = desk.scroll(key, goal: goal)
    for at in 0..12 {
      expect screens.contains("{if at < 5 { "✓" } else { "✗" }} /p{at.zero_pad(2)}")
    }
  }
}

test "from any page of any lane, paging either way shows each name and mark that it passes" (
  runs: [(u8, u8); 5],
  start: u8,
  rows: u8,
  is_folded: Bool,
) {
  files = in_runs(runs)
  names = List.filled_by(files.size, at => "/p{at.zero_pad(2)}")
  var desk = Desk.new(list_of_cards(files), (80, 12 + rows % 30))
  _ = desk.press(each("", "n\r{right}f\r") + if is_folded { "z" } else { "" })
  from = start % files.size
  last = files.size - 1
  _ = desk.press(down.repeat(from))
  for (key, low, high, goal) in [(page_down, from, last, last), (page_up, 0, last, 0)] {
    screens = desk.scroll(key, goal: names[goal])
    for at in low..=high {
      expect screens.contains("{if files[at] == 0 { "✓" } else { "✗" }} {names[at]}")
    }
  }
}

test "paging through a comparison's short and tall rows shows each" {
  var desk = Desk.new(list_of_rows(List.filled_by(80, at => at / 10 % 2 * 150)), (80, 24))
  _ = desk.press("n\r1{right}c")
  for (key, goal) in [(page_down, nth_day(79)), (page_up, nth_day(0))] {
    screens = desk.scroll(key, goal: goal)
    for at in 0..80 { expect screens.contains("✓ {nth_day(at)}") }
  }
}

test "from any row of a comparison, paging either way shows each row that it passes" (
  runs: [(u8, u8); 5],
  start: u8,
  rows: u8,
) {
  letters = in_runs(runs).map(height => 60 * height)
  var desk = Desk.new(list_of_rows(letters), (80, 12 + rows % 30))
  from = start % letters.size
  last = letters.size - 1
  _ = desk.press("n\r1{right}c{down.repeat(from)}")
  for (key, low, high, goal) in [(page_down, from, last, last), (page_up, 0, last, 0)] {
    screens = desk.scroll(key, goal: nth_day(goal))
    for at in low..=high { expect screens.contains("✓ {nth_day(at)}") }
  }
}

test "Page Down and Page Up show every entry, wherever a heading falls and however tall they are" {
  gaps = List.filled_by(each(1..30), at => "/g{at.zero_pad(2)}")
  links = List.filled_by(20, at => "/l{at.zero_pad(2)}")
  (gap_tail, link_tail) = each(("", ""), ("x".repeat(150), ""), ("", "x".repeat(150)))
  embeds = gaps.map(gap => gap + gap_tail).join(" ")
  list = with_column(
    unlinked_list.replace("l.gif", embeds),
    "links",
    links.map(link => link + link_tail).join(" "),
  )
  var desk = Desk.new(list, (80, each(24, 25)))
  _ = desk.press("n\r1{right}r")
  expect missing_names(desk.scroll(page_down, 15)).map(name => copy name[..4]) == gaps + links
  expect missing_names(desk.scroll(page_up, 15)).map(name => copy name[..4]).sorted()
    == gaps + links
}

test "paging through an unsorted page's sheet shows each file" (runs: [(u8, u8); 5], rows: u8) {
  heights = in_runs(runs)
  names = List.filled_by(heights.size, at => "/f{at.zero_pad(2)}")
  files = List.filled_by(heights.size, at => names[at] + "x".repeat(60 * heights[at]))
  var desk = Desk.new(unlinked_list.replace("l.gif", files.join(" ")), (80, 12 + rows % 30))
  _ = desk.press("\r")
  for key in [page_down, page_up] {
    seen = missing_names(desk.scroll(key, 45)).filter(name => name.starts_with("/"))
    expect seen.map(name => copy name[..4]).sorted() == names
  }
}

fn without_scrollbar(screen: Str) -> Text { screen.replace("┃", "").replace(" ", "") }

test "paging keys that arrive together end where they would one at a time" (
  runs: [(u8, u8); 5],
  downs: [Bool; 5],
) {
  (list, opening) = each(
    (list_of_cards(in_runs(runs)), ""),
    (list_of_rows(in_runs(runs).map(height => 30 * height)), "n\r1{right}c"),
  )
  keys = downs.map(is_down => if is_down { page_down } else { page_up })
  var quick = Desk.new(list, (80, 24)), slow = Desk.new(list, (80, 24))
  screen = quick.press(opening + keys.join(""))
  io.remove("editions.json")
  _ = slow.press(opening)
  for key in keys { _ = slow.press(key) }

  // The library sizes a scrollbar by the items that it has drawn so far, so that may differ.
  expect without_scrollbar(slow.press("")) == without_scrollbar(screen)
  expect slow.select("") == quick.select("")
}

test "paging moves nothing behind a question" {
  var desk = Desk.in_first_of_two()
  _ = desk.press("c{down}\r{page_up}\r")
  expect desk.labels(1) == ["h2"]
  _ = desk.press("{left}{home}m{page_down}{escape}")
  expect desk.app.lanes[0].row == 0
}

test "in a lane, each paging key moves the selection" {
  var desk = Desk.new(list_of_cards(List.filled(30, 0)), (80, 24))
  for (key, name) in [(page_down, "/p05"), (page_down, "/p10"), (page_up, "/p09")] {
    expect desk.select(key) == "{name} ↔ 0s"
  }
}

test "in a report, Page Up moves the screen, and leaves a selection that's still on it" {
  gaps = List.filled_by(30, at => "/g{at.zero_pad(2)}")
  var desk = Desk.new(unlinked_list.replace("l.gif", gaps.join(" ")), (80, 24))
  screen = desk.press("n\r1{right}r{page_down}")
  expect missing_names(screen)[0] == "/g07" and desk.select("") == "/g07"
  expect desk.select(page_down) == "/g17"
  expect missing_names(desk.press(page_up)) == gaps[8..18] and desk.select("") == "/g17"
}
