import ./samples { capture, day }

fn sample_archive() -> Archive {
  Archive.new([
    capture(:page, "", "2001-01-01", "A", "v1"),
    capture(:page, "", "2001-01-01", "A", "v2"),
    capture(:page, "", "2001-01-01", "B"),
    capture(:page, "news", "2001-01-01T01:00:00+01:00", "N"),
    capture(:image, "logo.gif", "2001-01-01", "L"),
  ])
}

test "a board reads back as it was saved" (
  title: Text,
  moves: List<(u8, Bool)>,
  pins: List<(u8, Bool)>,
) {
  archive = sample_archive()
  var board = Board.new()
  board.add_edition(day("2005-01-01"), title)
  board.add_edition(day("0001-01-01"), "")
  for (pick, is_early) in moves {
    board.place(archive.pages[pick % 4], day(if is_early { "0001-01-01" } else { "2005-01-01" }))
  }

  files = archive.pages + archive.history("{samples.site}logo.gif")
  for (pick, is_early) in pins {
    file = files[pick % 5]
    board.set_pin(day(if is_early { "0001-01-01" } else { "2005-01-01" }), file.address, file)
  }

  expect decode(encode(board), archive) == board
}

// Returns why a file is refused, given each edition's year and its pages' paths and labels.
fn refusal(editions: [(Int, List<(Str, Str)>)]) -> Text? {
  saved = SavedBoard {
    editions: editions.map(((year, pages)) => SavedEdition {
      date: day("{year}-01-01"),
      title: "",
      pages: pages.map(((path, label)) => SavedCapture {
        address: samples.site + path,
        date: "2001-01-01",
        label,
        visit: if label == "A" { some("v1") } else { none },
      }),
    }),
  }

  _ = decode(json.encode(saved), sample_archive()) catch e { return e.reason }
  none
}

test "a file that breaks a rule, or names a page that the list lacks, is refused" {
  expect refusal([(2001, [("", "A")]), (2002, [("", "B")])]) is none
  expect refusal([(2001, []), (2001, [])]) == "two editions are dated 2001-01-01"
  expect refusal([(2001, [("", "A"), ("", "B")])])
    == "edition 2001-01-01 has two captures of http://a.org/"
  expect refusal([(2001, [("", "A")]), (2002, [("", "A")])])
    == "the page http://a.org/ of 2001-01-01 is in two editions"
  expect refusal([(2001, [each(("", "C"), ("logo.gif", "L"))])]) is some(reason)
    and reason.ends_with("which isn't in the list")
  expect decode(each("", "[]", `{"editions":[],"more":1}`), sample_archive()) fails BadBoard { .. }
}

test "a page is found although an earlier version spelled its address another way" {
  archive = Archive.new([capture(:page, "p?a%7Cb", "2001-01-01", "A")])
  file = """
    \{"editions": [\{"date": "2001-01-01", "title": "", "pages": [
      \{"address": "http://a.org/p?a|b", "date": "2001-01-01", "label": "A"}]}]}
    """
  expect decode(file, archive).holds(day("2001-01-01"), archive.pages[0])
}

test "a file from before there were pins opens, and has none" {
  file = `{"editions": [{"date": "2001-01-01", "title": "", "pages": []}]}`
  expect decode(file, sample_archive()).editions[day("2001-01-01")].pins.is_empty()
}

// Returns why a file is refused that pins the captures of logo.gif with these labels.
fn pin_refusal(labels: [Str]) -> Text? {
  address = "{samples.site}logo.gif"
  pins = labels.map(label => SavedCapture { address, date: "2001-01-01", label })
  edition = SavedEdition { date: day("2002-01-01"), title: "", pages: [], pins }
  saved = SavedBoard { editions: [edition] }
  _ = decode(json.encode(saved), sample_archive()) catch e { return e.reason }
  none
}

test "a pin that the list lacks is refused although it's idle, and so is a second for one file" {
  expect pin_refusal(["L"]) is none
  expect pin_refusal(["M"])
    == "edition 2002-01-01 pins http://a.org/logo.gif of 2001-01-01, which isn't in the list"
  expect pin_refusal(["L", "L"]) == "edition 2002-01-01 pins two captures of http://a.org/logo.gif"
}
