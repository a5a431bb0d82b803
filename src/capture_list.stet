// Reads the curator's list of captures, which is a CSV file with a row for each.
import csv
import ./addresses
import ./archive { Archive, Capture, Details, Identity, Kind }
import ./stamps { Stamp }

const required_columns: List<Text> = ["address", "date", "kind", "label", "embeds"]

pub data BadList { line: Size, reason: Text }

pub fn parse(text: Str) -> Archive {
  // **No row is dropped.** Each one that's read is in its address's history.
  claim if succeeds {
    every read_row(_, _) returned row { result.history(row.address).has(Frozen.of(row)) }
  }

  // No two pages have the same identity, which is how the lanes and the saved file know them.
  claim if succeeds { have_own_identities(result.pages) }

  rows = read_rows(text) catch csv.ParseError(e) {
    fail BadList { line: e.line, reason: "{e.kind.message()}" }
  }

  Archive.new(take rows.captures, rows.has_links_column, take rows.spaced_spellings)
}

spec fn have_own_identities(captures: [Capture]) -> Bool {
  every one in captures {
    every other in captures { one == other or one.identity() != other.identity() }
  }
}

// The list's captures, and the two things about it that they can't tell. A capture has no links
// whether its cell was blank or there was no column, and has only its address's normal spelling.
data Rows { captures: List<Capture>, has_links_column: Bool, spaced_spellings: Set<Text> }

fn read_rows(text: Str) -> Rows {
  claim if succeeds { have_own_identities(result.captures) }
  claim if succeeds {
    every read_row(_, _) returned row { result.captures.has(Frozen.of(row)) }
  }

  var reader = csv.named_reader(text, ',')
  reader.rename_columns(name => name.trim().lower_ascii())
  for column in required_columns {
    if not reader.names.has(column) {
      fail BadList { line: 1, reason: "there's no column called {column}" }
    }
  }

  // Lists that were joined together repeat rows, and a repeat isn't a second capture.
  var captures = Map<Identity, Capture>(), spaced_spellings = Set<Text>()
  while reader.next() {
    invariant every identity, capture in captures { capture.identity() == identity }
    invariant every read_row(_, _) returned row { captures.get(row.identity()) == Frozen.of(row) }

    spelling = required_cell(reader, "address")
    if spelling.has(' ') { spaced_spellings.add(spelling.lower_ascii()) }
    capture = Frozen.of(read_row(reader, read_address(spelling, reader.line)))
    if captures.get_or_insert(capture.identity(), capture) != capture {
      fail BadList {
        line: reader.line,
        reason: "an earlier line has this capture, with another kind or other files or links",
      }
    }
  }

  Rows {
    captures: captures.values(),
    has_links_column: reader.names.has("links"),
    spaced_spellings,
  }
}

fn read_row(reader: csv.Reader, take address: Text) -> Details {
  // **Dates are never altered,** apart from any spaces around them.
  claim if succeeds {
    reader.get("date") is some(text) and result.date.written == text.trim()
  }

  line = reader.line
  written = required_cell(reader, "date")
  date = Stamp.parse(written) else fail BadList {
    line,
    reason: "{written} isn't a date like 2001-03-04, 2001-03-04T10:20:30Z or 20010304102030",
  }

  kind = Kind.from_name(required_cell(reader, "kind").lower_ascii())
    else fail BadList { line, reason: "the kind has to be page, image, style or other" }

  Details {
    address,
    date,
    kind,
    label: required_cell(reader, "label"),
    visit: cell(reader, "visit"),
    embeds: addresses.resolve_all(address, cell(reader, "embeds") else ""),
    links: addresses.resolve_all(address, cell(reader, "links") else ""),
  }
}

fn read_address(written: Str, line: Size) -> Text {
  if addresses.normalize(written) is some(address) { return address }
  if addresses.has_non_ascii_host(written) {
    fail BadList { line, reason: "the host has to be in ASCII, in its xn-- form" }
  }

  fail BadList { line, reason: "the address has to be whole, like http://example.org/" }
}

// Web archives' indexes write a dash for what's unknown, and two unknowns mustn't count as equal.
fn cell(reader: csv.Reader, column: Str) -> Str? {
  value = (try reader.get(column)).trim()
  if value.is_empty() or value == "-" { none } else { value }
}

fn required_cell(reader: csv.Reader, column: Str) -> Str {
  cell(reader, column) else fail BadList { line: reader.line, reason: "the {column} is missing" }
}
