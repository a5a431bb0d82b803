// An edition as CSV, for software: a row for each page, and then for each of its files and dead
// links, or one to say that its links weren't checked. A pinned file has a second row.
import csv
import ./archive { Archive, Capture }
import ./consistency
import ./embeds
import ./holdings { Holdings, Part }
import ./survey { Cause, Survey }

type Record = page | file | pin | dead_link | links

data Row {
  record: Record,
  page: Text,
  address: Text,
  status: Text,
  date: Text? = none,
  label: Text? = none,
  visit: Text? = none,
  identical_before: Text? = none,
  identical_after: Text? = none,
  spread_seconds: Int? = none,
}

Row is csv.Csv

// **Dates are never altered.**
spec fn describes(row: Row, capture: Capture) -> Bool {
  row.address == capture.address
    and row.date == capture.date.written
    and row.label == capture.label
    and row.visit == capture.visit
}

// **Substitutes are marked.** Any other status has its reason in the row.
spec fn is_true_file_row(history: [Capture], page: Capture, file: Capture, row: Row) -> Bool {
  if not consistency.is_consistent(history, page, file) { return row.status == "substitute" }
  if row.status == "same_visit" { return page.visit is not none and page.visit == file.visit }
  row.status == "bracketed" and any before in history {
    any after in history {
      before.label == file.label
        and consistency.brackets(history, page, before, after)
        and row.identical_before == before.date.written
        and row.identical_after == after.date.written
    }
  }
}

spec fn is_pinned_for(holdings: Holdings, page: Capture, address: Text) -> Bool {
  embeds.needs(holdings.by_address, page, address) and holdings.pinned.has(address)
}

spec fn is_true_row(archive: Archive, holdings: Holdings, page: Capture, row: Row) -> Bool {
  history = archive.history(row.address)
  row.page == page.address and match row.record {
    :page => describes(row, page)
      and if holdings.has_substitute(archive, page) {
        row.status == "has_substitutes"
      } else if holdings.has_gap(page) {
        row.status == "has_gaps"
      } else {
        row.status == "consistent"
      }
    :file => embeds.needs(holdings.by_address, page, row.address)
      and match holdings.by_address.get(row.address) {
        none => row.status == "gap" and row.date is none
        some(file) => describes(row, file) and is_true_file_row(history, page, file, row)
      }
    :pin => is_pinned_for(holdings, page, row.address) and row.status == "pinned"
    :dead_link => survey.is_dead_link(holdings, page, row.address)
      and (row.status == "left_out") == (not history.is_empty())
    :links => not archive.knows_links and row.address == "" and row.status == "not_checked"
  }
}

// Whether the page has to have a row of this kind for this address.
spec fn is_due(
  archive: Archive,
  holdings: Holdings,
  page: Capture,
  record: Record,
  address: Text,
) -> Bool {
  match record {
    :page => address == page.address
    :file => embeds.needs(holdings.by_address, page, address)
    :pin => is_pinned_for(holdings, page, address)
    :dead_link => survey.is_dead_link(holdings, page, address)
    :links => not archive.knows_links and address == ""
  }
}

// Every row is true of the page, and none is left out.
spec fn are_rows_of(archive: Archive, holdings: Holdings, page: Capture, all: [Row]) -> Bool {
  (every row in all { is_true_row(archive, holdings, page, row) }) and every record: Record {
    every address: Text {
      if is_due(archive, holdings, page, record, address) {
        all.any(row => row.record == record and row.address == address)
      }
    }
  }
}

pub fn of(archive: Archive, survey: Survey) -> Text {
  // It writes the rows of each page, and no others.
  claim every page in survey.pages {
    any write(_, all) returned _ { are_rows_of(archive, survey.holdings, page, all) }
  }

  claim before write(_, all) {
    any page in survey.pages { are_rows_of(archive, survey.holdings, page, all) }
  }

  // A writer for people would put quote marks into some labels.
  var writer = csv.Writer.for_programs(',')
  writer.write_header<Row>()
  for page in survey.pages { write(edit writer, rows(archive, survey.holdings, page)) }

  writer.take_text()
}

// Earlier exports are known by their header row, so if that changes they'll no longer be replaced
// or removed.
pub fn is_start(bytes: [u8]) -> Bool {
  var writer = csv.Writer.for_programs(',')
  writer.write_header<Row>()
  bytes.starts_with(writer.take_text())
}

fn write(edit writer: csv.Writer, all: [Row]) {
  claim every row in all { csv.Writer.write_record<Row>(_, row) returned _ }
  claim before csv.Writer.write_record<Row>(_, row) { all.has(row) }

  for row in all {
    writer.write_record(row) catch e { panic("every Row can be written: {e}") }
  }
}

fn rows(archive: Archive, holdings: Holdings, page: Capture) -> List<Row> {
  claim are_rows_of(archive, holdings, page, result)

  nest = holdings.nest(archive, page)
  status = match nest.standing() {
    :consistent => "consistent"
    :substitute => "has_substitutes"
    :gap => "has_gaps"
  }

  first = Row {
    ..capture_row(:page, page, page, status),
    spread_seconds: nest.spread().length().seconds(),
  }

  files = nest.parts.flat_map(part => part_rows(page, part))
  dead = survey.dead_links_of(nest, holdings)
  links = dead.map(address => Row {
    record: :dead_link,
    page: page.address,
    address,
    status: Cause.of(archive, address).name,
  })

  prove is_true_row(archive, holdings, page, first)
  prove every link: Text { dead.has(link) == survey.is_dead_link(holdings, page, link) }
  prove every row in files { is_true_row(archive, holdings, page, row) }

  // No file is left out, no pin and no dead link.
  prove every address: Text {
    if is_pinned_for(holdings, page, address) {
      files.any(row => row.record is :pin and row.address == address)
    }
  }

  prove every address: Text {
    if embeds.needs(holdings.by_address, page, address) {
      files.any(row => row.record is :file and row.address == address)
    }
  }

  prove every address: Text {
    if survey.is_dead_link(holdings, page, address) {
      links.any(row => row.record is :dead_link and row.address == address)
    }
  }

  unchecked: List<Row> = if archive.knows_links {
    []
  } else {
    [Row { record: :links, page: page.address, address: "", status: "not_checked" }]
  }

  [first] + files + links + unchecked
}

fn part_rows(page: Capture, part: Part) -> List<Row> {
  file = part_row(page, part)
  if part.found?.is_pinned != true { return [file] }
  [file, Row { record: :pin, page: page.address, address: part.address, status: "pinned" }]
}

fn part_row(page: Capture, part: Part) -> Row {
  found = part.found
    else return Row { record: :file, page: page.address, address: part.address, status: "gap" }
  match found.fit {
    :same_visit => capture_row(:file, page, found.capture, "same_visit")
    :substitute => capture_row(:file, page, found.capture, "substitute")
    :bracketed(pair) => Row {
      ..capture_row(:file, page, found.capture, "bracketed"),
      identical_before: pair.before.date.written,
      identical_after: pair.after.date.written,
    }
  }
}

fn capture_row(record: Record, page: Capture, capture: Capture, status: Str) -> Row {
  Row {
    record,
    page: page.address,
    address: capture.address,
    status,
    date: capture.date.written,
    label: capture.label,
    visit: capture.visit,
  }
}
