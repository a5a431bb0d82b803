// An edition as CSV, for software: a row for each page, and then for each of its files and dead
// links.
import csv
import ./archive { Archive, Capture }
import ./holdings { Nest, Part }
import ./survey { Cause, Survey }

type Record = page | file | dead_link

data Row {
  record: Record,
  page: Text,
  address: Text,
  status: Text,
  date: Text? = none,
  label: Text? = none,
  visit: Text? = none,
  identical_before: Text? = none,
  identical_after: Text? = none,
  spread_seconds: Int? = none,
}

Row is csv.Csv

pub fn of(archive: Archive, report: Survey) -> Text {
  // A writer for people would put quote marks into some labels.
  var writer = csv.Writer.for_programs(',')
  writer.write_header<Row>()
  for page in report.pages {
    for row in rows(archive, report, report.holdings.nest(archive, page)) {
      writer.write_record(row) catch e { panic("every Row can be written: {e}") }
    }
  }

  writer.take_text()
}

fn rows(archive: Archive, report: Survey, nest: Nest) -> List<Row> {
  page = nest.page
  status = match nest.standing() {
    :consistent => "consistent"
    :substitute => "has_substitutes"
    :gap => "has_gaps"
  }

  var all: List<Row> = [
    Row {
      ..capture_row(:page, page, page, status),
      spread_seconds: nest.spread().length().seconds(),
    },
  ]
  for part in nest.parts { all.push(part_row(page, part)) }
  for address in survey.dead_links_of(nest, report.holdings) {
    cause = Cause.of(archive, address)
    all.push(Row { record: :dead_link, page: page.address, address, status: cause.name })
  }

  all
}

fn part_row(page: Capture, part: Part) -> Row {
  found = part.found
    else return Row { record: :file, page: page.address, address: part.address, status: "gap" }
  match found.fit {
    :same_visit => capture_row(:file, page, found.capture, "same_visit")
    :substitute => capture_row(:file, page, found.capture, "substitute")
    :bracketed(pair) => Row {
      ..capture_row(:file, page, found.capture, "bracketed"),
      identical_before: pair.before.date.written,
      identical_after: pair.after.date.written,
    }
  }
}

fn capture_row(record: Record, page: Capture, capture: Capture, status: Str) -> Row {
  Row {
    record,
    page: page.address,
    address: capture.address,
    status,
    date: capture.date.written,
    label: capture.label,
    visit: capture.visit,
  }
}
