import ./samples { Drawn, DrawnSite, capture, survey_of }

// The manifest of an edition that has the latest capture of every page.
fn manifest_of(archive: Archive) -> Text { of(archive, survey_of(archive, archive.pages)) }

test "the manifest has each page, file, gap and dead link, with dates as the list wrote them" {
  archive = Archive.new([
    capture(:page, "", "2001-01-02T01:00:00+01:00", "-H", "v1", "a b c d", links: "gone a"),
    capture(:image, "a", "20010102000005", "A", "v1"),
    capture(:image, "b", "2001-01-01", "B"),
    capture(:image, "b", "2001-01-09", "B"),
    capture(:image, "c", "2001-01-03", "C,1"),
  ])
  expect manifest_of(archive).replace("http://a.org", "").lines() == [
    "record,page,address,status,date,label,visit,identical_before,identical_after,spread_seconds",
    "page,/,/,has_substitutes,2001-01-02T01:00:00+01:00,-H,v1,,,172800",
    "file,/,/a,same_visit,20010102000005,A,v1,,,",
    "file,/,/b,bracketed,2001-01-01,B,,2001-01-01,2001-01-09,",
    `file,/,/c,substitute,2001-01-03,"C,1",,,,`,
    "file,/,/d,gap,,,,,,",
    "dead_link,/,/gone,never_captured,,,,,,",
  ]
}

// This checks the exported rows against the spec's own words, and asks nothing of the code's rules.
test "the manifest keeps the spec's rules" (pages: [Drawn; 3], files: List<(Bool, Drawn)>) {
  var captures =
    files.map(((is_a, drawn)) => drawn.to_capture(:image, if is_a { "a" } else { "b" }))
  for index, drawn in pages {
    captures.push(drawn.to_capture(:page, "{index}", embeds: "a b"))
  }

  written = csv.decode<Row>(manifest_of(Archive.new(captures)), ',')
  expect written.size == 9
  for row in written {
    others = captures.filter(one => one.address == row.address)
    expect (row.status == "gap") == others.is_empty()
    if others.is_empty() { continue }

    expect others.any(
      one => row.date == one.date.written and row.label == one.label and row.visit == one.visit
    )
    expect written.all(
      other => other.address != row.address
        or (other.date, other.label, other.visit) == (row.date, row.label, row.visit)
    )
    if row.record is :page or row.status == "substitute" { continue }

    page = captures.first_where(one => one.address == row.page) else panic("it's in the list")
    twins = others.filter(one => row.label == one.label)
    is_bracketed = twins.any(one => one.date.latest < page.date.earliest)
      and twins.any(one => one.date.earliest > page.date.latest)
    expect is_bracketed or (row.visit is not none and row.visit == page.visit)
  }
}

test "the text reads back as the rows that are proved, whatever a label holds" (
  drawn: DrawnSite,
  label: Text,
) {
  archive = Archive.new(drawn.captures() + [capture(:page, "odd", "2001-01-01", "={label}.")])
  survey = survey_of(archive, archive.pages)
  expect csv.decode<Row>(of(archive, survey), ',')
    == survey.pages.flat_map(page => rows(archive, survey.holdings, page))
}

test "each row of a pinned file is followed by a pin's row, and no other row is" (
  drawn: DrawnSite,
  pick: u8,
) {
  captures = drawn.captures()
  archive = Archive.new(captures)
  pin = captures[pick % captures.size]
  written = csv.decode<Row>(of(archive, survey_of(archive, archive.pages, [pin])), ',')
  var expected = List<Row>()
  for row in written.filter(row => row.record is not :pin) {
    expected.push(row)

    // Every page is in the edition, so a page's pin is idle.
    if row.record is :file and row.address == pin.address and pin.kind is not :page {
      expect (row.date, row.label, row.visit)
        == (some(pin.date.written), some(pin.label), pin.visit)
      expected.push(Row { record: :pin, page: row.page, address: row.address, status: "pinned" })
    }
  }

  expect written == expected
}
