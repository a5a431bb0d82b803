import ./samples { DrawnSite, capture, survey_of }

test "the catalog marks substitutes, lists what's missing, and escapes what it's given" {
  home = capture(:page, "", "20010102000000", "H", "v1", "a b <c>", links: "gone")
  archive = Archive.new([
    home,
    capture(:image, "a", "2001-01-02", "A", "v1"),
    capture(:image, "b", "2003-01-03T01:00:00+01:00", "B"),
  ])
  survey = survey_of(archive, [home])
  page = of(archive, "Q&A", survey).text().replace("\n", "").replace("http://a.org", "")
  expect page.contains("<h1>Edition Q&amp;A</h1><p>1 page, 1 with substitutes.")
  expect page.contains("Captured 20010102000000. Spread 2y,")
  expect page.contains("may never have existed together")
  expect page.contains("<td>/a</td><td>2001-01-02</td><td><b>consistent</b>")
  expect page.contains("<td>/b</td><td>2003-01-03T01:00:00+01:00</td><td><b>substitute</b>")
  expect page.contains("<td>/&lt;c&gt;</td><td></td><td><b>gap</b>")
  expect page.contains("<td>/&lt;c&gt;</td><td>never captured</td><td><div>/</div>")
  expect page.contains("<td>/gone</td><td>never captured</td><td><div>/</div>")
}

// Each row of the tables in some HTML, as the text of its cells with a | between them.
fn table_rows(html: Str) -> List<Text> {
  with_cells = html.split_text("<tr").filter(row => row.contains("<td>"))
  with_cells.map(row => {
    cells = row.split_text("<td>").list()[1..].map(cell => cell.cut_text("</td>").0)
    cells.join("|").replace("↳ ", "")
  })
}

fn missing_rows(archive: Archive, all: [Missing]) -> List<Text> {
  all.map(missing => {
    pages = missing.pages.map(page => "<div>{page.address}</div>").join("")
    "{missing.address}|{Cause.of(archive, missing.address).text}|{pages}"
  })
}

// What's in a survey and a nest is proved, so this only has to show that the page says the same.
test "the catalog has each page, file, gap and dead link, with its own mark and date" (
  drawn: DrawnSite,
  is_left_out: [Bool; 3],
) {
  archive = Archive.new(drawn.captures())
  var pages = List<Capture>()
  for at, page in archive.pages {
    if not is_left_out[at] { pages.push(page) }
  }

  survey = survey_of(archive, pages)
  html = of(archive, "", survey).text().replace("\n", "")
  [_, contents, gaps, dead_links] = html.split_text("<h2").list() else panic("it has three parts")
  expect table_rows(gaps) == missing_rows(archive, survey.gaps)
  expect survey.dead_links is some(dead) and table_rows(dead_links) == missing_rows(archive, dead)

  sections = contents.split_text("<h3>").list()
  expect sections.size == 1 + survey.pages.size
  for at, page in survey.pages {
    section = sections[1 + at]
    nest = survey.holdings.nest(archive, page)
    expect section.starts_with("{page.address}</h3><p>Captured {page.date.written}. ")
    expect section.contains("may never have existed together") == survey.doubtful.has(page)
    expect table_rows(section) == nest.parts.map(part => {
      (mark, reason) = match part.found?.fit {
        none => ("gap", "never captured")
        some(:same_visit) => ("consistent", "from the same visit as the page")
        some(:bracketed(pair)) =>
          ("consistent", "identical on {pair.before.date.written} and {pair.after.date.written}")
        some(:substitute) => ("substitute", evidence.for_part(archive, page, part))
      }

      "{part.address}|{part.found?.capture.date.written else ""}|<b>{mark}</b>: {reason}"
    })
  }
}

test "a pinned file's reason ends by saying so, whatever its mark" {
  home = capture(:page, "", "2001-01-02", "H", "v1", "a b c d")
  pins = [
    capture(:image, "a", "2001-01-02", "A", "v1"),
    capture(:image, "b", "2001-01-01", "B"),
    capture(:image, "c", "2001-01-05", "C"),
    capture(:image, "idle", "2001-01-05", "I"),
  ]
  others = [capture(:image, "b", "2001-01-03", "B"), capture(:image, "d", "2001-01-02", "D", "v1")]
  archive = Archive.new([home] + pins + others)
  html = of(archive, "", survey_of(archive, [home], pins)).text()
  expect not html.contains("idle")
  expect table_rows(html.replace("\n", "")).map(row => copy (row.cut_text("<b>").1 else row)) == [
    "consistent</b>: from the same visit as the page; pinned by the curator",
    "consistent</b>: identical on 2001-01-01 and 2001-01-03; pinned by the curator",
    "substitute</b>: +3d from the page; no capture is consistent with it; pinned by the curator",
    "consistent</b>: from the same visit as the page",
  ]
}
