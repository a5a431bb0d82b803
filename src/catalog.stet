// An edition as a web page, for people: its contents, and then its gaps and dead links. Addresses
// aren't links, since they'd lead a reader to the live site and not to the capture.
import markup
import time { Date }
import ./archive { Archive, Capture }
import ./evidence
import ./holdings { Nest, Part }
import ./survey { Cause, Missing, Survey }
import ./wording

const style: Html = embed "catalog_style.html"

// Earlier exports are known by this, so if it changes they'll no longer be replaced or removed.
const opening: Html = """
  <!doctype html>
  <html lang="en">
  <meta charset="utf-8">
  <meta name="viewport" content="width=device-width">
  """

pub fn of(archive: Archive, name: Str, survey: Survey) -> Html {
  spread =
    survey.spread.map(dates => " The dates spread over {evidence.for_spread(dates)}.") else ""
  pages = survey.pages.map(page => page_section(archive, survey.holdings.nest(archive, page)))
  dead_links: Html = match survey.dead_links {
    none => "<p>Not checked: the list has no links column.</p>"
    some(dead) => missing_table(archive, dead, "Linked from")
  }

  """
    {opening}
    <title>Edition {name}</title>
    {style}
    <h1>Edition {name}</h1>
    <p>{survey.pages.size.with_noun("page", "pages")}, {survey.doubtful.size} with substitutes.{spread}</p>
    <p><a href="#gaps">{survey.gaps.size.with_noun("gap", "gaps")}</a>,
    <a href="#dead-links">{wording.dead_link_count(survey.figures())}</a></p>
    <h2>Contents</h2>
    {pages}
    <h2 id="gaps">Gaps</h2>
    {missing_table(archive, survey.gaps, "Embedded in")}
    <h2 id="dead-links">Dead links</h2>
    {dead_links}
    </html>

    """
}

pub fn is_start(bytes: [u8], date: Date) -> Bool {
  bytes.starts_with("{opening.text()}\n<title>Edition {date}")
}

fn page_section(archive: Archive, nest: Nest) -> Html {
  warning: Html = if nest.standing() is :substitute {
    "<p class='substitute'>These parts may never have existed together.</p>\n"
  } else {
    ""
  }

  rows = nest.parts.map(part => part_row(archive, nest.page, part))
  files: Html = if rows.is_empty() {
    ""
  } else {
    "<table><tr><th>File</th><th>Captured</th><th>Standing</th></tr>\n{rows}</table>\n"
  }

  """
    <h3>{nest.page.address}</h3>
    <p>Captured {nest.page.date.written}. Spread {evidence.for_spread(nest.spread())}.</p>
    {warning}{files}
    """
}

fn part_row(archive: Archive, page: Capture, part: Part) -> Html {
  standing = part.standing().name
  nesting = if part.depth > 0 { "↳ " } else { "" }
  """
    <tr class="{standing}"><td>{nesting}{part.address}</td><td>{part.found?.capture.date.written else ""}</td>
    <td><b>{standing}</b>: {evidence.for_part(archive, page, part)}</td></tr>

    """
}

fn missing_table(archive: Archive, all: [Missing], relation: Str) -> Html {
  if all.is_empty() { return "<p>None.</p>" }
  var rows = List<Html>()
  for missing in all {
    var pages = List<Html>()
    for page in missing.pages { pages.push("<div>{page.address}</div>") }
    cause = Cause.of(archive, missing.address)
    rows.push("<tr><td>{missing.address}</td><td>{cause.text}</td><td>{pages}</td></tr>\n")
  }

  "<table><tr><th>Address</th><th>Why</th><th>{relation}</th></tr>\n{rows}</table>"
}
