// Runs the built program on large lists. The largest has 100,000 captures.
import io
import ./typing { clear, down, end, home, right, run, start_afresh }

const visits = 5
const pages = 19_000
const images = 1_000

// Every visit has every page and image. Each page has an image, a gap, a link and a dead link.
// Either they all lack the same two addresses, or each lacks its own.
fn large_list(are_losses_shared: Bool) -> Text {
  var list = "address,date,kind,label,visit,embeds,links\n"
  for visit in 1..=visits {
    date = "200{visit}-01-01"
    for page in 0..pages {
      own = if are_losses_shared { "" } else { page.zero_pad(5) }
      files = "i{page % images}.gif lost{own}.gif"
      list.add("http://a.org/p{page},{date},page,P{visit},v{visit},{files},p0 gone{own}\n")
    }

    for image in 0..images {
      list.add("http://a.org/i{image}.gif,{date},image,I{visit},v{visit},,\n")
    }
  }

  list
}

// A thousand pages share a style sheet and ten images, which were captured on each of 60 visits, as
// the first page was.
fn often_captured_list() -> Text {
  var list = "address,date,kind,label,visit,embeds,links\n"
  files = ["s.css"] + List.filled_by(10, at => "i{at}.gif")
  for visit in 0..60 {
    date = "{2001 + visit}-01-01"
    for page in 0..(if visit == 0 { 1000 } else { 1 }) {
      links = List.filled_by(10, at => "p{page + at}").join(" ")
      list.add("http://a.org/p{page},{date},page,P{visit},v{visit},{files.join(" ")},{links}\n")
    }

    for file in files {
      list.add("http://a.org/{file},{date},other,F{visit},v{visit},,\n")
    }
  }

  list
}

fn fill_a_large_edition() {
  start_afresh(large_list(are_losses_shared: true))
  run([
    ("n\r", "Made edition 2001-01-01"),
    ("{right}f\r", "Added 19,000 pages"),
    ("0", "18,999 pages"),
  ])
}

fn search_and_export() {
  run([
    ("", "18,999 pages"),
    ("/200501 %70\r", "19,000 of 76,001 pages"),
    ("/{clear}\r", "│76,001 pages"),
    ("/v5\r", "19,000 of 76,001 pages"),
    ("1", "Moved /p0"),
    ("{right}/{clear}\r", "!1 ✗1 1 dead link"),
    ("r", "19,000 pages and 1,000 files"),
    ("\rx", "Exported 1 edition"),
  ])

  rows = io.read_text("work/export/2001-01-01.csv").lines()
  if rows.size != 1 + 4 * pages { panic("the export has {rows.size} rows") }
  if rows[2] != "file,http://a.org/p0,http://a.org/i0.gif,substitute,2001-01-01,I1,v1,,," {
    panic("the substitute's row is {rows[2]}")
  }
}

// However many gaps and dead links there are, the report ends with the last, and none is dropped.
fn report_many_losses() {
  io.save("list.csv", large_list(are_losses_shared: false))
  run([("{right}r", "Gaps: 19000"), (end, "/gone18999"), ("\rx", "Exported 1 edition")])
  html = io.read_text("work/export/2001-01-01.html")
  in_html = html.count("<td>never captured</td>")
  if in_html != 2 * pages { panic("the HTML export has {in_html} gaps and dead links") }
  table = io.read_text("work/export/2001-01-01.csv")
  in_csv = table.count(",gap,") + table.count(",never_captured,")
  if in_csv != 2 * pages { panic("the CSV export has {in_csv} gaps and dead links") }
}

// The first page is compared, and then its image is pinned for the 19 pages that share it.
fn compare_and_pin() {
  run([
    ("{right}c", "2005-01-01  P5  v5  held"),
    ("{home}\r", "Moved /p0"),
    ("\rc", "automatic"),
    ("{end}\r", "Pinned /i0.gif of 2005-01-01."),
    ("\r", "!19 ✗19000"),
  ])
}

// Another visit's edition is joined into the first, where it replaces every page.
fn join_large_editions() {
  run([
    ("n{clear}2003-01-01\r{right}{right}f\r", "Added 19,000 pages"),
    ("e{clear}2001-01-01\r", "This sends 19,000 pages of 2001-01-01 back"),
    ("\r", "Joined 2003-01-01 into 2001-01-01. 19,000 pages are unsorted again."),
    ("u", "!19 ✗19000"),
  ])
}

fn step_through_many_captures() {
  start_afresh(often_captured_list())
  run(
    [
      ("n\r{right}f\r", "Added 1,000 pages"),
      ("c", "2001-01-01  P0  v0"),
      (down.repeat(59), "2060-01-01  P59  v59"),
      ("\r", "Moved /p0"),
      ("\rc", "automatic"),
      (down.repeat(60), "2060-01-01  F59  v59"),
      ("\r\r", "!1000 ✗0 9 dead links"),
    ],
    max_step: 3s,
  )
}

fn main() {
  // Each of these five goes on from the work that the one before it saved.
  fill_a_large_edition()
  search_and_export()
  report_many_losses()
  compare_and_pin()
  join_large_editions()

  step_through_many_captures()
}
