// Times the built program on lists in which one address was captured thousands of times.
import time
import ./typing { end, home, right, run, start_afresh }

const header = "address,date,kind,label,visit,embeds\n"

// The moment that's so long after the start of this year, as a web archive writes it.
fn digits(year: Int, later: Duration) -> Text {
  day = time.Date.of(year, 1, 1) else panic("{year} is a year")
  "{day.start_of_day() + later}"[..19].replace("-", "").replace("T", "").replace(":", "")
}

// Each yearly visit captures a page every second, and fetches the logo again with each.
fn logo_with_each_page(visits: Int, pages: Int) -> Text {
  var list = copy header
  for visit in 0..visits {
    for page in 0..pages {
      date = digits(2001 + visit, page * 1s)
      list.add("http://a.org/p{page},{date},page,P{visit},v{visit},logo.gif\n")
      list.add("http://a.org/logo.gif,{date},image,G,v{visit},\n")
    }
  }

  list
}

fn sort_one_long_visit() {
  start_afresh(logo_with_each_page(1, 50_000))
  run(
    [
      ("n\r{right}f\r", "50,000 pages ↔ 13h"),
      ("", "!0 ✗0"),
      ("\r", "/logo.gif  20010101065639"),
      ("\r0", "Moved /p0 to Unsorted"),
      ("\r", "/logo.gif  20010101065640"),
      ("\ru", "50,000 pages ↔ 13h"),
      ("\r", "/logo.gif  20010101065639"),
      ("\r", "!0 ✗0"),
    ],
    max_step: 2s,
    max_start: 4s,
  )
  run(
    [("", "50,000 pages ↔ 13h"), ("{right}\r", "/logo.gif  20010101065639"), ("\r", "!0 ✗0")],
    max_step: 2s,
    max_start: 4s,
  )
}

fn compare_a_logo() {
  start_afresh(logo_with_each_page(20, 1000))
  run(
    [
      ("n\r{right}f\r\r", "/logo.gif"),
      ("c", "automatic ↔ 16min !0 ✗0"),
      (end, "20200101001639 G v19 ↔ 19y !1 ✗0"),
      ("\r\r", "1,000 pages ↔ 19y"),
      ("", "!1 ✗0"),
    ],
    max_step: 2s,
  )
}

// A home page and its ten images are captured daily for ten years, and 999 more pages once.
fn daily_home_page() -> Text {
  var list = copy header
  images = List.filled_by(10, at => "i{at}.gif")
  for day in 0..3650 {
    date = digits(2001, day * 24h)
    for page in 0..(if day == 0 { 1000 } else { 1 }) {
      path = if page == 0 { "" } else { "p{page}" }
      list.add("http://a.org/{path},{date},page,H,v{day},{images.join(" ")}\n")
    }

    for image in images {
      list.add("http://a.org/{image},{date},image,{image},v{day},\n")
    }
  }

  list
}

fn compare_a_home_page() {
  start_afresh(daily_home_page())
  run(
    [
      ("n\r{right}f\r", "Added 1,000 pages"),
      ("c", "✓ 20010101000000 H v0 held ↔ 0s !0 ✗0"),
      ("", "✓ 20010102000000 H v1 ↔ 1d !0 ✗0"),
      (end, "! 20101229000000 H v3649 ↔ 9y 11mo !1 ✗0"),
      ("\r", "Moved / to"),
    ],
    max_step: 2s,
  )
}

// How a list's dates, visits or labels vary from row to row.
type Variety = all_alike | in_two_halves | all_different

fn Variety.at(self, row: Int, rows: Int) -> Int {
  match self {
    :all_alike => 0
    :in_two_halves => 2 * row / rows
    :all_different => row
  }
}

// Pages with a logo each, and more logos before and after them. One date for all is a whole day.
fn varied_list(pages: Int, dates: Variety, visits: Variety, labels: Variety) -> Text {
  var list = header + "http://a.org/logo.gif,2000-01-01,image,G0,,\n"
  for page in 0..pages {
    moment = digits(2001, dates.at(page, pages) * 1s)
    date = if dates is :all_alike { "2001-01-01" } else { moment }
    visit = visits.at(page, pages)
    list.add("http://a.org/p{page},{date},page,P,v{visit},logo.gif\n")
    list.add("http://a.org/logo.gif,{date},image,G{labels.at(page, pages)},v{visit},\n")
    list.add("http://a.org/logo.gif,{digits(2002, page * 1s)},image,G0,,\n")
  }

  list
}

// However a history is made up, no step's time may go by its size times the number of pages. These
// nine lists have each pair of varieties.
fn sort_varied_lists() {
  for row, dates in Variety.all {
    for column, visits in Variety.all {
      start_afresh(varied_list(20_000, dates, visits, Variety.all[(row + column) % 3]))
      run(
        [
          ("n\r{right}f\r", "Added 20,000 pages"),
          ("0", "Moved /p0"),
          ("u", "Undone"),
          ("x", "Exported 1 edition"),
        ],
        max_step: 2s,
        max_start: 4s,
      )
      run(
        [
          ("{right}\rc", "automatic"),
          (end, "20020101053319 G0"),
          (home, "automatic"),
          ("\r\r", "20,000 pages"),
        ],
        max_step: 5s,
        max_start: 4s,
      )
    }
  }
}

fn main() {
  sort_one_long_visit()
  compare_a_logo()
  compare_a_home_page()
  sort_varied_lists()
}
