// Times the built program on lists in which one address was captured thousands of times.
import io
import time
import ./typing { right, run }

const header = "address,date,kind,label,visit,embeds\n"

fn start_afresh(list: Str) {
  io.remove_tree("work")
  io.save("list.csv", list)
}

// The moment that's so long after the start of this year, as a web archive writes it.
fn digits(year: Int, later: Duration) -> Text {
  day = time.Date.of(year, 1, 1) else panic("{year} is a year")
  "{day.start_of_day() + later}"[..19].replace("-", "").replace("T", "").replace(":", "")
}

// Each yearly visit captures a page every second, and fetches the logo again with each.
fn logo_with_each_page(visits: Int, pages: Int) -> Text {
  var list = copy header
  for visit in 0..visits {
    for page in 0..pages {
      date = digits(2001 + visit, page * 1s)
      list.add("http://a.org/p{page},{date},page,P{visit},v{visit},logo.gif\n")
      list.add("http://a.org/logo.gif,{date},image,G,v{visit},\n")
    }
  }

  list
}

fn sort_one_long_visit() {
  start_afresh(logo_with_each_page(1, 50_000))
  filled: List<(Str, Str)> = [
    ("", "50,000 pages ↔ 13h"),
    ("", "!0 ✗0"),
    ("\r", "/logo.gif  20010101065639"),
    ("\r", "m/0-9"),
  ]
  move: List<(Str, Str)> = [
    ("0", "Moved /p0 to Unsorted"),
    ("\r", "/logo.gif  20010101065640"),
    ("\ru", "Undone"),
  ]
  fill: List<(Str, Str)> = [("n\r{right}f\r", "Added 50,000 pages")]
  run(fill + filled + move + filled, max_step: 2s, max_start: 4s)
  again: List<(Str, Str)> = [(right, "")]
  run(again + filled, max_step: 2s, max_start: 4s)
}

fn main() { sort_one_long_visit() }
