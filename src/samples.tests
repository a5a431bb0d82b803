// Short ways for tests to make captures and editions. Every address is on one site.
import time
import ./archive { Archive, Capture, Details, Kind }
import ./board { Board }
import ./stamps { Stamp }
import ./survey { Survey }

pub const site = "http://a.org/"

pub fn capture(
  kind: Kind,
  path: Str,
  date: Str,
  label: Str,
  visit: Text? = none,
  embeds: Str = "",
  links: Str = "",
) -> Capture {
  Frozen.of(Details {
    address: site + path,
    date: Stamp.parse(date) else panic("{date} is a date"),
    kind,
    label,
    visit,
    embeds: embeds.words().map(word => site + word),
    links: links.words().map(word => site + word),
  })
}

pub fn day(written: Str) -> time.Date { time.Date.parse(written) else panic("{written} is a day") }

// A board with one edition, which has these pages and pins. Of two at one address, the later stays.
pub fn board_of(pages: [Capture], pins: [Capture] = []) -> Board {
  date = day("2001-01-01")
  var board = Board.new()
  board.add_edition(date, "")
  for page in pages { board.place(page, date) }
  for file in pins { board.set_pin(date, file.address, file) }
  board
}

pub fn survey_of(archive: Archive, pages: [Capture], pins: [Capture] = []) -> Survey {
  Survey.of(archive, board_of(pages, pins).editions.values()[0].value)
}

// A generated capture. It has few choices, so that dates, labels and visits often coincide.
pub data Drawn { day: u8, hour: u8?, label: Bool, visit: Bool? }

pub fn Drawn.to_capture(self, kind: Kind, path: Str, embeds: Str = "", links: Str = "") -> Capture {
  capture(kind, path, @date(), "{@label}", @visit.map(visit => "{visit}"), embeds, links)
}

// A moment has three spellings, so that a test notices one that's been written out afresh.
fn Drawn.date(self) -> Text {
  day_of_month = 1 + @day % 7
  hour = @hour else return "2001-01-0{day_of_month}"
  match hour / 3 % 3 {
    0 => "2001-01-0{day_of_month}T0{hour % 3}:00:00Z"
    1 => "2001-01-0{day_of_month}T0{hour % 3 + 2}:00:00+02:00"
    else => "2001010{day_of_month}0{hour % 3}0000"
  }
}

const paths = ["p0", "p1", "p2", "f0", "f1", "f2", "lost"]

data DrawnRow { drawn: Drawn, embeds: [u8; 3], links: [u8; 2] }

// A generated site, with the pages p0 to p2 and some captures of the files f0 to f2. Any of them
// may embed or link to any other, or to an address that was never captured.
pub data DrawnSite { pages: [DrawnRow; 3], files: List<(u8, DrawnRow)> }

fn some_paths(picks: [u8]) -> Text { picks.filter_map(pick => paths.get(pick % 10)).join(" ") }

pub fn DrawnSite.captures(self) -> List<Capture> {
  var all = List<Capture>()
  for at, row in @pages {
    all.push(row.drawn.to_capture(:page, "p{at}", some_paths(row.embeds), some_paths(row.links)))
  }

  for (pick, row) in @files {
    file =
      row.drawn.to_capture(:style, "f{pick % 3}", some_paths(row.embeds), some_paths(row.links))

    // A list that has one capture twice, with different files, is refused.
    if not all.any(one => one.identity() == file.identity()) { all.push(file) }
  }

  all
}

// Writes captures as the curator's list.
pub fn list_of(captures: [Capture]) -> Text {
  var list = "address,date,kind,label,visit,embeds,links\n"
  for one in captures {
    list.add("{one.address},{one.date.written},{one.kind.name},{one.label},{one.visit else ""},")
    list.add("{one.embeds.join(" ")},{one.links.join(" ")}\n")
  }

  list
}

// A site that was captured on two visits, whose pages and files each have captures to compare.
pub const two_visits = """
  address,date,kind,label,visit,embeds,links
  http://a.org/,2001-03-01,page,h1,v1,s.css logo.gif,news
  http://a.org/,2001-06-01,page,h2,v2,s.css logo.gif,news bg.gif
  http://a.org/news,2001-03-02,page,n1,v1,logo.gif,
  http://a.org/news,2001-06-02,page,n2,v2,logo.gif,
  http://a.org/logo.gif,2001-03-01,image,g1,v1,,
  http://a.org/logo.gif,2001-06-01,image,g2,v2,,
  http://a.org/s.css,2001-03-01,style,s1,v1,bg.gif,
  http://a.org/s.css,2001-06-01,style,s2,v2,lost.gif,
  http://a.org/bg.gif,2001-03-01,image,b1,v1,,
  """
