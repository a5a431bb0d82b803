// Short ways for tests to make captures. Every address is on one site.
import time
import ./archive { Capture, Details, Kind }
import ./stamps { Stamp }

pub const site = "http://a.org/"

pub fn capture(
  kind: Kind,
  path: Str,
  date: Str,
  label: Str,
  visit: Text? = none,
  embeds: Str = "",
  links: Str = "",
) -> Capture {
  Frozen.of(Details {
    address: site + path,
    date: Stamp.parse(date) else panic("{date} is a date"),
    kind,
    label,
    visit,
    embeds: embeds.words().map(word => site + word),
    links: links.words().map(word => site + word),
  })
}

pub fn day(written: Str) -> time.Date { time.Date.parse(written) else panic("{written} is a day") }

// A generated capture. It has few choices, so that dates, labels and visits often coincide.
pub data Drawn { day: u8, hour: u8?, label: Bool, visit: Bool? }

pub fn Drawn.to_capture(self, kind: Kind, path: Str, embeds: Str = "", links: Str = "") -> Capture {
  time_of_day = if @hour is some(hour) { "T0{hour % 3}:00:00Z" } else { "" }
  date = "2001-01-0{1 + @day % 7}{time_of_day}"
  capture(kind, path, date, "{@label}", @visit.map(visit => "{visit}"), embeds, links)
}
