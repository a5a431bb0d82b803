// Words that the screen and the export share.
import time
import ./archive { Capture }
import ./holdings { Spread }
import ./survey { Figures }

const short_units: List<(Duration, Text)> = [(24h, "d"), (1h, "h"), (1m, "min")]

// The time between two moments in its largest whole unit, and with months beside years.
fn span(from: Moment, to: Moment) -> Text {
  // Months are the calendar's, and the last one counts only once its time of day has come.
  first_day = time.date(from)
  months = first_day.months_until(time.date(to - (from - first_day.start_of_day())))
  if months >= 12 and months % 12 == 0 { return "{months / 12}y" }
  if months >= 12 { return "{months / 12}y {months % 12}mo" }
  if months > 0 { return "{months}mo" }

  length = to - from
  (unit, name) =
    short_units.first_where(((size, _)) => length >= size) else return "{length.seconds()}s"
  "{length.ms() / unit.ms()}{name}"
}

pub fn length_of(spread: Spread) -> Text {
  span(spread.oldest.date.earliest, spread.newest.date.earliest)
}

// How long after `from` it is, with a minus sign if it's before.
pub fn offset(from: Moment, to: Moment) -> Text {
  if to < from { "-{span(to, from)}" } else { "+{span(from, to)}" }
}

pub fn offset_from_page(page: Capture, file: Capture) -> Text {
  offset(page.date.earliest, file.date.earliest)
}

pub fn dead_link_count(figures: Figures) -> Text {
  dead_links = figures.dead_links else return "links not checked"
  dead_links.with_noun("dead link", "dead links")
}

// Leaves the site's own origin off an address.
pub fn short_address(site: Str, address: Str) -> Str {
  if address.strip_prefix(site) is some(path) and path.starts_with("/") { path } else { address }
}

expect [0s, 59s, 90s, 23h, 30 * 24h, 31 * 24h, 366 * 24h, 1000 * 24h].map(
  length => span(Moment.from_seconds(0), Moment.from_seconds(0) + length)
) == ["0s", "59s", "1min", "23h", "30d", "1mo", "1y", "2y 8mo"]

expect offset(Moment.from_seconds(5), Moment.from_seconds(0)) == "-5s"
expect short_address("http://a.org", "http://a.org/b") == "/b"
expect short_address("http://a.org", "http://a.org.uk/b") == "http://a.org.uk/b"
