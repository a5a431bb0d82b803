// Words that the screen and the export share.
import ./archive { Capture }

const day = 24h
const year = 365 * day + 6h
const month = year / 12

const units: List<(Duration, Text)> = [
  (year, "y"),
  (month, "mo"),
  (day, "d"),
  (1h, "h"),
  (1m, "min"),
]

// A length of time in its largest whole unit, and with months beside years.
pub fn span(length: Duration) -> Text {
  (unit, name) = units.first_where(((size, _)) => length >= size) else return "{length.seconds()}s"
  count = length.ms() / unit.ms()
  months = (length - count * unit).ms() / month.ms()
  if months > 0 { "{count}{name} {months}mo" } else { "{count}{name}" }
}

// How long after `from` it is, with a minus sign if it's before.
pub fn offset(from: Moment, to: Moment) -> Text {
  if to < from { "-{span(from - to)}" } else { "+{span(to - from)}" }
}

pub fn offset_from_page(page: Capture, file: Capture) -> Text {
  offset(page.date.earliest, file.date.earliest)
}

// Leaves the site's own origin off an address.
pub fn short_address(site: Str, address: Str) -> Str {
  if address.strip_prefix(site) is some(path) and path.starts_with("/") { path } else { address }
}

expect [0s, 59s, 90s, 23h, 30 * day, 31 * day, 366 * day, 1000 * day].map(length => span(length))
  == ["0s", "59s", "1min", "23h", "30d", "1mo", "1y", "2y 8mo"]

expect offset(Moment.from_seconds(5), Moment.from_seconds(0)) == "-5s"
expect short_address("http://a.org", "http://a.org/b") == "/b"
expect short_address("http://a.org", "http://a.org.uk/b") == "http://a.org.uk/b"
