// When a capture was made.
import time

// A capture's date. It keeps the list's own spelling, which is the only one that's ever shown. A
// date with no time of day stands for some moment between `earliest` and `latest`.
pub type Stamp {
  pub readonly written: Text,
  pub readonly earliest: Moment,
  pub readonly latest: Moment,
}
  claim @earliest <= @latest

// Reads 2001-03-04, 2001-03-04T10:20:30Z with any offset, or a web archive's 20010304102030.
pub fn Stamp.parse(written: Str) -> Stamp? {
  // **Dates are never altered.**
  claim if result is some(stamp) { stamp.written == written }

  if time.Date.parse(written) is some(day) {
    earliest = day.start_of_day()
    return Stamp { written, earliest, latest: earliest + (24h - 1us) }
  }

  moment = try (time.parse(written) else parse_compact(written))
  Stamp { written, earliest: moment, latest: moment }
}

// These two spellings are for searching. They have the digits as written, with no offset applied.
pub fn Stamp.with_dashes(self) -> Text {
  text = @written
  if text.has('-') { return text.replace(" ", "T") }
  "{text[..4]}-{text[4..6]}-{text[6..8]}T{text[8..10]}:{text[10..12]}:{text[12..]}Z"
}

pub fn Stamp.in_digits(self) -> List<u8> {
  @written.bytes.first_items("2001-03-04T10:20:30".size).filter(byte => byte.is_digit())
}

fn parse_compact(digits: [u8]) -> Moment? {
  if digits.size != 14 or not digits.all(digit => digit.is_digit()) { return none }
  day = try time.Date.of(
    try digits[..4].to_int(),
    try digits[4..6].to_int(),
    try digits[6..8].to_int(),
  )
  time_of_day = try time.TimeOfDay.of(
    try digits[8..10].to_int(),
    try digits[10..12].to_int(),
    try digits[12..].to_int(),
  )
  day.at(time_of_day)
}
