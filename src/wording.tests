import time { Date }

test "an offset has the calendar's whole months, and no more" (start: (u16, u8, u16), gap: u8) {
  (pick, days, minute) = start
  months = 1 + gap % 60
  first = Date.of(1990, 1, 1 + days % 28)?.plus_months(pick % 600) else panic("it's a day")
  last = first.plus_months(months) else panic("it's a day")
  time_of_day = minute % 1440 * 1m
  (from, to) = (first.start_of_day() + time_of_day, last.start_of_day() + time_of_day)
  expect months_in(offset(from, to)) == months and months_in(offset(to, from)) == months
  expect months_in(offset(from, to - 1s)) == months - 1
}

// Reads +2y 4mo as 28.
fn months_in(words: Str) -> Int {
  var months = 0
  for word in words[1..].words() {
    if word.strip_suffix("y")?.to_int() is some(count) { months += 12 * count }
    if word.strip_suffix("mo")?.to_int() is some(count) { months += count }
  }

  months
}
