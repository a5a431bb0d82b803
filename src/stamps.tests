fn stamp(written: Str) -> Stamp { Stamp.parse(written) else panic("{written} is a date") }

test "three spellings of one moment agree, and each is kept" {
  written = each("2001-03-04T10:20:30Z", "2001-03-04T12:20:30+02:00", "20010304102030")
  expect stamp(written).earliest == Moment.from_seconds(983_701_230)
  expect stamp(written).latest == stamp(written).earliest
  expect stamp(written).written == written
}

test "a date with no time covers its whole day and no more" {
  day = stamp("2001-03-04")
  expect day.earliest == stamp("20010304000000").earliest
  expect stamp("20010304235959").latest <= day.latest < stamp("2001-03-05").earliest
}

test "what isn't a date is refused" {
  written =
    each("", "2001", "2001-02-30", "20010304250000", "+0010304102030", "2001-03-04T10:20:30")
  expect Stamp.parse(written) is none
}
