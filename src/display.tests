test "a time before 1970 is printed, and one outside the calendar isn't" {
  utc = DisplayZone.utc()
  expect utc.range_text(Span { earliest: -2, latest: -1 })
    == "1969-12-31 23:59:59.999998 .. 23:59:59.999999"
  expect utc.range_text(Span { earliest: spans.horizon, latest: spans.horizon }) == "? .. ?"
}

test "a missing bound is ? in a zone on either side of UTC" {
  display_zone = DisplayZone.parse(each("+23:59", "-23:59", "Europe/London", "America/New_York"))
  expect display_zone.range_text(spans.all_time) == "? .. ?"
}

fn range_in(display_zone: Str, earliest: Str, latest: Str) -> Text {
  ends = [earliest, latest].map(end => (time.parse("{end}Z") else panic("a valid time")).micros())
  DisplayZone.parse(display_zone).range_text(Span { earliest: ends[0], latest: ends[1] })
}

test "a bound has an offset from the first microsecond of a repeated hour to the last" {
  expect range_in("Europe/London", "2026-10-24 23:59:59.999999", "2026-10-25 00:00:00")
    == "2026-10-25 00:59:59.999999 .. 01:00:00.000000+01:00"
  expect range_in("Europe/London", "2026-10-25 00:59:59.999999", "2026-10-25 01:00:00")
    == "2026-10-25 01:59:59.999999+01:00 .. 01:00:00.000000+00:00"
  expect range_in("Europe/London", "2026-10-25 01:59:59.999999", "2026-10-25 02:00:00")
    == "2026-10-25 01:59:59.999999+00:00 .. 02:00:00.000000"
}

test "no offset is written where the clocks go forward" {
  expect range_in("Europe/London", "2026-03-29 00:59:59.999999", "2026-03-29 01:00:00")
    == "2026-03-29 00:59:59.999999 .. 02:00:00.000000"
}

test "two passes are told apart though they share a name, or are minutes or a day apart" {
  expect range_in("Europe/Moscow", "2014-10-25 21:30:00", "2014-10-25 22:30:00")
    == "2014-10-26 01:30:00.000000+04:00 .. 01:30:00.000000+03:00"
  expect range_in("America/New_York", "1883-11-18 16:59:59.999999", "1883-11-18 17:00:00")
    == "1883-11-18 12:03:57.999999-04:56:02 .. 12:00:00.000000-05:00"
  expect range_in("Pacific/Kwajalein", "1969-09-30 01:00:00", "1969-10-01 00:00:00")
    == "1969-09-30 12:00:00.000000+11:00 .. 12:00:00.000000-12:00"
}

test "the latest time keeps its date if the clocks went back to the day before" {
  expect range_in("America/St_Johns", "2006-10-29 02:30:30", "2006-10-29 02:31:30")
    == "2006-10-29 00:00:30.000000-02:30 .. 2006-10-28 23:01:30.000000-03:30"
}

test "two passes are told apart at each end of the calendar" {
  day = (time.parse("9999-12-31T00:00:00Z") else panic("a valid time")).micros()
  last = Span { earliest: day + 26h.micros(), latest: day + 27h.micros() }
  expect DisplayZone.parse("AAA5BBB,J100,J365/23").range_text(last)
    == "9999-12-31 22:00:00.000000-04:00 .. 22:00:00.000000-05:00"

  start = time.min_millis * 1000
  first = Span { earliest: start - 5h.micros(), latest: start - 4h.micros() }
  expect DisplayZone.parse("AAA-5BBB,J300,J1/2").range_text(first)
    == "0000-01-01 01:00:00.000000+06:00 .. 01:00:00.000000+05:00"
}
