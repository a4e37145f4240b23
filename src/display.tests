import server/scenarios
import ./main { merged, refused }

// Dates and times in a zone

test "each range is written at the offset that the display zone then had" with scenarios {
  a = "2026-01-15T12:00:00Z installed\n2026-07-01T12:00:00Z disk full\n"
  expect merged([a], display_zone: each("Europe/London", "GB", "GMT0BST,M3.5.0/1,M10.5.0")) == """
      2026-01-15 12:00:00.000000 .. 12:00:00.999999  a:1  2026-01-15T12:00:00Z installed
      2026-07-01 13:00:00.000000 .. 13:00:00.999999  a:2  2026-07-01T12:00:00Z disk full
    """
}

test "a display zone leaves the logs' own zones, their text and the brackets alone" with scenarios {
  a = "2026-07-01 04:00:00 timeout\n  at connect\n"
  b = "2026-07-01T02:00:00.250Z reset\n2026-07-01T04:00:00Z up\n"
  expect merged([a, b], "--zone a=Europe/Berlin", display_zone: each("America/New_York", "-04:00"))
    == """
      [ order uncertain between files: 2 entries
      | 2026-06-30 22:00:00.000000 .. 22:00:00.999999  a:1  2026-07-01 04:00:00 timeout
      |                                                       at connect
      | 2026-06-30 22:00:00.250000 .. 22:00:00.250999  b:1  2026-07-01T02:00:00.250Z reset
      ]
        2026-07-01 00:00:00.000000 .. 00:00:00.999999  b:2  2026-07-01T04:00:00Z up
      """
}

test "the latest time has a date just when the display zone's date has changed" with scenarios {
  a = "2026-12-31T18:30:00Z rotate\n2027-01-01T00:00:00Z backup\n"
  expect merged([a], "--slack 2s", display_zone: "+05:30") == """
      2026-12-31 23:59:58.000000 .. 2027-01-01 00:00:02.999999  a:1  2026-12-31T18:30:00Z rotate
      2027-01-01 05:29:58.000000 .. 05:30:02.999999  a:2  2027-01-01T00:00:00Z backup
    """
}

test "a boot that a match dates is written in the display zone" with scenarios {
  a = "[   10.000000] sda reset\n[   12.500000] sda offline\n"
  expect merged([a], "--match a:1 2026-07-01T12:00:00Z", display_zone: "CET-1CEST,M3.5.0,M10.5.0/3")
    == """
        2026-07-01 14:00:00.000000 .. 14:00:00.999999  a:1  [   10.000000] sda reset
        2026-07-01 14:00:02.500000 .. 14:00:03.499999  a:2  [   12.500000] sda offline
      """
}

// The ends of the calendar

test "a time before 1970 is printed, and one outside the calendar isn't" {
  utc = DisplayZone.utc()
  expect utc.range_text(Span { earliest: -2, latest: -1 })
    == "1969-12-31 23:59:59.999998 .. 23:59:59.999999"
  expect utc.range_text(Span { earliest: spans.horizon, latest: spans.horizon }) == "? .. ?"
}

test "a missing bound is ? in a zone on either side of UTC" {
  display_zone = DisplayZone.parse(each("+23:59", "-23:59", "Europe/London", "America/New_York"))
  expect display_zone.range_text(spans.all_time) == "? .. ?"
}

test "a bound is ? if it's missing, or outside the calendar in the display zone" with scenarios {
  a = "banner\n2026-07-01T20:00:00Z start\n9999-12-31T20:00:00Z never\n"
  expect merged([a], display_zone: "Asia/Tokyo") == """
    # a:1: no usable stamp, so only the surrounding evidence places this
      ? .. 2026-07-02 05:00:00.999999                a:1  banner
      2026-07-02 05:00:00.000000 .. 05:00:00.999999  a:2  2026-07-01T20:00:00Z start
      ? .. ?                                         a:3  9999-12-31T20:00:00Z never
    """
  expect merged(["0000-01-01T05:00:00Z"], "--slack 1us", display_zone: "-05:00")
    .starts_with("  ? .. 0000-01-01 00:00:01.000000  ")
}

test "a bound that's outside the calendar only in UTC is written" with scenarios {
  expect merged(["9999-12-31T23:59:59-05:00"], display_zone: "America/New_York")
    .starts_with("  9999-12-31 23:59:59.000000 .. 23:59:59.999999  ")
  expect merged(["0000-01-01T00:00:00+09:00"], display_zone: "+09:00")
    .starts_with("  0000-01-01 00:00:00.000000 .. 00:00:00.999999  ")
}

// Times that the clocks show twice

test "a repeated hour that's open doesn't look settled in its own zone" with scenarios {
  a = "2026-10-25 01:30:00\n  at x\n"
  b = "2026-10-25T00:30:00Z\n2026-10-25T01:30:00Z\n2026-10-25T02:30:00Z\n"
  expect merged([a, b], "--zone Europe/London", display_zone: "Europe/London") == """
    # a:1: the evidence doesn't settle which pass of a repeated hour this is
    [ order uncertain between files: 3 entries
    | 2026-10-25 01:30:00.000000+01:00 .. 01:30:00.999999+00:00  a:1  2026-10-25 01:30:00
    |                                                                   at x
    | 2026-10-25 01:30:00.000000+01:00 .. 01:30:00.999999+01:00  b:1  2026-10-25T00:30:00Z
    | 2026-10-25 01:30:00.000000+00:00 .. 01:30:00.999999+00:00  b:2  2026-10-25T01:30:00Z
    ]
      2026-10-25 02:30:00.000000 .. 02:30:00.999999  b:3  2026-10-25T02:30:00Z
    """
}

fn range_in(display_zone: Str, earliest: Str, latest: Str) -> Text {
  ends = [earliest, latest].map(end => (time.parse("{end}Z") else panic("a valid time")).micros())
  DisplayZone.parse(display_zone).range_text(Span { earliest: ends[0], latest: ends[1] })
}

test "a bound has an offset from the first microsecond of a repeated hour to the last" {
  expect range_in("Europe/London", "2026-10-24 23:59:59.999999", "2026-10-25 00:00:00")
    == "2026-10-25 00:59:59.999999 .. 01:00:00.000000+01:00"
  expect range_in("Europe/London", "2026-10-25 00:59:59.999999", "2026-10-25 01:00:00")
    == "2026-10-25 01:59:59.999999+01:00 .. 01:00:00.000000+00:00"
  expect range_in("Europe/London", "2026-10-25 01:59:59.999999", "2026-10-25 02:00:00")
    == "2026-10-25 01:59:59.999999+00:00 .. 02:00:00.000000"
}

test "no offset is written where the clocks go forward" {
  expect range_in("Europe/London", "2026-03-29 00:59:59.999999", "2026-03-29 01:00:00")
    == "2026-03-29 00:59:59.999999 .. 02:00:00.000000"
}

test "two passes are told apart though they share a name, or are minutes or a day apart" {
  expect range_in("Europe/Moscow", "2014-10-25 21:30:00", "2014-10-25 22:30:00")
    == "2014-10-26 01:30:00.000000+04:00 .. 01:30:00.000000+03:00"
  expect range_in("America/New_York", "1883-11-18 16:59:59.999999", "1883-11-18 17:00:00")
    == "1883-11-18 12:03:57.999999-04:56:02 .. 12:00:00.000000-05:00"
  expect range_in("Pacific/Kwajalein", "1969-09-30 01:00:00", "1969-10-01 00:00:00")
    == "1969-09-30 12:00:00.000000+11:00 .. 12:00:00.000000-12:00"
}

test "the latest time keeps its date if the clocks went back to the day before" {
  expect range_in("America/St_Johns", "2006-10-29 02:30:30", "2006-10-29 02:31:30")
    == "2006-10-29 00:00:30.000000-02:30 .. 2006-10-28 23:01:30.000000-03:30"
}

test "two passes are told apart at each end of the calendar" {
  day = (time.parse("9999-12-31T00:00:00Z") else panic("a valid time")).micros()
  last = Span { earliest: day + 26h.micros(), latest: day + 27h.micros() }
  expect DisplayZone.parse("AAA5BBB,J100,J365/23").range_text(last)
    == "9999-12-31 22:00:00.000000-04:00 .. 22:00:00.000000-05:00"

  start = time.min_millis * 1000
  first = Span { earliest: start - 5h.micros(), latest: start - 4h.micros() }
  expect DisplayZone.parse("AAA-5BBB,J300,J1/2").range_text(first)
    == "0000-01-01 01:00:00.000000+06:00 .. 01:00:00.000000+05:00"
}

// What's refused

test "a display zone isn't evidence" with scenarios {
  expect refused(["2026-07-01 12:00:00 start\n"], "--display-zone Europe/London")
    == "2: a:1 has a local time, so give its zone with --zone"
  expect refused(["[1.0] up"], "--display-zone Europe/London --match a:1 2026-07-01T12:00:00")
    == "2: 2026-07-01T12:00:00 isn't LOG:LINE or a time such as 2026-10-25T01:30:00Z"
}

test "a display zone that --zone would refuse is refused, before the evidence is weighed"
    with scenarios {
  a = "2026-07-01T12:00:00Z start\n{each("", "2026-07-01T11:00:00Z runs backward\n")}"
  (text, reason) = each(
    ("UTC+2", "can be read two ways, so write an offset such as +02:00"),
    ("CET-1CEST", "doesn't say when the clocks change"),
    ("Mars", "isn't a zone's name, an offset such as +02:00 or a POSIX TZ rule"),
    ("a=UTC", "isn't a zone's name, an offset such as +02:00 or a POSIX TZ rule"),
  )

  expect refused([a], "--display-zone {text}") == "2: --display-zone {text} {reason}"
}

test "a display zone's name can't put a control character in the first line" with scenarios {
  control = each("\n", "\r", "\u{1b}", "\u{9b}")
  text = each("UTC{control}", "+02:00{control}", "AAA5{control}", "<AA{control}A>5")
  expect refused(["[1.0] up"], "--display-zone '{text}'").starts_with("2: --display-zone ")
}

test "a second display zone is refused, even if it's the same" with scenarios {
  options = "--display-zone Europe/London --display-zone {each("Asia/Tokyo", "Europe/London")}"
  expect refused(["2026-07-01T12:00:00Z start\n"], options)
    == "2: --display-zone was given twice (see --help)"
}
