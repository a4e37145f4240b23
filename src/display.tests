test "a time before 1970 is printed, and one outside the calendar isn't" {
  utc = DisplayZone.utc()
  expect utc.range_text(Span { earliest: -2, latest: -1 })
    == "1969-12-31 23:59:59.999998 .. 23:59:59.999999"
  expect utc.range_text(Span { earliest: spans.horizon, latest: spans.horizon }) == "? .. ?"
}

test "a missing bound is ? in a zone on either side of UTC" {
  display_zone = DisplayZone.parse(each("+23:59", "-23:59", "Europe/London", "America/New_York"))
  expect display_zone.range_text(spans.all_time) == "? .. ?"
}
