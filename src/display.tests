test "a time before 1970 is printed, and one outside the calendar isn't" {
  expect range_text(Span { earliest: -2, latest: -1 })
    == "1969-12-31 23:59:59.999998 .. 23:59:59.999999"
  expect range_text(Span { earliest: spans.horizon, latest: spans.horizon }) == "? .. ?"
}
