// Draws a timeline as in "a0 [a1 b0]", with a letter for each log.
fn sketch(logs: [List<(Int, Int)>]) -> Text {
  rows = merge(logs.map(log => log.map(((earliest, latest)) => Span { earliest, latest })))
  group(rows)
    .map(found => {
      names = rows[found.start..found.end].map(row => "{Char("abc"[row.log])}{row.entry}").join(" ")
      if found.end - found.start > 1 { "[{names}]" } else { names }
    })
    .join(" ")
}

test "entries that are apart are interleaved with no brackets" {
  expect sketch([[(0, 9), (20, 29)], [], [(10, 19)]]) == "a0 c0 a1"
  expect sketch([]) == ""
}

test "entries of one log are in a certain order even if their ranges overlap" {
  expect sketch([[(0, 9), (0, 9), (5, 9)], [(10, 19)]]) == "a0 a1 a2 b0"
}

test "ranges that share one instant are bracketed" {
  expect sketch([[(0, 10), (30, 39)], [(10, 19)]]) == "[a0 b0] a1"
  expect sketch([[(5, 5)], [(5, 5)]]) == "[a0 b0]"
}

test "a wide range holds its bracket open past rows that are apart from each other" {
  expect sketch([[(0, 50)], [(10, 11), (40, 41), (60, 61)], [(20, 21)]]) == "[a0 b0 c0 b1] b2"
}

test "rows come by their earliest time" (starts: List<List<u8>>) {
  rows = merge(starts.map(log => log.sorted().map(start => Span { earliest: start, latest: 300 })))
  expect rows.map(row => row.range.earliest).is_sorted()
}
