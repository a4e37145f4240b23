import server/scenarios
import ./main { merged }

table Piece | written: Str | printed: Str {
  word      | "café"       | "café"
  space     | " "          | " "
  tab       | "\t"         | "\t"
  bracket   | "]"          | "]"
  bar       | "|"          | "|"
  backslash | "\\"         | "\\"
  nul       | "\u{0}"      | "\\x00"
  overwrite | "\r]"        | "\\x0d]"
  separator | "\u{1f}"     | "\\x1f"
  delete    | "\u{7f}"     | "\\x7f"
  padding   | "\u{80}"     | "\\xc2\\x80"
  command   | "\u{9f}"     | "\\xc2\\x9f"
  no_break  | "\u{a0}"     | "\u{a0}"
  caron     | "ě"          | "ě"
}

test "every line of a message is printed as it was written" (
  lines: List<List<Piece>>,
  has_crlf: Bool,
  is_bracketed: Bool,
) with scenarios {
  line_break = if has_crlf { "\r\n" } else { "\n" }
  gutter = if is_bracketed { "|" } else { " " }
  var a = "2026-07-01T12:00:00Z{line_break}", expected = ""
  for pieces in lines {
    a.add("{pieces.map(piece => piece.written).join("")}{line_break}")
    expected.add("{gutter.pad_end(54)}{pieces.map(piece => piece.printed).join("")}\n")
  }

  output = merged([a, if is_bracketed { "2026-07-01T12:00:00Z" } else { "2026-07-01T12:00:01Z" }])
  expect output.contains("a:1  2026-07-01T12:00:00Z\n{expected}{gutter} 2026-07-01 12:00:0")
}

test "Unicode's control characters are spelled out, and no others" with scenarios {
  expect merged(["2026-07-01T12:00:00Z user \u{9b}2A paid £5 — ě\n"])
    == "  2026-07-01 12:00:00.000000 .. 12:00:00.999999  a:1  "
      + "2026-07-01T12:00:00Z user \\xc2\\x9b2A paid £5 — ě"
}
