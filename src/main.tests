// Runs the real main on a simulated machine. A rule's tests are beside the module that it's about,
// and those that need the whole command import the helpers here.
import server/scenarios { CommandResult, run_command }

pub fn untangle(texts: [Str], options: Str, names: [Str] = ["a", "b", "c"]) -> CommandResult {
  var outcome = CommandResult {}
  scenarios.run(main, autostart: false, () => {
    for at, text in texts { scenarios.write_file(names[at], text) }
    outcome = run_command("{names[..texts.size].join(" ")} {options}")
  })

  outcome
}

// Returns what's printed below the first line, which has to name the display zone as it was typed.
pub fn merged(
  texts: [Str],
  options: Str = "",
  names: [Str] = ["a", "b", "c"],
  display_zone: Str? = none,
) -> Text {
  display_option = display_zone.map(text => " --display-zone {text}") else ""
  outcome = untangle(texts, "{options}{display_option}", names)
  expect (outcome.exit_code, outcome.stderr) == (0, "")
  lines = outcome.stdout.lines()
  expect lines[0]
    == "# Each entry's earliest and latest possible time, in {display_zone else "UTC"}. "
      + "? means that there's no bound."
  lines[1..].join("\n")
}

// Returns the exit code and the message, as in "2: no such file".
pub fn refused(texts: [Str], options: Str = "") -> Text {
  outcome = untangle(texts, options)
  expect outcome.stdout == ""
  "{outcome.exit_code}{outcome.stderr.trim().trim_prefix("untangle")}"
}

test "logs are interleaved, messages stay whole, and overlaps are bracketed" with scenarios {
  a = "2026-07-01 13:00:00 failed\n  at main\n2026-07-01 13:00:02 again\n]\n"
  b = "2026-07-01T12:00:01.000Z one\n2026-07-01T14:00:02.500+02:00 two"
  expect merged([a, b], "--zone Europe/London") == """
      2026-07-01 12:00:00.000000 .. 12:00:00.999999  a:1  2026-07-01 13:00:00 failed
                                                            at main
      2026-07-01 12:00:01.000000 .. 12:00:01.000999  b:1  2026-07-01T12:00:01.000Z one
    [ order uncertain between files: 2 entries
    | 2026-07-01 12:00:02.000000 .. 12:00:02.999999  a:3  2026-07-01 13:00:02 again
    |                                                     ]
    | 2026-07-01 12:00:02.500000 .. 12:00:02.500999  b:2  2026-07-01T14:00:02.500+02:00 two
    ]
    """
}

table Piece | written: Str | printed: Str {
  word      | "café"       | "café"
  space     | " "          | " "
  tab       | "\t"         | "\t"
  bracket   | "]"          | "]"
  bar       | "|"          | "|"
  backslash | "\\"         | "\\"
  nul       | "\u{0}"      | "\\x00"
  overwrite | "\r]"        | "\\x0d]"
  separator | "\u{1f}"     | "\\x1f"
  delete    | "\u{7f}"     | "\\x7f"
  padding   | "\u{80}"     | "\\xc2\\x80"
  command   | "\u{9f}"     | "\\xc2\\x9f"
  no_break  | "\u{a0}"     | "\u{a0}"
  caron     | "ě"          | "ě"
}

test "every line of a message is printed as it was written" (
  lines: List<List<Piece>>,
  has_crlf: Bool,
  is_bracketed: Bool,
) with scenarios {
  line_break = if has_crlf { "\r\n" } else { "\n" }
  gutter = if is_bracketed { "|" } else { " " }
  var a = "2026-07-01T12:00:00Z{line_break}", expected = ""
  for pieces in lines {
    a.add("{pieces.map(piece => piece.written).join("")}{line_break}")
    expected.add("{gutter.pad_end(54)}{pieces.map(piece => piece.printed).join("")}\n")
  }

  output = merged([a, if is_bracketed { "2026-07-01T12:00:00Z" } else { "2026-07-01T12:00:01Z" }])
  expect output.contains("a:1  2026-07-01T12:00:00Z\n{expected}{gutter} 2026-07-01 12:00:0")
}

test "a log's own zone comes before the one for all" with scenarios {
  noon = "2026-07-01 12:00:00"
  expect merged([noon, noon], "--zone b=+02:00 --zone -05:00") == """
      2026-07-01 10:00:00.000000 .. 10:00:00.999999  b:1  2026-07-01 12:00:00
      2026-07-01 17:00:00.000000 .. 17:00:00.999999  a:1  2026-07-01 12:00:00
    """
}

test "mistakes in the logs' names and settings are refused" with scenarios {
  (options, message) = each(
    ("", "a:1 has a local time, so give its zone with --zone"),
    ("x", `"x": no such file or folder`),
    ("./a", "./a is given twice"),
    ("--zone x=UTC", "x isn't one of the logs"),
    ("--zone UTC --zone CET", "--zone CET disagrees with an earlier --zone"),
    ("--zone Mars", "Mars isn't a zone's name, an offset such as +02:00 or a POSIX TZ rule"),
    ("--zone UTC+2", "UTC+2 can be read two ways, so write an offset such as +02:00"),
    ("--zone gmt-5", "gmt-5 can be read two ways, so write an offset such as +02:00"),
    ("--zone CET-1CEST", "CET-1CEST doesn't say when the clocks change"),
    ("--year 26", "26 isn't a year of four digits"),
    ("--slack a=-1s", "-1s isn't a length of time such as 250ms, 2s or 5m"),
  )

  expect refused(["2026-07-01 12:00:00"], options) == "2: {message}"
}

test "a contradiction names just the matches that cause it" with scenarios {
  (options, culprits) = each(
    ("--match a:1 b:1 --match a:1 b:2 --match a:2 b:2", "--match a:1 b:2"),
    (
      "--match a:1 b:1 --match a:3 b:3 --match b:1 2026-10-25T01:10:00Z --near a:2 2026-10-25T00:20:00Z 1s",
      "--match a:1 b:1 and --match b:1 2026-10-25T01:10:00Z and --near a:2 2026-10-25T00:20:00Z 1s together",
    ),
  )

  log = "2026-10-25 01:10:00\n2026-10-25 01:20:00\n2026-10-25 01:30:00\n"
  expect refused([log, log], "--zone Europe/London {options}")
    == "1: the logs' stamps and line order rule out {culprits}. "
      + "Check the zones, or allow for error with --near or --slack"
}

test "mistakes in a match are refused" with scenarios {
  (event, message) = each(
    ("a:0", "a has no line 0"),
    ("a:2", "a has no line 2"),
    ("b:1", "b isn't one of the logs"),
    (
      "2026-07-01T12:00:00",
      "2026-07-01T12:00:00 isn't LOG:LINE or a time such as 2026-10-25T01:30:00Z",
    ),
  )

  expect refused(["2026-07-01T12:00:00Z\n"], "--match a:1 {event}") == "2: {message}"
}

test "only what was inferred is noted" with scenarios {
  (log, options) = each(
    ("2026-10-25T01:30:00.000000Z\n".repeat(2), ""),
    ("Jan  1 00:00:00\nDec 31 23:59:59", "--zone UTC --year 2026 --slack 1s"),
    ("2026-07-01 01:00:00 PMTU\n2026-07-01 13:00:00 PM: suspend", "--zone UTC"),
    ("[5.0]\n[1.0]", "--reboot a:2 --match a:2 2026-07-01T12:00:00Z --near a:1 a:2 1h"),
  )

  expect not merged([log], options).contains("#")
}

test "a log that's named for the time when it began can be matched" with scenarios {
  scenarios.run(main, autostart: false, () => {
    name = "2026-07-01T11:00:00Z.log"
    scenarios.write_file(name, "[1.0] up")
    outcome = run_command("{name} --match {name}:1 2026-07-01T12:00:00Z")
    expect (outcome.exit_code, outcome.stderr) == (0, "")
    expect outcome.stdout.contains("2026-07-01 12:00:00.000000 .. 12:00:00.999999  {name}:1")
  })
}

test "every option can name a log, whatever it's called" with scenarios {
  start = each("kern", "7", "a=b", "a:1", "2026-07-01", "2026-07-01T11:00:00+02:00")
  name = "{start}{each("", ".log", ":30", "T11:00")}"
  file = "{each("", "./")}{name}"
  scenarios.run(main, autostart: false, () => {
    scenarios.write_file(name, "5 up\n".repeat(10))
    outcome = run_command(
      "--uptime {name} {file} --zone {name}=UTC --year {name}=2026 --slack {name}=1s "
        + "--ignore-stamp {name}:2-3 "
        + "--reboot {name}:10 --match {name}:10 2026-07-01T12:00:00Z --near {name}:1 {name}:10 1h"
    )

    expect (outcome.exit_code, outcome.stderr) == (0, "")
    expect outcome.stdout.contains("2026-07-01 12:00:00.000000 .. 12:00:00.999999  {file}:10")
  })
}

test "Unicode's control characters are spelled out, and no others" with scenarios {
  expect merged(["2026-07-01T12:00:00Z user \u{9b}2A paid £5 — ě\n"])
    == "  2026-07-01 12:00:00.000000 .. 12:00:00.999999  a:1  "
      + "2026-07-01T12:00:00Z user \\xc2\\x9b2A paid £5 — ě"
}
