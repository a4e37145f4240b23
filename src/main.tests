// Runs the real main on a simulated machine. A rule's tests are beside the module that it's about,
// and those that need the whole command import the helpers here.
import server/scenarios { CommandResult, run_command }

pub fn untangle(texts: [Str], options: Str, names: [Str] = ["a", "b", "c"]) -> CommandResult {
  var outcome = CommandResult {}
  scenarios.run(main, autostart: false, () => {
    for at, text in texts { scenarios.write_file(names[at], text) }
    outcome = run_command("{names[..texts.size].join(" ")} {options}")
  })

  outcome
}

// Returns what's printed below the first line, which has to name the display zone as it was typed.
pub fn merged(
  texts: [Str],
  options: Str = "",
  names: [Str] = ["a", "b", "c"],
  display_zone: Str? = none,
) -> Text {
  display_option = display_zone.map(text => " --display-zone {text}") else ""
  outcome = untangle(texts, "{options}{display_option}", names)
  expect (outcome.exit_code, outcome.stderr) == (0, "")
  lines = outcome.stdout.lines()
  expect lines[0]
    == "# Each entry's earliest and latest possible time, in {display_zone else "UTC"}. "
      + "? means that there's no bound."
  lines[1..].join("\n")
}

// Returns the exit code and the message, as in "2: no such file".
pub fn refused(texts: [Str], options: Str = "") -> Text {
  outcome = untangle(texts, options)
  expect outcome.stdout == ""
  "{outcome.exit_code}{outcome.stderr.trim().trim_prefix("untangle")}"
}

test "logs are interleaved, messages stay whole, and overlaps are bracketed" with scenarios {
  a = "2026-07-01 13:00:00 failed\n  at main\n2026-07-01 13:00:02 again\n]\n"
  b = "2026-07-01T12:00:01.000Z one\n2026-07-01T14:00:02.500+02:00 two"
  expect merged([a, b], "--zone Europe/London") == """
      2026-07-01 12:00:00.000000 .. 12:00:00.999999  a:1  2026-07-01 13:00:00 failed
                                                            at main
      2026-07-01 12:00:01.000000 .. 12:00:01.000999  b:1  2026-07-01T12:00:01.000Z one
    [ order uncertain between files: 2 entries
    | 2026-07-01 12:00:02.000000 .. 12:00:02.999999  a:3  2026-07-01 13:00:02 again
    |                                                     ]
    | 2026-07-01 12:00:02.500000 .. 12:00:02.500999  b:2  2026-07-01T14:00:02.500+02:00 two
    ]
    """
}

table Piece | written: Str | printed: Str {
  word      | "café"       | "café"
  space     | " "          | " "
  tab       | "\t"         | "\t"
  bracket   | "]"          | "]"
  bar       | "|"          | "|"
  backslash | "\\"         | "\\"
  nul       | "\u{0}"      | "\\x00"
  overwrite | "\r]"        | "\\x0d]"
  separator | "\u{1f}"     | "\\x1f"
  delete    | "\u{7f}"     | "\\x7f"
  padding   | "\u{80}"     | "\\xc2\\x80"
  command   | "\u{9f}"     | "\\xc2\\x9f"
  no_break  | "\u{a0}"     | "\u{a0}"
  caron     | "ě"          | "ě"
}

test "every line of a message is printed as it was written" (
  lines: List<List<Piece>>,
  has_crlf: Bool,
  is_bracketed: Bool,
) with scenarios {
  line_break = if has_crlf { "\r\n" } else { "\n" }
  gutter = if is_bracketed { "|" } else { " " }
  var a = "2026-07-01T12:00:00Z{line_break}", expected = ""
  for pieces in lines {
    a.add("{pieces.map(piece => piece.written).join("")}{line_break}")
    expected.add("{gutter.pad_end(54)}{pieces.map(piece => piece.printed).join("")}\n")
  }

  output = merged([a, if is_bracketed { "2026-07-01T12:00:00Z" } else { "2026-07-01T12:00:01Z" }])
  expect output.contains("a:1  2026-07-01T12:00:00Z\n{expected}{gutter} 2026-07-01 12:00:0")
}

test "a log's own zone comes before the one for all" with scenarios {
  noon = "2026-07-01 12:00:00"
  expect merged([noon, noon], "--zone b=+02:00 --zone -05:00") == """
      2026-07-01 10:00:00.000000 .. 10:00:00.999999  b:1  2026-07-01 12:00:00
      2026-07-01 17:00:00.000000 .. 17:00:00.999999  a:1  2026-07-01 12:00:00
    """
}

test "mistakes in the logs' names and settings are refused" with scenarios {
  (options, message) = each(
    ("", "a:1 has a local time, so give its zone with --zone"),
    ("x", `"x": no such file or folder`),
    ("./a", "./a is given twice"),
    ("--zone x=UTC", "x isn't one of the logs"),
    ("--zone UTC --zone CET", "--zone CET disagrees with an earlier --zone"),
    ("--zone Mars", "Mars isn't a zone's name, an offset such as +02:00 or a POSIX TZ rule"),
    ("--zone UTC+2", "UTC+2 can be read two ways, so write an offset such as +02:00"),
    ("--zone gmt-5", "gmt-5 can be read two ways, so write an offset such as +02:00"),
    ("--zone CET-1CEST", "CET-1CEST doesn't say when the clocks change"),
    ("--year 26", "26 isn't a year of four digits"),
    ("--slack a=-1s", "-1s isn't a length of time such as 250ms, 2s or 5m"),
  )

  expect refused(["2026-07-01 12:00:00"], options) == "2: {message}"
}

test "a contradiction names just the matches that cause it" with scenarios {
  (options, culprits) = each(
    ("--match a:1 b:1 --match a:1 b:2 --match a:2 b:2", "--match a:1 b:2"),
    (
      "--match a:1 b:1 --match a:3 b:3 --match b:1 2026-10-25T01:10:00Z --near a:2 2026-10-25T00:20:00Z 1s",
      "--match a:1 b:1 and --match b:1 2026-10-25T01:10:00Z and --near a:2 2026-10-25T00:20:00Z 1s together",
    ),
  )

  log = "2026-10-25 01:10:00\n2026-10-25 01:20:00\n2026-10-25 01:30:00\n"
  expect refused([log, log], "--zone Europe/London {options}")
    == "1: the logs' stamps and line order rule out {culprits}. "
      + "Check the zones, or allow for error with --near or --slack"
}

test "mistakes in a match are refused" with scenarios {
  (event, message) = each(
    ("a:0", "a has no line 0"),
    ("a:2", "a has no line 2"),
    ("b:1", "b isn't one of the logs"),
    (
      "2026-07-01T12:00:00",
      "2026-07-01T12:00:00 isn't LOG:LINE or a time such as 2026-10-25T01:30:00Z",
    ),
  )

  expect refused(["2026-07-01T12:00:00Z\n"], "--match a:1 {event}") == "2: {message}"
}

test "only what was inferred is noted" with scenarios {
  (log, options) = each(
    ("2026-10-25T01:30:00.000000Z\n".repeat(2), ""),
    ("Jan  1 00:00:00\nDec 31 23:59:59", "--zone UTC --year 2026 --slack 1s"),
    ("2026-07-01 01:00:00 PMTU\n2026-07-01 13:00:00 PM: suspend", "--zone UTC"),
    ("[5.0]\n[1.0]", "--reboot a:2 --match a:2 2026-07-01T12:00:00Z --near a:1 a:2 1h"),
  )

  expect not merged([log], options).contains("#")
}

test "a log that's named for the time when it began can be matched" with scenarios {
  scenarios.run(main, autostart: false, () => {
    name = "2026-07-01T11:00:00Z.log"
    scenarios.write_file(name, "[1.0] up")
    outcome = run_command("{name} --match {name}:1 2026-07-01T12:00:00Z")
    expect (outcome.exit_code, outcome.stderr) == (0, "")
    expect outcome.stdout.contains("2026-07-01 12:00:00.000000 .. 12:00:00.999999  {name}:1")
  })
}

test "every option can name a log, whatever it's called" with scenarios {
  start = each("kern", "7", "a=b", "a:1", "2026-07-01", "2026-07-01T11:00:00+02:00")
  name = "{start}{each("", ".log", ":30", "T11:00")}"
  file = "{each("", "./")}{name}"
  scenarios.run(main, autostart: false, () => {
    scenarios.write_file(name, "5 up\n".repeat(10))
    outcome = run_command(
      "--uptime {name} {file} --zone {name}=UTC --year {name}=2026 --slack {name}=1s "
        + "--ignore-stamp {name}:2-3 "
        + "--reboot {name}:10 --match {name}:10 2026-07-01T12:00:00Z --near {name}:1 {name}:10 1h"
    )

    expect (outcome.exit_code, outcome.stderr) == (0, "")
    expect outcome.stdout.contains("2026-07-01 12:00:00.000000 .. 12:00:00.999999  {file}:10")
  })
}

test "Unicode's control characters are spelled out, and no others" with scenarios {
  expect merged(["2026-07-01T12:00:00Z user \u{9b}2A paid £5 — ě\n"])
    == "  2026-07-01 12:00:00.000000 .. 12:00:00.999999  a:1  "
      + "2026-07-01T12:00:00Z user \\xc2\\x9b2A paid £5 — ě"
}

test "patterns read an access log and JSON lines, beside a log that has none" with scenarios {
  access = """
    10.0.0.1 - [bob] [01/Jul/2026:07:00:00 -0500] "GET /pay" 502
    10.0.0.2 - - [01/Jul/2026:07:00:09 -0500] "GET /pay" 200
    """
  api = """
    \{"level":50,"time":1782907200250,"job":\{"time":1782900000000}}
    """
  app = """
    2026-07-01 13:00:05 restarted
    """
  options = """
    --zone Europe/London
    --format 'access.log=%*[%d/%b/%Y:%H:%M:%S %z]'
    --format 'api.json=\{%*"time":%Q'
    """
  expect merged([access, api, app], options, ["access.log", "api.json", "app.log"]) == """
    [ order uncertain between files: 2 entries
    | 2026-07-01 12:00:00.000000 .. 12:00:00.999999  access.log:1  10.0.0.1 - [bob] [01/Jul/2026:07:00:00 -0500] "GET /pay" 502
    | 2026-07-01 12:00:00.250000 .. 12:00:00.250999  api.json:1    \{"level":50,"time":1782907200250,"job":\{"time":1782900000000}}
    ]
      2026-07-01 12:00:05.000000 .. 12:00:05.999999  app.log:1     2026-07-01 13:00:05 restarted
      2026-07-01 12:00:09.000000 .. 12:00:09.999999  access.log:2  10.0.0.2 - - [01/Jul/2026:07:00:09 -0500] "GET /pay" 200
    """
}

test "matches give a year and a boot to logs that patterns read" with scenarios {
  kube = """
    I1231 23:59:58.000001 7 sync
    E0101 00:00:01.500000 7 lost node
      goroutine 1
    """
  audit = """
    type=ANOM_ABEND msg=audit(1798761603.120:45): sig=6
    """
  board = """
    <err> up=100.500 watchdog
    <inf> up=110.500 ready
    """
  options = """
    --zone UTC
    --format 'kube=I%m%d %H:%M:%S'
    --format 'kube=E%m%d %H:%M:%S'
    --format 'audit=type=%* msg=audit(%s:'
    --format 'board=<%*> up=%u'
    --near kube:2 audit:1 5s
    --match board:1 audit:1
    """
  expect merged([kube, audit, board], options, ["kube", "audit", "board"]) == """
    # kube:1: the matches put the first stamp in 2026
    # kube:2: the date falls, so this is taken as a new year
      2026-12-31 23:59:58.000001 .. 23:59:58.000001  kube:1   I1231 23:59:58.000001 7 sync
      2027-01-01 00:00:01.500000 .. 00:00:01.500000  kube:2   E0101 00:00:01.500000 7 lost node
                                                                goroutine 1
    [ order uncertain between files: 2 entries
    | 2027-01-01 00:00:03.120000 .. 00:00:03.120999  audit:1  type=ANOM_ABEND msg=audit(1798761603.120:45): sig=6
    | 2027-01-01 00:00:03.120000 .. 00:00:03.120999  board:1  <err> up=100.500 watchdog
    ]
      2027-01-01 00:00:13.119001 .. 00:00:13.121998  board:2  <inf> up=110.500 ready
    """
}

test "a line is read by the first pattern that fits, or joins the entry above" with scenarios {
  a = """
    1:M 25 Oct 2026 01:50:00.123 -1000 credits
      order 125 Oct 2026 01:55:00
    2026-10-25 01:56:00 from a script
    25.13.2026 01:57:00 damaged
    25.10.2026 01:10:00 saved
    1.1.2020 00:00:00 relayed 25 OCT 2026 02:00:00,5 done
    """
  options = """
    --zone Europe/London
    --format 'a=%*%d %b %Y %H:%M:%S'
    --format 'a=%d.%m.%Y %H:%M:%S'
    """
  expect merged([a], options) == """
    # a:5: the time falls, so the clocks are taken to have gone back. If it's jitter, use --slack
    # a:4: no usable stamp, so only the surrounding evidence places this
    # a:3: a stamp unlike the file's first, taken as part of the message above
      2026-10-25 00:50:00.123000 .. 00:50:00.123999  a:1  1:M 25 Oct 2026 01:50:00.123 -1000 credits
                                                            order 125 Oct 2026 01:55:00
                                                          2026-10-25 01:56:00 from a script
      2026-10-25 00:50:00.123000 .. 01:10:00.999999  a:4  25.13.2026 01:57:00 damaged
      2026-10-25 01:10:00.000000 .. 01:10:00.999999  a:5  25.10.2026 01:10:00 saved
      2026-10-25 02:00:00.500000 .. 02:00:00.599999  a:6  1.1.2020 00:00:00 relayed 25 OCT 2026 02:00:00,5 done
    """
}

test "a pattern reads a zone's name, a clock of twelve hours and whole minutes" with scenarios {
  pager = """
    11/1/2026 12:05 am EDT paged
    11/1/2026  1:30 AM EST acked
    11/1/2026  6:00 PM UTC closed
    """
  csv = """
    20261101,13:00:30,200,GET
    20261101,13:01:00.5,200,GET
    """
  options = """
    --zone America/New_York
    --format 'pager=%m/%d/%Y %H:%M %p %Z'
    --format csv=%Y%m%d,%H:%M:%S,
    """
  expect merged([pager, csv], options, ["pager", "csv"]) == """
      2026-11-01 04:05:00.000000 .. 04:05:59.999999  pager:1  11/1/2026 12:05 am EDT paged
      2026-11-01 06:30:00.000000 .. 06:30:59.999999  pager:2  11/1/2026  1:30 AM EST acked
    [ order uncertain between files: 2 entries
    | 2026-11-01 18:00:00.000000 .. 18:00:59.999999  pager:3  11/1/2026  6:00 PM UTC closed
    | 2026-11-01 18:00:30.000000 .. 18:00:30.999999  csv:1    20261101,13:00:30,200,GET
    ]
      2026-11-01 18:01:00.500000 .. 18:01:00.599999  csv:2    20261101,13:01:00.5,200,GET
    """
}

test "mistakes in a --format are refused" with scenarios {
  (argument, reason) = each(
    ("%s", "it needs LOG= first"),
    ("time=%s", "time isn't one of the logs"),
    ("a=%F %T", "%F isn't a part of a pattern"),
    ("a=%s 5%", "it ends in a lone %. Write %% for a percent sign"),
    ("a=%s %s", "%s comes twice"),
    ("a=%s %z", "%s has to be the only field"),
    ("a=%b %d %H:%M %z %Z", "it can't have both %z and %Z"),
    (
      each("a=", "a=%H:%M:%S"),
      "it needs a month, a day, an hour and minutes, or one of %s, %Q and %u",
    ),
    ("a=%b %d %H:%M:%S", "it has no year, but the log's first pattern has a year"),
    ("a=%u", "it counts seconds since boot, but the log's first pattern has a year"),
  )

  a = each("", "1782907200 start\nJul  1 12:00:05 end\n")
  expect refused([a], "--zone UTC --year 2026 --format a=%s --format '{argument}'")
    == "2: --format {argument}: {reason}"
}

test "--format and --uptime can't be for the same log" with scenarios {
  expect refused(["5", "6"], "--format a=%u --uptime a")
    == "2: a can't have both --format and --uptime"
  expect merged(["5", "6"], "--format a=%u --uptime b").count("? .. ?") == 2
}

test "a log with no line that fits is refused, unless it's blank" with scenarios {
  expect refused(["2026-07-01T12:00:00Z up\n"], "--format a=t=%s")
    == "2: a: no line fits its --format"
  expect merged([each("", "\u{feff} \r\n")], "--format a=t=%s") == ""
}

test "each range is written at the offset that the display zone then had" with scenarios {
  a = "2026-01-15T12:00:00Z installed\n2026-07-01T12:00:00Z disk full\n"
  expect merged([a], display_zone: each("Europe/London", "GB", "GMT0BST,M3.5.0/1,M10.5.0")) == """
      2026-01-15 12:00:00.000000 .. 12:00:00.999999  a:1  2026-01-15T12:00:00Z installed
      2026-07-01 13:00:00.000000 .. 13:00:00.999999  a:2  2026-07-01T12:00:00Z disk full
    """
}

test "a display zone leaves the logs' own zones, their text and the brackets alone" with scenarios {
  a = "2026-07-01 04:00:00 timeout\n  at connect\n"
  b = "2026-07-01T02:00:00.250Z reset\n2026-07-01T04:00:00Z up\n"
  expect merged([a, b], "--zone a=Europe/Berlin", display_zone: each("America/New_York", "-04:00"))
    == """
      [ order uncertain between files: 2 entries
      | 2026-06-30 22:00:00.000000 .. 22:00:00.999999  a:1  2026-07-01 04:00:00 timeout
      |                                                       at connect
      | 2026-06-30 22:00:00.250000 .. 22:00:00.250999  b:1  2026-07-01T02:00:00.250Z reset
      ]
        2026-07-01 00:00:00.000000 .. 00:00:00.999999  b:2  2026-07-01T04:00:00Z up
      """
}

test "the latest time has a date just when the display zone's date has changed" with scenarios {
  a = "2026-12-31T18:30:00Z rotate\n2027-01-01T00:00:00Z backup\n"
  expect merged([a], "--slack 2s", display_zone: "+05:30") == """
      2026-12-31 23:59:58.000000 .. 2027-01-01 00:00:02.999999  a:1  2026-12-31T18:30:00Z rotate
      2027-01-01 05:29:58.000000 .. 05:30:02.999999  a:2  2027-01-01T00:00:00Z backup
    """
}

test "a boot that a match dates is written in the display zone" with scenarios {
  a = "[   10.000000] sda reset\n[   12.500000] sda offline\n"
  expect merged([a], "--match a:1 2026-07-01T12:00:00Z", display_zone: "CET-1CEST,M3.5.0,M10.5.0/3")
    == """
        2026-07-01 14:00:00.000000 .. 14:00:00.999999  a:1  [   10.000000] sda reset
        2026-07-01 14:00:02.500000 .. 14:00:03.499999  a:2  [   12.500000] sda offline
      """
}

test "a bound is ? if it's missing, or outside the calendar in the display zone" with scenarios {
  a = "banner\n2026-07-01T20:00:00Z start\n9999-12-31T20:00:00Z never\n"
  expect merged([a], display_zone: "Asia/Tokyo") == """
    # a:1: no usable stamp, so only the surrounding evidence places this
      ? .. 2026-07-02 05:00:00.999999                a:1  banner
      2026-07-02 05:00:00.000000 .. 05:00:00.999999  a:2  2026-07-01T20:00:00Z start
      ? .. ?                                         a:3  9999-12-31T20:00:00Z never
    """
  expect merged(["0000-01-01T05:00:00Z"], "--slack 1us", display_zone: "-05:00")
    .starts_with("  ? .. 0000-01-01 00:00:01.000000  ")
}

test "a bound that's outside the calendar only in UTC is written" with scenarios {
  expect merged(["9999-12-31T23:59:59-05:00"], display_zone: "America/New_York")
    .starts_with("  9999-12-31 23:59:59.000000 .. 23:59:59.999999  ")
  expect merged(["0000-01-01T00:00:00+09:00"], display_zone: "+09:00")
    .starts_with("  0000-01-01 00:00:00.000000 .. 00:00:00.999999  ")
}

test "a repeated hour that's open doesn't look settled in its own zone" with scenarios {
  a = "2026-10-25 01:30:00\n  at x\n"
  b = "2026-10-25T00:30:00Z\n2026-10-25T01:30:00Z\n2026-10-25T02:30:00Z\n"
  expect merged([a, b], "--zone Europe/London", display_zone: "Europe/London") == """
    # a:1: the evidence doesn't settle which pass of a repeated hour this is
    [ order uncertain between files: 3 entries
    | 2026-10-25 01:30:00.000000+01:00 .. 01:30:00.999999+00:00  a:1  2026-10-25 01:30:00
    |                                                                   at x
    | 2026-10-25 01:30:00.000000+01:00 .. 01:30:00.999999+01:00  b:1  2026-10-25T00:30:00Z
    | 2026-10-25 01:30:00.000000+00:00 .. 01:30:00.999999+00:00  b:2  2026-10-25T01:30:00Z
    ]
      2026-10-25 02:30:00.000000 .. 02:30:00.999999  b:3  2026-10-25T02:30:00Z
    """
}

test "a display zone isn't evidence" with scenarios {
  expect refused(["2026-07-01 12:00:00 start\n"], "--display-zone Europe/London")
    == "2: a:1 has a local time, so give its zone with --zone"
  expect refused(["[1.0] up"], "--display-zone Europe/London --match a:1 2026-07-01T12:00:00")
    == "2: 2026-07-01T12:00:00 isn't LOG:LINE or a time such as 2026-10-25T01:30:00Z"
}

test "a display zone that --zone would refuse is refused, before the evidence is weighed"
    with scenarios {
  a = "2026-07-01T12:00:00Z start\n{each("", "2026-07-01T11:00:00Z runs backward\n")}"
  (text, reason) = each(
    ("UTC+2", "can be read two ways, so write an offset such as +02:00"),
    ("CET-1CEST", "doesn't say when the clocks change"),
    ("Mars", "isn't a zone's name, an offset such as +02:00 or a POSIX TZ rule"),
    ("a=UTC", "isn't a zone's name, an offset such as +02:00 or a POSIX TZ rule"),
  )

  expect refused([a], "--display-zone {text}") == "2: --display-zone {text} {reason}"
}

test "a display zone's name can't put a control character in the first line" with scenarios {
  control = each("\n", "\r", "\u{1b}", "\u{9b}")
  text = each("UTC{control}", "+02:00{control}", "AAA5{control}", "<AA{control}A>5")
  expect refused(["[1.0] up"], "--display-zone '{text}'").starts_with("2: --display-zone ")
}

test "a second display zone is refused, even if it's the same" with scenarios {
  options = "--display-zone Europe/London --display-zone {each("Asia/Tokyo", "Europe/London")}"
  expect refused(["2026-07-01T12:00:00Z start\n"], options)
    == "2: --display-zone was given twice (see --help)"
}
