import zone { Zone }
import server/scenarios
import ./log_readings
import ./logs
import ./main { merged, refused }
import ./units

// Counting the years that pass in a log

fn counts_of(dates: [Str]) -> List<Int> {
  log = logs.parse("a", dates.map(date => "{date} 12:00:00").join("\n").bytes)
  count_from_first(Source { log })
}

test "a fall of more than 31 days begins a year" {
  expect counts_of(["Aug  1", "Jul  1"]) == [0, 0]
  expect counts_of(["Aug  1", "Jun 30"]) == [0, 1]
  expect counts_of(["Dec 31", "Jan  1", "Jun  1", "Jan  1", "Jan  1"]) == [0, 1, 1, 2, 2]
}

test "a fall is counted as in a leap year" {
  expect counts_of(["Mar 15", "Feb 13"]) == [0, 0]
  expect counts_of(["Mar 15", "Feb 12"]) == [0, 1]
}

test "only December 31 right after January 1 goes back a year" {
  expect counts_of(["Jan  1", "Dec 31", "Jan  1"]) == [0, -1, 0]
  expect counts_of(["Jan  2", "Dec 31"]) == [0, 0]
  expect counts_of(["Jan  1", "Dec 30"]) == [0, 0]
}

test "a fall is seen across a date that doesn't exist" {
  expect counts_of(["Dec 31", "Feb 30", "Mar  1"]) == [0, 0, 1]
}

test "slack explains a fall across New Year though the year has no February 29" {
  text = "Jan  1 16:00:00Z\nJan  1 22:00:00Z\nMar  3 00:00:00Z\nNov  3 16:23:24Z"
  source = Source { log: logs.parse("a", text.bytes), slack: 1439h.micros() }
  expect count_from_first(source) == [0, 0, 0, -1]
}

type Hours = Int where 0 <= it <= 60 * 24
type Percent = Int where -100 <= it <= 100

test "stamps that are off by no more than the slack are read in their true years" (
  start_hour: u16,
  slack_hours: Hours,
  steps: List<(Hours, Percent)>,
) {
  var now = Moment.epoch() + Int(start_hour) * 1h
  written = steps.map(((pause, error)) => {
    now += pause * 1h
    (now, now + slack_hours * 1h * error / 100)
  })

  (_, first) = written.first() else return
  text = written.map(((_, shown)) => zone.format("%b %e %TZ\n", shown)).join("")
  source = Source { log: logs.parse("a", text.bytes), slack: (slack_hours * 1h).micros() }
  for at, readings in log_readings.read(source, time.date(first).year) {
    expect readings.first.earliest <= written[at].0.micros() <= readings.first.latest
  }
}

test "a given year is the first usable stamp's, and moves on when the date falls" with scenarios {
  expect merged(["Jan  5 12:00:00\nDec 31 23:59:59\nFeb 29 00:00:00"], "--zone UTC --year 2027")
    == """
      # a:3: the date falls, so this is taken as a new year
        2027-01-05 12:00:00.000000 .. 12:00:00.999999  a:1  Jan  5 12:00:00
        2027-12-31 23:59:59.000000 .. 23:59:59.999999  a:2  Dec 31 23:59:59
        2028-02-29 00:00:00.000000 .. 00:00:00.999999  a:3  Feb 29 00:00:00
      """
}

test "a given year passes over a banner and an ignored stamp" with scenarios {
  a = "banner\nDec 31 23:59:59 2026 stale\nJan  1 00:00:05 2027 up\n"
  expect merged([a], "--zone UTC --year 2027 --ignore-stamp a:2") == """
    # a:1 and 1 more: no usable stamp, so only the surrounding evidence places this
      ? .. 2027-01-01 00:00:05.999999                a:1  banner
      ? .. 2027-01-01 00:00:05.999999                a:2  Dec 31 23:59:59 2026 stale
      2027-01-01 00:00:05.000000 .. 00:00:05.999999  a:3  Jan  1 00:00:05 2027 up
    """
}

test "a small step back is out of order, and not a new year" with scenarios {
  log = each(
    "Jul  1 12:00:00\nJul  1 11:59:59",
    "Jul  1 00:00:00\nJun 30 23:59:59",
    "Jan  1 00:00:00\nDec 31 23:59:59",
  )
  expect refused([log], "--zone UTC --year 2026").starts_with("1: a:2 is stamped 1s before a:1")
  expect not merged([log], "--zone UTC --year 2026 --slack 1s").contains("2027")
}

test "a fall that slack explains doesn't move an entry by a year" with scenarios {
  (log, slack, range) = each(
    ("Jan  2 00:00:00\nDec 31 23:00:00", "2d", "2025-12-31 00:00:00.000000 .. 2026-01-02 23:00:00"),
    (
      "Aug 10 00:00:00\nJul  1 00:00:00",
      "30d",
      "2026-07-11 00:00:00.000000 .. 2026-07-31 00:00:00",
    ),
  )

  expect merged([log], "--zone UTC --year 2026 --slack {slack}").contains("{range}.999999  a:2")
}

// Finding the year of a log's first usable stamp

test "a year is never guessed" with scenarios {
  expect merged(["Jul  1 11:00:00", "2026-07-01T12:00:00Z"], "--zone UTC") == """
    # a:1: nothing settles the year, so this log's stamps aren't used. Give --year or --match
    [ order uncertain between files: 2 entries
    | ? .. ?                                         a:1  Jul  1 11:00:00
    | 2026-07-01 12:00:00.000000 .. 12:00:00.999999  b:1  2026-07-01T12:00:00Z
    ]
    """
}

test "a year passes through matches from log to log, across zones and New Year" with scenarios {
  texts = ["Dec 31 23:30:00", "Dec 30 09:00:00\nJan  1 08:30:00", "2026-12-31T23:30:00Z"]
  expect merged(texts, "--zone UTC --zone b=Asia/Tokyo --match a:1 b:2 --match b:2 c:1") == """
    # a:1: the matches put the first stamp in 2026
    # b:1: the matches put the first stamp in 2026
    # b:2: the date falls, so this is taken as a new year
      2026-12-30 00:00:00.000000 .. 00:00:00.999999  b:1  Dec 30 09:00:00
    [ order uncertain between files: 3 entries
    | 2026-12-31 23:30:00.000000 .. 23:30:00.999999  a:1  Dec 31 23:30:00
    | 2026-12-31 23:30:00.000000 .. 23:30:00.999999  b:2  Jan  1 08:30:00
    | 2026-12-31 23:30:00.000000 .. 23:30:00.999999  c:1  2026-12-31T23:30:00Z
    ]
    """
}

test "a rough time settles a year only if no other year fits" with scenarios {
  options = "--zone UTC --near a:1 2027-07-01T00:00:00Z"
  expect merged(["Feb 28 00:00:00"], "{options} 200d")
    .contains("the matches put the first stamp in 2027")
  expect merged(["Feb 28 00:00:00"], "{options} 300d").contains("nothing settles the year")
  expect merged(["Feb 29 00:00:00"], "{options} 300d")
    .contains("the matches put the first stamp in 2028")
}

test "a match on a line with no stamp settles no year for stamps on one side of it" with scenarios {
  (log, line) = each(
    ("cut off\nMar  1 00:00:00", 1),
    ("cut off\nFeb 29 00:00:00", 1),
    ("Oct  1 00:00:00\nFeb 30 00:00:00", 2),
  )

  expect merged([log], "--zone UTC --match a:{line} 2025-07-01T12:00:00Z")
    .contains("nothing settles the year")
}

test "a match on a line with no stamp settles the year for stamps around it" with scenarios {
  a = "Dec 31 23:59:59\nDec 31 23:59:60\nJan  1 00:00:01"
  expect merged([a], "--zone UTC --match a:2 2017-01-01T00:00:00Z")
    .contains("the matches put the first stamp in 2016")
}

test "a line with no stamp may be years before the first stamp" with scenarios {
  options = "--zone UTC --match a:1 2020-07-01T12:00:00Z --near a:2 2026-03-01T00:00:00Z 1h"
  expect merged(["cut off\nMar  1 00:00:00"], options)
    .contains("the matches put the first stamp in 2026")
}

test "a name under %Z doesn't help to find a year" with scenarios {
  options = "--format 'a=%b %d %H:%M %Z' --zone Europe/London --near a:1 2026-09-28T00:00:00Z 4800h"
  expect merged(["Mar 28 12:00 BST"], options).contains("nothing settles the year")
}

test "lines out of order are blamed, and not the match that gave their year" with scenarios {
  expect refused(
    ["Jul  1 12:00:00\nJul  1 11:59:59"],
    "--zone UTC --match a:1 2026-07-01T12:00:00Z",
  ).starts_with("1: a:2 is stamped 1s before a:1")
}

test "a year that can't be right is refused" with scenarios {
  expect refused(["Feb 29 00:00:00"], "--zone UTC --year 2026")
    == "1: a:1 has a date that doesn't exist in 2026"
  noon = "--match a:1 2026-07-01T12:00:00Z"
  expect refused(["Jul  1 13:00:00"], "--zone UTC {noon}").contains("rule out {noon}.")
  expect refused(["Jul  1 13:00:00"], noon)
    == "2: a:1 has a local time, so give its zone with --zone"
}

fn noon_on(year: Int, month: Int, day: Int) -> Int? {
  (try time.Date.of(year, month, day)).start_of_day().micros() + units.day / 2
}

// Only one year in four has February 29, or one in eight around 2100, so even years of slack can
// leave just one.
test "a year is settled just when no other fits, however large the slack" {
  (stamp, month, day) = each(("Jan  1", 1, 1), ("Feb 29", 2, 29), ("Dec 31", 12, 31))
  slack = each(0, 1, 200, 400, 700, 1100, 1500) * units.day
  hours_ahead = each(-14, 0, 14)
  source = Source {
    log: logs.parse("a", "{stamp} 12:00:00".bytes),
    zone: Zone.from_changes(zone.Offset { seconds: hours_ahead * 3600, name: "" }, []),
    slack,
  }

  for (year, in_month, on_day) in [(2026, 1, 1), (2026, 12, 31), (2028, 2, 29), (2099, 12, 31)] {
    earliest = (noon_on(year, in_month, on_day) else panic("a valid date")) - units.day / 2
    range = Span { earliest, latest: earliest + units.day - 1 }
    fitting = List.filled_by(200, at => 2000 + at).filter(candidate => {
      shown = noon_on(candidate, month, day) else return false
      utc = shown - hours_ahead * 3600 * units.second
      utc - slack <= range.latest and range.earliest < utc + units.second + slack
    })

    expect infer(source, [range]) == match fitting {
      [] => :none_fits
      [only] => :settled(only)
      else => :open
    }
  }
}

test "a later entry can rule out a year that the best matched one allows" {
  source = Source { log: logs.parse("a", "Jan 10 12:00:00Z\nFeb 29 12:00:00Z".bytes) }
  earliest = noon_on(2026, 1, 1) else panic("a valid date")
  latest = noon_on(2029, 1, 1) else panic("a valid date")
  expect infer(source, [Span { earliest, latest }, Span { earliest, latest: spans.horizon }])
    == :settled(2028)
}

test "an entry that's years into the log settles the year of the first stamp" {
  log = logs.parse("a", "Jul  1 12:00:00Z\nJan  1 12:00:00Z\n".repeat(5).bytes)
  noon = noon_on(2026, 1, 1) else panic("a valid date")
  var ranges = List.filled(9, Span { earliest: -spans.horizon, latest: noon })
  ranges.push(Span { earliest: noon, latest: noon })
  expect infer(Source { log }, ranges) == :settled(2021)
}

test "bounds on entries that are years apart settle the year together" {
  log = logs.parse("a", "Jul  1 12:00:00Z\nJan  1 12:00:00Z\n".repeat(5).bytes)
  earliest = noon_on(2021, 1, 1) else panic("a valid date")
  latest = noon_on(2026, 6, 1) else panic("a valid date")
  expect infer(Source { log }, List.filled(10, Span { earliest, latest })) == :settled(2021)
}

// A year that's written after that stamp

const switch = "Jul  1 12:00:00 2026 link down\nJul  1 12:00:05 2048 bytes lost\n"

test "a year that's written after the first stamp can't be overruled" with scenarios {
  (option, culprit) = each(
    ("--year 2025", "--year puts"),
    ("--year 2025 --match a:1 2026-07-01T12:00:00Z", "--year puts"),
    ("--match a:2 2025-07-01T12:00:05Z", "the matches put"),
  )

  expect refused([switch], "--zone UTC {option}")
    == "1: a:1 has 2026 after its stamp, but {culprit} it in 2025. "
      + "With --format, a pattern can read that number as the year, or leave it out"
}

test "a wrong year is blamed before the dates and the order that it spoils" with scenarios {
  a = "Feb 29 12:00:00 2028 link down\nFeb 29 11:00:00 link up\n"
  expect refused([a], "--zone UTC --year 2027")
    .starts_with("1: a:1 has 2028 after its stamp, but --year puts it in 2027")
}

test "a later line's number isn't checked, nor one that a pattern leaves out" with scenarios {
  b = "Jul  1 12:00:02 2048 bytes read\n"
  expect merged([switch, b], "--zone UTC --year 2026 --format 'b=%b %d %H:%M:%S'") == """
      2026-07-01 12:00:00.000000 .. 12:00:00.999999  a:1  Jul  1 12:00:00 2026 link down
      2026-07-01 12:00:02.000000 .. 12:00:02.999999  b:1  Jul  1 12:00:02 2048 bytes read
      2026-07-01 12:00:05.000000 .. 12:00:05.999999  a:2  Jul  1 12:00:05 2048 bytes lost
    """
}

test "a year is checked however its stamp is written, and whatever is above it" with scenarios {
  (above, line) = each(("", 1), ("\n\r", 2), ("banner\nFeb 30 12:00:00 2027\n\u{0}\u{0}", 3))
  stamp = each("Jul  1 12:00:00", "Feb 29 1:00:00,25 PM", "Jul  1 12:00:00 UTC +02:00")
  a = "{above}{stamp} 2028{each("", "\n", "\r\n", ": up", " up")}"

  // Blank lines at the top are part of the first entry, so it's named by the first of them.
  named = if line == 2 { 1 } else { line }
  expect refused([a], "--zone UTC --year 2027").starts_with("1: a:{named} has 2028 after its stamp")
  expect merged([a], "--zone UTC --year 2028").contains("  2028-0")
}

test "only a whole number that's one space after the stamp is checked" with scenarios {
  rest = each(
    "  2026",
    "\t2026",
    "\n 2026",
    " BST 2026",
    ",2026,",
    " 02026",
    " 20261",
    " 2026.5",
    " 2026ms",
    " 2026,",
    " 2026-07",
    " 2026\tup",
    " 2026\rup",
  )

  expect merged(["Jul  1 12:00:00{rest}"], "--zone UTC --year 2025").starts_with("  2025-07-01 ")
}

test "the number after a stamp supplies no year, unless a pattern reads it" with scenarios {
  a = "Jul  1 12:00:00 2026 link down"
  expect merged([a], "--zone UTC").starts_with("# a:1: nothing settles the year")
  expect merged([a], "--zone UTC --format 'a=%b %d %H:%M:%S %Y'").starts_with("  2026-07-01 ")
  expect merged(["2025-07-01 12:00:00 2026"], "--zone UTC --year 2025").starts_with("  2025-07-01 ")
}
