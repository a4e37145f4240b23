import zone
import server/scenarios
import ./main { merged, refused }

// The stamp that a pattern reads

fn stamp_by(pattern: Str, line: Str) -> Stamp? { read([patterns.parse(pattern)], line)?.stamp }

type Micros = Int where time.min_millis * 1000 <= it <= time.max_millis * 1000 + 999
type Places = Int where 0 <= it <= 9

test "a pattern reads a time just as a built-in form does" (micros: Micros, places: Places) {
  moment = Moment.epoch() + micros * 1us
  fraction = if places == 0 { "" } else { zone.format("%.9f", moment)[..1 + places] }
  for (pattern, written, built_in) in [
    ("%Y%m%d%H%M%S", "%Y%m%d%H%M%S# -1000 credits", "%F %T#"),
    ("%*[%d/%b/%Y:%H:%M:%S %z]", "::1 [x] [%d/%b/%Y:%T# -0530]", "%F %T#-05:30"),
    ("%m/%d/%Y %H:%M:%S %p %Z", "%-m/%-d/%Y %-I:%M:%S# %p GMT", "%F %T#Z"),
    ("%z %S %M %H %d %m", "Z %S# %M %-H %e %-m PM", "%b %e %T#Z"),
    ("I%m%d %H:%M:%S", "\u{feff}\u{0}\u{0}I%m%d %T# UTC", "%b %e %T#"),
  ] {
    line = zone.format(built_in, moment).replace("#", fraction)
    expect stamp_by(pattern, zone.format(written, moment).replace("#", fraction))
      == stamps.parse(line, stamps.detect(line) else panic("a built-in form"))
  }

  if micros < 0 { return }
  count = "{micros / second}{fraction}"
  expect stamp_by("%u", count) == stamps.parse(count, :any_number)
  expect stamp_by("%s", count) == stamps.parse(zone.format("%F %T{fraction}Z", moment), :dated)
  expect stamp_by("%Q", "{micros / 1000}")
    == stamps.parse(zone.format("%F %T%.3fZ", moment), :dated)
}

test "whatever two digits stand in a stamp, a pattern and the built-in form agree" {
  template = each(
    "20#-02-29 12:00:00Z",
    "2026-#-31 12:00:00Z",
    "2026-02-# 12:00:00Z",
    "2026-07-01 #:00:00Z",
    "2026-07-01 12:#:00Z",
    "2026-07-01 12:00:#,999Z",
    "2026-07-01 12:00:#Z",
    "2026-07-01 12:00:00{each("+#", "-#00", "+01#", "-#:30", "+01:#")}",
  )

  for digits in 0..100 {
    line = template.replace("#", digits.zero_pad(2))
    expect stamp_by("%Y-%m-%d %H:%M:%S%z", line) == stamps.parse(line, :dated)
  }
}

test "a stamp with no seconds covers its minute" {
  some(:wall(wall)) = stamp_by("%b %d %H:%M%p", "FEB 29 12:01aM") else panic("no time")
  expect wall.time.bounds(0) == (60_000_000, 119_999_999)
}

test "a line may fit and name no time" {
  (pattern, line) = each(
    ("%b %d %H:%M %p", each("Jul 1 13:00 PM", "Jul 1 0:30 am", "Feb 30 1:00 AM")),
    ("%s", "253402300800"),
    ("%Q", "253402300800000"),
    (each("%s", "%Q", "%u"), "9".repeat(each(16, 18, 19, 100))),
  )

  expect stamp_by(pattern, line) == :impossible
}

test "a count may reach the end of the year 9999, and begin with any number of zeros" {
  zeros = "0".repeat(each(0, 100))
  last = stamps.parse("9999-12-31T23:59:59.999Z", :dated)
  expect stamp_by("%s", "{zeros}253402300799.999") == last
  expect stamp_by("%Q", "{zeros}253402300799999") == last
}

test "the first pattern that fits is used, even if it names no time" {
  given = ["x%m/%d %H:%M", "%m/%d %H:%M", "%d/%m %H:%M"].map(text => patterns.parse(text))
  expect read(given, "7/1 12:00")?.stamp == stamp_by("%b %d %H:%M", "Jul 1 12:00")
  expect read(given, "13/1 12:00")?.stamp == :impossible
  expect read(given, "2026-07-01 12:00:00") is none
}

// Logs that have a --format

test "patterns read an access log and JSON lines, beside a log that has none" with scenarios {
  access = """
    10.0.0.1 - [bob] [01/Jul/2026:07:00:00 -0500] "GET /pay" 502
    10.0.0.2 - - [01/Jul/2026:07:00:09 -0500] "GET /pay" 200
    """
  api = """
    \{"level":50,"time":1782907200250,"job":\{"time":1782900000000}}
    """
  app = """
    2026-07-01 13:00:05 restarted
    """
  options = """
    --zone Europe/London
    --format 'access.log=%*[%d/%b/%Y:%H:%M:%S %z]'
    --format 'api.json=\{%*"time":%Q'
    """
  expect merged([access, api, app], options, ["access.log", "api.json", "app.log"]) == """
    [ order uncertain between files: 2 entries
    | 2026-07-01 12:00:00.000000 .. 12:00:00.999999  access.log:1  10.0.0.1 - [bob] [01/Jul/2026:07:00:00 -0500] "GET /pay" 502
    | 2026-07-01 12:00:00.250000 .. 12:00:00.250999  api.json:1    \{"level":50,"time":1782907200250,"job":\{"time":1782900000000}}
    ]
      2026-07-01 12:00:05.000000 .. 12:00:05.999999  app.log:1     2026-07-01 13:00:05 restarted
      2026-07-01 12:00:09.000000 .. 12:00:09.999999  access.log:2  10.0.0.2 - - [01/Jul/2026:07:00:09 -0500] "GET /pay" 200
    """
}

test "matches give a year and a boot to logs that patterns read" with scenarios {
  kube = """
    I1231 23:59:58.000001 7 sync
    E0101 00:00:01.500000 7 lost node
      goroutine 1
    """
  audit = """
    type=ANOM_ABEND msg=audit(1798761603.120:45): sig=6
    """
  board = """
    <err> up=100.500 watchdog
    <inf> up=110.500 ready
    """
  options = """
    --zone UTC
    --format 'kube=I%m%d %H:%M:%S'
    --format 'kube=E%m%d %H:%M:%S'
    --format 'audit=type=%* msg=audit(%s:'
    --format 'board=<%*> up=%u'
    --near kube:2 audit:1 5s
    --match board:1 audit:1
    """
  expect merged([kube, audit, board], options, ["kube", "audit", "board"]) == """
    # kube:1: the matches put the first stamp in 2026
    # kube:2: the date falls, so this is taken as a new year
      2026-12-31 23:59:58.000001 .. 23:59:58.000001  kube:1   I1231 23:59:58.000001 7 sync
      2027-01-01 00:00:01.500000 .. 00:00:01.500000  kube:2   E0101 00:00:01.500000 7 lost node
                                                                goroutine 1
    [ order uncertain between files: 2 entries
    | 2027-01-01 00:00:03.120000 .. 00:00:03.120999  audit:1  type=ANOM_ABEND msg=audit(1798761603.120:45): sig=6
    | 2027-01-01 00:00:03.120000 .. 00:00:03.120999  board:1  <err> up=100.500 watchdog
    ]
      2027-01-01 00:00:13.119001 .. 00:00:13.121998  board:2  <inf> up=110.500 ready
    """
}

test "a line is read by the first pattern that fits, or joins the entry above" with scenarios {
  a = """
    1:M 25 Oct 2026 01:50:00.123 -1000 credits
      order 125 Oct 2026 01:55:00
    2026-10-25 01:56:00 from a script
    25.13.2026 01:57:00 damaged
    25.10.2026 01:10:00 saved
    1.1.2020 00:00:00 relayed 25 OCT 2026 02:00:00,5 done
    """
  options = """
    --zone Europe/London
    --format 'a=%*%d %b %Y %H:%M:%S'
    --format 'a=%d.%m.%Y %H:%M:%S'
    """
  expect merged([a], options) == """
    # a:5: the time falls, so the clocks are taken to have gone back. If it's jitter, use --slack
    # a:4: no usable stamp, so only the surrounding evidence places this
    # a:3: a stamp unlike the file's first, taken as part of the message above
      2026-10-25 00:50:00.123000 .. 00:50:00.123999  a:1  1:M 25 Oct 2026 01:50:00.123 -1000 credits
                                                            order 125 Oct 2026 01:55:00
                                                          2026-10-25 01:56:00 from a script
      2026-10-25 00:50:00.123000 .. 01:10:00.999999  a:4  25.13.2026 01:57:00 damaged
      2026-10-25 01:10:00.000000 .. 01:10:00.999999  a:5  25.10.2026 01:10:00 saved
      2026-10-25 02:00:00.500000 .. 02:00:00.599999  a:6  1.1.2020 00:00:00 relayed 25 OCT 2026 02:00:00,5 done
    """
}

test "a pattern reads a zone's name, a clock of twelve hours and whole minutes" with scenarios {
  pager = """
    11/1/2026 12:05 am EDT paged
    11/1/2026  1:30 AM EST acked
    11/1/2026  6:00 PM UTC closed
    """
  csv = """
    20261101,13:00:30,200,GET
    20261101,13:01:00.5,200,GET
    """
  options = """
    --zone America/New_York
    --format 'pager=%m/%d/%Y %H:%M %p %Z'
    --format csv=%Y%m%d,%H:%M:%S,
    """
  expect merged([pager, csv], options, ["pager", "csv"]) == """
      2026-11-01 04:05:00.000000 .. 04:05:59.999999  pager:1  11/1/2026 12:05 am EDT paged
      2026-11-01 06:30:00.000000 .. 06:30:59.999999  pager:2  11/1/2026  1:30 AM EST acked
    [ order uncertain between files: 2 entries
    | 2026-11-01 18:00:00.000000 .. 18:00:59.999999  pager:3  11/1/2026  6:00 PM UTC closed
    | 2026-11-01 18:00:30.000000 .. 18:00:30.999999  csv:1    20261101,13:00:30,200,GET
    ]
      2026-11-01 18:01:00.500000 .. 18:01:00.599999  csv:2    20261101,13:01:00.5,200,GET
    """
}

test "%z doesn't fit z, and a stamp that's hidden by a color or a prefix isn't noted"
    with scenarios {
  a = "2026-07-01T12:00:00Z one\n2026-07-01T12:00:01z two\n"
    + "2026-07-01T12:00:02Z cut of\u{0}\u{0}\r2026-07-01T12:00:09Z back\n"
  b = "[2026-07-01T12:00:05Z] start\n[\u{1b}[31m2026-07-01T13:00:00Z\u{1b}[0m] crash\n"
    + "<3>[ 3610.000000] oops\n"
  expect merged([a, b], "--format a=%Y-%m-%dT%H:%M:%S%z") == """
    # a:2: a stamp unlike the file's first, taken as part of the message above
      2026-07-01 12:00:00.000000 .. 12:00:00.999999  a:1  2026-07-01T12:00:00Z one
                                                          2026-07-01T12:00:01z two
      2026-07-01 12:00:02.000000 .. 12:00:02.999999  a:3  2026-07-01T12:00:02Z cut of
      2026-07-01 12:00:05.000000 .. 12:00:05.999999  b:1  [2026-07-01T12:00:05Z] start
                                                          [\\x1b[31m2026-07-01T13:00:00Z\\x1b[0m] crash
                                                          <3>[ 3610.000000] oops
      2026-07-01 12:00:09.000000 .. 12:00:09.999999  a:3  \\x00\\x00\\x0d2026-07-01T12:00:09Z back
    """
}

test "%Z at a pattern's end leaves an offset after the name unread" with scenarios {
  expect merged(["2026-07-01 12:00:00 GMT+02:00"], "--format 'a=%Y-%m-%d %H:%M:%S %Z'")
    .starts_with("  2026-07-01 12:00:00.000000 ")
}

test "mistakes in a --format are refused" with scenarios {
  (argument, reason) = each(
    ("%s", "it needs LOG= first"),
    ("time=%s", "time isn't one of the logs"),
    ("a=%F %T", "%F isn't a part of a pattern"),
    ("a=%s 5%", "it ends in a lone %. Write %% for a percent sign"),
    ("a=%s %s", "%s comes twice"),
    ("a=%s %z", "%s has to be the only field"),
    ("a=%b %d %H:%M %z %Z", "it can't have both %z and %Z"),
    (
      each("a=", "a=%H:%M:%S"),
      "it needs a month, a day, an hour and minutes, or one of %s, %Q and %u",
    ),
    ("a=%b %d %H:%M:%S", "it has no year, but the log's first pattern has a year"),
    ("a=%u", "it counts seconds since boot, but the log's first pattern has a year"),
  )

  a = each("", "1782907200 start\nJul  1 12:00:05 end\n")
  expect refused([a], "--zone UTC --year 2026 --format a=%s --format '{argument}'")
    == "2: --format {argument}: {reason}"
}

test "--format and --uptime can't be for the same log" with scenarios {
  expect refused(["5", "6"], "--format a=%u --uptime a")
    == "2: a can't have both --format and --uptime"
  expect merged(["5", "6"], "--format a=%u --uptime b").count("? .. ?") == 2
}

test "a log with no line that fits is refused, unless it's blank" with scenarios {
  expect refused(["2026-07-01T12:00:00Z up\n"], "--format a=t=%s")
    == "2: a: no line fits its --format"
  expect merged([each("", "\u{feff} \r\n")], "--format a=t=%s") == ""
}
