import zone { Zone }
import ./logs

fn counts_of(dates: [Str]) -> List<Int> {
  log = logs.parse("a", dates.map(date => "{date} 12:00:00").join("\n").bytes)
  count_from_first(Source { log })
}

test "a fall of more than 31 days begins a year" {
  expect counts_of(["Aug  1", "Jul  1"]) == [0, 0]
  expect counts_of(["Aug  1", "Jun 30"]) == [0, 1]
  expect counts_of(["Dec 31", "Jan  1", "Jun  1", "Jan  1", "Jan  1"]) == [0, 1, 1, 2, 2]
}

test "a fall is counted as in a leap year" {
  expect counts_of(["Mar 15", "Feb 13"]) == [0, 0]
  expect counts_of(["Mar 15", "Feb 12"]) == [0, 1]
}

test "only December 31 right after January 1 goes back a year" {
  expect counts_of(["Jan  1", "Dec 31", "Jan  1"]) == [0, -1, 0]
  expect counts_of(["Jan  2", "Dec 31"]) == [0, 0]
  expect counts_of(["Jan  1", "Dec 30"]) == [0, 0]
}

test "a fall is seen across a date that doesn't exist" {
  expect counts_of(["Dec 31", "Feb 30", "Mar  1"]) == [0, 0, 1]
}

test "slack explains a fall across New Year though the year has no February 29" {
  text = "Jan  1 16:00:00Z\nJan  1 22:00:00Z\nMar  3 00:00:00Z\nNov  3 16:23:24Z"
  source = Source { log: logs.parse("a", text.bytes), slack: 1439h.micros() }
  expect count_from_first(source) == [0, 0, 0, -1]
}

fn noon_on(year: Int, month: Int, day: Int) -> Int? {
  (try time.Date.of(year, month, day)).start_of_day().micros() + stamps.day / 2
}

// Only one year in four has February 29, or one in eight around 2100, so even years of slack can
// leave just one.
test "a year is settled just when no other fits, however large the slack" {
  (stamp, month, day) = each(("Jan  1", 1, 1), ("Feb 29", 2, 29), ("Dec 31", 12, 31))
  slack = each(0, 1, 200, 400, 700, 1100, 1500) * stamps.day
  hours_ahead = each(-14, 0, 14)
  source = Source {
    log: logs.parse("a", "{stamp} 12:00:00".bytes),
    zone: Zone.from_changes(zone.Offset { seconds: hours_ahead * 3600, name: "" }, []),
    slack,
  }

  for (year, in_month, on_day) in [(2026, 1, 1), (2026, 12, 31), (2028, 2, 29), (2099, 12, 31)] {
    earliest = (noon_on(year, in_month, on_day) else panic("a valid date")) - stamps.day / 2
    range = Span { earliest, latest: earliest + stamps.day - 1 }
    fitting = List.filled_by(200, at => 2000 + at).filter(candidate => {
      shown = noon_on(candidate, month, day) else return false
      utc = shown - hours_ahead * 3600 * stamps.second
      utc - slack <= range.latest and range.earliest < utc + stamps.second + slack
    })

    expect infer(source, [range]) == match fitting {
      [] => :none_fits
      [only] => :settled(only)
      else => :open
    }
  }
}

test "a later entry can rule out a year that the best matched one allows" {
  source = Source { log: logs.parse("a", "Jan 10 12:00:00Z\nFeb 29 12:00:00Z".bytes) }
  earliest = noon_on(2026, 1, 1) else panic("a valid date")
  latest = noon_on(2029, 1, 1) else panic("a valid date")
  expect infer(source, [Span { earliest, latest }, Span { earliest, latest: spans.horizon }])
    == :settled(2028)
}

test "an entry that's years into the log settles the year of the first" {
  log = logs.parse("a", "Jul  1 12:00:00Z\nJan  1 12:00:00Z\n".repeat(5).bytes)
  noon = noon_on(2026, 1, 1) else panic("a valid date")
  var ranges = List.filled(9, Span { earliest: -spans.horizon, latest: noon })
  ranges.push(Span { earliest: noon, latest: noon })
  expect infer(Source { log }, ranges) == :settled(2021)
}

test "bounds on entries that are years apart settle the year together" {
  log = logs.parse("a", "Jul  1 12:00:00Z\nJan  1 12:00:00Z\n".repeat(5).bytes)
  earliest = noon_on(2021, 1, 1) else panic("a valid date")
  latest = noon_on(2026, 6, 1) else panic("a valid date")
  expect infer(Source { log }, List.filled(10, Span { earliest, latest })) == :settled(2021)
}

type Hours = Int where 0 <= it <= 60 * 24
type Percent = Int where -100 <= it <= 100

test "stamps that are off by no more than the slack are read in their true years" (
  start_hour: u16,
  slack_hours: Hours,
  steps: List<(Hours, Percent)>,
) {
  var now = Moment.epoch() + Int(start_hour) * 1h
  written = steps.map(((pause, error)) => {
    now += pause * 1h
    (now, now + slack_hours * 1h * error / 100)
  })

  (_, first) = written.first() else return
  text = written.map(((_, shown)) => zone.format("%b %e %TZ\n", shown)).join("")
  source = Source { log: logs.parse("a", text.bytes), slack: (slack_hours * 1h).micros() }
  for at, readings in clocks.read_log(source, time.date(first).year) {
    expect readings.first.earliest <= written[at].0.micros() <= readings.first.latest
  }
}
