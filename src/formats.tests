import zone

fn stamp_by(pattern: Str, line: Str) -> Stamp? { read([patterns.parse(pattern)], line)?.stamp }

type Micros = Int where time.min_millis * 1000 <= it <= time.max_millis * 1000 + 999
type Places = Int where 0 <= it <= 9

test "a pattern reads a time just as a built-in form does" (micros: Micros, places: Places) {
  moment = Moment.epoch() + micros * 1us
  fraction = if places == 0 { "" } else { zone.format("%.9f", moment)[..1 + places] }
  for (pattern, written, built_in) in [
    ("%Y%m%d%H%M%S", "%Y%m%d%H%M%S# -1000 credits", "%F %T#"),
    ("%*[%d/%b/%Y:%H:%M:%S %z]", "::1 [x] [%d/%b/%Y:%T# -0530]", "%F %T#-05:30"),
    ("%m/%d/%Y %H:%M:%S %p %Z", "%-m/%-d/%Y %-I:%M:%S# %p GMT", "%F %T#Z"),
    ("%z %S %M %H %d %m", "Z %S# %M %-H %e %-m PM", "%b %e %T#Z"),
    ("I%m%d %H:%M:%S", "\u{feff}\u{0}\u{0}I%m%d %T# UTC", "%b %e %T#"),
  ] {
    line = zone.format(built_in, moment).replace("#", fraction)
    expect stamp_by(pattern, zone.format(written, moment).replace("#", fraction))
      == stamps.parse(line, stamps.detect(line) else panic("a built-in form"))
  }

  if micros < 0 { return }
  count = "{micros / second}{fraction}"
  expect stamp_by("%u", count) == stamps.parse(count, :any_number)
  expect stamp_by("%s", count) == stamps.parse(zone.format("%F %T{fraction}Z", moment), :dated)
  expect stamp_by("%Q", "{micros / 1000}")
    == stamps.parse(zone.format("%F %T%.3fZ", moment), :dated)
}

test "whatever two digits stand in a stamp, a pattern and the built-in form agree" {
  template = each(
    "20#-02-29 12:00:00Z",
    "2026-#-31 12:00:00Z",
    "2026-02-# 12:00:00Z",
    "2026-07-01 #:00:00Z",
    "2026-07-01 12:#:00Z",
    "2026-07-01 12:00:#,999Z",
    "2026-07-01 12:00:#Z",
    "2026-07-01 12:00:00{each("+#", "-#00", "+01#", "-#:30", "+01:#")}",
  )

  for digits in 0..100 {
    line = template.replace("#", digits.zero_pad(2))
    expect stamp_by("%Y-%m-%d %H:%M:%S%z", line) == stamps.parse(line, :dated)
  }
}

test "a stamp with no seconds covers its minute" {
  some(:wall(wall)) = stamp_by("%b %d %H:%M%p", "FEB 29 12:01aM") else panic("no time")
  expect wall.time.bounds(0) == (60_000_000, 119_999_999)
}

test "a line may fit and name no time" {
  (pattern, line) = each(
    ("%b %d %H:%M %p", each("Jul 1 13:00 PM", "Jul 1 0:30 am", "Feb 30 1:00 AM")),
    ("%s", "253402300800"),
    ("%Q", "253402300800000"),
    (each("%s", "%Q", "%u"), "9".repeat(each(16, 18, 19, 100))),
  )

  expect stamp_by(pattern, line) == :impossible
}

test "a count may reach the end of the year 9999, and begin with any number of zeros" {
  zeros = "0".repeat(each(0, 100))
  last = stamps.parse("9999-12-31T23:59:59.999Z", :dated)
  expect stamp_by("%s", "{zeros}253402300799.999") == last
  expect stamp_by("%Q", "{zeros}253402300799999") == last
}

test "the first pattern that fits is used, even if it names no time" {
  given = ["x%m/%d %H:%M", "%m/%d %H:%M", "%d/%m %H:%M"].map(text => patterns.parse(text))
  expect read(given, "7/1 12:00")?.stamp == stamp_by("%b %d %H:%M", "Jul 1 12:00")
  expect read(given, "13/1 12:00")?.stamp == :impossible
  expect read(given, "2026-07-01 12:00:00") is none
}
