import server/scenarios
import ./main { merged, refused }

test "a log may be named without its folder, unless that's ambiguous" {
  names: List<Text> = ["db/syslog", "web/syslog", "web/app.log", "old/kern", "kern"]
  expect find_log(names, "app.log") == 2
  expect find_log(names, "web/syslog") == 1
  expect find_log(names, "kern") == 4
  expect find_log(names, each("syslog", "log")) fails :unusable(_)
}

test "a log's own zone comes before the one for all" with scenarios {
  noon = "2026-07-01 12:00:00"
  expect merged([noon, noon], "--zone b=+02:00 --zone -05:00") == """
      2026-07-01 10:00:00.000000 .. 10:00:00.999999  b:1  2026-07-01 12:00:00
      2026-07-01 17:00:00.000000 .. 17:00:00.999999  a:1  2026-07-01 12:00:00
    """
}

test "a POSIX rule counts its hours behind UTC" with scenarios {
  expect merged(["2026-07-01 12:00:00"], "--zone JST+9")
    .starts_with("  2026-07-01 21:00:00.000000 ")
}

test "mistakes in the logs' names and settings are refused" with scenarios {
  (options, message) = each(
    ("", "a:1 has a local time, so give its zone with --zone"),
    ("x", `"x": no such file or folder`),
    ("./a", "./a is given twice"),
    ("--zone x=UTC", "x isn't one of the logs"),
    ("--zone UTC --zone CET", "--zone CET disagrees with an earlier --zone"),
    ("--zone Mars", "Mars isn't a zone's name, an offset such as +02:00 or a POSIX TZ rule"),
    ("--zone UTC+2", "UTC+2 can be read two ways, so write an offset such as +02:00"),
    ("--zone gmt-5", "gmt-5 can be read two ways, so write an offset such as +02:00"),
    ("--zone CET-1CEST", "CET-1CEST doesn't say when the clocks change"),
    ("--year 26", "26 isn't a year of four digits"),
    ("--slack a=-1s", "-1s isn't a length of time such as 250ms, 2s or 5m"),
  )

  expect refused(["2026-07-01 12:00:00"], options) == "2: {message}"
}
