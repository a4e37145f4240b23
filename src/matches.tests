import server/scenarios
import ./main { merged, refused }

test "a contradiction names just the matches that cause it" with scenarios {
  (options, culprits) = each(
    ("--match a:1 b:1 --match a:1 b:2 --match a:2 b:2", "--match a:1 b:2"),
    (
      "--match a:1 b:1 --match a:3 b:3 --match b:1 2026-10-25T01:10:00Z --near a:2 2026-10-25T00:20:00Z 1s",
      "--match a:1 b:1 and --match b:1 2026-10-25T01:10:00Z and --near a:2 2026-10-25T00:20:00Z 1s together",
    ),
  )

  log = "2026-10-25 01:10:00\n2026-10-25 01:20:00\n2026-10-25 01:30:00\n"
  expect refused([log, log], "--zone Europe/London {options}")
    == "1: the logs' stamps and line order rule out {culprits}. "
      + "Check the zones, or allow for error with --near or --slack"
}

test "a match that does no harm is left out of a conflict between boots" with scenarios {
  a = "[1.000000] x\n[2.000000] y\n"
  b = "[5.000000] x\n[6.000001] y\n"
  expect refused([a, b], "--match a:1 b:1 --near a:1 a:2 1h --match a:2 b:2").starts_with(
    "1: the logs' stamps and line order rule out --match a:1 b:1 and --match a:2 b:2 together"
  )
}

test "mistakes in a match are refused" with scenarios {
  (event, message) = each(
    ("a:0", "a has no line 0"),
    ("a:2", "a has no line 2"),
    ("b:1", "b isn't one of the logs"),
    (
      "2026-07-01T12:00:00",
      "2026-07-01T12:00:00 isn't LOG:LINE or a time such as 2026-10-25T01:30:00Z",
    ),
  )

  expect refused(["2026-07-01T12:00:00Z\n"], "--match a:1 {event}") == "2: {message}"
}

test "a log that's named for the time when it began can be matched" with scenarios {
  name = "2026-07-01T11:00:00Z.log"
  expect merged(["[1.0] up"], "--match {name}:1 2026-07-01T12:00:00Z", [name])
    .contains("2026-07-01 12:00:00.000000 .. 12:00:00.999999  {name}:1")
}
