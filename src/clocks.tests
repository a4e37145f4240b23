// Tests of repeated hours, and of stamps that no clock could have written. In London, 01:00 to
// 02:00 came twice on 25 October 2026, from 00:00 and from 01:00 UTC, and was skipped on 29 March.
// In New York it came twice on 1 November, from 05:00 and from 06:00 UTC.
//
// They cover the log_readings module too, and the note on a fall.
import server/scenarios
import ./main { merged, refused }

// Stamps that run backward, or name a time that was skipped

test "stamps that can't be true are refused" with scenarios {
  expect refused(["2026-07-01T12:00:05Z\n2026-07-01T12:00:02Z"])
    == "1: a:2 is stamped 3s before a:1, which is above it. "
      + "If its stamps can be off, say how far with --slack"
  expect refused(["2026-03-29 01:30:00"], "--zone Europe/London")
    == "1: a:1 has a time that its zone's clocks skipped in 2026"
}

test "a stamp that runs backward is compared with the latest one above it" with scenarios {
  a = "2026-07-01T12:00:10Z\n2026-07-01T12:00:08Z\n2026-07-01T12:00:06Z"
  expect refused([a], "--slack 1s").starts_with("1: a:3 is stamped 4s before a:1")
}

// A repeated hour, and the matches that settle it

test "a repeated hour stays open when nothing settles it" with scenarios {
  a = "2026-10-25 00:59:00\n2026-10-25 01:30:00\n2026-10-25 02:00:00\n"
  expect merged([a, "2026-10-25T01:00:00Z"], "--zone a=Europe/London") == """
    # a:2: the evidence doesn't settle which pass of a repeated hour this is
      2026-10-24 23:59:00.000000 .. 23:59:00.999999  a:1  2026-10-25 00:59:00
    [ order uncertain between files: 2 entries
    | 2026-10-25 00:30:00.000000 .. 01:30:00.999999  a:2  2026-10-25 01:30:00
    | 2026-10-25 01:00:00.000000 .. 01:00:00.999999  b:1  2026-10-25T01:00:00Z
    ]
      2026-10-25 02:00:00.000000 .. 02:00:00.999999  a:3  2026-10-25 02:00:00
    """
}

test "a repeated hour is noted as open if one microsecond of each pass fits" with scenarios {
  options = "--zone Europe/London --near a:1 2026-10-25T01:00:00.000000Z 30m"
  expect merged(["2026-10-25 01:30:00.000000"], options).contains("which pass")
}

test "a match settles a repeated hour for the entries on one side of it" with scenarios {
  a = "2026-10-25 01:10:00\n2026-10-25 01:30:00\n  cause\n2026-10-25 01:40:00\n"
  options = "--zone Europe/London --match {each("a:2 b:1", "b:1 a:3")}"
  expect merged([a, "2026-10-25T01:30:00.25Z"], options) == """
    # a:1: the evidence doesn't settle which pass of a repeated hour this is
      2026-10-25 00:10:00.000000 .. 01:10:00.999999  a:1  2026-10-25 01:10:00
    [ order uncertain between files: 2 entries
    | 2026-10-25 01:30:00.250000 .. 01:30:00.259999  a:2  2026-10-25 01:30:00
    |                                                       cause
    | 2026-10-25 01:30:00.250000 .. 01:30:00.259999  b:1  2026-10-25T01:30:00.25Z
    ]
      2026-10-25 01:40:00.000000 .. 01:40:00.999999  a:4  2026-10-25 01:40:00
    """
}

test "a rough time settles a repeated hour only if it rules out the other pass" with scenarios {
  options = "--zone Europe/London --near a:1 2026-10-25T00:40:00Z"
  (length, range) = each(
    ("49m", "00:30:00.000000 .. 00:30:00.999999"),
    ("50m", "00:30:00.000000 .. 01:30:00.999999"),
  )
  expect merged(["2026-10-25 01:30:00"], "{options} {length}").contains(range)
}

test "the time between two entries of a boot settles a repeated hour" with scenarios {
  texts = ["2026-10-25 01:10:00\n2026-10-25 01:20:00", "[100.0]\n[4300.0]"]
  output = merged(texts, "--zone Europe/London --match a:1 b:1 --match a:2 b:2")
  expect output.contains("00:10:00.000000 .. 00:10:00.999999  a:1")
  expect output.contains("01:20:00.000000 .. 01:20:00.999999  a:2")
}

// Falls in a repeated hour

test "line order settles a repeated hour" with scenarios {
  a = "2026-10-25 01:10:00\n2026-10-25 01:50:00\n2026-10-25 01:05:00.000250\n2026-10-25 01:55:00\n"
  expect merged([a], "--zone {each("Europe/London", "GMT0BST,M3.5.0/1,M10.5.0")}") == """
    # a:3: the time falls, so the clocks are taken to have gone back. If it's jitter, use --slack
      2026-10-25 00:10:00.000000 .. 00:10:00.999999  a:1  2026-10-25 01:10:00
      2026-10-25 00:50:00.000000 .. 00:50:00.999999  a:2  2026-10-25 01:50:00
      2026-10-25 01:05:00.000250 .. 01:05:00.000250  a:3  2026-10-25 01:05:00.000250
      2026-10-25 01:55:00.000000 .. 01:55:00.999999  a:4  2026-10-25 01:55:00
    """
}

test "a step back that slack explains doesn't settle a repeated hour" with scenarios {
  expect merged(["2026-10-25 01:30:05\n2026-10-25 01:30:04\n"], "--zone Europe/London --slack 1s")
    == """
      # a:1 and 1 more: the evidence doesn't settle which pass of a repeated hour this is
        2026-10-25 00:30:04.000000 .. 01:30:05.999999  a:1  2026-10-25 01:30:05
        2026-10-25 00:30:04.000000 .. 01:30:05.999999  a:2  2026-10-25 01:30:04
      """
}

test "jitter in a repeated hour is refused, and doesn't settle it" with scenarios {
  a = "2026-10-25 01:30:01 worker 1 done\n2026-10-25 01:30:00 worker 2 done\n"
  matched = each("", "--match a:1 2026-10-25T00:30:01Z --match a:2 2026-10-25T01:30:00Z")
  expect refused([a], "--zone Europe/London {matched}")
    == "1: a:2 is stamped 1s before a:1, which is too small a fall to show that the clocks went "
      + "back. If its stamps can be off, say how far with --slack"
}

test "a stamp with an offset settles its own pass, but not jitter below it" with scenarios {
  london = "--zone Europe/London"
  expect merged(["2026-10-25 01:30:01\n2026-10-25 01:30:00 GMT"], london)
    .contains("00:30:01.000000 .. 00:30:01.999999  a:1")
  expect merged(["2026-10-25 01:00:00 GMT\n2026-10-25 01:59:59"], london)
    .contains("01:59:59.000000 .. 01:59:59.999999  a:2")
  expect refused(["2026-10-25 {each("01:30:01+01:00", "00:30:01Z")}\n2026-10-25 01:30:00"], london)
    .starts_with("1: a:2 is stamped 1s before a:1, which is too small a fall")
}

test "a fall is measured from the highest stamp since the clocks went back" with scenarios {
  a = "2026-10-25 01:30:02 a\n2026-10-25 01:00:00 b\n2026-10-25 01:30:01 c\n"
  expect merged([a], "--zone Europe/London") == """
    # a:2: the time falls, so the clocks are taken to have gone back. If it's jitter, use --slack
      2026-10-25 00:30:02.000000 .. 00:30:02.999999  a:1  2026-10-25 01:30:02 a
      2026-10-25 01:00:00.000000 .. 01:00:00.999999  a:2  2026-10-25 01:00:00 b
      2026-10-25 01:30:01.000000 .. 01:30:01.999999  a:3  2026-10-25 01:30:01 c
    """
}

// The note on a fall

// Returns the places in the note "the time falls", as in "a:2 and 1 more".
fn noted_falls(output: Str) -> Text {
  output.lines()
    .filter_map(line => match line.cut_text(": the time falls") {
      (places, some(_)) => places.trim_prefix("# ")
      else => none
    })
    .join("")
}

test "a fall is noted though the line just above doesn't show it" with scenarios {
  between = each("01:30:08", "01:30:60")
  a = "2026-10-25 01:30:10\n2026-10-25 {between}\n2026-10-25 01:30:06\n2026-10-25 01:30:06"
  expect merged([a], "--zone Europe/London --slack 1s").starts_with("# a:3: the time falls")
}

test "no fall is noted below a stamp that names the second pass" with scenarios {
  a = "2026-11-01 01:10:00 EST ready\n2026-11-01 01:20:00 done\n"
  expect merged([a], "--zone America/New_York") == """
      2026-11-01 06:10:00.000000 .. 06:10:00.999999  a:1  2026-11-01 01:10:00 EST ready
      2026-11-01 06:20:00.000000 .. 06:20:00.999999  a:2  2026-11-01 01:20:00 done
    """
}

test "a fall is noted unless a stamp above names that very pass" with scenarios {
  (times, places) = each(
    ("{each("01:00:00 EST", "01:10:00-05:00", "06:10:00Z")},01:20:00", ""),
    ("01:50:00,01:10:00 EST,01:60:00,01:20:00,01:30:00 EST,01:40:00", ""),
    ("01:59:59 EST,02:00:01,01:59:59,02:00:01,01:59:59", ""),
    ("01:59:59 EDT,01:10:00", "a:2"),
    ("01:50:00,01:10:00,01:20:00 EST,01:30:00", "a:2"),
    ("{each("02:00:00", "07:00:00Z")},01:59:59", "a:2"),
  )

  a = times.split(',').map(clock => "2026-11-01 {clock}\n").join("")
  expect noted_falls(merged([a], "--zone America/New_York --slack 2s")) == places
}

test "a pass that's named in one year hides no fall in the next" with scenarios {
  a = "2026-10-25 01:10:00 GMT\n2026-10-25 01:20:00\n2027-10-31 01:50:00\n2027-10-31 01:10:00"
  expect noted_falls(merged([a], "--zone Europe/London")) == "a:4"
}

test "a fall is noted once, and not where the stamp that falls says GMT" with scenarios {
  a = """
    2026-10-25 01:30:01 a
    2026-10-25 01:30:00 GMT b
    2026-10-25 01:40:00 c
    2027-10-31 01:50:00 d
    2027-10-31 01:10:00 e
    2027-10-31 01:20:00 f
    """
  expect merged([a], "--zone Europe/London") == """
    # a:5: the time falls, so the clocks are taken to have gone back. If it's jitter, use --slack
      2026-10-25 00:30:01.000000 .. 00:30:01.999999  a:1  2026-10-25 01:30:01 a
      2026-10-25 01:30:00.000000 .. 01:30:00.999999  a:2  2026-10-25 01:30:00 GMT b
      2026-10-25 01:40:00.000000 .. 01:40:00.999999  a:3  2026-10-25 01:40:00 c
      2027-10-31 00:50:00.000000 .. 00:50:00.999999  a:4  2027-10-31 01:50:00 d
      2027-10-31 01:10:00.000000 .. 01:10:00.999999  a:5  2027-10-31 01:10:00 e
      2027-10-31 01:20:00.000000 .. 01:20:00.999999  a:6  2027-10-31 01:20:00 f
    """
}

test "a fall is noted though the clocks go back after the calendar's end in UTC" with scenarios {
  a = "9999-12-31 22:50:00\n9999-12-31 22:10:00"
  expect noted_falls(merged([a], "--zone AAA5BBB,J100,J365/23")) == "a:2"
}

// A zone's names

test "the zone's name for one pass settles a repeated hour" with scenarios {
  a = "2026-10-25 01:30:00.123 BST [71] LOG:  checkpoint\n"
  b = "2026-11-01 01:10:00 BST is not this zone's\n2026-11-01 01:20:00 EST [9] LOG:  ready\n"
  expect merged([a, b], "--zone a=Europe/London --zone b=America/New_York") == """
    # b:1: the evidence doesn't settle which pass of a repeated hour this is
      2026-10-25 00:30:00.123000 .. 00:30:00.123999  a:1  2026-10-25 01:30:00.123 BST [71] LOG:  checkpoint
      2026-11-01 05:10:00.000000 .. 06:10:00.999999  b:1  2026-11-01 01:10:00 BST is not this zone's
      2026-11-01 06:20:00.000000 .. 06:20:00.999999  b:2  2026-11-01 01:20:00 EST [9] LOG:  ready
    """
}

test "a pass is named only by a whole word, one space after the time" with scenarios {
  (a, latest) = each(
    ("2026-11-01 01:30:00 EDT{each("", "\r\n", ": up", "\tup", "\u{2014}up")}", "05"),
    ("{each("\n \n", "\u{feff}\n", "\u{0}\u{0}")}[2026-11-01 01:30:00 EDT]", "05"),
    ("Nov  1 1:30:00{each(" AM", "am")} EDT", "05"),
    (
      "2026-11-01 01:30:00{each("EDT", "  EDT", "\tEDT", "\n EDT", "] EDT", " - EDT", " -12EDT")}",
      "06",
    ),
    (
      "2026-11-01 01:30:00 {each("edt", "ED", "EDTA", "EDTs", "EDT5", "EDT_X", "ESTÁ", "INFO EDT")}",
      "06",
    ),
    ("2026-11-01 01:30:00-04:00 EST", "05"),
  )

  expect merged([a], "--zone America/New_York --year 2026")
    .contains("2026-11-01 05:30:00.000000 .. {latest}:30:00.999999")
}

test "a rule's own names settle its repeated hour" with scenarios {
  expect merged(["2026-10-25 01:30:00 SUMMERTIME"], "--zone WINTER0SUMMERTIME,M3.5.0/1,M10.5.0")
    .starts_with("  2026-10-25 00:30:00.000000 .. 00:30:00.999999")
}

test "a name that both passes have settles neither" with scenarios {
  format = each("", "--format 'a=%Y-%m-%d %H:%M:%S %Z'")
  expect merged(["2014-10-26 01:30:00 MSK"], "--zone Europe/Moscow {format}").contains("which pass")
}

test "under a pattern, only %Z names a pass" with scenarios {
  (a, earliest, latest) = each(
    ("{each("", "\n \n", "\u{feff}", "cut\u{0}\u{0}")} EST 2026-11-01 01:30:00 EDT", "06", "06"),
    (" EDT 2026-11-01 01:30:00 EST", "05", "05"),
    (
      "{each("", " EDT 2026-11-01 00:00:00\n")}2026-11-01 01:30:00 {each("EST", "UTC")}",
      "05",
      "06",
    ),
  )

  formats = "--format 'a= %Z %Y-%m-%d %H:%M:%S' --format 'a=%Y-%m-%d %H:%M:%S'"
  expect merged([a], "--zone America/New_York {formats}")
    .contains("2026-11-01 {earliest}:30:00.000000 .. {latest}:30:00.999999")
}

test "a name that the zone doesn't have at that time is refused" with scenarios {
  (stamp, word, expected) = each(
    ("Wed Jul  1 14:00:00", each("CEST", "Z"), "BST"),
    ("Sun Oct 25 01:30:00", "EST", "BST or GMT"),
    ("Sun Oct 25 02:00:00", "BST", "GMT"),
  )

  a = "Wed Jul  1 12:00:00 BST 2026 start\n{stamp} {word} 2026 end\n"
  year = each(" %Y'", "' --year 2026", "' --match a:1 2026-07-01T11:00:00Z")
  options = "--zone Europe/London --format 'a=%* %b %d %H:%M:%S %Z{year} {each("", "--slack 2h")}"
  expect refused([a], options)
    == "1: a:2 is stamped {word}, but its zone's name at that time is {expected}"
  expect merged([a], "{options} --ignore-stamp a:2").contains("# a:2: no usable stamp")
}

test "a name is checked only in a stamp that's used, and needs a zone" with scenarios {
  format = "--format 'a=%b %d %H:%M %Z'"
  expect merged(["Feb 30 12:00 EST"], "{format} --zone UTC --year 2026").contains("no usable stamp")
  expect merged(["Jul 1 12:00 EST"], "{format} --zone UTC").contains("nothing settles the year")
  expect merged(
    ["Jul 1 12:00 {each("UTC", "GMT")}"],
    "{format} --year 2026 {each("", "--zone Europe/London")}",
  ).starts_with("  2026-07-01 12:00:00.000000 .. 12:00:59.999999")
  expect refused(["Jul 1 12:00 BST"], "{format} --year 2026")
    == "2: a:1 has a local time, so give its zone with --zone"
}
