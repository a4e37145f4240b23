import server/scenarios
import ./logs
import ./main { merged, refused }
import ./units

// Where a boot begins

fn starts_of(counts: Str, slack_seconds: Int) -> List<Size> {
  log = logs.parse("a", counts.replace(" ", "\n").bytes, :built_in(:any_number))
  find(Source { log, slack: slack_seconds * units.second }).keys()
}

test "a fall is a reboot only if precision and slack can't explain it" {
  expect starts_of("10.9 10 9.899999", 0) == [0, 2]
  expect starts_of("10 8", 1) == [0]
  expect starts_of("10 7", 1) == [0, 1]
}

test "a fall is measured from the highest count of the boot, and not from the line above" {
  expect starts_of("10 8 6", 1) == [0, 2]
  expect starts_of("10.9 10 9.8", 0) == [0, 2]
}

test "a fall of one second or less is refused" {
  counts = each("10.9 10 9.999999", "10.9 10 10.5", "10 9", "10.000000 9.000000", "100 5 6 5")
  expect starts_of(counts, 0) fails :contradiction(_)
  expect starts_of("10.000001 9.000000", 0) == [0, 1]
}

test "a new boot forgets the counts of the one before" {
  expect starts_of("100 5 6 2", 0) == [0, 1, 3]
}

test "lines with no count begin no boot, and hide none" {
  expect starts_of("cut 100 99999999999999 5", 0) == [1, 3]
}

test "jitter in a count is refused, and not taken for a reboot" with scenarios {
  a = "[ 4999.000000] sda: reset\n[ 5000.000010] cpu0 stall\n[ 5000.000000] cpu1 stall\n"
  dated = "--match a:1 2026-07-01T12:00:00Z"
  expect refused([a], each("", dated, "{dated} --match a:3 2026-07-01T14:00:00Z"))
    == "1: a:3 is stamped 10µs before a:2, which is too small a fall to show a reboot. "
      + "If its stamps can be off, say how far with --slack. If it did reboot, say so with --reboot"
  expect merged([a], "{dated} --slack 10us").contains("12:00:02.000019  a:3")
  expect merged([a], "{dated} --reboot a:3").contains("2026-07-01 13:23:21.000010 .. ? ")
}

test "a fall that slack explains isn't a reboot" with scenarios {
  options = "--match a:1 2026-07-01T12:00:00.000000Z --slack 1ms"
  expect merged(["[5.000200]\n[5.000100]"], options) == """
      2026-07-01 12:00:00.000000 .. 12:00:00.000000  a:1  [5.000200]
      2026-07-01 12:00:00.000000 .. 12:00:00.001900  a:2  [5.000100]
    """
}

test "a large slack hides a reboot" { expect starts_of("100.000000 0.000000", 60) == [0] }

test "a reboot that the count doesn't show can be declared" with scenarios {
  options = "--match a:1 2026-07-01T12:00:00.000000Z --reboot a:2"
  expect merged(["[5.000000]\n[60.000000]"], options).contains("2026-07-01 12:01:00.000000 .. ? ")
}

test "mistakes about boots are refused" with scenarios {
  expect refused(["2026-07-01T12:00:00Z"], "--reboot a:1")
    == "2: --reboot a:1 isn't an entry that counts seconds since boot"
  expect refused(["[1.0]"], "--reboot a") == "2: a isn't LOG:LINE"
}

// When a boot's entries were written

test "one match dates a whole boot, but not the next one" with scenarios {
  a = "[ 0.000000]\n[90.500000]\n[ 2.000000]\n"
  expect merged([a], "--match a:2 2026-07-01T12:00:00.000Z") == """
    # a:3: the count falls, so this is taken as a new boot. If it's jitter, use --slack
    # a:3: nothing dates the boot that starts here. Tie one of its entries to an event with --match
      2026-07-01 11:58:29.500000 .. 11:58:29.500999  a:1  [ 0.000000]
      2026-07-01 12:00:00.000000 .. 12:00:00.000999  a:2  [90.500000]
      2026-07-01 12:00:02.000000 .. ?                a:3  [ 2.000000]
    """
}

test "a boot that nothing dates may be anywhere among the other entries" with scenarios {
  expect merged(["2026-07-01T12:00:00Z", "12 up"], "--uptime b") == """
    # b:1: nothing dates the boot that starts here. Tie one of its entries to an event with --match
    [ order uncertain between files: 2 entries
    | ? .. ?                                         b:1  12 up
    | 2026-07-01 12:00:00.000000 .. 12:00:00.999999  a:1  2026-07-01T12:00:00Z
    ]
    """
}

test "a new boot begins after the last entry of the old one, declared or not" with scenarios {
  a = "[ 5000.000000] last\n[  100.000000] after"
  options = "--match a:1 2026-07-01T12:00:00.000000Z {each("", "--reboot a:2")}"
  expect merged([a], options).contains("2026-07-01 12:01:40.000000 .. ? ")
  expect refused([a], "{options} --match a:2 2026-07-01T12:01:39Z").starts_with("1: ")
}

test "a line with no count may be from either boot, unless the reboot is declared" with scenarios {
  a = "[5000.0]\n[99999999999999.0]\n[100.0]"
  options = "--match a:1 2026-07-01T12:00:00Z --match a:2 2026-07-01T12:01:00Z"
  expect merged([a], options).contains("2026-07-01 12:01:40.000000 .. ? ")
  expect merged([a], "{options} --reboot a:3").contains("2026-07-01 12:02:40.000000 .. ? ")
}

test "slack doesn't put an entry before its own boot" with scenarios {
  options = "--match a:1 2026-07-01T12:00:00.000000Z --slack 2s"
  expect merged(["[0.000000]\n[10.000000]"], options)
    .contains("12:00:06.000000 .. 12:00:12.000000  a:2")
}

test "undated boots that disagree by a microsecond are refused" with scenarios {
  texts = ["[1.000000]\n[2.000000]", "[5.000000]\n[6.000001]"]
  expect refused(texts, "--match a:1 b:1 --match a:2 b:2")
    .contains("rule out --match a:1 b:1 and --match a:2 b:2 together")
}

test "boots so long that they'd make up a date are refused" with scenarios {
  too_long =
    "2: the logs' boots add up to more than 10,000 years. If their counts jitter, use --slack"
  longest = "[0.0]\n[316224000000.0]\n"
  expect refused([longest.repeat(each(2, 4, 100))]) == too_long
  expect refused([longest, longest], "--match a:2 b:1") == too_long
  expect merged([longest]).count("? .. ?") == 2
}
