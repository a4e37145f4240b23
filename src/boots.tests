import ./logs
import ./stamps

fn starts_of(counts: Str, slack_seconds: Int) -> List<Size> {
  log = logs.parse("a", counts.replace(" ", "\n").bytes, :any_number)
  find(Source { log, slack: slack_seconds * stamps.second }).keys()
}

test "a fall is a reboot only if precision and slack can't explain it" {
  expect starts_of("10.9 10 9.899999", 0) == [0, 2]
  expect starts_of("10 8", 1) == [0]
  expect starts_of("10 7", 1) == [0, 1]
}

test "a fall is measured from the highest count of the boot, and not from the line above" {
  expect starts_of("10 8 6", 1) == [0, 2]
  expect starts_of("10.9 10 9.8", 0) == [0, 2]
}

test "a fall of one second or less is refused" {
  counts = each("10.9 10 9.999999", "10.9 10 10.5", "10 9", "10.000000 9.000000", "100 5 6 5")
  expect starts_of(counts, 0) fails :contradiction(_)
  expect starts_of("10.000001 9.000000", 0) == [0, 1]
}

test "a new boot forgets the counts of the one before" {
  expect starts_of("100 5 6 2", 0) == [0, 1, 3]
}

test "lines with no count begin no boot, and hide none" {
  expect starts_of("cut 100 99999999999999 5", 0) == [1, 3]
}
