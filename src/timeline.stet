// Merges the logs' entries into one sequence, and divides it into groups wherever the order is
// certain.
import ./spans { Span }

// Entry number `entry` of log number `log`, both counted from 0.
pub data Row { log: Size, entry: Size, range: Span }

// The rows from `start` up to but not including `end`. A group of several rows is a bracket.
pub data Group { start: Size, end: Size }

// Takes the range of each entry of each log. Rows come by their earliest time, and then by log.
pub fn merge(logs: [List<Span>]) -> List<Row> {
  // Each row is a real entry, with its own range.
  claim every row in result { is_entry_of(logs, row) }

  // Every entry appears.
  claim every log in 0..logs.size {
    every entry in 0..logs[log].size { appears(result, log, entry) }
  }

  // A log's entries keep their order, and so none appears twice.
  claim keeps_log_order(result)

  // Each log that has entries left waits here, with the earliest time of its next one.
  var waiting = Heap<(Int, Size)>()
  for log, ranges in logs {
    invariant every done in 0..log { logs[done].size == 0 or is_waiting(waiting.items(), done) }

    if ranges.first() is some(first) { waiting.push((first.earliest, log), (a, b) => a < b) }
  }

  var rows = List<Row>(), taken: List<Size> = List.filled(logs.size, 0)
  loop {
    invariant every row in rows { is_entry_of(logs, row) and row.entry < taken[row.log] }
    invariant every log in 0..logs.size {
      every entry in 0..taken[log] { appears(rows, log, entry) }
    }

    invariant every log in 0..logs.size {
      taken[log] >= logs[log].size or is_waiting(waiting.items(), log)
    }

    (_, log) = waiting.pop((a, b) => a < b) else return rows
    rows.push(Row { log, entry: taken[log], range: logs[log][taken[log]] })
    taken[log] += 1
    if logs[log].get(taken[log]) is some(next) {
      waiting.push((next.earliest, log), (a, b) => a < b)
    }
  }
}

spec fn is_entry_of(logs: [List<Span>], row: Row) -> Bool {
  row.log < logs.size and row.entry < logs[row.log].size and row.range == logs[row.log][row.entry]
}

spec fn appears(rows: [Row], log: Int, entry: Int) -> Bool {
  any row in rows { row.log == log and row.entry == entry }
}

spec fn keeps_log_order(rows: [Row]) -> Bool {
  every below in 0..rows.size {
    every above in 0..below {
      if rows[above].log == rows[below].log { rows[above].entry < rows[below].entry }
    }
  }
}

spec fn is_waiting(waiting: [(Int, Size)], log: Int) -> Bool {
  any item in waiting { item.1 == log }
}

pub fn group(rows: [Row]) -> List<Group> {
  // The groups hold each row once, in order.
  claim tiles(result, rows.size)

  // A group ends exactly where all that's above is certainly before all that's below.
  claim every found in result { is_smallest_group(rows, found) }

  // Rows of different logs that may be at the same instant are never parted.
  claim every found in result {
    every inside in found.start..found.end {
      every other in 0..rows.size {
        if rows[inside].log != rows[other].log and overlap(rows[inside].range, rows[other].range) {
          found.start <= other < found.end
        }
      }
    }
  }

  // Times below are negated, so that the highest is the earliest.
  var below = List.filled(rows.size + 1, no_peaks)
  for at in reverse 0..rows.size {
    invariant every cut in at..=rows.size { sums_up_below(below[cut], rows, cut) }

    below[at] = below[at + 1].including(rows[at].log, -rows[at].range.earliest)
  }

  var groups = List<Group>(), above = no_peaks, start = 0
  for at, row in rows {
    invariant 0 <= start <= at and tiles(groups, start) and is_certain_cut(rows, start)
    invariant sums_up_above(above, rows, at)
    invariant every cut in start + 1..=at { not is_certain_cut(rows, cut) }

    above = above.including(row.log, row.range.latest)
    is_cut = are_apart(above, below[at + 1])

    // Comparing the peaks is as good as comparing every pair of rows.
    prove is_cut == is_certain_cut(rows, at + 1)
    if is_cut {
      groups.push(Group { start, end: at + 1 })
      start = at + 1
    }
  }

  groups
}

spec fn overlap(a: Span, b: Span) -> Bool { a.earliest <= b.latest and b.earliest <= a.latest }

spec fn tiles(groups: [Group], size: Int) -> Bool {
  size == (if groups.size == 0 { 0 } else { groups[groups.size - 1].end })
    and every at in 0..groups.size {
      groups[at].start == if at == 0 { 0 } else { groups[at - 1].end }
    }
}

pub spec fn is_certain_cut(rows: [Row], cut: Int) -> Bool {
  0 <= cut <= rows.size and every above in 0..cut {
    every below in cut..rows.size {
      rows[above].log == rows[below].log or rows[above].range.latest < rows[below].range.earliest
    }
  }
}

spec fn is_smallest_group(rows: [Row], found: Group) -> Bool {
  found.start < found.end
    and is_certain_cut(rows, found.start)
    and is_certain_cut(rows, found.end)
    and every cut in found.start + 1..found.end { not is_certain_cut(rows, cut) }
}

// The highest of some rows' times, the log that it's from, and the highest from any other log.
// That's enough to compare two sets of rows while leaving out the pairs from one log.
type Peaks { log: Size, highest: Int, runner_up: Int }

// This is so low that no time added to it reaches 0.
const no_time = -spans.horizon - 1
const no_peaks = Peaks { log: 0, highest: no_time, runner_up: no_time }

fn Peaks.including(self, log: Size, time: Int) -> Peaks {
  if log == @log { return Peaks { ..self, highest: max(@highest, time) } }
  if time > @highest { return Peaks { log, highest: time, runner_up: @highest } }
  Peaks { ..self, runner_up: max(@runner_up, time) }
}

fn are_apart(above: Peaks, below: Peaks) -> Bool {
  if above.log != below.log { return above.highest + below.highest < 0 }
  above.highest + below.runner_up < 0 and above.runner_up + below.highest < 0
}

spec fn Peaks.bounds(self, log: Int, time: Int) -> Bool {
  time <= if log == @log { @highest } else { @runner_up }
}

spec fn sums_up_above(peaks: Peaks, rows: [Row], cut: Int) -> Bool {
  0 <= cut <= rows.size
    and no_time <= peaks.runner_up <= peaks.highest
    and (every at in 0..cut { peaks.bounds(rows[at].log, rows[at].range.latest) })
    and (peaks.highest == no_time or any at in 0..cut {
      rows[at].log == peaks.log and rows[at].range.latest == peaks.highest
    })
    and (peaks.runner_up == no_time or any at in 0..cut {
      rows[at].log != peaks.log and rows[at].range.latest == peaks.runner_up
    })
}

spec fn sums_up_below(peaks: Peaks, rows: [Row], cut: Int) -> Bool {
  0 <= cut <= rows.size
    and no_time <= peaks.runner_up <= peaks.highest
    and (every at in cut..rows.size { peaks.bounds(rows[at].log, -rows[at].range.earliest) })
    and (peaks.highest == no_time or any at in cut..rows.size {
      rows[at].log == peaks.log and -rows[at].range.earliest == peaks.highest
    })
    and (peaks.runner_up == no_time or any at in cut..rows.size {
      rows[at].log != peaks.log and -rows[at].range.earliest == peaks.runner_up
    })
}
