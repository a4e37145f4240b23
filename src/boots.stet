// Finds where a log that counts seconds since boot starts counting again.
import ./sources { Source }
import ./stamps { Ticks }

// Returns the first entry of each boot. A new boot begins where the user says so, or where the
// count falls by more than the stamps' precision and slack can explain.
pub fn find(source: Source) -> Set<Size> {
  claim are_starts_of(source, result)

  // Jitter never makes up a reboot.
  claim if succeeds {
    every start in result { is_beyond_doubt(source, result, start) }
  }

  var starts = Set<Size>(), reached = 0
  spec var current = 0
  spec var highest = 0
  for at, entry in source.log.entries {
    invariant every start in starts { start < at }
    invariant every done in 0..at { starts.has(done) == begins_boot(source, starts, done) }
    invariant starts.is_empty() == not has_count_above(source, at)
    invariant if not starts.is_empty() {
      0 <= current <= highest < at
        and starts.has(current)
        and (every start in starts { start <= current })
        and count_at(source, highest) is some(top)
        and reached == top.micros - source.slack
        and every done in current..at {
          if count_at(source, done) is some(count) { count.micros - source.slack <= reached }
        }
    }

    some(:uptime(ticks)) = entry.stamp else continue
    (least, most) = ticks.bounds(source.slack)
    if starts.is_empty() or most < reached or source.reboots.has(at) {
      starts.add(at)
      reached = least
      spec current = at
    }

    spec highest = if least >= reached { at } else { highest }
    reached = max(reached, least)
  }

  starts
}

pub spec fn are_starts_of(source: Source, starts: Set<Size>) -> Bool {
  every at in 0..source.log.entries.size { starts.has(at) == begins_boot(source, starts, at) }
}

pub spec fn count_at(source: Source, at: Int) -> Ticks? {
  if source.log.entries.get(at)?.stamp is some(:uptime(count)) { count } else { none }
}

spec fn has_count_above(source: Source, at: Int) -> Bool {
  any above in 0..at { count_at(source, above) is not none }
}

// An entry begins a boot if it has the first count, is declared to, or has a count that can't
// follow some count of the boot so far.
spec fn begins_boot(source: Source, starts: Set<Size>, at: Int) -> Bool {
  count = count_at(source, at) else return false
  not has_count_above(source, at) or source.reboots.has(at) or any above in 0..at {
    count_at(source, above) is some(earlier)
      and earlier.micros - count.micros >= count.unit + 2 * source.slack
      and every between in above + 1..at { not starts.has(between) }
  }
}

// A boot is the log's first, is declared, or begins over a second below a count of the boot before.
spec fn is_beyond_doubt(source: Source, starts: Set<Size>, at: Int) -> Bool {
  count = count_at(source, at) else return false
  not has_count_above(source, at) or source.reboots.has(at) or any above in 0..at {
    count_at(source, above) is some(earlier)
      and earlier.micros - count.micros > 1_000_000
      and every between in above + 1..at { not starts.has(between) }
  }
}

// Returns the least time that the log's boots can have lasted in all, in microseconds.
pub fn total_length(source: Source) -> i128 {
  starts = find(source)
  var total: i128 = 0, reached = 0
  for at, entry in source.log.entries {
    some(:uptime(ticks)) = entry.stamp else continue
    if starts.has(at) { total += replace(edit reached, 0) }
    reached = max(reached, ticks.bounds(source.slack).0)
  }

  total + reached
}
