// Finds where a log that counts seconds since boot starts counting again.
import ./refusals { Refusal }
import ./sources { Source }
import ./stamps { Ticks }
import ./units

// Returns the first entry of each boot. A new boot begins where the user says so, or where the
// count falls by more than the stamps' precision and slack can explain. Such a fall is refused if
// it's small enough to be jitter.
pub fn find(source: Source) -> Set<Size> {
  claim if succeeds { are_starts_of(source, result) }

  // Jitter never makes up a reboot.
  claim if succeeds {
    every start in result { is_beyond_doubt(source, result, start) }
  }

  // A log is refused only if some boot would have begun in doubt.
  claim if fails {
    every found: Set<Size> {
      if are_starts_of(source, found) {
        any start in found { not is_beyond_doubt(source, found, start) }
      }
    }
  }

  var starts = Set<Size>(), reached = 0, highest: Size = 0
  spec var current = 0
  for at, entry in source.log.entries {
    invariant every start in starts { start < at and is_beyond_doubt(source, starts, start) }
    invariant every done in 0..at { starts.has(done) == begins_boot(source, starts, done) }
    invariant every found: Set<Size> {
      if are_starts_of(source, found) {
        every done in 0..at { found.has(done) == starts.has(done) }
      }
    }

    invariant starts.is_empty() == not has_count_above(source, at)
    invariant if not starts.is_empty() {
      0 <= current <= highest < at
        and starts.has(current)
        and (every start in starts { start <= current })
        and count_at(source, highest) is some(top)
        and reached == top.micros - source.slack
        and every done in current..at {
          if count_at(source, done) is some(count) { count.micros - source.slack <= reached }
        }
    }

    some(:uptime(ticks)) = entry.stamp else continue
    (least, most) = ticks.bounds(source.slack)
    is_known_start = starts.is_empty() or source.reboots.has(at)
    is_start = is_known_start or most < reached
    if is_start and not is_known_start and reached - least <= units.max_jitter {
      fail Refusal.contradiction(
        "{source.log.fall_text(at, highest, reached - least)}, which is too small a fall to show a "
          + "reboot. If its stamps can be off, say how far with --slack. "
          + "If it did reboot, say so with --reboot"
      )
    }

    if is_start {
      starts.add(at)
      spec current = at
    }

    if is_start or least > reached {
      reached = least
      highest = at
    }
  }

  starts
}

pub spec fn are_starts_of(source: Source, starts: Set<Size>) -> Bool {
  every at in 0..source.log.entries.size { starts.has(at) == begins_boot(source, starts, at) }
}

pub spec fn count_at(source: Source, at: Int) -> Ticks? {
  if source.log.entries.get(at)?.stamp is some(:uptime(count)) { count } else { none }
}

spec fn has_count_above(source: Source, at: Int) -> Bool {
  any above in 0..at { count_at(source, above) is not none }
}

// An entry begins a boot if it has the first count, is declared to, or has a count that can't
// follow some count of the boot so far.
spec fn begins_boot(source: Source, starts: Set<Size>, at: Int) -> Bool {
  count = count_at(source, at) else return false
  not has_count_above(source, at) or source.reboots.has(at) or any above in 0..at {
    count_at(source, above) is some(earlier)
      and earlier.micros - count.micros >= count.unit + 2 * source.slack
      and every between in above + 1..at { not starts.has(between) }
  }
}

// A boot is the log's first, is declared, or begins over a second below a count of the boot before.
spec fn is_beyond_doubt(source: Source, starts: Set<Size>, at: Int) -> Bool {
  count = count_at(source, at) else return false
  not has_count_above(source, at) or source.reboots.has(at) or any above in 0..at {
    count_at(source, above) is some(earlier)
      and earlier.micros - count.micros > 1_000_000
      and every between in above + 1..at { not starts.has(between) }
  }
}

// Returns the least time that the log's boots can have lasted in all, in microseconds.
pub fn total_length(source: Source) -> i128 {
  starts = find(source)
  var total: i128 = 0, reached = 0
  for at, entry in source.log.entries {
    some(:uptime(ticks)) = entry.stamp else continue
    if starts.has(at) { total += replace(edit reached, 0) }
    reached = max(reached, ticks.bounds(source.slack).0)
  }

  total + reached
}
