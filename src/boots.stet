// Finds where a log that counts seconds since boot starts counting again.
import ./sources { Source }

// Returns the first entry of each boot. A new boot begins where the user says so, or where the
// count falls by more than the stamps' precision and slack can explain.
pub fn find(source: Source) -> Set<Size> {
  var starts = Set<Size>(), reached = 0
  for at, entry in source.log.entries {
    some(:uptime(ticks)) = entry.stamp else continue
    (least, most) = ticks.bounds(source.slack)
    if starts.is_empty() or most < reached or source.reboots.has(at) {
      starts.add(at)
      reached = least
    }

    reached = max(reached, least)
  }

  starts
}

// Returns the least time that the log's boots can have lasted in all, in microseconds.
pub fn total_length(source: Source) -> i128 {
  starts = find(source)
  var total: i128 = 0, reached = 0
  for at, entry in source.log.entries {
    some(:uptime(ticks)) = entry.stamp else continue
    if starts.has(at) { total += replace(edit reached, 0) }
    reached = max(reached, ticks.bounds(source.slack).0)
  }

  total + reached
}
