// Weighs the stamps, the order of lines and the matches, and returns each entry's range or says why
// there is none.
import ./boots
import ./graph
import ./log_readings
import ./matches { Match }
import ./refusals { Refusal }
import ./sources { Source }
import ./spans { Readings, Span }
import ./units
import ./years

// What's known of one log. Both lists have an item for each entry.
pub data Timing {
  first_year: Int?,  // the first usable stamp's, whether it was given or the matches settled it
  boot_starts: Set<Size>,
  readings: List<Readings>,
  ranges: List<Span>,
}

pub fn weigh(sources: [Source], known: [Match]) -> List<Timing> {
  // Longer boots could carry a bound from the horizon into the calendar, and so make up a date.
  if sources.sum(boots.total_length) > units.calendar_seconds * units.second {
    fail Refusal.unusable(
      "the logs' boots add up to more than 10,000 years. If their counts jitter, use --slack"
    )
  }

  if try_weigh(sources, known) is some(timings) { return timings }

  culprits = find_conflict(known, some_of => try_weigh(sources, some_of) is none)
  if culprits.is_empty() {
    panic("a log whose order has been checked can't conflict with itself")
  }

  quoted = culprits.map(culprit => culprit.text).join(" and ")
  fail Refusal.contradiction(
    "the logs' stamps and line order rule out {quoted}"
      + (if culprits.size > 1 { " together" } else { "" })
      + ". Check the zones, or allow for error with --near or --slack"
  )
}

// A log's stamps say nothing until its year is settled, and then they may settle another log's.
fn try_weigh(sources: [Source], known: [Match]) -> List<Timing>? {
  var first_years = sources.map(source => source.given_year)
  loop {
    timings = try solve_with_years(sources, known, first_years)
    var has_learned = false
    for at, source in sources {
      if first_years[at] is not none or not source.log.lacks_years() { continue }
      match years.infer(source, timings[at].ranges) {
        :settled(year) => {
          first_years[at] = year
          has_learned = true
        }
        :open => {}
        :none_fits => return none
      }
    }

    if not has_learned { return timings }
  }
}

fn solve_with_years(sources: [Source], known: [Match], first_years: [Int?]) -> List<Timing>? {
  var readings = List.filled_by(sources.size, at => log_readings.read(sources[at], first_years[at]))
  boot_starts = sources.map(boots.find)

  // The prover can find this for itself, but only after a long search.
  prove every log in 0..sources.size { readings[log].size == sources[log].log.entries.size }
  var ranges = try graph.find_ranges(sources, readings, boot_starts, known)
  List.filled_by(sources.size, at => Timing {
    first_year: first_years[at],
    boot_starts: boot_starts[at],
    readings: replace(edit readings[at], []),
    ranges: replace(edit ranges[at], []),
  })
}

// Returns some matches that conflict, and that wouldn't if any one of them were left out. Each
// round searches for the match that tips the rest over, so it takes few runs of the solver.
fn find_conflict<E>(known: [Match], conflicts: fn([Match]) -> Bool fails E) -> List<Match> {
  var culprits = List<Match>(), suspects = known.size
  while not conflicts(culprits) {
    var harmless = 0
    while suspects - harmless > 1 {
      middle = (harmless + suspects) / 2
      if conflicts(known[..middle] + copy culprits) { suspects = middle } else { harmless = middle }
    }

    suspects -= 1
    culprits.insert(0, known[suspects])
  }

  culprits
}
