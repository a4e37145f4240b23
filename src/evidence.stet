// Puts the stamps, the order of lines and the matches to the solver, and returns each entry's
// range.
import ./boots
import ./clocks
import ./matches { Event, Match }
import ./refusals { Refusal }
import ./solver { Link }
import ./sources { Source }
import ./spans { Readings, Span }
import ./stamps
import ./years

// What's known of one log. Both lists have an item for each entry.
pub data Timing { first_year: Int?, readings: List<Readings>, ranges: List<Span> }

pub fn weigh(sources: [Source], known: [Match]) -> List<Timing> {
  // Longer boots could carry a bound from the horizon into the calendar, and so make up a date.
  if sources.sum(boots.total_length) > stamps.calendar_seconds * stamps.second {
    fail Refusal.unusable(
      "the logs' boots add up to more than 10,000 years. If their counts jitter, use --slack"
    )
  }

  if try_weigh(sources, known) is some(timings) { return timings }

  culprits = find_conflict(known, some_of => try_weigh(sources, some_of) is none)
  if culprits.is_empty() {
    panic("a log whose order has been checked can't conflict with itself")
  }

  quoted = culprits.map(culprit => culprit.text).join(" and ")
  fail Refusal.contradiction(
    "the logs' stamps and line order rule out {quoted}"
      + (if culprits.size > 1 { " together" } else { "" })
      + ". Check the zones, or allow for error with --near or --slack"
  )
}

// A log's stamps say nothing until its year is settled, and then they may settle another log's.
fn try_weigh(sources: [Source], known: [Match]) -> List<Timing>? {
  var first_years = sources.map(source => source.year)
  loop {
    timings = try solve_with_years(sources, known, first_years)
    var has_learned = false
    for at, source in sources {
      if first_years[at] is not none or not source.log.lacks_years() { continue }
      match years.infer(source, timings[at].ranges) {
        :settled(year) => {
          first_years[at] = year
          has_learned = true
        }
        :open => {}
        :none_fits => return none
      }
    }

    if not has_learned { return timings }
  }
}

fn solve_with_years(sources: [Source], known: [Match], first_years: [Int?]) -> List<Timing>? {
  var graph = Graph {}
  for at, source in sources {
    graph.add_log(source, clocks.read_log(source, first_years[at]))
  }

  for pair in known { graph.add_match(pair) }

  ranges = try solver.solve(graph.events, graph.links)
  List.filled_by(sources.size, at => {
    (start, end) = graph.logs[at]
    Timing {
      first_year: first_years[at],
      readings: graph.events[start..end],
      ranges: ranges[start..end],
    }
  })
}

// Returns some matches that conflict, and that wouldn't if any one of them were left out. Each
// round searches for the match that tips the rest over, so it takes few runs of the solver.
fn find_conflict<E>(known: [Match], conflicts: fn([Match]) -> Bool fails E) -> List<Match> {
  var culprits = List<Match>(), suspects = known.size
  while not conflicts(culprits) {
    var harmless = 0
    while suspects - harmless > 1 {
      middle = (harmless + suspects) / 2
      if conflicts(known[..middle] + copy culprits) { suspects = middle } else { harmless = middle }
    }

    suspects -= 1
    culprits.insert(0, known[suspects])
  }

  culprits
}

// `logs` says where each log's entries start and end among the events.
type Graph { events: List<Readings> = [], links: List<Link> = [], logs: List<(Size, Size)> = [] }

fn Graph.add_log(edit self, source: Source, readings: [Readings]) {
  start = @events.size
  @events.extend(readings)
  @logs.push((start, @events.size))

  // Each boot is an event at an unknown time, which its entries are measured from.
  boot_starts = boots.find(source)
  var boot = start, last_counted: Size? = none
  for at, entry in source.log.entries {
    event = start + at
    if at > 0 { @keep_order(event - 1, event) }
    some(:uptime(ticks)) = entry.stamp else continue
    if boot_starts.has(at) {
      boot = @add_event(Readings.only(spans.all_time))

      // A line with no count may be from either side of a reboot, unless the user has said which.
      before: Size? = if at > 0 and source.reboots.has(at) { event - 1 } else { last_counted }
      if before is some(earlier) { @keep_order(earlier, boot) }
    }

    // Whatever the slack, an entry can't be older than its boot.
    (least, most) = ticks.bounds(source.slack)
    @keep_apart(boot, event, max(least, 0), most)
    last_counted = event
  }
}

fn Graph.add_match(edit self, pair: Match) {
  one = @event_for(pair.one)
  other = @event_for(pair.other)
  @keep_apart(one, other, -pair.within, pair.within)
}

fn Graph.event_for(edit self, event: Event) -> Size {
  match event {
    :entry(log, entry) => @logs[log].0 + entry
    :time(readings) => @add_event(readings)
  }
}

fn Graph.add_event(edit self, readings: Readings) -> Size {
  @events.push(readings)
  @events.size - 1
}

fn Graph.keep_order(edit self, from: Size, to: Size) { @links.push(Link { from, to, gap: 0 }) }

// Says that `to` came between `least` and `most` microseconds after `from`.
fn Graph.keep_apart(edit self, from: Size, to: Size, least: Int, most: Int) {
  @links.push(Link { from: to, to: from, gap: -most })
  @links.push(Link { from, to, gap: least })
}
