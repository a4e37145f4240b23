// Turns the logs and the matches into the solver's events and links.
import ./matches { Event, Match }
import ./solver { Link }
import ./sources { Source }
import ./spans { Readings, Span }

// Returns the range of each entry of each log, or none if the evidence contradicts itself.
// `readings` and `boot_starts` have an item for each log.
pub fn find_ranges(
  sources: [Source],
  readings: [List<Readings>],
  boot_starts: [Set<Size>],
  known: [Match],
) -> List<List<Span>>? {
  var graph = Graph {}
  for at, source in sources { graph.add_log(source, readings[at], boot_starts[at]) }
  for pair in known { graph.add_match(pair) }

  ranges = try solver.solve(graph.events, graph.links)
  graph.logs.map(((start, end)) => copy ranges[start..end])
}

// `logs` says where each log's entries start and end among the events.
type Graph { events: List<Readings> = [], links: List<Link> = [], logs: List<(Size, Size)> = [] }

fn Graph.add_log(edit self, source: Source, readings: [Readings], boot_starts: Set<Size>) {
  start = @events.size
  @events.extend(readings)
  @logs.push((start, @events.size))

  // Each boot is an event at an unknown time, which its entries are measured from.
  var boot = start, last_counted: Size? = none
  for at, entry in source.log.entries {
    event = start + at
    if at > 0 { @keep_order(event - 1, event) }
    some(:uptime(ticks)) = entry.stamp else continue
    if boot_starts.has(at) {
      boot = @add_event(Readings.only(spans.all_time))

      // A line with no count may be from either side of a reboot, unless the user has said which.
      before: Size? = if at > 0 and source.reboots.has(at) { event - 1 } else { last_counted }
      if before is some(earlier) { @keep_order(earlier, boot) }
    }

    // Whatever the slack, an entry can't be older than its boot.
    (least, most) = ticks.bounds(source.slack)
    @keep_apart(boot, event, max(least, 0), most)
    last_counted = event
  }
}

fn Graph.add_match(edit self, pair: Match) {
  one = @event_for(pair.one)
  other = @event_for(pair.other)
  @keep_apart(one, other, -pair.within, pair.within)
}

fn Graph.event_for(edit self, event: Event) -> Size {
  match event {
    :entry(log, entry) => @logs[log].0 + entry
    :time(readings) => @add_event(readings)
  }
}

fn Graph.add_event(edit self, readings: Readings) -> Size {
  @events.push(readings)
  @events.size - 1
}

fn Graph.keep_order(edit self, from: Size, to: Size) { @links.push(Link { from, to, gap: 0 }) }

// Says that `to` came between `least` and `most` microseconds after `from`.
fn Graph.keep_apart(edit self, from: Size, to: Size, least: Int, most: Int) {
  @links.push(Link { from: to, to: from, gap: -most })
  @links.push(Link { from, to, gap: least })
}
