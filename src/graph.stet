// Turns the logs and the matches into the solver's events and links.
import ./boots
import ./histories { Evidence, boots_above, times_in }
import ./matches { Event, Match }
import ./solver { Link }
import ./sources { Source }
import ./spans { Readings, Span }

// Returns the range of each entry of each log, or none if the evidence contradicts itself.
// `readings` and `boot_starts` have an item for each log.
pub fn find_ranges(
  sources: [Source],
  readings: [List<Readings>],
  boot_starts: [Set<Size>],
  known: [Match],
) -> List<List<Span>>? {
  proved require has_each_log(sources, readings, boot_starts)
  spec evidence = Evidence { sources, readings, boot_starts, known }

  // Each entry gets one range.
  claim if result is some(found) {
    found.size == sources.size
      and every log, ranges in found { ranges.size == sources[log].log.entries.size }
  }

  // Whatever really happened, it isn't refused, and each entry's time is inside its range.
  claim every history: [Int] {
    if evidence.allows(history) {
      result is some(found) and every log, ranges in found {
        every at, range in ranges { range.holds(history[evidence.log_start(log) + at]) }
      }
    }
  }

  // All the entries could have been at their earliest, or at their latest. So no range is too wide,
  // and evidence that contradicts itself gets none.
  claim if result is some(found) {
    any history: [Int] {
      evidence.allows(history) and every log, ranges in found {
        every at, range in ranges { history[evidence.log_start(log) + at] == range.earliest }
      }
    }
  }

  claim if result is some(found) {
    any history: [Int] {
      evidence.allows(history) and every log, ranges in found {
        every at, range in ranges { history[evidence.log_start(log) + at] == range.latest }
      }
    }
  }

  graph = build(sources, readings, boot_starts, known)
  ranges = try solver.solve(graph.events, graph.links)

  // These are the two histories that the last two claims ask for.
  prove evidence.allows(ranges.map(range => Int(range.earliest)))
    and evidence.allows(ranges.map(range => Int(range.latest)))
  graph.logs.map(((start, end)) => copy ranges[start..end])
}

spec fn has_each_log(
  sources: [Source],
  readings: [List<Readings>],
  boot_starts: [Set<Size>],
) -> Bool {
  readings.size == sources.size
    and boot_starts.size == sources.size
    and every log, source in sources {
      readings[log].size == source.log.entries.size
        and boots.are_starts_of(source, boot_starts[log])
    }
}

fn build(
  sources: [Source],
  readings: [List<Readings>],
  boot_starts: [Set<Size>],
  known: [Match],
) -> Graph {
  proved require has_each_log(sources, readings, boot_starts)
  spec evidence = Evidence { sources, readings, boot_starts, known }
  claim result.logs.size == sources.size and result.is_laid_out_like(evidence)
  claim every history: [Int] {
    solver.fits(history, result.events, result.links) == evidence.allows(history)
  }

  var graph = Graph {}
  for at, source in sources {
    invariant graph.logs.size == at and graph.is_laid_out_like(evidence)
    invariant graph.events.size == evidence.log_start(at)
    invariant every history: [Int] {
      graph.allows(history) == every log in 0..at { evidence.log_allows(log, history) }
    }

    graph.add_log(source, readings[at], boot_starts[at])
  }

  for at, pair in known {
    invariant graph.events.size == evidence.match_start(at)
    invariant every history: [Int] {
      graph.allows(history)
        == ((every log in 0..sources.size { evidence.log_allows(log, history) })
          and every done in 0..at { evidence.match_allows(done, history) })
    }

    graph.add_match(pair)
  }

  graph
}

// `logs` says where each log's entries start and end among the events.
type Graph { events: List<Readings> = [], links: List<Link> = [], logs: List<(Size, Size)> = [] }

// The history may go on past the events that the graph has so far.
spec fn Graph.allows(self, history: [Int]) -> Bool {
  @events.size <= history.size
    and (every at, readings in @events { readings.allow(history[at]) })
    and obeys_all(history, @links)
}

spec fn obeys_all(history: [Int], links: [Link]) -> Bool {
  every link in links { solver.obeys(history, link) }
}

spec fn Graph.is_laid_out_like(self, evidence: Evidence) -> Bool {
  @logs.size <= evidence.readings.size and every log, bounds in @logs {
    bounds.0 == evidence.log_start(log)
      and bounds.1 == bounds.0 + evidence.readings[log].size
      and bounds.1 <= @events.size
  }
}

spec fn Graph.position(self, event: Event, next: Int) -> Int {
  if event is :entry(log, entry) and log < @logs.size { @logs[log].0 + entry } else { next }
}

fn Graph.add_log(edit self, source: Source, readings: [Readings], boot_starts: Set<Size>) {
  proved require readings.size == source.log.entries.size, boots.are_starts_of(source, boot_starts)
  spec first = (old @events).size
  claim @logs == old @logs + [(first, first + readings.size)]
  claim @events.size == first + readings.size + boots_above(boot_starts, readings.size)
  claim every history: [Int] {
    @allows(history)
      == ((old self).allows(history)
        and histories.agrees_with_log(history, first, source, readings, boot_starts))
  }

  start = @events.size
  @events.extend(readings)
  @logs.push((start, @events.size))

  // Each boot is an event at an unknown time, which its entries are measured from.
  var boot = start, last_counted: Size? = none
  for at, entry in source.log.entries {
    invariant @events.size == start + readings.size + boots_above(boot_starts, at)
    invariant every event in start + readings.size..@events.size {
      @events[event].first == spans.all_time and @events[event].second == spans.all_time
    }

    invariant match last_counted {
      some(event) => start <= event
        and event - start == histories.counted_above(source, at)
        and boot == @events.size - 1
      none => histories.counted_above(source, at) < 0
        and every above in 0..at { boots.count_at(source, above) is none }
    }

    invariant every history: [Int] {
      if history.size >= start + readings.size + boots_above(boot_starts, readings.size) {
        obeys_all(history, @links)
          == (obeys_all(history, old @links) and every done in 0..at {
            histories.agrees_with_entry(history, start, source, boot_starts, done)
          })
      }
    }

    event = start + at
    if at > 0 { @keep_order(event - 1, event) }
    some(:uptime(ticks)) = entry.stamp else continue
    if boot_starts.has(at) {
      boot = @add_event(Readings.only(spans.all_time))

      // A line with no count may be from either side of a reboot, unless the user has said which.
      before: Size? = if at > 0 and source.reboots.has(at) { event - 1 } else { last_counted }
      if before is some(earlier) { @keep_order(earlier, boot) }
    }

    // Whatever the slack, an entry can't be older than its boot.
    (least, most) = ticks.bounds(source.slack)
    @keep_apart(boot, event, max(least, 0), most)
    last_counted = event
  }
}

fn Graph.add_match(edit self, pair: Match) {
  spec next = (old @events).size
  claim @logs == old @logs and @events.size == next + times_in(pair.one) + times_in(pair.other)
  claim if pair.one is :entry(log, _) { log < @logs.size }
  claim if pair.other is :entry(log, _) { log < @logs.size }
  claim every history: [Int] {
    @allows(history)
      == ((old self).allows(history)
        and histories.agrees_with_match(
          history,
          pair,
          @position(pair.one, next),
          @position(pair.other, next + times_in(pair.one)),
        ))
  }

  one = @event_for(pair.one)
  other = @event_for(pair.other)
  @keep_apart(one, other, -pair.within, pair.within)
}

fn Graph.event_for(edit self, event: Event) -> Size {
  match event {
    :entry(log, entry) => @logs[log].0 + entry
    :time(readings) => @add_event(readings)
  }
}

fn Graph.add_event(edit self, readings: Readings) -> Size {
  @events.push(readings)
  @events.size - 1
}

fn Graph.keep_order(edit self, from: Size, to: Size) {
  claim @events == old @events and @logs == old @logs
  claim every history: [Int] {
    obeys_all(history, @links)
      == (obeys_all(history, old @links)
        and from < history.size
        and to < history.size
        and history[from] <= history[to])
  }

  @links.push(Link { from, to, gap: 0 })
}

// Says that `to` came between `least` and `most` microseconds after `from`.
fn Graph.keep_apart(edit self, from: Size, to: Size, least: Int, most: Int) {
  claim @events == old @events and @logs == old @logs
  claim every history: [Int] {
    obeys_all(history, @links)
      == (obeys_all(history, old @links)
        and from < history.size
        and to < history.size
        and least <= history[to] - history[from] <= most)
  }

  @links.push(Link { from: to, to: from, gap: -most })
  @links.push(Link { from, to, gap: least })
}
