// Works out how early and how late each event can have been, from what each one's stamp may mean
// and from links between events. It knows nothing of logs.
//
// A *history* gives each event one instant. Of two histories that fit the evidence, the earlier
// instant of each event fits too, and so does the later. So pushing bounds along the links until
// none moves finds the exact ranges, with no search through the readings of a repeated hour.
import ./spans { Readings, Span }

// The event `to` happened at least `gap` microseconds after the event `from`. A negative gap says
// how much earlier it may have been.
pub data Link { from: Size, to: Size, gap: Gap }

type Gap = Int where -2 * spans.horizon <= it <= 2 * spans.horizon

pub spec fn fits(history: [Int], events: [Readings], links: [Link]) -> Bool {
  history.size == events.size
    and (every at in 0..events.size { events[at].allow(history[at]) })
    and every link in links { obeys(history, link) }
}

pub spec fn obeys(history: [Int], link: Link) -> Bool {
  link.from < history.size
    and link.to < history.size
    and history[link.from] + link.gap <= history[link.to]
}

spec fn covers(ranges: [Span], history: [Int]) -> Bool {
  ranges.size == history.size and every at in 0..ranges.size { ranges[at].holds(history[at]) }
}

spec fn ends_are_allowed(ranges: [Span], events: [Readings]) -> Bool {
  ranges.size == events.size and every at in 0..events.size {
    events[at].allow(ranges[at].earliest) and events[at].allow(ranges[at].latest)
  }
}

// Returns each event's range, or none if the evidence contradicts itself.
pub fn solve(events: [Readings], links: [Link]) -> List<Span>? {
  require every link in links { link.from < events.size and link.to < events.size }

  // Whatever really happened, it isn't refused, and it's inside the ranges.
  claim every history: [Int] {
    if fits(history, events, links) { result is some(found) and covers(found, history) }
  }

  // Both ends of every range could really have happened.
  claim if result is some(found) {
    fits(found.map(range => Int(range.earliest)), events, links)
      and fits(found.map(range => Int(range.latest)), events, links)
  }

  var ranges =
    events.map(event => Span { earliest: event.first.earliest, latest: event.second.latest })
  var raised_by: List<Size?> = List.filled(events.size, none)
  var is_forward = true
  loop {
    // Narrowing never shuts out a history that fits.
    invariant every history: [Int] {
      if fits(history, events, links) { covers(ranges, history) }
    }

    if links.all(link => is_settled(ranges, link)) { return ranges }

    // Lower bounds travel down a log and upper bounds travel up it, so the sweeps take turns.
    var last_raised: Size? = none
    for step in 0..links.size {
      at = if is_forward { step } else { links.size - 1 - step }
      link = links[at]
      if ranges[link.from].earliest + link.gap > ranges[link.to].earliest {
        raised_by[link.to] = at
        last_raised = link.to
      }

      if not tighten(edit ranges, events, link) { return none }
    }

    if last_raised is some(event) and leads_to_paradox(links, raised_by, event) { return none }
    is_forward = not is_forward
  }
}

fn is_settled(ranges: [Span], link: Link) -> Bool {
  ranges[link.from].earliest + link.gap <= ranges[link.to].earliest
    and ranges[link.from].latest + link.gap <= ranges[link.to].latest
}

// Narrows the ranges at both ends of a link. Returns false if that leaves one of them empty.
fn tighten(edit ranges: List<Span>, events: [Readings], link: Link) -> Bool {
  proved require link.from < events.size, link.to < events.size, ends_are_allowed(ranges, events)
  claim ends_are_allowed(ranges, events)
  claim every history: [Int] {
    if covers(old ranges, history)
        and obeys(history, link)
        and events[link.from].allow(history[link.from])
        and events[link.to].allow(history[link.to]) {
      result and covers(ranges, history)
    }
  }

  later = ranges[link.to]
  floor = max(later.earliest, ranges[link.from].earliest + link.gap)
  earliest = events[link.to].earliest_from(floor) else return false
  if earliest > later.latest { return false }
  ranges[link.to] = Span { ..later, earliest }

  earlier = ranges[link.from]
  ceiling = min(earlier.latest, later.latest - link.gap)
  latest = events[link.from].latest_until(ceiling) else return false
  if latest < earlier.earliest { return false }
  ranges[link.from] = Span { ..earlier, latest }
  true
}

// Follows the links that raised `start` backward, and returns true if they go round a cycle that
// puts an event after itself. Such a cycle could otherwise creep forward a microsecond a sweep.
// The mark moves up after each power of two steps, as in Brent's algorithm.
fn leads_to_paradox(links: [Link], raised_by: [Size?], start: Size) -> Bool {
  claim every history: [Int] {
    if (every link in links { obeys(history, link) }) { not result }
  }

  var mark = start, event = start, gap_to_mark: i128 = 0
  for step in 1..3 * raised_by.size + 1 {
    invariant every history: [Int] {
      if (every link in links { obeys(history, link) }) and event < history.size {
        mark < history.size and history[event] + gap_to_mark <= history[mark]
      }
    }

    link = links[raised_by[event] else return false]
    if link.to != event { panic("an event is only raised by a link that leads to it") }
    event = link.from
    gap_to_mark += link.gap
    if event == mark { return gap_to_mark > 0 }
    if (step & (step - 1)) == 0 {
      mark = event
      gap_to_mark = 0
    }
  }

  false
}
