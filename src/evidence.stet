// Puts the stamps and the order of lines to the solver, and returns each entry's range.
import ./clocks
import ./solver { Link }
import ./sources { Source }
import ./spans { Readings, Span }

// What's known of one log. Both lists have an item for each entry.
pub data Timing { readings: List<Readings>, ranges: List<Span> }

pub fn weigh(sources: [Source]) -> List<Timing> {
  var graph = Graph {}
  for source in sources { graph.add_log(clocks.read_log(source)) }

  ranges = solver.solve(graph.events, graph.links) else panic("each log's order was checked")
  graph.logs.map(((start, end)) => Timing {
    readings: graph.events[start..end],
    ranges: ranges[start..end],
  })
}

// `logs` says where each log's entries start and end among the events.
type Graph { events: List<Readings> = [], links: List<Link> = [], logs: List<(Size, Size)> = [] }

fn Graph.add_log(edit self, readings: [Readings]) {
  start = @events.size
  @events.extend(readings)
  @logs.push((start, @events.size))
  for event in start + 1..@events.size { @links.push(Link { from: event - 1, to: event, gap: 0 }) }
}
