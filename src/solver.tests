fn span(earliest: Int, latest: Int) -> Span { Span { earliest, latest } }

fn twice(start: Int) -> Readings {
  Readings { first: span(start, start), second: span(start + 60, start + 60) }
}

const unknown = Readings.only(spans.all_time)
const in_order = Link { from: 0, to: 1, gap: 0 }

test "stamps that rise through a repeated hour stay open, and a step back settles both" {
  expect solve([twice(10), twice(50)], [in_order]) == [span(10, 70), span(50, 110)]
  expect solve([twice(50), twice(10)], [in_order]) == [span(50, 50), span(70, 70)]
}

test "a cycle that gains one microsecond is refused at once, though nothing bounds it" {
  size = each(1, 2, 3, 1000)
  links = List.filled_by(size, at => Link {
    from: at,
    to: (at + 1) % size,
    gap: if at == 0 { 1 } else { 0 },
  })

  expect solve(List.filled(size, unknown), links) is none
}

type Small = Int where 0 <= it <= 3
type SmallGap = Int where -4 <= it <= 3
data SmallEvent { start: Small, width: Small, repeat: Small }
data SmallLink { from: Small, to: Small, gap: SmallGap }

fn SmallEvent.instants(self) -> List<Int> {
  List.filled_by(@width + 1, at => @start + at).flat_map(at => [at, at + 2 * @repeat])
}

test "the ranges are those found by trying every history" (
  events: [SmallEvent; 4],
  links: List<SmallLink>,
) {
  var histories: List<List<Int>> = [[]]
  for event in events {
    histories = histories.flat_map(history => event.instants().map(at => history + [at]))
  }

  histories.retain(history => links.all(link => history[link.to] - history[link.from] >= link.gap))
  found = solve(
    events.map(event => Readings {
      first: span(event.start, event.start + event.width),
      second: span(event.start + 2 * event.repeat, event.start + 2 * event.repeat + event.width),
    }),
    links.map(link => Link { from: link.from, to: link.to, gap: link.gap }),
  )

  if histories.is_empty() {
    expect found is none
    return
  }

  expect found == List.filled_by(4, event => {
    instants = histories.map(history => history[event]).sorted()
    span(instants[0], instants[instants.size - 1])
  })
}
