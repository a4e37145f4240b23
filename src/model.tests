// A slow, plain way to work out an incident's timeline. It finds the least gap between every two
// events, and then tries every choice of pass for the stamps in a repeated hour. It must stay
// independent of the program's own code.
import ./incidents { Event, Incident, Logbook }

// An end is none if nothing bounds it.
pub data Range { earliest: Int?, latest: Int? }

// An event has no `spans` if it may have been at any time. Otherwise it was in one of them.
// `gaps[(a, b)]` is the least that b can have been after a.
type Puzzle { spans: List<List<(Int, Int)>?> = [], gaps: Map<(Int, Int), Int> = Map() }

fn Puzzle.add_event(edit self, spans: List<(Int, Int)>?) -> Int {
  event = @spans.size
  @spans.push(spans)
  @gaps[(event, event)] = 0
  event
}

fn Puzzle.add_gap(edit self, from: Int, to: Int, gap: Int) {
  @gaps[(from, to)] = max(gap, @gaps.get((from, to)) else gap)
}

// Returns false if a boot would begin at a fall of one second or less.
fn Puzzle.add_boots(edit self, log: Logbook, events: [Int]) -> Bool {
  var boot = 0, in_this_boot = List<(Int, Int)>()
  for at, entry in log.entries {
    count = entry.shown else continue
    has_fallen = in_this_boot.any(((_, earlier)) => earlier - count >= log.unit + 2 * log.slack)
    is_small = in_this_boot.all(((_, earlier)) => earlier - count <= 1_000_000)
    if has_fallen and is_small and not entry.is_declared_reboot { return false }
    if in_this_boot.is_empty() or has_fallen or entry.is_declared_reboot {
      boot = @add_event(none)
      for (event, _) in in_this_boot { @add_gap(event, boot, 0) }
      in_this_boot.clear()
    }

    if entry.is_declared_reboot {
      for event in events[..at] { @add_gap(event, boot, 0) }
    }

    @add_gap(boot, events[at], 0)
    @add_gap(boot, events[at], count - log.slack)
    @add_gap(events[at], boot, 1 - count - log.unit - log.slack)
    in_this_boot.push((events[at], count))
  }

  true
}

// Returns every event's range, or none if no choice of passes fits.
fn Puzzle.solve(edit self) -> List<Range>? {
  size = @spans.size
  for middle in 0..size {
    for from in 0..size {
      first_leg = @gaps.get((from, middle)) else continue
      for to in 0..size {
        if @gaps.get((middle, to)) is some(leg) { @add_gap(from, to, first_leg + leg) }
      }
    }

    if @gaps.any(((from, to), gap) => from == to and gap > 0) { return none }
  }

  var choices: List<List<(Int, Int, Int)>> = [[]]
  for event, spans in @spans {
    passes = spans else continue
    choices = choices.flat_map(chosen => passes.map(((low, high)) => chosen + [(event, low, high)]))
  }

  outcomes = choices
    .map(chosen => List.filled_by(size, event => Range {
      earliest: chosen.filter_map(((other, low, _)) => low + (try @gaps.get((other, event)))).max(),
      latest: chosen.filter_map(((other, _, high)) => high - (try @gaps.get((event, other)))).min(),
    }))
    .filter(ranges => not ranges.any(range => is_before(range, range)))
  if outcomes.is_empty() { return none }

  List.filled_by(size, event => Range {
    earliest: outcomes.filter_map(ranges => ranges[event].earliest).min(),
    latest: outcomes.filter_map(ranges => ranges[event].latest).max(),
  })
}

fn is_before(one: Range, other: Range) -> Bool {
  one.latest is some(latest) and other.earliest is some(earliest) and latest < earliest
}

fn stamp_spans(incident: Incident, log: Logbook, shown: Int, word: Text?) -> List<(Int, Int)> {
  place = incident.place
  offsets = Set.of([place.offset_at(place.change() - 1), place.offset_at(place.change())]).keys()
  instants: List<Int> = if log.style == :utc {
    [shown]
  } else {
    offsets
      .filter(offset => place.offset_at(shown - offset) == offset)
      .map(offset => shown - offset)
  }

  named = instants.filter(instant => word is not none and place.name_at(instant) == word)
  must_be_named = log.has_patterns and log.style != :utc and word is not none
  passes = if named.size == 1 or must_be_named { named } else { instants }
  passes.map(instant => (instant - log.slack, instant + log.unit - 1 + log.slack))
}

// Says whether a fall of one second or less would rule out a first pass. Once the clocks have gone
// back, any other fall that isn't explained fits no choice of passes.
fn has_jitter(incident: Incident, log: Logbook) -> Bool {
  var above = List<Int>()
  for entry in log.entries {
    shown = entry.shown else continue
    fall = (above.max() else shown) - shown
    passes = stamp_spans(incident, log, shown, entry.word)
    if fall >= log.unit + 2 * log.slack { return fall <= 1_000_000 and passes.size == 2 }

    names_second_pass = passes.first() != stamp_spans(incident, log, shown, none).first()
    if names_second_pass { return false }

    above.push(shown)
  }

  false
}

// Says whether the first usable stamp is followed by a year that isn't its own.
fn names_other_year(log: Logbook) -> Bool {
  if log.style != :yearless or log.has_patterns { return false }
  first = log.entries.first_where(entry => entry.shown is not none) else return false
  first.word is none
    and (first.shown, first.number) is (some(shown), some(number))
    and 1970 <= number <= 2099
    and "{number}" != incidents.clock_text("%Y", shown)
}

fn ranges_using(incident: Incident, has_usable_stamps: [Bool]) -> List<List<Range>>? {
  var puzzle = Puzzle {}, events = List<List<Int>>()
  for at, log in incident.logs {
    if has_usable_stamps[at] and (has_jitter(incident, log) or names_other_year(log)) {
      return none
    }

    own = log.entries.map(
      entry => puzzle.add_event(
        if has_usable_stamps[at] {
          entry.shown.map(shown => stamp_spans(incident, log, shown, entry.word))
        } else {
          none
        }
      )
    )

    for below in 1..own.size { puzzle.add_gap(own[below - 1], own[below], 0) }
    if log.style == :uptime and not puzzle.add_boots(log, own) { return none }
    events.push(own)
  }

  for tie in incident.ties {
    ends = [tie.one, tie.other].map(event => match event {
      :entry(log, entry) => events[log][entry]
      :time(shown, unit) => puzzle.add_event([(shown, shown + unit - 1)])
    })

    puzzle.add_gap(ends[0], ends[1], -tie.within)
    puzzle.add_gap(ends[1], ends[0], -tie.within)
  }

  ranges = try puzzle.solve()
  events.map(own => own.map(event => ranges[event]))
}

// Returns the range of each entry of each log, or none if the evidence contradicts itself.
// An incident lasts for hours, so once a log's stamps are bounded, only their true year can fit.
pub fn ranges_of(incident: Incident) -> List<List<Range>>? {
  var has_usable_stamps = incident.logs.map(log => {
    log.style is :utc | :local or (log.style == :yearless and log.is_year_given)
  })

  loop {
    ranges = try ranges_using(incident, has_usable_stamps)
    before = has_usable_stamps
    for at, log in incident.logs {
      stamped = List
        .filled_by(log.entries.size, entry => entry)
        .filter(entry => log.entries[entry].shown is not none)
      if log.style == :yearless
          and stamped.any(entry => ranges[at][entry].earliest is not none)
          and stamped.any(entry => ranges[at][entry].latest is not none) {
        has_usable_stamps[at] = true
      }
    }

    if has_usable_stamps == before { return ranges }
  }
}

pub data Row { log: Size, entry: Size, range: Range }

fn bound_text(incident: Incident, instant: Int) -> Text {
  if not incident.is_shown_locally { return incidents.clock_text("%F %T%.6f", instant) }

  place = incident.place
  offset = place.offset_at(instant)
  text = incidents.clock_text("%F %T%.6f", instant + offset)
  set_back = place.offset_at(place.change() - 1) - place.offset_at(place.change())
  is_repeated = place.change() - set_back <= instant < place.change() + set_back
  sign = if offset < 0 { "-" } else { "+" }
  if is_repeated { text + incidents.clock_text("{sign}%R", offset.abs()) } else { text }
}

fn range_text(incident: Incident, range: Range) -> Text {
  ends = [range.earliest, range.latest].map(end => end.map(at => bound_text(incident, at)) else "?")
  "{ends[0]} .. {ends[1].trim_prefix("{ends[0].cut(' ').0} ")}"
}

// Returns the lines that show these rows in this order, without the header.
pub fn printed(incident: Incident, rows: [Row]) -> List<Text> {
  place_width = rows.map(row => incident.logs[row.log].place(row.entry).size).max() else 0
  var lines = List<Text>(), start = 0
  for end in 1..=rows.size {
    is_certain = rows[..end].all(above => {
      rows[end..].all(below => above.log == below.log or is_before(above.range, below.range))
    })

    if not is_certain { continue }
    gutter = if end - start > 1 { "|" } else { " " }
    if gutter == "|" {
      lines.push("[ order uncertain between files: {end - start} entries")
    }

    for row in rows[start..end] {
      log = incident.logs[row.log]
      range = range_text(incident, row.range)
      label = "{range.pad_end(45)}  {log.place(row.entry).pad_end(place_width)}"
      for at, line in log.lines(row.entry) {
        lines.push("{gutter} {if at == 0 { label } else { " ".repeat(label.size) }}  {line}")
      }
    }

    if gutter == "|" { lines.push("]") }
    start = end
  }

  lines
}
