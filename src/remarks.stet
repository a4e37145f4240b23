// The notes at the top of the merged log, which say what was inferred and what was left open.
import ./clocks
import ./evidence { Timing }
import ./sources { Source }
import ./spans { Readings, Span }
import ./years

// Something to say about each of some lines, of which there may be none.
type Remark { lines: List<Size>, text: Text }

pub fn about(source: Source, timing: Timing) -> List<Text> {
  remarks = about_years(source, timing) + about_boots(source, timing) + about_stamps(source, timing)
  remarks.filter_map(remark => {
    first = try remark.lines.first()
    others = if remark.lines.size > 1 { " and {remark.lines.size - 1} more" } else { "" }
    "{source.log.name}:{first}{others}: {remark.text}"
  })
}

fn about_years(source: Source, timing: Timing) -> List<Remark> {
  counts = years.count_from_first(source)
  verdict = match timing.first_year {
    some(year) => "the matches put the first stamp in {year}"
    none => "nothing settles the year, so this log's stamps aren't used. Give --year or --match"
  }

  [
    remark_on(
      source,
      verdict,
      at => at == 0 and source.given_year is none and source.log.lacks_years(),
    ),
    remark_on(
      source,
      "the date falls, so this is taken as a new year",
      at => at > 0 and counts[at] > counts[at - 1],
    ),
  ]
}

fn about_boots(source: Source, timing: Timing) -> List<Remark> {
  starts = timing.boot_starts
  first = starts.keys().first() else return []
  [
    remark_on(
      source,
      "the count falls, so this is taken as a new boot. If it's jitter, use --slack",
      at => at != first and starts.has(at) and not source.reboots.has(at),
    ),
    remark_on(
      source,
      "nothing dates the boot that starts here. Tie one of its entries to an event with --match",
      at => starts.has(at) and not timing.ranges[at].is_dated(),
    ),
  ]
}

fn about_stamps(source: Source, timing: Timing) -> List<Remark> {
  falls = find_falls(source, timing.readings)
  [
    remark_on(
      source,
      "the time falls, so the clocks are taken to have gone back. If it's jitter, use --slack",
      at => falls.has(at),
    ),
    remark_on(
      source,
      "the evidence doesn't settle which pass of a repeated hour this is",
      at => is_unsettled(timing.readings[at], timing.ranges[at]),
    ),
    remark_on(
      source,
      "no usable stamp, so only the surrounding evidence places this",
      at => source.log.entries[at].stamp is none | some(:impossible),
    ),
    remark_on(
      source,
      "the AM or PM after this stamp is taken as part of the message, so it may be 12 hours off",
      at => source.log.entries[at].stamp is some(:wall(wall)) and wall.has_unread_marker,
    ),
    Remark {
      lines: source.log.foreign_lines,
      text: "a stamp unlike the file's first, taken as part of the message above",
    },
  ]
}

fn remark_on(source: Source, text: Str, applies_to_entry: fn(Size) -> Bool) -> Remark {
  var lines = List<Size>()
  for at, entry in source.log.entries {
    if applies_to_entry(at) { lines.push(entry.line) }
  }

  Remark { lines, text }
}

// Returns the entries at which line order first rules out the first pass of a repeated hour. The
// entry that does so may be several lines up. Below a stamp that names the second pass, nothing is
// inferred, so those entries are left out.
fn find_falls(source: Source, readings: [Readings]) -> Set<Size> {
  // `reached` is where the first pass of the highest stamp since the last fall begins.
  var falls = Set<Size>(), reached = -spans.horizon, searched: Size = 0
  for at, reading in readings {
    if reading.first.latest >= reached {
      reached = max(reached, reading.first.earliest)
      continue
    }

    // The search stops at a stamp that names the pass, since that may serve later entries too.
    while searched < at and not names_second_pass(source, readings[searched], reading) {
      searched += 1
    }

    if searched == at { falls.add(at) }

    // The clocks have gone back, so measure from here. Otherwise each later stamp would be noted as
    // another fall, until one passed the highest before the change.
    reached = reading.first.earliest
  }

  falls
}

// Says whether a stamp's own offset or zone name puts it in the second pass of the hour that
// `repeated` is in.
fn names_second_pass(source: Source, stamp: Readings, repeated: Readings) -> Bool {
  length = repeated.second.earliest - repeated.first.earliest
  start = stamp.first.earliest
  not stamp.is_repeated()
    and (start - repeated.second.earliest).abs() < length
    and clocks.offset_of_reading(source, start - length).seconds
      > clocks.offset_of_reading(source, start).seconds
}

fn is_unsettled(readings: Readings, range: Span) -> Bool {
  readings.is_repeated()
    and range.earliest <= readings.first.latest
    and range.latest >= readings.second.earliest
}
