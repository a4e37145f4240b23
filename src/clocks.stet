// Says which instants a wall clock's stamps may mean.
import time
import zone { Zone }
import ./refusals { Refusal }
import ./sources { Source }
import ./spans { Readings, Span }
import ./stamps { Ticks, Wall }
import ./years
import ./units

// Returns the readings of each entry. `first_year` is the first usable stamp's, if it has none.
pub fn read_log(source: Source, first_year: Int?) -> List<Readings> {
  claim if succeeds { result.size == source.log.entries.size }

  // This comes first, since a wrong year may also make a date or a match impossible.
  if first_year is some(year) { check_written_year(source, year) }

  var readings = List<Readings>()
  for at, count in years.count_from_first(source) {
    readings.push(read_entry(source, at, first_year.map(year => year + count)))
  }

  if source.log.has_zone_names() { check_zone_names(source, readings) }
  check_line_order(source, readings)
  readings
}

// A number after a stamp with no year may be its year or may begin the message. So it supplies no
// year, but nothing may overrule it.
fn check_written_year(source: Source, first_year: Int) {
  log = source.log
  if not log.lacks_years() { return }

  first = log.entries.find_where(entry => entry.stamp is some(:wall(_)))
    else panic("a log that lacks years has a usable stamp")
  written = log.year_after_stamp(first) else return
  if written == first_year { return }

  culprit = if source.given_year is none { "the matches put" } else { "--year puts" }
  fail Refusal.contradiction(
    "{log.place(first)} has {written} after its stamp, but {culprit} it in {first_year}. "
      + "With --format, a pattern can read that number as the year, or leave it out"
  )
}

// An entry that has no full date may have been at any time.
pub fn read_entry(source: Source, entry: Size, missing_year: Int?) -> Readings {
  if source.log.entries[entry].stamp is some(:wall(wall))
      and (wall.year else missing_year) is some(year) {
    readings = read_wall(wall, year, source.zone, source.slack) catch problem {
      fail problem.refusal(source.log.place(entry), year)
    }

    return if named_pass(source, entry, readings) is some(pass) {
      Readings.only(pass)
    } else {
      readings
    }
  }

  Readings.only(spans.all_time)
}

// Returns the one pass of a repeated hour that a stamp's word names, as BST does in London.
fn named_pass(source: Source, entry: Size, readings: Readings) -> Span? {
  if not readings.is_repeated() { return none }

  word = try source.log.pass_name(entry)
  names_first = offset_of_reading(source, readings.first.earliest).name.bytes == word
  names_second = offset_of_reading(source, readings.second.earliest).name.bytes == word
  if names_first == names_second { return none }
  if names_first { readings.first } else { readings.second }
}

// This isn't part of `read_entry`, where a wrong name would rule out every year, and a match would
// get the blame.
fn check_zone_names(source: Source, readings: [Readings]) {
  for at, reading in readings {
    is_stamp_used = reading.first != spans.all_time
    if not is_stamp_used { continue }

    word = source.log.zone_name(at) else continue
    first = offset_of_reading(source, reading.first.earliest).name
    if first.bytes == word { continue }

    // A word that named just the second pass would have left that as the only reading.
    second = offset_of_reading(source, reading.second.earliest).name
    expected = if first == second { first } else { "{first} or {second}" }
    fail Refusal.contradiction(
      "{source.log.place(at)} is stamped {word.utf8_lossy()}, "
        + "but its zone's name at that time is {expected}"
    )
  }
}

pub type WallProblem = no_zone | no_such_date | skipped

fn WallProblem.refusal(self, place: Str, year: Int) -> Refusal {
  match self {
    :no_zone => :unusable("{place} has a local time, so give its zone with --zone")
    :no_such_date => :contradiction("{place} has a date that doesn't exist in {year}")
    :skipped => :contradiction("{place} has a time that its zone's clocks skipped in {year}")
  }
}

pub fn read_wall(wall: Wall, year: Int, rules: Zone?, slack: Int) -> Readings {
  date = time.Date.of(year, wall.month, wall.day) else fail WallProblem.no_such_date
  (first_offset, second_offset) = match wall.offset {
    some(offset) => (offset, offset)
    none => offsets_at(rules else fail WallProblem.no_zone, date, wall.time)
  }

  (least, most) = wall.time.bounds(slack)
  first = date.start_of_day().micros() - first_offset
  second = date.start_of_day().micros() - second_offset
  Readings {
    first: Span { earliest: first + least, latest: first + most },
    second: Span { earliest: second + least, latest: second + most },
  }
}

// Returns a zone's offset, in microseconds, when its clocks first and last showed this time.
fn offsets_at(rules: Zone, date: time.Date, ticks: Ticks) -> (Int, Int) {
  shown = time.TimeOfDay.from_ms_since_midnight(ticks.micros / 1000)
  (first, second) = match rules.to_moment(zone.LocalTime { date, time: shown }) {
    :unique(only) => (only, only)
    :ambiguous(earlier, later) => (earlier, later)
    :skipped(_, _) => fail WallProblem.skipped
  }

  ((date.at(shown) - first).micros(), (date.at(shown) - second).micros())
}

// Returns the offset that a log's zone has at the stamp whose reading begins at `earliest`.
fn offset_of_reading(source: Source, earliest: Int) -> zone.Offset {
  rules = source.zone else panic("a local time is read only with a zone")
  rules.offset_at(Moment.epoch() + (earliest + source.slack) * 1us)
}

// Says whether a stamp's own offset or zone name puts it in the second pass of the hour that
// `repeated` is in.
pub fn names_second_pass(source: Source, stamp: Readings, repeated: Readings) -> Bool {
  length = repeated.second.earliest - repeated.first.earliest
  start = stamp.first.earliest
  not stamp.is_repeated()
    and (start - repeated.second.earliest).abs() < length
    and offset_of_reading(source, start - length).seconds > offset_of_reading(source, start).seconds
}

// Says whether only a small fall rules out the first pass of a repeated hour. `reached` is where
// the reading of the highest stamp above begins.
fn is_jitter(source: Source, reading: Readings, reached: Int) -> Bool {
  // If the clocks went back between the two, as from 01:59:59 to 01:00:00, the stamps don't fall.
  reading.is_repeated()
    and reading.first.latest < reached <= reading.first.earliest + units.max_jitter
    and offset_of_reading(source, reached).seconds
      == offset_of_reading(source, reading.first.earliest).seconds
}

// The solver would find a stamp that runs backward too, but couldn't say where or by how much. And
// it would take jitter for a change of the clocks.
fn check_line_order(source: Source, readings: [Readings]) {
  var reached = -spans.horizon, reached_by: Size = 0
  for at, reading in readings {
    if is_jitter(source, reading, reached) {
      fall = source.log.fall_text(at, reached_by, reached - reading.first.earliest)
      fail Refusal.contradiction(
        "{fall}, which is too small a fall to show that the clocks went back. "
          + "If its stamps can be off, say how far with --slack"
      )
    }

    earliest = reading.earliest_from(reached) else {
      fall = source.log.fall_text(at, reached_by, reached - reading.second.earliest)
      fail Refusal.contradiction(
        "{fall}, which is above it. If its stamps can be off, say how far with --slack"
      )
    }

    if earliest > reached { reached_by = at }
    reached = earliest
  }
}
