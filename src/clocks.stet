// Says which instants one stamp of a wall clock may mean, in its year and its log's zone.
import time
import zone { Zone }
import ./refusals { Refusal }
import ./sources { Source }
import ./spans { Readings, Span }
import ./stamps { Ticks, Wall }

// An entry that has no full date may have been at any time.
pub fn read_entry(source: Source, entry: Size, missing_year: Int?) -> Readings {
  if source.log.entries[entry].stamp is some(:wall(wall))
      and (wall.year else missing_year) is some(year) {
    readings = read_wall(wall, year, source.zone, source.slack) catch problem {
      fail problem.refusal(source.log.place(entry), year)
    }

    return if named_pass(source, entry, readings) is some(pass) {
      Readings.only(pass)
    } else {
      readings
    }
  }

  Readings.only(spans.all_time)
}

// Returns the one pass of a repeated hour that a stamp's word names, as BST does in London.
fn named_pass(source: Source, entry: Size, readings: Readings) -> Span? {
  if not readings.is_repeated() { return none }

  word = try source.log.pass_name(entry)
  names_first = offset_of_reading(source, readings.first.earliest).name.bytes == word
  names_second = offset_of_reading(source, readings.second.earliest).name.bytes == word
  if names_first == names_second { return none }
  if names_first { readings.first } else { readings.second }
}

pub type WallProblem = no_zone | no_such_date | skipped

fn WallProblem.refusal(self, place: Str, year: Int) -> Refusal {
  match self {
    :no_zone => :unusable("{place} has a local time, so give its zone with --zone")
    :no_such_date => :contradiction("{place} has a date that doesn't exist in {year}")
    :skipped => :contradiction("{place} has a time that its zone's clocks skipped in {year}")
  }
}

pub fn read_wall(wall: Wall, year: Int, rules: Zone?, slack: Int) -> Readings {
  date = time.Date.of(year, wall.month, wall.day) else fail WallProblem.no_such_date
  (first_offset, second_offset) = match wall.offset {
    some(offset) => (offset, offset)
    none => offsets_at(rules else fail WallProblem.no_zone, date, wall.time)
  }

  (least, most) = wall.time.bounds(slack)
  first = date.start_of_day().micros() - first_offset
  second = date.start_of_day().micros() - second_offset
  Readings {
    first: Span { earliest: first + least, latest: first + most },
    second: Span { earliest: second + least, latest: second + most },
  }
}

// Returns a zone's offset, in microseconds, when its clocks first and last showed this time.
fn offsets_at(rules: Zone, date: time.Date, ticks: Ticks) -> (Int, Int) {
  shown = time.TimeOfDay.from_ms_since_midnight(ticks.micros / 1000)
  (first, second) = match rules.to_moment(zone.LocalTime { date, time: shown }) {
    :unique(only) => (only, only)
    :ambiguous(earlier, later) => (earlier, later)
    :skipped(_, _) => fail WallProblem.skipped
  }

  ((date.at(shown) - first).micros(), (date.at(shown) - second).micros())
}

// Returns the offset that a log's zone has at the stamp whose reading begins at `earliest`.
pub fn offset_of_reading(source: Source, earliest: Int) -> zone.Offset {
  rules = source.zone else panic("a local time is read only with a zone")
  rules.offset_at(Moment.epoch() + (earliest + source.slack) * 1us)
}
