// Says which instants a wall clock's stamps may mean.
import time
import zone { Zone }
import ./refusals { Refusal }
import ./sources { Source }
import ./spans { Readings, Span }
import ./stamps { Wall }

// Returns the readings of each entry. One that has no full date may have been at any time.
pub fn read_log(source: Source) -> List<Readings> {
  var readings = List<Readings>()
  for at, entry in source.log.entries {
    if entry.stamp is some(:wall(wall)) and wall.year is some(year) {
      readings.push(read_wall(wall, year, source.zone, source.slack) catch problem {
        fail problem.refusal(source.log.place(at), year)
      })
    } else {
      readings.push(Readings.only(spans.all_time))
    }
  }

  check_line_order(source, readings)
  readings
}

pub type WallProblem = no_zone | no_such_date | skipped

fn WallProblem.refusal(self, place: Str, year: Int) -> Refusal {
  match self {
    :no_zone => :unusable("{place} has a local time, so give its zone with --zone")
    :no_such_date => :contradiction("{place} has a date that doesn't exist in {year}")
    :skipped => :contradiction("{place} has a time that its zone's clocks skipped in {year}")
  }
}

pub fn read_wall(wall: Wall, year: Int, rules: Zone?, slack: Int) -> Readings {
  date = time.Date.of(year, wall.month, wall.day) else fail WallProblem.no_such_date
  (first, second) = if wall.offset is some(offset) {
    instant = date.start_of_day().micros() + wall.time.micros - offset
    (instant, instant)
  } else {
    local_instants(rules else fail WallProblem.no_zone, date, wall.time.micros)
  }

  reach = wall.time.unit - 1 + slack
  Readings {
    first: Span { earliest: first - slack, latest: first + reach },
    second: Span { earliest: second - slack, latest: second + reach },
  }
}

// Returns the first and the last instant at which a zone's clocks showed this date and time.
fn local_instants(rules: Zone, date: time.Date, micros: Int) -> (Int, Int) {
  shown = zone.LocalTime { date, time: time.TimeOfDay.from_ms_since_midnight(micros / 1000) }
  (first, second) = match rules.to_moment(shown) {
    :unique(only) => (only, only)
    :ambiguous(earlier, later) => (earlier, later)
    :skipped(_, _) => fail WallProblem.skipped
  }

  (first.micros() + micros % 1000, second.micros() + micros % 1000)
}

// The solver would find a stamp that runs backward too, but couldn't say where or by how much.
fn check_line_order(source: Source, readings: [Readings]) {
  var reached = -spans.horizon, reached_by: Size = 0
  for at, reading in readings {
    earliest = reading.earliest_from(reached) else {
      step = (reached - reading.second.earliest) * 1us
      fail Refusal.contradiction(
        "{source.log.place(at)} is stamped {time.format_duration(step)} before {source.log.place(reached_by)}, "
          + "which is above it. If its stamps can be off, say how far with --slack"
      )
    }

    if earliest > reached { reached_by = at }
    reached = earliest
  }
}
