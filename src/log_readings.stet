// Reads all of a log's stamps in their years, and refuses the log if they can't all be true.
import ./clocks
import ./refusals { Refusal }
import ./sources { Source }
import ./spans { Readings }
import ./units
import ./years

// Returns the readings of each entry. `first_year` is the first usable stamp's, if it has none.
pub fn read(source: Source, first_year: Int?) -> List<Readings> {
  claim if succeeds { result.size == source.log.entries.size }

  // This comes first, since a wrong year may also make a date or a match impossible.
  if first_year is some(year) { years.check_written_year(source, year) }

  var readings = List<Readings>()
  for at, count in years.count_from_first(source) {
    readings.push(clocks.read_entry(source, at, first_year.map(year => year + count)))
  }

  if source.log.has_zone_names() { check_zone_names(source, readings) }
  check_line_order(source, readings)
  readings
}

// This isn't part of `clocks.read_entry`, where a wrong name would rule out every year, and a match
// would get the blame.
fn check_zone_names(source: Source, readings: [Readings]) {
  for at, reading in readings {
    is_stamp_used = reading.first != spans.all_time
    if not is_stamp_used { continue }

    word = source.log.zone_name(at) else continue
    first = clocks.offset_of_reading(source, reading.first.earliest).name
    if first.bytes == word { continue }

    // A word that named just the second pass would have left that as the only reading.
    second = clocks.offset_of_reading(source, reading.second.earliest).name
    expected = if first == second { first } else { "{first} or {second}" }
    fail Refusal.contradiction(
      "{source.log.place(at)} is stamped {word.utf8_lossy()}, "
        + "but its zone's name at that time is {expected}"
    )
  }
}

// The solver would find a stamp that runs backward too, but couldn't say where or by how much. And
// it would take jitter for a change of the clocks.
fn check_line_order(source: Source, readings: [Readings]) {
  var reached = -spans.horizon, reached_by: Size = 0
  for at, reading in readings {
    if is_jitter(source, reading, reached) {
      fall = source.log.fall_text(at, reached_by, reached - reading.first.earliest)
      fail Refusal.contradiction(
        "{fall}, which is too small a fall to show that the clocks went back. "
          + "If its stamps can be off, say how far with --slack"
      )
    }

    earliest = reading.earliest_from(reached) else {
      fall = source.log.fall_text(at, reached_by, reached - reading.second.earliest)
      fail Refusal.contradiction(
        "{fall}, which is above it. If its stamps can be off, say how far with --slack"
      )
    }

    if earliest > reached { reached_by = at }
    reached = earliest
  }
}

// Says whether only a small fall rules out the first pass of a repeated hour. `reached` is where
// the reading of the highest stamp above begins.
fn is_jitter(source: Source, reading: Readings, reached: Int) -> Bool {
  // If the clocks went back between the two, as from 01:59:59 to 01:00:00, the stamps don't fall.
  reading.is_repeated()
    and reading.first.latest < reached <= reading.first.earliest + units.max_jitter
    and clocks.offset_of_reading(source, reached).seconds
      == clocks.offset_of_reading(source, reading.first.earliest).seconds
}
