// Reads what the user knows about events that happened together.
import ./clocks
import ./refusals { Refusal }
import ./sources { Source }
import ./spans { Readings }
import ./stamps

pub type Event = entry(log: Size, entry: Size) | time(Readings)

// Two events at most `within` microseconds apart, in either order. `text` is how the user put it.
pub data Match { one: Event, other: Event, within: Int, text: Text }

// With no tolerance, the events are one and the same.
pub fn parse(given: [Source], one: Str, other: Str, tolerance: Str? = none) -> Match {
  (within, text) = match tolerance {
    some(length) => (sources.parse_tolerance(length), "--near {one} {other} {length}")
    none => (0, "--match {one} {other}")
  }

  Match { one: parse_event(given, one), other: parse_event(given, other), within, text }
}

fn parse_event(given: [Source], text: Str) -> Event {
  if stamps.parse_instant(text) is some(wall) and wall.year is some(year) {
    return :time(clocks.read_wall(wall, year, none, 0) catch _ {
      panic("an instant needs no zone")
    })
  }

  // A time that lacks its offset also ends in a colon and a number, but it names no log.
  is_bad_time = stamps.parse(text, :dated) is not none
    and not given.any(source => source.log.name.ends_with(text.cut_last(':').0))
  if not is_bad_time and sources.find_entry(given, text) is some((log, entry)) {
    return :entry(log, entry)
  }

  fail Refusal.unusable("{text} isn't LOG:LINE or a time such as 2026-10-25T01:30:00Z")
}
