// Writes a range of instants as a zone's dates and times of day.
import time
import zone { Zone }
import ./refusals { Refusal }
import ./sources
import ./spans { Instant, Span }
import ./units

// `name` is as the user typed it. The default has no `rules`, so it costs no lookups.
pub type DisplayZone { pub readonly name: Text, rules: Zone? }

pub fn DisplayZone.utc() -> DisplayZone { DisplayZone { name: "UTC", rules: none } }

pub fn DisplayZone.parse(text: Str) -> DisplayZone {
  rules = sources.parse_zone(text) catch :unusable(reason) {
    fail Refusal.unusable("--display-zone {reason}")
  }

  DisplayZone { name: text, rules }
}

// The date is left off the latest time when it's the same as the earliest's.
pub fn DisplayZone.range_text(self, range: Span) -> Text {
  earliest = @clock_time(range.earliest)
  latest = @clock_time(range.latest)
  end = if latest is some(shown) and earliest?.date == shown.date {
    shown.time_text()
  } else {
    bound_text(latest)
  }

  "{bound_text(earliest)} .. {end}"
}

// What a zone's clocks show.
type ClockTime {
  date: time.Date,
  micros: Int,                         // since midnight
  offset: zone.OffsetSeconds? = none,  // says which pass this is, if the clocks show it twice
}

// Returns none if the zone's date is outside the years 0 to 9999, whatever the date is in UTC.
fn DisplayZone.clock_time(self, instant: Instant) -> ClockTime? {
  claim if is_ordinary(instant) {
    result is some(shown)
      and shown.is_ahead_of(instant, @offset_at(instant))
      and (shown.offset is none or shown.offset == @offset_at(instant))
  }

  rules = @rules else return ClockTime.at(instant, 0)
  moment = lookup_moment(instant)
  offset = rules.offset_at(moment).seconds
  shown = try ClockTime.at(instant, offset)

  // With no offsets, a range from one pass of a repeated hour to the other would look settled.
  is_repeated = rules.to_moment(rules.to_local(moment)) is :ambiguous(_, _)
  if is_repeated { ClockTime { ..shown, offset } } else { shown }
}

// A Zone misses a change of the clocks that's outside the years 0 to 9999 in UTC, even if its own
// date is inside them. So near either end it's asked about 400 years further in, where the dates,
// the weekdays and the rules are the same.
fn lookup_moment(instant: Instant) -> Moment {
  claim if is_ordinary(instant) { result == Moment.from_ms(instant.floor_div(1000)) }

  moment = Moment.from_ms(instant.floor_div(1000))
  four_centuries = 146_097 * 24h
  match time.date(moment).year {
    0 => moment + four_centuries
    9999 => moment - four_centuries
    else => moment
  }
}

fn ClockTime.at(instant: Instant, offset: zone.OffsetSeconds) -> ClockTime? {
  claim if result is some(shown) { shown.is_ahead_of(instant, offset) }

  shifted = try Instant.of(instant + offset * units.second)
  ClockTime { date: try spans.date_of(shifted), micros: shifted.floor_mod(units.day) }
}

fn bound_text(bound: ClockTime?) -> Text {
  shown = bound else return "?"
  "{shown.date} {shown.time_text()}"
}

fn ClockTime.time_text(self) -> Text {
  text = "{clock_text(@micros / units.second)}.{(@micros % units.second).zero_pad(6)}"
  if @offset is some(seconds) { text + offset_text(seconds) } else { text }
}

// Some zones had offsets that weren't whole minutes.
fn offset_text(seconds: zone.OffsetSeconds) -> Text {
  sign = if seconds < 0 { "-" } else { "+" }
  "{sign}{clock_text(seconds.abs()).trim_suffix(":00")}"
}

fn clock_text(seconds: Int) -> Text {
  "{(seconds / 3600).zero_pad(2)}:{(seconds / 60 % 60).zero_pad(2)}:{(seconds % 60).zero_pad(2)}"
}

// Any zone's date is then in the years 1 to 9998, which are those that a Zone's own claims cover.
spec fn is_ordinary(instant: Instant) -> Bool {
  margin = (375 * 24h).ms()
  time.min_millis + margin <= instant.floor_div(1000) <= time.max_millis - margin
}

spec fn DisplayZone.offset_at(self, instant: Instant) -> zone.OffsetSeconds {
  rules = @rules else return 0
  rules.offset_at(Moment.from_ms(instant.floor_div(1000))).seconds
}

spec fn ClockTime.is_ahead_of(self, instant: Instant, seconds: Int) -> Bool {
  0 <= @micros < 86_400_000_000
    and @date.start_of_day().micros() + @micros == instant + 1_000_000 * seconds
}

// A reader can't take a bound for another instant, such as the other pass of a repeated hour.
pub proof fn no_two_instants_look_alike(display_zone: DisplayZone, one: Instant, other: Instant) {
  require is_ordinary(one), is_ordinary(other), one != other
  claim display_zone.clock_time(one) != display_zone.clock_time(other)
}
