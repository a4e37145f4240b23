// Instants, and the spans of time that they're known to lie in.
import time

// About 18,000 years, which is as far as a Moment reaches. It stands in for "no bound".
pub const horizon = 1 << 59

// Microseconds since 1970 in UTC. Unlike a Moment's, its arithmetic is never clamped.
pub type Instant = Int where -horizon <= it <= horizon

// Returns none outside the years 0 to 9999, which is where a bound stays if nothing dates it.
pub fn date_of(instant: Instant) -> time.Date? {
  ms = instant.floor_div(1000)
  if time.min_millis <= ms <= time.max_millis { time.date(Moment.from_ms(ms)) } else { none }
}

// Both ends are included.
pub data Span { earliest: Instant, latest: Instant } where earliest <= latest

pub const all_time = Span { earliest: -horizon, latest: horizon }

pub fn Span.is_dated(self) -> Bool {
  date_of(@earliest) is not none and date_of(@latest) is not none
}

pub spec fn Span.holds(self, instant: Int) -> Bool { @earliest <= instant <= @latest }

// What a stamp may mean. The two spans differ only for a time that the clocks showed twice.
pub data Readings { first: Span, second: Span }
  where first.earliest <= second.earliest, first.latest <= second.latest

pub fn Readings.only(span: Span) -> Readings { Readings { first: span, second: span } }

pub fn Readings.is_repeated(self) -> Bool { @first != @second }

pub spec fn Readings.allow(self, instant: Int) -> Bool {
  @first.holds(instant) or @second.holds(instant)
}

// Returns the earliest instant that's allowed and isn't before `bound`.
pub fn Readings.earliest_from(self, bound: Int) -> Instant? {
  claim if result is some(found) { @allow(found) and found >= bound }
  claim every instant: Int {
    if @allow(instant) and instant >= bound { result is some(found) and found <= instant }
  }

  if bound <= @first.latest { return max(bound, @first.earliest) }
  if bound <= @second.latest { return max(bound, @second.earliest) }
  none
}

// Returns the latest instant that's allowed and isn't after `bound`.
pub fn Readings.latest_until(self, bound: Int) -> Instant? {
  claim if result is some(found) { @allow(found) and found <= bound }
  claim every instant: Int {
    if @allow(instant) and instant <= bound { result is some(found) and found >= instant }
  }

  if bound >= @second.earliest { return min(bound, @second.latest) }
  if bound >= @first.earliest { return min(bound, @first.latest) }
  none
}
