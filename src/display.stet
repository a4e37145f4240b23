// Writes a range of instants as dates and times of day.
import ./spans { Instant, Span }
import ./stamps

// The date is left off the latest time when it's the same as the earliest's.
pub fn range_text(range: Span) -> Text {
  earliest = instant_text(range.earliest)
  is_one_day = range.earliest.floor_div(stamps.day) == range.latest.floor_div(stamps.day)
  latest = if is_one_day and range.is_dated() {
    time_text(range.latest)
  } else {
    instant_text(range.latest)
  }

  "{earliest} .. {latest}"
}

fn instant_text(instant: Instant) -> Text {
  date = spans.date_of(instant) else return "?"
  "{date} {time_text(instant)}"
}

fn time_text(instant: Instant) -> Text {
  micros = instant.floor_mod(stamps.day)
  seconds = micros / stamps.second
  clock =
    "{(seconds / 3600).zero_pad(2)}:{(seconds / 60 % 60).zero_pad(2)}:{(seconds % 60).zero_pad(2)}"
  "{clock}.{(micros % stamps.second).zero_pad(6)}"
}
