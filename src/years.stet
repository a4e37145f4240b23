// Works out the years of a log whose stamps have none, and checks one that's written after a stamp.
import time
import ./clocks
import ./refusals { Refusal }
import ./sources { Source }
import ./spans { Span }
import ./units

// A date that steps back by up to this many days is out of order, and not most of a year later.
const max_days_out_of_order = 31

const days_in_year = 366

// Returns, for each entry, how many years after the first usable stamp's its year is.
pub fn count_from_first(source: Source) -> List<Int> {
  // Both stamps of a step may be off, and a leap day and a change of the clocks can each add a day.
  whole_days = 2 * source.slack / units.day
  slack_days = if whole_days > 0 { whole_days + 2 } else { 0 }

  // Past half a year, the other direction is the nearer.
  max_fall = min(max_days_out_of_order + slack_days, days_in_year / 2)
  max_fall_over_new_year = min(1 + slack_days, days_in_year / 2 - 1)
  var years = 0, previous: Int? = none
  source.log.entries.map(entry => {
    some(:wall(wall)) = entry.stamp else return years
    if wall.year is not none { return years }

    date =
      time.Date.of(units.any_leap_year, wall.month, wall.day) else panic("a stamp's date exists")
    today = date.day_of_year()
    step = today - (previous else today)
    if step < -max_fall { years += 1 }

    // A line of December was written late, after one of January.
    if days_in_year - step <= max_fall_over_new_year { years -= 1 }
    previous = today
    years
  })
}

pub type Verdict = settled(Int) | open | none_fits

// Looks for the year of the first usable stamp, given the ranges that the other evidence allows.
pub fn infer(source: Source, ranges: [Span]) -> Verdict {
  // A line with no usable stamp may be any number of years from its neighbors, so it's left out.
  stamped = List
    .filled_by(ranges.size, at => Size(at))
    .filter(at => source.log.entries[at].stamp is some(:wall(_)))
  anchor = stamped.min_by(at => ranges[at].latest - ranges[at].earliest) else return :open
  counts = count_from_first(source)
  (lowest, highest) = years_to_try(source, stamped, ranges, counts) else return :open
  var candidates = List.filled_by(max(highest - lowest + 1, 0), at => lowest + at)
  candidates.retain(year => fits(source, anchor, year + counts[anchor], ranges[anchor]))

  // The last candidate is kept even if another entry rules it out, because reading the whole log
  // in that year then says what's wrong, and where.
  for at, range in ranges {
    if candidates.size <= 1 { break }
    candidates.retain(year => fits(source, at, year + counts[at], range))
  }

  match candidates {
    [] => :none_fits
    [only] => :settled(only)
    else => :open
  }
}

// Returns the lowest and the highest year that the first usable stamp could have, or none if the
// stamped entries are unbounded on one side.
fn years_to_try(source: Source, stamped: [Size], ranges: [Span], counts: [Int]) -> (Int, Int)? {
  first = try stamped.first_where(at => spans.date_of(ranges[at].earliest) is not none)
  last = try stamped.last_where(at => spans.date_of(ranges[at].latest) is not none)
  earliest = try spans.date_of(ranges[first].earliest)
  latest = try spans.date_of(ranges[last].latest)

  // A zone's offset can put a stamp in the year next to UTC's, and slack can put it further off.
  margin = 1 + source.slack.ceil_div(365 * units.day)
  (earliest.year - margin - counts[first], latest.year + margin - counts[last])
}

fn fits(source: Source, entry: Size, year: Int, range: Span) -> Bool {
  readings = clocks.read_entry(source, entry, year) catch :contradiction(_) { return false }
  readings.earliest_from(range.earliest) is some(found) and found <= range.latest
}

// A number after a stamp with no year may be its year or may begin the message. So it supplies no
// year, but nothing may overrule it.
pub fn check_written_year(source: Source, first_year: Int) {
  log = source.log
  if not log.lacks_years() { return }

  first = log.entries.find_where(entry => entry.stamp is some(:wall(_)))
    else panic("a log that lacks years has a usable stamp")
  written = log.year_after_stamp(first) else return
  if written == first_year { return }

  culprit = if source.given_year is none { "the matches put" } else { "--year puts" }
  fail Refusal.contradiction(
    "{log.place(first)} has {written} after its stamp, but {culprit} it in {first_year}. "
      + "With --format, a pattern can read that number as the year, or leave it out"
  )
}
