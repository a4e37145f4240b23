// Reads a stamp in a built-in form at the start of a line. What instant it means is left to the
// clocks module.
import time
import ./endings
import ./offsets
import ./units { second }
import ./words

// A count of microseconds, cut short to a whole `unit`. So 12.5 s is anything up to 12.599999 s.
pub data Ticks { micros: Int, unit: Int }

// `fraction` is empty, or is a point or comma and digits. Those after the sixth are dropped.
fn Ticks.of(seconds: Int, fraction: [u8]) -> Ticks {
  if fraction.is_empty() { return Ticks { micros: seconds * second, unit: second } }

  digits = fraction[1..].first_items(6)
  count = digits.to_int() else panic("a fraction has only digits")
  unit = [100_000, 10_000, 1000, 100, 10, 1][digits.size - 1]
  Ticks { micros: seconds * second + count * unit, unit }
}

// Returns the least and the most that the true count may be, if it can be off by `slack`.
pub fn Ticks.bounds(self, slack: Int) -> (Int, Int) {
  (@micros - slack, @micros + @unit - 1 + slack)
}

// What a wall clock showed. `offset` is how far it was ahead of UTC, in microseconds.
pub data Wall {
  year: Int?,
  month: Int,
  day: Int,
  time: Ticks,
  offset: Int?,
  // An AM or PM follows that would change the time, but that was taken as part of the message.
  has_unread_marker: Bool = false,
}

// An impossible stamp has the right shape, but names a time such as February 30.
pub type Stamp = wall(Wall) | uptime(Ticks) | impossible

pub type BuiltInForm =
  | dated       // 2026-10-25 01:30:00
  | yearless    // Oct 25 01:30:00
  | kernel      // [   12.345678]
  | any_number  // 12 or 12.5, as seconds since boot

// Returns the form of the line's stamp. Too many lines begin with a number to guess `any_number`.
pub fn detect(line: [u8]) -> BuiltInForm? {
  [BuiltInForm.dated, :yearless, :kernel].first_where(form => parse(line, form) is not none)
}

// Says whether a line that has no stamp in its file's form might still be taken for an entry.
pub fn resembles_stamp(line: [u8], has_bare_counts: Bool) -> Bool {
  text = without_debris(line)
  var reader = Reader { rest: text }
  while reader.eat(" ") or reader.eat("\t") or reader.eat_color() {}
  if begins_with_minute(reader.rest) or parse(reader.rest, :kernel) is not none { return true }
  if not has_bare_counts { return false }

  // Digits that run on, as in 250ms, count only if nothing but carriage returns is before them.
  debris = line[..line.size - text.size]
  (text is ['0'..='9', ..] | ['[', '0'..='9', ..] and debris.all(byte => byte == '\r'))
    or parse(reader.rest, :any_number) is not none
}

// Says whether a stamp comes right after a carriage return in the middle of a line.
pub fn has_stamp_after_return(line: [u8]) -> Bool {
  // The CR of a CR LF is dropped only for speed.
  var rest = without_debris(line.strip_suffix("\r") else line)
  while rest.find('\r') is some(at) {
    rest = without_debris(rest[at..])
    if detect(rest) is not none { return true }
  }

  false
}

// Says whether a text begins with a date, an hour and minutes, with or without seconds.
fn begins_with_minute(text: [u8]) -> Bool {
  var reader = Reader { rest: text }
  _ = reader.eat("[")
  date = if reader.rest is ['0'..='9', ..] { reader.full_date() } else { reader.yearless_date() }
  date is not none and reader.hour_and_minute() is not none
}

pub fn parse(line: [u8], form: BuiltInForm) -> Stamp? {
  var reader = Reader { rest: line }
  reader.stamp(form)
}

// Returns the whole word of capital letters that's one space after the line's stamp.
pub fn capitals_after(line: [u8]) -> [u8]? {
  words.leading_capitals(try (try text_after(line)).strip_prefix(" "))
}

// Returns the number that's one space after the line's stamp, if it could be a year.
pub fn year_after(line: [u8]) -> Int? {
  var reader = Reader { rest: try text_after(line) }
  number = try reader.field(" ", 4)
  is_ended = reader.rest is [] | ['\r'] | [' ' | ':', ..]
  if is_ended and 1970 <= number <= 2099 { number } else { none }
}

// Returns what follows the line's stamp.
fn text_after(line: [u8]) -> [u8]? {
  var reader = Reader { rest: line }
  _ = try reader.stamp(try detect(line))
  reader.rest
}

// Reads a text that's all one stamp, with a year and an offset.
pub fn parse_instant(text: [u8]) -> Wall? {
  var reader = Reader { rest: text }
  some(:wall(wall)) = reader.time_on(try reader.full_date()) else return none
  if wall.offset is none or not reader.rest.is_empty() { return none }
  wall
}

// Reads a text that's all one number of seconds. Returns none if it's longer than the calendar.
pub fn parse_seconds(text: [u8]) -> Ticks? {
  var reader = Reader { rest: text }
  seconds = try reader.digits().parse_digits_max(10, units.calendar_seconds)
  reader.fraction(seconds, words.point_or_comma)
}

// Returns a line without the NULs, carriage returns and byte-order marks that it begins with. A
// power cut often leaves a run of NULs before the next line that's written, and a serial console
// may end its lines in LF and then CR.
pub fn without_debris(line: [u8]) -> [u8] {
  var rest = line
  loop {
    rest = match rest {
      [0 | '\r', ..] => rest[1..]
      [0xef, 0xbb, 0xbf, ..] => rest[byte_order_mark.size..]
      else => return rest
    }
  }
}

pub const byte_order_mark: [u8; 3] = [0xef, 0xbb, 0xbf]
const color_set = ascii_set("0123456789;")

type Reader { rest: [u8] }

fn Reader.eat(edit self, prefix: [u8]) -> Bool {
  @rest = @rest.strip_prefix(prefix) else return false
  true
}

fn Reader.digits(edit self) -> [u8] {
  found = words.leading_digits(@rest)
  @rest = @rest[found.size..]
  found
}

// Reads a number of exactly `size` digits, and the separator that comes before it.
fn Reader.field(edit self, separator: [u8], size: Int) -> Int? {
  if not @eat(separator) { return none }
  found = @digits()
  if found.size == size { found.to_int() } else { none }
}

// Reads any fraction of a second, after one of `points`.
fn Reader.fraction(edit self, seconds: Int, points: AsciiSet) -> Ticks {
  found = words.leading_fraction(@rest, points)
  @rest = @rest[found.size..]
  Ticks.of(seconds, found)
}

fn Reader.eat_color(edit self) -> Bool {
  if not @rest.starts_with("\u{1b}[") { return false }
  @rest = @rest[@rest.skip(2, color_set)..].strip_prefix("m") else return false
  true
}

fn Reader.stamp(edit self, form: BuiltInForm) -> Stamp? {
  @rest = without_debris(@rest)
  is_bracketed = @eat("[")
  match form {
    :dated => @time_on(try @full_date())
    :yearless => @time_on(try @yearless_date())
    :kernel | :any_number => {
      while is_bracketed and @eat(" ") {}
      stamp = try @uptime()
      is_whole = stamp is :uptime(ticks) and ticks.unit == second
      if form == :kernel and (is_whole or not is_bracketed or not @eat("]")) { return none }
      if form == :any_number and not @ends_count() { return none }
      stamp
    }
  }
}

fn Reader.uptime(edit self) -> Stamp? {
  found = @digits()
  if found.is_empty() { return none }
  if found.to_int() is some(seconds) and seconds <= units.calendar_seconds {
    return :uptime(@fraction(seconds, "."))
  }

  _ = @fraction(0, ".")
  :impossible
}

// Digits aren't a count if they run on, as in 0x7f, 250ms, 10.0.0.1 or 2026-10-25.
fn Reader.ends_count(self) -> Bool {
  if @rest is ['.' | ':' | '-', '0'..='9', ..] | ['/', ..] { return false }
  not words.runs_on(:token, @rest)
    or ["s", "sec", "secs", "seconds"].any(unit => words.strip(@rest, unit, :token) is not none)
}

// A date as it's written, which may not exist.
data Date { year: Int?, month: Int, day: Int }

fn Reader.full_date(edit self) -> Date? {
  year = try @field("", 4)
  separator = if @rest.starts_with("/") { "/" } else { "-" }
  month = try @field(separator, 2)
  day = try @field(separator, 2)
  if not (@eat("T") or @eat(" ") or @eat("t")) { return none }
  Date { year, month, day }
}

fn Reader.yearless_date(edit self) -> Date? {
  month = 1 + (try time.month_names.find_where(name => @rest.starts_with(name[..3])))
  @rest = @rest[3..]
  if not (@eat("  ") or @eat(" ")) { return none }
  day_digits = @digits()
  if day_digits.size > 2 or not @eat(" ") { return none }
  Date { year: none, month, day: try day_digits.to_int() }
}

fn Reader.hour_and_minute(edit self) -> (Int, Int)? {
  _ = @eat(" ")  // An hour of one digit may be padded.
  hour_digits = @digits()
  if hour_digits.size > 2 { return none }
  (try hour_digits.to_int(), try @field(":", 2))
}

// Reads the time of day and any offset that follow a date.
fn Reader.time_on(edit self, written: Date) -> Stamp? {
  Date { year, month, day } = written
  (hour, minute) = try @hour_and_minute()
  seconds = try @field(":", 2)
  ending = endings.read(@rest, hour, has_year: year is not none) catch offsets.BadOffset(_) {
    return :impossible
  }

  @rest = ending.rest
  date = time.Date.of(year else units.any_leap_year, month, day)
  if date is none or hour > 23 or minute > 59 or seconds > 59 { return :impossible }

  var ticks = Ticks.of((hour * 60 + minute) * 60 + seconds, ending.fraction)
  ticks.micros += ending.shift
  :wall(Wall {
    year,
    month,
    day,
    time: ticks,
    offset: ending.offset,
    has_unread_marker: ending.has_unread_marker,
  })
}
