// Reads the zone that a stamp gives itself, as an offset from UTC. Each function looks at the start
// of a text and changes nothing, so one that finds no offset leaves it all for the next to try.
import ./units { second }
import ./words

// How many microseconds a clock is ahead of UTC, and the text that follows the offset.
pub data Offset { micros: Int, rest: [u8] }

// What's joined to a time has to be an offset, but isn't one that a zone could have, such
// as +25:00.
pub type BadOffset {}

// Reads a text that's all one offset, such as +02:00, and returns its microseconds.
pub fn parse(text: [u8]) -> Int? {
  offset = try signed(text)
  if offset.rest.is_empty() { offset.micros } else { none }
}

// Reads any zone in the text that follows a time. An offset after UTC or GMT overrules the name.
pub fn after_time(text: [u8]) -> Offset? {
  if text is ['Z' | 'z', ..] and not words.runs_on(:mark, text[1..]) {
    return Offset { micros: 0, rest: text[1..] }
  }

  rest = after_utc_name(text) else return joined(text) else spaced(text, needs_colon: false)
  joined(rest) else spaced(rest, needs_colon: true) else Offset { micros: 0, rest }
}

// Returns what follows UTC or GMT, which may have a space before it.
fn after_utc_name(text: [u8]) -> [u8]? {
  name = text.strip_prefix(" ") else text
  words.strip(name, "UTC", :token) else words.strip(name, "GMT", :token)
}

// Reads an offset that has no space before it.
fn joined(text: [u8]) -> Offset? {
  if text is not ['+' | '-', '0'..='9', ..] or has_two_points(text[1..]) { return none }

  is_between_hyphens = text[0] == '-' and text.get(text.skip(1, words.digit_set)) == '-'
  if is_between_hyphens { return likely(text) }
  signed(text) else fail BadOffset {}
}

// Says whether the digits that begin a text run on through two points, as in 10.0.0.1 or 1.2.3.
fn has_two_points(text: [u8]) -> Bool {
  var rest = text
  for _ in 0..2 {
    rest = rest[words.leading_digits(rest).size..]
    if rest is not ['.', '0'..='9', ..] { return false }
    rest = rest[1..]
  }

  true
}

// Reads a space and an offset.
fn spaced(text: [u8], needs_colon: Bool) -> Offset? {
  number = try text.strip_prefix(" ")
  offset = try likely(number)
  has_colon = number["+01".size] == ':'
  if needs_colon and not has_colon { return none }

  // With seconds, as in +00:00:03, it's a length of time.
  if has_colon and two_digits_after_colon(offset.rest) is not none { none } else { offset }
}

// After a space or between hyphens, a number may be the start of the message, so it has to stand
// alone and look like a real zone's.
fn likely(text: [u8]) -> Offset? {
  offset = try signed(text)
  has_minutes = text.size - offset.rest.size >= "+0100".size
  runs_on = words.runs_on(:token, offset.rest) or offset.rest is ['.', '0'..='9', ..]
  is_real = offset.micros.abs() <= 14 * 3600 * second and offset.micros % (900 * second) == 0
  if has_minutes and is_real and not runs_on { offset } else { none }
}

// Reads +01, +0100 or +01:00.
fn signed(text: [u8]) -> Offset? {
  sign = match text {
    ['+', ..] => 1
    ['-', ..] => -1
    else => return none
  }

  digits = words.leading_digits(text[1..])
  after_digits = text[1 + digits.size..]
  (minutes, rest) = match digits.size {
    2 if after_digits is [':', '0'..='9', ..] =>
      (try two_digits_after_colon(after_digits), after_digits[":00".size..])
    2 => (0, after_digits)
    4 => (try digits[2..].to_int(), after_digits)
    else => return none
  }

  hours = try digits[..2].to_int()
  if hours > 23 or minutes > 59 { return none }
  Offset { micros: sign * (hours * 60 + minutes) * 60 * second, rest }
}

// Reads a colon and a number of just two digits.
fn two_digits_after_colon(text: [u8]) -> Int? {
  digits = words.leading_digits(try text.strip_prefix(":"))
  if digits.size == 2 { digits.to_int() } else { none }
}
