// Reads what follows a built-in stamp's seconds: a fraction, an AM or PM, and a zone, in that
// order. Any of them may be missing, and what looks like one may be the start of the message.
import ./offsets
import ./units { day }
import ./words

pub data Ending {
  fraction: [u8] = [],              // with its point or comma
  shift: Int = 0,                   // the microseconds that an AM or PM adds to the time
  has_unread_marker: Bool = false,  // one that would change the time is left in the message
  offset: Int? = none,
  rest: [u8],
}

// `text` follows the seconds of a stamp whose hour is written as `hour`.
pub fn read(text: [u8], hour: Int, has_year: Bool) -> Ending {
  fraction = words.leading_fraction(text, words.point_or_comma)
  after_fraction = text[fraction.size..]
  marker = leading_marker(after_fraction, has_year)
  if marker is some(clear) and clear.is_clear {
    zone = offsets.after_time(clear.rest)
    rest = zone?.rest else clear.rest
    return Ending { fraction, shift: clear.shift(hour), offset: zone?.micros, rest }
  }

  if offsets.after_time(after_fraction) is some(zone) {
    return Ending { fraction, offset: zone.micros, rest: zone.rest }
  }

  // This comes last, since the letters of a PM or a zone don't make a column of the digits.
  has_unread_marker = marker is some(unread) and unread.shift(hour) != 0
  if is_column(fraction, after_fraction) { return Ending { has_unread_marker, rest: text } }
  Ending { fraction, has_unread_marker, rest: after_fraction }
}

// Digits after a comma are a CSV log's next column if they run on, as in 250,GET, 10.0.0.5 or 5f3a.
fn is_column(fraction: [u8], rest: [u8]) -> Bool {
  fraction is [',', ..]
    and (rest is [',', ..] | ['.', '0'..='9', ..] or words.runs_on(:fraction, rest))
}

// An AM or a PM, and the text that follows it. It isn't clear if it could as well begin the
// message.
data Marker { is_pm: Bool, is_clear: Bool, rest: [u8] }

fn Marker.shift(self, hour: Int) -> Int {
  if @is_pm and hour < 12 { day / 2 } else if not @is_pm and hour == 12 { -day / 2 } else { 0 }
}

const narrow_space = "\u{202f}"

fn leading_marker(text: [u8], has_year: Bool) -> Marker? {
  after_space = text.strip_prefix(" ") else text
  word = after_space.strip_prefix(narrow_space) else after_space
  if word is not ['A' | 'a' | 'P' | 'p', _, ..] { return none }

  is_pm = word[0] is 'P' | 'p'
  if word is [_, '.', 'M' | 'm', ..] { return Marker { is_pm, is_clear: false, rest: word[3..] } }

  (letters, rest) = (word[..2], word[2..])
  if letters is not "AM" | "PM" | "am" | "pm" or words.runs_on(:mark, rest) { return none }

  // The kernel's messages may begin with "PM:", and in a syslog "pm" would be the host's name.
  is_ended = rest is [] | [' ' | '\t' | '\r' | ']' | ')' | ',' | ';' | '|', ..]
  is_clear = text[0] != ' ' or (is_ended and (has_year or letters is "AM" | "PM"))
  Marker { is_pm, is_clear, rest }
}
