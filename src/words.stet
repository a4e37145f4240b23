// Says where a word in or after a stamp ends.
import unicode

// An ASCII letter or digit carries any word on. The kinds differ in whether an underscore does, and
// a letter of another script. So Z_id and GMTµs give a zone, but GMT_OFFSET and ESTÁ don't.
pub table Kind | takes_underscore: Bool | takes_any_letter: Bool {
  mark         | false                  | false  // Z, AM or PM
  token        | true                   | false  // UTC, GMT, an offset, or a count and its unit
  capitals     | true                   | true   // a zone's name, such as BST
  fraction     | false                  | true   // the digits after a comma
}

// Says whether a word would run on into the text that follows it.
pub fn runs_on(kind: Kind, rest: [u8]) -> Bool {
  match rest {
    ['a'..='z' | 'A'..='Z' | '0'..='9', ..] => true
    ['_', ..] => kind.takes_underscore
    [0x80..=0xff, ..] =>
      kind.takes_any_letter and rest.decode_char(0) is some((next, _)) and unicode.is_letter(next)
    else => false
  }
}

// Returns what follows `word`, if a text begins with it and it doesn't run on.
pub fn strip(text: [u8], word: [u8], kind: Kind) -> [u8]? {
  from text

  rest = try text.strip_prefix(word)
  if runs_on(kind, rest) { none } else { rest }
}

// Returns the word that begins a text, if all of it is capital letters.
pub fn leading_capitals(text: [u8]) -> [u8]? {
  size = text.skip(0, capital_set)
  if size == 0 or runs_on(:capitals, text[size..]) { none } else { text[..size] }
}

// Returns the digits that begin a text, of which there may be none.
pub fn leading_digits(text: [u8]) -> [u8] { text[..text.skip(0, digit_set)] }

// Returns one of `points` and the digits after it, or nothing if a text doesn't begin with those.
pub fn leading_fraction(text: [u8], points: AsciiSet) -> [u8] {
  from text

  is_fraction = text is [point, '0'..='9', ..] and points.has(point)
  text[..if is_fraction { text.skip(1, digit_set) } else { 0 }]
}

pub const digit_set = ascii_set("0123456789")
pub const point_or_comma = ascii_set(".,")
const capital_set = ascii_set_where(c => c is 'A'..='Z')
