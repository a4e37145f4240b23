// Fits a pattern to the start of a line, and finds the text of each of its fields.
import time
import unicode
import ./patterns { Field, Part, Pattern }
import ./words { digit_set }

// No field fits an empty text, so that stands for one that the pattern lacks.
pub type Fields { texts: [[u8]; Field.all.size] }

pub fn Fields.get(self, field: Field) -> [u8]? {
  text = @texts[Int(field)]
  if text.is_empty() { none } else { text }
}

pub fn fit(pattern: Pattern, line: [u8]) -> Fields? {
  from line

  var fitter = Fitter { line, fields: Fields { texts: [line[..0]; Field.all.size] } }
  last = pattern.sections.size - 1
  var end = try fitter.fit_section(pattern.sections[0], 0, is_last: last == 0)

  // A later fit of a section leaves no more room for the rest than its first does. So none is tried
  // again, and the work grows only with the line's length, however many %* there are.
  for at in 1..=last {
    end = try fitter.find_section(pattern.sections[at], end, is_last: at == last)
  }

  fitter.fields
}

// A failed try may leave texts in `fields`, which the section overwrites when it does fit.
type Fitter { line: [u8], fields: Fields }

// Skips the shortest text that lets a section fit, and returns where the section ends.
fn Fitter.find_section(edit self, parts: [Part], from: Size, is_last: Bool) -> Size? {
  begins_with_spaces = parts is [:spaces, ..]
  for start in from..=@line.size {
    // The rest of a run would fail as its first space did, and be read again for each.
    if begins_with_spaces and start > from and @line[start - 1] == ' ' { continue }
    if is_between_digits(@line, start) { continue }
    if @fit_section(parts, start, is_last) is some(end) { return end }
  }

  none
}

// Returns where a section ends, if it fits at `start`.
fn Fitter.fit_section(edit self, parts: [Part], start: Size, is_last: Bool) -> Size? {
  var end = start
  for at, part in parts {
    rest = @line[end..]
    match part {
      :literal(text) => end += if rest.starts_with(text) { text.size } else { return none }
      :spaces => end += try run_size(rest, " ")
      :field(field) => {
        if field == :zone_name and not can_begin_word(@line[..end], follows_skip: at == 0) {
          return none
        }

        size = try field_size(field, rest, parts[at + 1..])
        @fields.texts[Int(field)] = rest[..size]
        end += size
      }
    }
  }

  if is_last and is_between_digits(@line, end) { none } else { end }
}

fn is_between_digits(line: [u8], at: Size) -> Bool {
  0 < at < line.size and line[at - 1].is_digit() and line[at].is_digit()
}

// A pattern may ask for a digit or an underscore before a name, as %S%Z does, but %* splits no
// word.
fn can_begin_word(before: [u8], follows_skip: Bool) -> Bool {
  last = before.last() else return true
  if last < 0x80 {
    return not (last.is_letter() or (follows_skip and last is '0'..='9' | '_'))
  }

  not [2, 3, 4].any(size => {
    before.decode_char(before.size - size) is some((char, found))
      and found == size
      and unicode.is_letter(char)
  })
}

// Returns how many bytes a field takes from the start of `text`.
fn field_size(field: Field, text: [u8], next_parts: [Part]) -> Size? {
  match field {
    :year => if has_digits(text, 4) { 4 } else { none }
    :month | :day | :hour => run_size(text.first_items(2), digit_set)
    :month_name => if month_named(text) is not none { 3 } else { none }
    :minutes => if has_digits(text, 2) { 2 } else { none }
    :seconds => if has_digits(text, 2) {
      2 + fraction_size(text[2..], ".,", next_parts)
    } else {
      none
    }
    :am_or_pm => if text is ['A' | 'a' | 'P' | 'p', 'M' | 'm', ..] { 2 } else { none }
    :offset => offset_size(text)
    :zone_name => (try words.leading_capitals(text)).size
    :unix_millis => run_size(text, digit_set)
    :unix_seconds | :uptime => {
      whole = try run_size(text, digit_set)
      whole + fraction_size(text[whole..], ".", next_parts)
    }
  }
}

fn run_size(text: [u8], set: AsciiSet) -> Size? {
  size = text.skip(0, set)
  if size > 0 { size } else { none }
}

fn has_digits(text: [u8], count: Size) -> Bool {
  text.first_items(count).skip(0, digit_set) == count
}

fn fraction_size(text: [u8], points: [u8], next_parts: [Part]) -> Size {
  if text is not [point, '0'..='9', ..] { return 0 }
  is_in_pattern = next_parts is [:literal(next), ..] and next[0] == point
  if points.has(point) and not is_in_pattern { text.skip(1, digit_set) } else { 0 }
}

fn offset_size(text: [u8]) -> Size? {
  match text {
    ['Z', ..] => 1
    ['+' | '-', '0'..='9', '0'..='9', ':', '0'..='9', '0'..='9', ..] => 6
    ['+' | '-', '0'..='9', '0'..='9', '0'..='9', '0'..='9', ..] => 5
    ['+' | '-', '0'..='9', '0'..='9', ..] => 3
    else => none
  }
}

// Returns the month, from 1 to 12, whose first three letters begin `text` in any case.
pub fn month_named(text: [u8]) -> Int? {
  1 + (try time.month_names.find_where(name => text.starts_with_no_case_ascii(name[..3])))
}
