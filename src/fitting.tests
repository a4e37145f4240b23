import random { Rng }

// Returns each field that a pattern finds, as in "m=7 d=1".
fn found(pattern: Str, line: Str) -> Text? {
  fields = try fit(patterns.parse(pattern), line)
  Field.all.filter_map(field => "{field.letter}={(try fields.get(field)).utf8_lossy()}").join(" ")
}

// Like `found`, for the part of a pattern that follows a date, an hour and minutes.
fn found_after_time(pattern: Str, line: Str) -> Text? {
  (try found("%m/%d %H:%M;{pattern}", "7/1 12:00;{line}")).trim_prefix("m=7 d=1 H=12 M=00 ")
}

test "a month, a day and an hour take two digits if there are two" {
  expect found("%Y%m%d%H%M%S", "20260701120005 up") == "Y=2026 m=07 d=01 H=12 M=00 S=05"
  expect found("%m%d %H:%M", "111 1:00") == "m=11 d=1 H=1 M=00"
  expect found("%m%d %H:%M", each("11 1:00", "1101 1:0", "1101 001:00", " 1101 1:00")) is none
}

test "neither %* nor the pattern ends between two digits" {
  expect found("%*%d %b %H:%M", "125 Oct 1:55, 26 oCT 1:56") == "b=oCT d=26 H=1 M=56"
  expect found("%*%d %b %H:%M", "25 Oct 1:555, 26 Oct 1:56") == "b=Oct d=26 H=1 M=56"
  expect found("%d %b %H:%M", "25 Oct 1:555") is none
  expect found("%d %b %H:%M%*", "25 Oct 1:555") == "b=Oct d=25 H=1 M=55"
  expect found("1%*%s", "12 3") == "s=3"
}

test "a run of spaces fits any run of spaces" {
  expect found(each("a %s", "a   %s"), each("a 5", "a  5")) == "s=5"
  expect found("a %s", each("a5", "a\t5")) is none
  expect found("a %* %s", each("a  5", "a   b   5")) == "s=5"
  expect found("a %* %s", "a 5") is none
}

test "a fraction is taken unless its point comes next in the pattern" {
  (pattern, line, expected) = each(
    ("%S", "05,25.5", "S=05,25"),
    ("%S", "05. up", "S=05"),
    ("%S,", "05,200,", "S=05"),
    ("%S,", "05.5,200,", "S=05.5"),
    ("%S.", "05.200.", "S=05"),
    ("%S.", "05,5.200.", "S=05,5"),
  )

  expect found_after_time(pattern, line) == expected
  expect found("%s", "5.123456789") == "s=5.123456789"
  expect found("%s.", "5.25.") == "s=5"
  expect found("%u", "5,25") == "u=5"
  expect found("%Q", "5.25") == "Q=5"
}

test "a zone's name is a whole word of capitals" {
  other = each("xEST", "ÁEST", "MY_EST", "5EST", "ESTs", "EST5", "EST_ID", "ESTÁ", "est")
  expect found_after_time("%*%Z", "{other} {each("", "é—")}BST—") == "Z=BST"
  expect found_after_time("%S%Z", "05UTC") == "S=05 Z=UTC"
}

// What follows is a slow, plain way to fit a pattern, which tries every length for each %* and each
// run of spaces. It must stay independent of the program's own code.

// In a shape, 9 stands for any digit.
fn has_shape(text: Str, shape: Str) -> Bool {
  text.char_list().map(char => if char.is_digit() { '9' } else { char }) == shape.char_list()
}

fn is_number(text: Str) -> Bool { text.size > 0 and has_shape(text, "9".repeat(text.size)) }

// Says whether all of `text` could be a field. `next` is the rest of the pattern.
fn could_be(letter: u8, text: Str, next: Str) -> Bool {
  points = match letter {
    'S' => ".,"
    's' | 'u' => "."
    else => ""
  }

  whole = points.bytes
      .filter_map(point => match text.cut(point) {
        (before, some(fraction)) if is_number(fraction) and next.get(0) != point => before
        else => none
      })
      .first()
    else text

  match letter {
    'Y' => has_shape(text, "9999")
    'm' | 'd' | 'H' => has_shape(text, "9") or has_shape(text, "99")
    'b' => "jan feb mar apr may jun jul aug sep oct nov dec".words().has(text.lower_ascii())
    'M' | 'S' => has_shape(whole, "99")
    'p' => text.lower_ascii() is "am" | "pm"
    'z' => "Z +99 -99 +9999 -9999 +99:99 -99:99".words().any(shape => has_shape(text, shape))
    'Z' => text.bytes.all(byte => byte is 'A'..='Z')
    else => is_number(whole)
  }
}

fn slow_fit(pattern: Str, line: Str, at: Int, follows_skip: Bool = false) -> List<Text>? {
  before = line.get(at - 1) else ' '
  splits_number = before.is_digit() and line.get(at) is some('0'..='9')
  if splits_number and (follows_skip or pattern.is_empty()) { return none }

  ends = List.filled_by(line.size - at, size => at + size + 1)
  match pattern.bytes {
    [] => []
    ['%', '*', ..] =>
      ([at] + ends).filter_map(end => slow_fit(pattern[2..], line, end, true)).first()
    ['%', '%', ..] => if line.get(at) == '%' { slow_fit(pattern[2..], line, at + 1) } else { none }
    ['%', letter, ..] => {
      end = try ends.last_where(end => could_be(letter, line[at..end], pattern[2..]))
      is_whole_word = not before.is_letter()
        and not (follows_skip and before is '0'..='9' | '_')
        and line.get(end) is not some('a'..='z' | '0'..='9' | '_')
      if letter == 'Z' and not is_whole_word { return none }
      (try slow_fit(pattern[2..], line, end)) + ["{Char(letter)}={line[at..end]}"]
    }
    [' ', ..] => ends
      .filter(end => line[at..end].is_blank())
      .filter_map(end => slow_fit(pattern.trim_start(), line, end))
      .first()
    [byte, ..] => if line.get(at) == byte { slow_fit(pattern[1..], line, at + 1) } else { none }
  }
}

table samples_of(part: Str) -> Str {
  "%Y"                 => "2026"
  "%m" or "%d" or "%H" => "7|07|13"
  "%b"                 => "Jul|DEC|may"
  "%M"                 => "05"
  "%S"                 => "05|05.25|05,25"
  "%p"                 => "AM|pm"
  "%z"                 => "Z|+01|-0500|+05:30"
  "%Z"                 => "UTC|Z"
  "%s" or "%Q" or "%u" => "5|125|1.25"
  "%*"                 => "||x|1|12| |  |.|,|:|_|A|.5|1 2|x 1."
  "%%"                 => "%"
  " "                  => " |  "
  else                 => part
}

fn pick(edit rng: Rng, choices: Str) -> Str {
  all = choices.split('|').list()
  all[rng.below(all.size)]
}

// Returns a pattern, and a line that's written by it once or twice, with a few slips.
fn draw(seed: u64) -> (Text, Text) {
  var rng = random.new(seed)
  var fields =
    pick(edit rng, "%s|%Q|%u|%m %d %H %M|%b %d %H %M %S %Z|%Y %m %d %H %M %S %p %z").words().list()
  rng.shuffle(edit fields)
  var parts = List<Str>()
  for field in fields + [""] {
    for _ in 0..rng.below(3) { parts.push(pick(edit rng, "%*|%*|%*| | |.|,|:|1|x|_|%%")) }
    parts.push(field)
  }

  var line = ""
  for _ in 0..rng.between(1, 2) {
    for part in parts {
      written = if rng.below(12) == 0 { "%*" } else { part }
      line.add(pick(edit rng, samples_of(written)))
    }
  }

  (parts.join(""), line)
}

test "a pattern fits just as it would if every length were tried" {
  var fitted = 0
  for seed in 0..5000 {
    (pattern, line) = draw(u64(seed))
    fields = found(pattern, line).map(text => text.words().list().sorted().join(" "))
    expected = slow_fit(pattern, line, 0).map(texts => texts.sorted().join(" "))
    expect (pattern, line, fields) == (pattern, line, expected)
    if fields is not none { fitted += 1 }
  }

  expect 1000 < fitted < 4000
}
