// Tests of the built-in forms, including the parts that the endings, offsets and words modules
// read.
import unicode
import zone
import server/scenarios
import ./main { merged }
import ./units { day }

const half_past_one = Ticks { micros: 5400 * second, unit: second }
const hour = 3600 * second

fn wall_of(line: Str) -> Wall {
  some(:wall(wall)) = parse(line, detect(line) else panic("no stamp")) else panic("no wall time")
  wall
}

// The built-in forms

test "dates with a year" {
  line = each(
    "2026-10-25 01:30:00 up",
    "2026/10/25 01:30:00",
    "[2026-10-25T01:30:00] up",
    "2026-10-25 01:30:00, up",
  )
  expect wall_of(line) == Wall { year: 2026, month: 10, day: 25, time: half_past_one, offset: none }
}

test "dates without a year" {
  line = each(
    "Feb  9 01:30:00 db",
    "Feb 9 01:30:00",
    "Feb 09 01:30:00",
    "\u{0}\u{0}Feb  9 01:30:00",
    "\u{feff}Feb  9 01:30:00",
  )
  expect wall_of(line) == Wall { year: none, month: 2, day: 9, time: half_past_one, offset: none }
  expect wall_of("Feb 29 01:30:00").day == 29
}

type Micros = Int where time.min_millis * 1000 <= it <= time.max_millis * 1000
type Places = Int where 0 <= it <= 9

test "a stamp reads back as the time that was written" (micros: Micros, places: Places) {
  moment = Moment.epoch() + micros * 1us
  date = time.date(moment)
  fraction = if places == 0 { "" } else { zone.format("%.9f", moment)[..1 + places] }
  unit = 10.pow(max(6 - places, 0))
  ticks = Ticks { micros: micros.floor_mod(day) / unit * unit, unit }
  wall = Wall { year: date.year, month: date.month, day: date.day, time: ticks, offset: none }
  for pattern in ["%F %T", "%FT%T", "[%Y/%m/%d %T"] {
    expect wall_of("{zone.format(pattern, moment)}{fraction} up") == wall
  }

  expect wall_of("{zone.format("%b %e %T", moment)}{fraction} up") == Wall { ..wall, year: none }
}

test "a stamp of the right shape may name no time" {
  line = each(
    "2026-02-29 01:30:00",
    "2026-10-25 24:00:00",
    "2016-12-31 23:59:60",
    "2026-10-25 01:60:00",
    "2026-10-25 01:30:00+25:00",
    "2026-10-25 01:30:00+24:00",
    "2026-10-25 01:30:00+01:60",
    "2026-10-25 01:30:00 UTC+1",
  )
  expect parse(line, :dated) == :impossible
  expect parse("Feb 30 01:30:00", :yearless) == :impossible
  expect parse("[99999999999999999999.0]", :kernel) == :impossible
}

test "seconds since boot" {
  expect parse("[   12.345678] up", :kernel) == :uptime(Ticks { micros: 12_345_678, unit: 1 })
  expect parse(each("12 up", "[12] up", "12s", "12sec", "12,5,up", "12: up", "12-up"), :any_number)
    == :uptime(Ticks { micros: 12 * second, unit: second })
}

test "lines with no stamp" {
  expect detect(
    each(
      "",
      "Oct",
      "  2026-10-25 01:30:00",
      "2026-10-25",
      "October 25 01:30:00",
      "[1234] up",
      "12.5 up",
      "[10.0.0.1] up",
    )
  ) is none
}

test "an instant needs a year and an offset, and nothing after them" {
  expect parse_instant("2026-10-25T01:30:00Z") is not none
  expect parse_instant(each("2026-10-25T01:30:00", "2026-10-25T01:30:00Z up", "Oct 25 01:30:00Z"))
    is none
}

test "a damaged stamp never panics" (position: u8, new_byte: u8?, form: BuiltInForm) {
  for sample in ["[2026-10-25 01:30:00.25 PM +01:00]", "Oct  5 01:30:00 UTC", "[  12.5] up"] {
    var line = copy sample.bytes
    at = Int(position) % line.size
    if new_byte is some(byte) { line[at] = byte } else { line.truncate(at) }
    _ = parse(line, form)
  }
}

// Hours, AM and PM

test "an hour of one digit begins an entry" with scenarios {
  a = "2026-06-30 23:59:00 0 [Note] up\n2026-07-01  0:05:00 0 [ERROR] down"
  expect merged([a, "2026-07-01T00:00:00Z"], "--zone UTC") == """
      2026-06-30 23:59:00.000000 .. 23:59:00.999999  a:1  2026-06-30 23:59:00 0 [Note] up
      2026-07-01 00:00:00.000000 .. 00:00:00.999999  b:1  2026-07-01T00:00:00Z
      2026-07-01 00:05:00.000000 .. 00:05:00.999999  a:2  2026-07-01  0:05:00 0 [ERROR] down
    """
}

test "twelve-hour clocks" {
  expect wall_of("Oct 25 12:00:00 AM").time.micros == 0
  expect wall_of("Oct 25 12:00:00 PM").time.micros == 12 * hour
  expect wall_of("Oct 25 01:00:00 PM up").time.micros == 13 * hour
  expect wall_of(
    each(
      "Oct 25 01:00:00 PMTU",
      "Oct 25 01:00:00 PM: suspend",
      "Oct 25 01:00:00 PM-01 up",
      "Oct 25 01:00:00 pm sshd",
    )
  ).time.micros == hour
}

test "every hour reads the same on a twelve-hour clock" {
  hours = each(0..24)
  line = "Oct 25 {((hours + 11) % 12 + 1).zero_pad(2)}:00:00 {if hours < 12 { "AM" } else { "PM" }}"
  expect wall_of(line).time.micros == hours * hour
}

test "an afternoon isn't taken for a morning" with scenarios {
  a = "2026-07-01 01:05:00{each(" PM, down", " PM|down", "PM down", " pm down")}"
  expect merged([a], "--zone UTC") == "  2026-07-01 13:05:00.000000 .. 13:05:00.999999  a:1  {a}"
}

table Padding | text: Str {
  zero        | "0"
  space       | " "
  bare        | ""
}

table HalfOfDay | morning: Str | afternoon: Str {
  absent        | ""           | ""
  spaced        | " AM"        | " PM"
  attached      | "AM"         | "PM"
  narrow        | "\u{202f}AM" | "\u{202f}PM"
  lower         | " am"        | " pm"
  dotted        | " a.m."      | " p.m."
}

type Hour = Int where 0 <= it < 24

test "however an hour is written, it's read right or the header warns of it" (
  hours: Hour,
  padding: Padding,
  marker: HalfOfDay,
  has_year: Bool,
  separator: u8,
) with scenarios {
  shown = if marker == :absent { hours } else { (hours + 11) % 12 + 1 }
  date = if has_year { "2026-07-01" } else { "Jul  1" }
  clock = "{if shown < 10 { padding.text } else { "" }}{shown}:05:00"
  half = if hours < 12 { marker.morning } else { marker.afternoon }
  separators = " \t\r\n!\"#$%&'()*+,-./:;<=>?@[\\]^_`|~"
  a = "{date} {clock}{half}{Char(separators[Int(separator) % separators.size])}down"
  output = merged([a], "--zone UTC --year 2026")
  is_warned = marker != :absent and output.starts_with("# a:1: the AM or PM after this stamp")
  expect is_warned or output.starts_with("  2026-07-01 {hours.zero_pad(2)}:05:00.000000 ")
}

test "a PM that could begin the message is noted, unless it's further off" with scenarios {
  a = """
    2026-07-01 02:00:00 PM: suspend
    2026-07-01 02:00:01,250p.m.
    2026-07-01 02:00:02  PM x
    2026-07-01 10:00:00 pm install
    """
  expect merged([a], "--zone UTC") == """
    # a:1 and 1 more: the AM or PM after this stamp is taken as part of the message, so it may be 12 hours off
      2026-07-01 02:00:00.000000 .. 02:00:00.999999  a:1  2026-07-01 02:00:00 PM: suspend
      2026-07-01 02:00:01.000000 .. 02:00:01.999999  a:2  2026-07-01 02:00:01,250p.m.
      2026-07-01 02:00:02.000000 .. 02:00:02.999999  a:3  2026-07-01 02:00:02  PM x
      2026-07-01 22:00:00.000000 .. 22:00:00.999999  a:4  2026-07-01 10:00:00 pm install
    """
}

test "a PM after a tab, a no-break space or two spaces is neither read nor noted" with scenarios {
  a = "2026-07-01 02:00:00{each("\t", "\u{a0}", "  ")}PM x"
  expect merged([a], "--zone UTC").starts_with("  2026-07-01 02:00:00.000000 ")
}

// Fractions, and a CSV log's columns

test "a fraction says how fine the stamp is" {
  expect wall_of("2026-10-25 00:00:01,25").time == Ticks { micros: 1_250_000, unit: 10_000 }
  expect wall_of("2026-10-25 00:00:01.123456789Z").time == Ticks { micros: 1_123_456, unit: 1 }
}

test "a CSV log's second column isn't a fraction of a second" with scenarios {
  a = """
    2026-07-01 12:00:00,192.168.0.7,GET /pay
    2026-07-01 12:00:00,10.0.0.5,GET /
    2026-07-01 12:00:00,98.6
    2026-07-01 12:00:00,5f3a9c done
    2026-07-01 12:00:01,250,INFO
    """
  expect merged([a, "2026-07-01 12:00:00.500 db down\n"], "--zone UTC") == """
    [ order uncertain between files: 5 entries
    | 2026-07-01 12:00:00.000000 .. 12:00:00.999999  a:1  2026-07-01 12:00:00,192.168.0.7,GET /pay
    | 2026-07-01 12:00:00.000000 .. 12:00:00.999999  a:2  2026-07-01 12:00:00,10.0.0.5,GET /
    | 2026-07-01 12:00:00.000000 .. 12:00:00.999999  a:3  2026-07-01 12:00:00,98.6
    | 2026-07-01 12:00:00.000000 .. 12:00:00.999999  a:4  2026-07-01 12:00:00,5f3a9c done
    | 2026-07-01 12:00:00.500000 .. 12:00:00.500999  b:1  2026-07-01 12:00:00.500 db down
    ]
      2026-07-01 12:00:01.000000 .. 12:00:01.999999  a:5  2026-07-01 12:00:01,250,INFO
    """
}

test "a fraction is kept before a zone, a PM or a separator, and under a pattern" with scenarios {
  a = """
    2026-07-01 14:00:00,250 INFO start
    2026-07-01 12:00:01,300Z ready
    2026-07-01 02:00:02,350PM lunch
    2026-07-01 14:00:03.400,200,GET
    2026-07-01 14:00:04,450|WARN
    """
  b = "2026-07-01 14:00:05,250,INFO\n"
  expect merged([a, b], "--zone Europe/Berlin --format 'b=%Y-%m-%d %H:%M:%S'") == """
      2026-07-01 12:00:00.250000 .. 12:00:00.250999  a:1  2026-07-01 14:00:00,250 INFO start
      2026-07-01 12:00:01.300000 .. 12:00:01.300999  a:2  2026-07-01 12:00:01,300Z ready
      2026-07-01 12:00:02.350000 .. 12:00:02.350999  a:3  2026-07-01 02:00:02,350PM lunch
      2026-07-01 12:00:03.400000 .. 12:00:03.400999  a:4  2026-07-01 14:00:03.400,200,GET
      2026-07-01 12:00:04.450000 .. 12:00:04.450999  a:5  2026-07-01 14:00:04,450|WARN
      2026-07-01 12:00:05.250000 .. 12:00:05.250999  b:1  2026-07-01 14:00:05,250,INFO
    """
}

table Column | text: Str {
  empty      | ""
  count      | "#"
  decimal    | "#.6"
  address    | "#.168.0.7"
  hash       | "#f3a9c"
  length     | "#µs"
  name       | "#Zebra"
  setting    | "#GMT_OFFSET"
  word       | "GET /#"
}

test "a stamp reads the same whatever columns of a CSV log follow it" (
  seconds: u32,
  first: Column,
  others: List<Column>,
  number: u32,
) {
  // A last column that's only a number can't be told from a fraction.
  columns = [first] + others + if first == :count { [Column.empty] } else { [] }
  row = columns.map(column => column.text.replace("#", "{number}")).join(",")
  for pattern in ["%F %T", "%b %e %T", "%FT%T.25", "%F %T,25Z", "%F %I:%M:%S,25%p"] {
    stamp = zone.format(pattern, Moment.from_seconds(seconds))
    expect wall_of("{stamp},{row}") == wall_of(stamp)
  }
}

test "unless they run on, a comma's digits are read as a point's are" {
  (stamp, tail) = ("2026-10-25 01:30:00", each("5", "x"))
  for code in 0..0x3100 {
    next = Char.of(u32(code)) else panic("not a surrogate")
    runs_on = unicode.is_letter(next) or (next, tail) is (',', _) | ('.', "5") | ('0'..='9', "x")
    expect parse("{stamp},25{next}{tail}", :dated)
      == parse(if runs_on { stamp } else { "{stamp}.25{next}{tail}" }, :dated)
  }
}

test "a fraction that's left unread doesn't lose the warning of a PM" {
  expect wall_of("2026-10-25 01:30:00,250p.m.")
    == Wall { ..wall_of("2026-10-25 01:30:00"), has_unread_marker: true }
}

// A stamp's own zone

test "offsets" {
  expect wall_of("2026-10-25 01:30:00{each("Z", " UTC up", " GMT", "+00:00")}").offset == 0
  expect wall_of(
    "2026-10-25 01:30:00{each("+01", "+01: up", "+0100", ".5+01:00", " +0100 up", " GMT+0100")}"
  ).offset == hour
  expect wall_of("2026-10-25 01:30:00-03:30").offset == -7 * hour / 2
}

test "a stamp that gives its own zone isn't put in another" with scenarios {
  a = """
    2026-07-01T12:00:00UTC disk full
    2026-07-01t12:00:01z retry
    2026-07-01 14:00:02 UTC +02:00 mounted
    2026-07-01 12:00:03 UTC -1000 credits
    2026-07-01 14:00:04zebra
    2026-07-01 12:00:05,250GMT done
    """
  expect merged([a, "2026-07-01 13:00:00 restart\n"], "--zone Europe/Berlin") == """
      2026-07-01 11:00:00.000000 .. 11:00:00.999999  b:1  2026-07-01 13:00:00 restart
      2026-07-01 12:00:00.000000 .. 12:00:00.999999  a:1  2026-07-01T12:00:00UTC disk full
      2026-07-01 12:00:01.000000 .. 12:00:01.999999  a:2  2026-07-01t12:00:01z retry
      2026-07-01 12:00:02.000000 .. 12:00:02.999999  a:3  2026-07-01 14:00:02 UTC +02:00 mounted
      2026-07-01 12:00:03.000000 .. 12:00:03.999999  a:4  2026-07-01 12:00:03 UTC -1000 credits
      2026-07-01 12:00:04.000000 .. 12:00:04.999999  a:5  2026-07-01 14:00:04zebra
      2026-07-01 12:00:05.250000 .. 12:00:05.250999  a:6  2026-07-01 12:00:05,250GMT done
    """
}

test "an offset is read before any separator" {
  separator = each(" ", "\t", "\r", "]", "[1]", ",5,", ":10.0.0.1", "-INFO", "|", ". ")
  (text, offset) =
    each((" UTC", 0), ("Z", 0), (" -0500", -5 * hour), ("-05:00", -5 * hour), ("+01:00", hour))
  expect wall_of("2026-10-25 01:30:00{text}{separator}").offset == offset
}

type Quarters = Int where -56 <= it <= 56

test "however a stamp spells its zone, a line and an EVENT both get that offset" (
  seconds: u32,
  quarters: Quarters,
) {
  shown = Moment.from_seconds(seconds)
  sign = if quarters < 0 { "-" } else { "+" }
  signed = zone.format("{sign}%R", Moment.epoch() + quarters.abs() * 15m)
  names: List<Text> = [" UTC", " GMT", "UTC", "GMT"]
  spellings = (names + ["Z", "z"]).map(name => ("{name}", 0))
    + (names + [""])
      .flat_map(name => ["{name}{signed}", "{name} {signed}"])
      .map(text => (text, quarters * hour / 4))
  for pattern in ["%FT%T", "%Ft%T.25", "%Y/%m/%d %T,25"] {
    stamp = zone.format(pattern, shown)
    for (text, offset) in spellings {
      expected = Wall { ..wall_of(stamp.upper_ascii()), offset }
      expect wall_of("{stamp}{text} up") == expected
      expect parse_instant("{stamp}{text}") == expected
    }
  }
}

table Scrap | text: Str {
  space     | " "
  plus      | "+"
  minus     | "-"
  colon     | ":"
  point     | "."
  digit     | "1"
  hours     | "02"
  minutes   | "30"
  word      | "ebra"
  joiner    | "_"
}

test "whatever follows a zone, its spellings are read alike" (scraps: List<Scrap>) {
  tail = scraps.map(scrap => scrap.text).join("")
  for (one, other) in [("z", "Z"), ("UTC", " UTC"), ("GMT", " GMT")] {
    expect parse("Oct 25 01:30:00{one}{tail}", :yearless)
      == parse("Oct 25 01:30:00{other}{tail}", :yearless)
  }
}

// Numbers that may be an offset, or may begin the message

test "a message that begins like an offset doesn't move its entry" with scenarios {
  a = "2026-07-01 13:00:00{each(" -1000ms drift", " -1200.50 EUR", " GMT_OFFSET=3", "-1234-INFO")}"
  expect merged([a], "--zone Europe/London")
    == "  2026-07-01 12:00:00.000000 .. 12:00:00.999999  a:1  {a}"
}

test "a number that runs on isn't read as an offset" with scenarios {
  a = """
    2026-07-01 12:00:00 +00:00:03 step done
    2026-07-01 12:00:01-10.0.0.1 GET
    2026-07-01 12:00:02-192.168.0.1 GET
    2026-07-01 11:00:03 +0100:10.0.0.1 login
    2026-07-01 00:00:04-10 from Hawaii
    """
  expect merged([a, "2026-07-01 13:00:00 restart\n"], "--zone Europe/Berlin") == """
      2026-07-01 10:00:00.000000 .. 10:00:00.999999  a:1  2026-07-01 12:00:00 +00:00:03 step done
      2026-07-01 10:00:01.000000 .. 10:00:01.999999  a:2  2026-07-01 12:00:01-10.0.0.1 GET
      2026-07-01 10:00:02.000000 .. 10:00:02.999999  a:3  2026-07-01 12:00:02-192.168.0.1 GET
      2026-07-01 10:00:03.000000 .. 10:00:03.999999  a:4  2026-07-01 11:00:03 +0100:10.0.0.1 login
      2026-07-01 10:00:04.000000 .. 10:00:04.999999  a:5  2026-07-01 00:00:04-10 from Hawaii
      2026-07-01 11:00:00.000000 .. 11:00:00.999999  b:1  2026-07-01 13:00:00 restart
    """
}

test "the start of a message isn't taken for an offset" {
  expect wall_of(
    "2026-10-25 01:30:00{each(" -12 C", " -1234 bytes", " UTCD", "-INFO", " - up")}"
  ).offset is none
}

test "after a space, an offset has to be whole quarters of an hour, up to 14 hours" {
  separator = each("", ":")
  for minutes in -1439..=1439 {
    clock = "{(minutes.abs() / 60).zero_pad(2)}{separator}{(minutes.abs() % 60).zero_pad(2)}"
    text = "{if minutes < 0 { "-" } else { "+" }}{clock}"
    offset = minutes * 60 * second
    expect wall_of("2026-10-25 01:30:00{text} up").offset == offset

    likely: Int? = if minutes % 15 == 0 and minutes.abs() <= 14 * 60 { offset } else { none }
    expect wall_of("2026-10-25 01:30:00 {text} up").offset == likely
  }
}

test "after a name and a space, an offset needs a colon, and all that it needs after a space" {
  (name, tail) = (each(" UTC", "GMT"), each("", " up", "ms", ".5", "_", ":03", "]"))
  for number in 0..2500 {
    digits = number.zero_pad(4)
    signed = " -{digits[..2]}:{digits[2..]}{tail}"
    expect wall_of("Oct 25 01:30:00{name}{signed}").offset
      == (wall_of("Oct 25 01:30:00{signed}").offset else 0)
    expect wall_of("Oct 25 01:30:00{name} -{digits}{tail}").offset == 0
    expect wall_of("Oct 25 01:30:00{name} {signed}").offset == 0
    expect wall_of("Oct 25 01:30:00Z{signed}").offset == 0
  }
}

test "an instant can't end in an offset that isn't read" {
  expect parse_instant("2026-10-25T01:30:00 UTC {each("", "+02:07", "+0200", "+15:00")}") is none
}

test "no number that's only the start of a word or a decimal is an offset" {
  (sign, tail) = (each(" +", " -"), each("ms", "KB", "_000", ".50"))
  for number in 0..10_000 {
    expect wall_of("2026-10-25 01:30:00{sign}{number.zero_pad(4)}{tail}").offset is none
  }
}

test "a field between hyphens is an offset only if some zone could have it" {
  for number in 0..100_000 {
    minutes = number / 100 * 60 + number % 100
    is_likely = 1000 <= number <= 1400 and number % 100 is 0 | 15 | 30 | 45
    offset: Int? = if is_likely { -minutes * 60 * second } else { none }
    expect wall_of("2026-10-25 01:30:00-{number}-INFO").offset == offset
    expect wall_of("2026-10-25 01:30:00Z-{number}-INFO").offset == 0
  }
}

table Ending | text: Str {
  bare       | "01:30:00"
  fraction   | "01:30:00,25"
  afternoon  | "01:30:00PM"
  named      | "01:30:00 UTC"
}

test "a stamp reads the same whatever signed hours, minutes and seconds follow a space" {
  stamp = "Oct 25 {each(Ending.all).text}"
  (sign, tail) = (each("+", "-"), each("", " step", ".250", "s"))
  for minutes in 0..24 * 60 {
    elapsed = zone.format("%T", Moment.from_seconds(minutes * 60 + minutes % 59))
    expect wall_of("{stamp} {sign}{elapsed}{tail}") == wall_of(stamp)
  }
}

test "a stamp reads the same whatever signed address or version is joined to it" (
  ending: Ending,
  parts: (u8, u8),
  more_parts: List<u8>,
) {
  stamp = "Oct 25 {ending.text}"
  rest = "{parts.0}.{parts.1}{more_parts.map(part => ".{part}").join("")}"
  for first in 0..=1500 {
    for sign in ["+", "-"] {
      expect wall_of("{stamp}{sign}{first}.{rest} GET") == wall_of(stamp)
    }
  }
}

test "an offset is still read before what isn't seconds, or a number's second point" {
  text = each(
    " -10:00{each(":", ": 03", ":3", ":192.168.0.1", ":ab")}",
    "{each(" -1000", "-10:00")}:03",
    "-10{each(".5", ".5.", "..5", ".a.5", ":00.5.5")}",
  )

  expect wall_of("Oct 25 01:30:00{text}").offset == -10 * hour
}

// Where a word ends

test "a zone, an offset and a fraction each end in their own way" with scenarios {
  a = """
    2026-07-01 12:00:00Z_id=7
    2026-07-01 14:00:01UTC_OFFSET=3
    2026-07-01 12:00:02 GMTµs
    2026-07-01 14:00:03,250+02:00,GET
    2026-07-01 14:00:04,5µs
    2026-07-01 14:00:05,250_id
    2026-07-01 13:00:06-0100-INFO
    2026-07-01 16:00:07 -1000ms
    """
  expect merged([a], "--zone Europe/Berlin") == """
      2026-07-01 12:00:00.000000 .. 12:00:00.999999  a:1  2026-07-01 12:00:00Z_id=7
      2026-07-01 12:00:01.000000 .. 12:00:01.999999  a:2  2026-07-01 14:00:01UTC_OFFSET=3
      2026-07-01 12:00:02.000000 .. 12:00:02.999999  a:3  2026-07-01 12:00:02 GMTµs
      2026-07-01 12:00:03.250000 .. 12:00:03.250999  a:4  2026-07-01 14:00:03,250+02:00,GET
      2026-07-01 12:00:04.000000 .. 12:00:04.999999  a:5  2026-07-01 14:00:04,5µs
      2026-07-01 12:00:05.250000 .. 12:00:05.250999  a:6  2026-07-01 14:00:05,250_id
      2026-07-01 14:00:06.000000 .. 14:00:06.999999  a:7  2026-07-01 13:00:06-0100-INFO
      2026-07-01 14:00:07.000000 .. 14:00:07.999999  a:8  2026-07-01 16:00:07 -1000ms
    """
}

test "an underscore and a letter that isn't ASCII each carry on only some words" {
  (next, is_underscore) = each(("_", true), ("µ", false))
  expect wall_of("Oct 25 01:30:00Z{next}").offset == 0
  expect wall_of("Oct 25 01:00:00PM{next}").time.micros == 13 * hour
  expect (wall_of("Oct 25 01:30:00{each("UTC", " +0100")}{next}").offset is none) == is_underscore
  expect (parse("12{each("", "s", "secs")}{next}", :any_number) is none) == is_underscore
  expect (wall_of("Oct 25 01:30:00,5{next}").time.unit < second) == is_underscore
  expect capitals_after("Oct 25 01:30:00 BST{next}") is none
}
