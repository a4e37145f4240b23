// Reads a line's stamp by the patterns that --format gives its log.
import time
import ./fitting { Fields }
import ./offsets
import ./patterns { Field, Pattern }
import ./stamps { Stamp, Ticks, Wall }
import ./units { second }

// `zone_name` is a word under %Z that isn't an offset. The clocks module checks it.
pub data Found { stamp: Stamp, zone_name: [u8]? }

// Uses the first pattern that fits.
pub fn read(given: [Pattern], line: [u8]) -> Found? {
  from line

  text = stamps.without_debris(line)
  for pattern in given {
    fields = fitting.fit(pattern, text) else continue
    return Found {
      stamp: stamp_of(fields) else :impossible,
      zone_name: if is_utc(fields) { none } else { fields.get(:zone_name) },
    }
  }

  none
}

// Returns none if the fields name no time.
fn stamp_of(fields: Fields) -> Stamp? {
  if fields.get(:uptime) is some(count) { return :uptime(try stamps.parse_seconds(count)) }
  if fields.get(:unix_seconds) is some(count) {
    return :wall(try utc_wall(try stamps.parse_seconds(count)))
  }

  if fields.get(:unix_millis) is some(count) {
    micros = try (try count.to_int()).checked_mul(1000)
    return :wall(try utc_wall(Ticks { micros, unit: 1000 }))
  }

  :wall(try wall_of(fields))
}

fn utc_wall(since_1970: Ticks) -> Wall? {
  ms = since_1970.micros / 1000
  if ms > time.max_millis { return none }

  date = time.date(Moment.from_ms(ms))
  ticks = Ticks { ..since_1970, micros: since_1970.micros % units.day }
  Wall { year: date.year, month: date.month, day: date.day, time: ticks, offset: 0 }
}

fn wall_of(fields: Fields) -> Wall? {
  year = fields.get(:year).map(_ => number(fields, :year))
  month = match fields.get(:month_name) {
    some(name) => try fitting.month_named(name)
    none => number(fields, :month)
  }

  day = number(fields, :day)
  if time.Date.of(year else units.any_leap_year, month, day) is none { return none }

  offset: Int? = if is_utc(fields) {
    0
  } else if fields.get(:offset) is some(text) {
    try offsets.parse(text)
  } else {
    none
  }

  Wall { year, month, day, time: try time_of_day(fields), offset }
}

fn time_of_day(fields: Fields) -> Ticks? {
  is_pm = fields.get(:am_or_pm).map(text => text.equals_no_case_ascii("PM"))
  hour = try hour_of_day(number(fields, :hour), is_pm)
  minutes = number(fields, :minutes)
  seconds = match fields.get(:seconds) {
    some(text) => try stamps.parse_seconds(text)
    none => Ticks { micros: 0, unit: 60 * second }
  }

  if minutes > 59 or seconds.micros >= 60 * second { return none }
  Ticks { ..seconds, micros: (hour * 60 + minutes) * 60 * second + seconds.micros }
}

// `is_pm` is none on a clock of 24 hours.
fn hour_of_day(shown: Int, is_pm: Bool?) -> Int? {
  // An hour is read as the one at which a clock shows it, and is refused just if there's none.
  claim every hour: Int {
    (result == hour)
      == (0 <= hour < 24 and match is_pm {
        some(is_afternoon) => shown == (hour + 11) % 12 + 1 and is_afternoon == (hour >= 12)
        none => shown == hour
      })
  }

  match is_pm {
    none if 0 <= shown <= 23 => shown
    some(false) if 1 <= shown <= 12 => shown % 12
    some(true) if 1 <= shown <= 12 => shown % 12 + 12
    else => none
  }
}

fn is_utc(fields: Fields) -> Bool {
  fields.get(:offset) is some("Z") or fields.get(:zone_name) is some("UTC" | "GMT")
}

fn number(fields: Fields, field: Field) -> Int {
  digits = fields.get(field) else panic("a pattern without this field is refused")
  digits.to_int() else panic("the field fits only a few digits")
}
