// Makes up small incidents, and writes them down as logs and a command line. Half of them are
// honest, and the rest have evidence that's a little or a lot wrong. This calls none of the
// program's own code. All times are in microseconds.
import random { Rng }
import time
import zone

const second = 1_000_000
const minute = 60 * second
const hour = 60 * minute

// A zone, a moment when its clocks change, and how many minutes ahead of UTC it is around that.
// The last two have no change, and their moment is their New Year.
pub table Place | zone: Str                    | moment: Str            | before: Int | after: Int {
  london        | "Europe/London"              | "2026-10-25T01:00:00Z" | 60          | 0
  new_york      | "America/New_York"           | "2026-11-01T06:00:00Z" | -240        | -300
  lord_howe     | "Australia/Lord_Howe"        | "2026-04-04T15:00:00Z" | 660         | 630
  far_future    | "CET-1CEST,M3.5.0,M10.5.0/3" | "2100-10-31T01:00:00Z" | 120         | 60
  spring        | "Europe/Dublin"              | "2026-03-29T01:00:00Z" | 0           | 60
  kiritimati    | "Pacific/Kiritimati"         | "2026-12-31T10:00:00Z" | 840         | 840
  fixed         | "-09:30"                     | "2027-01-01T09:30:00Z" | -570        | -570
}

pub fn Place.change(self) -> Int { (time.parse(@moment) else panic("a valid time")).micros() }

pub fn Place.offset_at(self, instant: Int) -> Int {
  minute * (if instant < @change() { @before } else { @after })
}

// Returns what the zone calls its time, if that's a word and isn't GMT, which is read as an offset.
pub fn Place.name_at(self, instant: Int) -> Text? {
  is_before = instant < @change()
  match self {
    :london if is_before => "BST"
    :new_york => if is_before { "EDT" } else { "EST" }
    :far_future => if is_before { "CEST" } else { "CET" }
    else => none
  }
}

pub type Style = utc | local | yearless | uptime

// `shown` is what the clock showed, cut short to the log's unit, or none if the stamp is damaged or
// ignored. `ignored` is the time that an ignored stamp names, which the model never reads.
pub data Entry {
  truth: Int,
  shown: Int?,
  is_declared_reboot: Bool,
  extra_lines: Size,
  ignored: Int? = none,
  word: Text? = none,   // follows the stamp
  number: Int? = none,  // follows the stamp and any word
}

pub data Logbook {
  name: Text,
  style: Style,
  unit: Int,
  slack: Int,
  is_year_given: Bool,
  entries: List<Entry> = [],
  has_patterns: Bool = false,  // its stamps aren't in a built-in form
}

pub type Event = entry(log: Size, entry: Size) | time(shown: Int, unit: Int)
pub data Tie { one: Event, other: Event, within: Int }

pub data Incident {
  place: Place,
  is_honest: Bool,
  logs: List<Logbook>,
  ties: List<Tie> = [],
  is_shown_locally: Bool = false,  // its place is the display zone too
}

fn pick<T: Copy>(edit rng: Rng, choices: [T]) -> T { choices[rng.below(choices.size)] }

pub fn draw(seed: u64) -> Incident {
  var rng = random.new(seed)
  logs = ["a", "b", "c"][..rng.between(1, 3)].map(name => Logbook {
    name,
    style: pick(edit rng, [Style.utc, :local, :yearless, :uptime, :uptime]),
    unit: pick(edit rng, [1, 1000, second]),
    slack: pick(edit rng, [0, 0, 0, 1, 2 * second, 20 * minute]),
    is_year_given: rng.below(3) == 0,
  })

  var incident = Incident { place: pick(edit rng, Place.all), is_honest: rng.below(2) == 0, logs }
  var now = incident.place.change() - pick(edit rng, [70 * minute, hour, 20 * minute, second])
  var boots = incident.logs.map(_ => now - pick(edit rng, [0, hour]))
  var written = List<(Event, Int)>()
  for _ in 0..rng.between(2, 10) {
    now += pick(edit rng, [0, 0, 0, 1, 400_000, second, 7 * minute, 29 * minute, hour])
    at = rng.below(incident.logs.size)
    entry = incident.draw_entry(edit rng, incident.logs[at], now, edit boots[at])
    written.push((:entry(at, incident.logs[at].entries.size), now))
    incident.logs[at].entries.push(entry)
  }

  for _ in 0..rng.below(5) { incident.ties.push(incident.draw_tie(edit rng, written)) }
  incident
}

// Draws one log whose stamps step back and forth by about a second, at the start, the middle and
// the end of a repeated hour. No true history lies behind it.
pub fn draw_jitter(seed: u64) -> Incident {
  var rng = random.new(seed)
  place = pick(edit rng, Place.all.filter(known => known.before > known.after))
  var log = Logbook {
    name: "a",
    style: pick(edit rng, [Style.local, :local, :yearless, :uptime]),
    unit: pick(edit rng, [1, 1000, second]),
    slack: pick(edit rng, [0, 0, 1, 250_000, 499_999, second]),
    is_year_given: true,
  }

  start = if log.style == :uptime { hour } else { place.change() + place.after * minute }
  marks = [start, start + 10 * minute, start + (place.before - place.after) * minute]
  steps = [0, 1, -1, 400_000, -400_000, second, -second, -second - 1, -2 * second]
  var now = pick(edit rng, marks)
  for _ in 0..rng.between(2, 5) {
    if rng.below(3) == 0 { now = pick(edit rng, marks) }
    now += pick(edit rng, steps)
    log.entries.push(Entry {
      truth: now,
      shown: if rng.below(8) == 0 { none } else { now / log.unit * log.unit },
      is_declared_reboot: false,
      extra_lines: 0,
    })
  }

  Incident { place, is_honest: false, logs: [log] }
}

// Gives some entries stamps that are a little or decades wrong, and has the command ignore them.
pub fn Incident.spoil_stamps(edit self, seed: u64) {
  var rng = random.new(seed)
  for edit log in @logs {
    for edit entry in log.entries {
      shown = entry.shown else continue
      if entry.is_declared_reboot or rng.below(3) > 0 { continue }

      error = pick(edit rng, [-shown, -4000 * hour, -hour, -second, 0, hour, 4000 * hour])
      entry.ignored = max(shown + error, 0)
      entry.shown = none
    }
  }
}

// Writes a word after some stamps. It may name either pass, or neither, so it may be a lie.
pub fn Incident.add_words(edit self, seed: u64) {
  var rng = random.new(seed)
  names = [@place.change() - 1, @place.change()].filter_map(instant => @place.name_at(instant))
  words = names + ["INFO", "BST", "EST"]
  @is_honest = false
  for edit log in @logs {
    for edit entry in log.entries {
      if rng.below(2) == 0 { entry.word = pick(edit rng, words) }
    }
  }
}

// Writes a number after most stamps. It may be their year, another year, or too far off to be one.
pub fn Incident.add_numbers(edit self, seed: u64) {
  var rng = random.new(seed)
  @is_honest = false
  for edit log in @logs {
    for edit entry in log.entries {
      if rng.below(5) == 0 { continue }
      entry.number = pick(edit rng, [1969, 1970, 2026, 2026, 2026, 2027, 2099, 2100])
    }
  }
}

// Has most logs write the same times in forms that only --format reads.
pub fn Incident.use_patterns(edit self, seed: u64) {
  var rng = random.new(seed)
  for edit log in @logs { log.has_patterns = rng.below(4) > 0 }
}

// Leaves the seconds out of the local times that --format reads.
pub fn Incident.drop_seconds(edit self) {
  for edit log in @logs {
    if not (log.has_patterns and log.style is :local | :yearless) { continue }
    log.unit = minute
    for edit entry in log.entries {
      entry.shown = entry.shown.map(shown => shown / minute * minute)
    }
  }
}

fn Incident.draw_entry(self, edit rng: Rng, log: Logbook, now: Int, edit boot: Int) -> Entry {
  var entry = Entry {
    truth: now,
    shown: none,
    is_declared_reboot: false,
    extra_lines: rng.below(5),
  }

  if rng.below(8) == 0 { return entry }

  if log.style == :uptime and rng.below(3) == 0 {
    boot = pick(edit rng, [now, log.entries.last()?.truth else boot])
    entry.is_declared_reboot = @is_honest or rng.below(3) == 0
  }

  believed = now + pick(edit rng, [-log.slack, 0, log.slack])
  shown = match log.style {
    :utc => believed
    :local | :yearless => believed + @place.offset_at(believed)
    :uptime => believed - boot
  }

  fault = if @is_honest or rng.below(5) > 0 {
    0
  } else {
    pick(edit rng, [-hour, -second, -1, 1, hour])
  }

  entry.shown = max(shown + fault, 0) / log.unit * log.unit
  entry
}

fn Incident.draw_tie(self, edit rng: Rng, written: [(Event, Int)]) -> Tie {
  (one, one_truth) = pick(edit rng, written)
  instant = one_truth + pick(edit rng, [0, 0, -second, 10 * minute])
  unit = pick(edit rng, [1, second])
  (other, other_truth) = if rng.below(3) == 0 {
    (Event.time(instant / unit * unit, unit), instant)
  } else {
    pick(edit rng, written)
  }

  apart = (one_truth - other_truth).abs()
  within = if @is_honest or rng.below(2) == 0 {
    apart + pick(edit rng, [0, 0, second, 40 * minute])
  } else {
    pick(edit rng, [0, apart / 2, max(apart - 1, 0)])
  }

  if rng.below(2) == 0 {
    Tie { one, other, within }
  } else {
    Tie { one: other, other: one, within }
  }
}

pub fn clock_text(pattern: Str, micros: Int) -> Text {
  zone.format(pattern, Moment.epoch() + micros * 1us)
}

fn fraction_text(micros: Int, unit: Int) -> Text {
  clock_text(if unit == 1 { "%.6f" } else if unit == 1000 { "%.3f" } else { "" }, micros)
}

fn Logbook.stamp_text(self, entry: Size) -> Text {
  shown = (@entries[entry].shown else @entries[entry].ignored) else {
    if entry == 0 and @entries.size > 1 { return "cut off" }
    if @has_patterns { return damaged_pattern_stamp(@style) }
    return match @style {
      :utc | :local => "2026-06-30 23:59:60"
      :yearless => "Feb 30 12:00:00"
      :uptime => "[99999999999999.0]"
    }
  }

  if @has_patterns { return @pattern_stamp_text(shown) }

  fraction = fraction_text(shown, @unit)
  match @style {
    :utc => "{clock_text("%FT%T", shown)}{fraction}Z"
    :local => "{clock_text("%F %T", shown)}{fraction}"
    :yearless => "{clock_text("%b %e %T", shown)}{fraction}"
    :uptime => "[{shown / second}{fraction}]"
  }
}

fn Logbook.pattern_stamp_text(self, shown: Int) -> Text {
  fraction = fraction_text(shown, @unit)
  seconds = if @unit == minute { "" } else { ":%S{fraction}" }
  match @style {
    :utc if @unit == 1000 => "n=5 t={shown / 1000}"
    :utc | :uptime => "n=5 t={shown / second}{fraction}"
    :local => clock_text("[bob] [%-d/%b/%Y %-I:%M{seconds} %p", shown)
    :yearless => clock_text("I%m%d %H:%M{seconds}", shown)
  }
}

table damaged_pattern_stamp(style: Style) -> Str {
  :utc or :uptime => "t=999999999999999"
  :local          => "[30/Jun/2026 13:00:00 PM"
  :yearless       => "I1301 12:00:00"
}

fn Logbook.patterns(self) -> List<Text> {
  times = match @style {
    :utc => return [if @unit == 1000 { "%*t=%Q" } else { "%*t=%s" }]
    :uptime => return ["%*t=%u"]
    :local => ["%*[%d/%b/%Y %H:%M:%S %p", "%*[%d/%b/%Y %H:%M %p"]
    :yearless => ["I%m%d %H:%M:%S", "I%m%d %H:%M"]
  }

  times.map(pattern => "{pattern} %Z") + times.map(pattern => "{pattern}")
}

pub fn Logbook.place(self, entry: Size) -> Text {
  "{@name}:{1 + @entries[..entry].sum(above => 1 + above.extra_lines)}"
}

pub fn Logbook.lines(self, entry: Size) -> List<Text> {
  List.filled_by(1 + @entries[entry].extra_lines, at => {
    if at == 0 {
      word = @entries[entry].word.map(text => " {text}") else ""
      number = @entries[entry].number.map(value => " {value}") else ""
      "{@stamp_text(entry)}{word}{number} is {@place(entry)}"
    } else {
      "  line {at} of {@place(entry)}"
    }
  })
}

pub fn Logbook.text(self) -> Text {
  List.filled_by(@entries.size, at => "{@lines(at).join("\n")}\n").join("")
}

fn Incident.event_text(self, event: Event) -> Text {
  match event {
    :entry(log, entry) => @logs[log].place(entry)
    :time(shown, unit) => "{clock_text("%FT%T", shown)}{fraction_text(shown, unit)}Z"
  }
}

pub fn Incident.tie_text(self, tie: Tie) -> Text {
  events = "{@event_text(tie.one)} {@event_text(tie.other)}"
  if tie.within == 0 { "--match {events}" } else { "--near {events} {tie.within}us" }
}

pub fn Incident.options(self) -> Text {
  var options: List<Text> = ["--zone {@place.zone}"]
  if @is_shown_locally { options.push("--display-zone {@place.zone}") }
  for log in @logs {
    if log.slack > 0 { options.push("--slack {log.name}={log.slack}us") }
    if log.has_patterns {
      for pattern in log.patterns() { options.push("--format '{log.name}={pattern}'") }
    } else if log.style == :uptime and log.unit == second {
      options.push("--uptime {log.name}")
    }

    if log.style == :yearless
        and log.is_year_given
        and log.entries.filter_map(entry => entry.shown).first() is some(shown) {
      options.push("--year {log.name}={clock_text("%Y", shown)}")
    }

    for at, entry in log.entries {
      if entry.is_declared_reboot { options.push("--reboot {log.place(at)}") }
      if entry.ignored is not none { options.push("--ignore-stamp {log.place(at)}") }
    }
  }

  (options + @ties.map(tie => @tie_text(tie))).join(" ")
}
