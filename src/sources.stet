// Joins each log to what the command line says about it.
import time
import tzdata
import zone { Zone }
import ./logs { LogFile }
import ./notations { Notation }
import ./offsets
import ./patterns { Pattern }
import ./refusals { Refusal }
import ./units

pub data Source {
  log: LogFile,
  zone: Zone? = none,
  given_year: Int? = none,     // the first usable stamp's year, as --year gives it
  slack: Int = 0,              // how many microseconds each stamp may be off, either way
  reboots: Set<Size> = Set(),  // the entries that are declared to be the first of a boot
}

// Returns the position of the log that `name` means. A folder may be left out if no other log has
// the same file name.
pub fn find_log(names: [Text], name: Str) -> Size {
  if names.find_where(given => given == name) is some(exact) { return exact }

  ending = "/{name}"
  if names.count(given => given.ends_with(ending)) > 1 {
    fail Refusal.unusable("several logs are named {name}, so give its folder too")
  }

  names.find_where(given => given.ends_with(ending))
    else fail Refusal.unusable("{name} isn't one of the logs")
}

// Returns the log and the entry that LOG:LINE means, or none if the text has another form.
pub fn find_entry(given: [Source], text: Str) -> (Size, Size)? {
  (name, some(digits)) = text.cut_last(':') else return none
  line = try digits.to_int()
  log = find_log(given.map(source => source.log.name), name)
  (log, given[log].log.entry_at(line))
}

pub fn declare_reboot(edit given: List<Source>, text: Str) {
  (log, entry) = find_entry(given, text) else fail Refusal.unusable("{text} isn't LOG:LINE")
  if given[log].log.entries[entry].stamp is not some(:uptime(_)) {
    fail Refusal.unusable("--reboot {text} isn't an entry that counts seconds since boot")
  }

  given[log].reboots.add(entry)
}

// Takes LOG:LINE or LOG:FIRST-LAST.
pub fn ignore_stamps(edit given: List<Source>, text: Str) {
  (name, first, last) =
    parse_lines(text) else fail Refusal.unusable("{text} isn't LOG:LINE or LOG:FIRST-LAST")
  if last < first { fail Refusal.unusable("{text} ends before it begins") }

  log = find_log(given.map(source => source.log.name), name)
  given[log].log.forget_stamps(first, last)
}

fn parse_lines(text: Str) -> (Str, Int, Int)? {
  (name, some(lines)) = text.cut_last(':') else return none
  (first, last) = lines.cut('-')
  (name, try first.to_int(), try (last else first).to_int())
}

// Takes each use of an option, as VALUE for all logs or LOG=VALUE for one, and returns each log's
// value. A log's own value comes before the one for all.
pub fn values_by_log(option: Str, uses_of_option: [Text], names: [Text]) -> List<Text?> {
  var values = Map<Size?, Text>()
  for argument in uses_of_option {
    (log, value): (Size?, Str) = match argument.cut_last('=') {
      (name, some(own)) => (find_log(names, name), own)
      else => (none, argument)
    }

    if values.get_or_insert(log, value) != value {
      fail Refusal.unusable("{option} {argument} disagrees with an earlier {option}")
    }
  }

  List.filled_by(names.size, log => values.get(log) else values.get(none))
}

// Takes each use of --format and of --uptime, and returns how each log's stamps are written.
pub fn notations_by_log(formats: [Text], uptime_names: [Text], names: [Text]) -> List<Notation> {
  uptime_logs = uptime_names.map(name => find_log(names, name))
  var by_log: List<Notation> = patterns_by_log(formats, names).map(given => {
    if given.is_empty() { :undetected } else { :patterns(given) }
  })

  for log in uptime_logs {
    if by_log[log] is :patterns(_) {
      fail Refusal.unusable("{names[log]} can't have both --format and --uptime")
    }

    by_log[log] = :built_in(:any_number)
  }

  by_log
}

// Takes each use of --format, and returns each log's patterns in the order given.
fn patterns_by_log(uses_of_option: [Text], names: [Text]) -> List<List<Pattern>> {
  var by_log = names.map(_ => List<Pattern>())
  for argument in uses_of_option {
    (name, some(text)) = argument.cut('=') else fail bad_format(argument, "it needs LOG= first")
    log = find_log(names, name) catch :unusable(reason) { fail bad_format(argument, reason) }
    pattern = patterns.parse(text) catch e { fail bad_format(argument, e.reason) }
    if by_log[log].first() is some(first) and first.kind != pattern.kind {
      fail bad_format(
        argument,
        "it {pattern.kind.description}, but the log's first pattern {first.kind.description}",
      )
    }

    by_log[log].push(pattern)
  }

  by_log
}

fn bad_format(argument: Str, reason: Str) -> Refusal { :unusable("--format {argument}: {reason}") }

pub fn parse_zone(text: Str) -> Zone {
  if tzdata.load(text) is some(named) { return named }

  // POSIX counts hours west, so it would take UTC+2 for the opposite of what people mean by it.
  if text.upper_ascii().bytes is ['U', 'T', 'C', '+' | '-', ..] | ['G', 'M', 'T', '+' | '-', ..] {
    fail Refusal.unusable("{text} can be read two ways, so write an offset such as +02:00")
  }

  if offsets.parse(text) is some(offset) {
    return Zone.from_changes(zone.Offset { seconds: offset / units.second, name: text }, [])
  }

  rules = zone.parse_posix(text) else fail Refusal.unusable(
    "{text} isn't a zone's name, an offset such as +02:00 or a POSIX TZ rule"
  )

  // With no dates, a rule would get those of the United States, and so repeat the wrong hour.
  if not text.contains(",") and rules.next_change(Moment.epoch()) is not none {
    fail Refusal.unusable("{text} doesn't say when the clocks change")
  }

  rules
}

// Reads a length of time such as 2s, and returns its microseconds.
pub fn parse_tolerance(text: Str) -> Int {
  if time.parse_duration(text) is some(length) and 0s <= length <= units.calendar_seconds * 1s {
    return length.micros()
  }

  fail Refusal.unusable("{text} isn't a length of time such as 250ms, 2s or 5m")
}

pub fn parse_year(text: Str) -> Int {
  if text.size == 4 and text.to_u64() is some(year) { return Int(year) }
  fail Refusal.unusable("{text} isn't a year of four digits")
}
