// The command itself, and the only module that reaches files or prints.
import cli
import io
import system
import ./display { DisplayZone }
import ./evidence
import ./logs
import ./matches
import ./refusals { Refusal }
import ./report
import ./sources { Source }

// Merges logs into one timeline, and brackets the entries whose order can't be known.
// An EVENT is LOG:LINE, or a time such as 2026-10-25T01:30:00Z.
data Options {
  files: List<cli.File>,
  formats: List<Text>,  // how this log's stamps are written, such as %d.%m.%Y %H:%M:%S
  zones: List<Text>,  // the zone of local times: Europe/London, +02:00 or a POSIX TZ rule
  years: List<Text>,  // the year of the first usable stamp, if it has none
  slacks: List<Text>,  // how far each stamp may be off, such as 2s
  same: List<(Text, Text)>,  // two records of one instant
  near: List<(Text, Text, Text)>,  // two events that were at most LENGTH apart
  uptime_logs: List<Text>,  // this log's lines begin with a bare count of seconds since boot
  reboots: List<Text>,  // this entry is the first after a reboot
  ignored: List<Text>,  // the stamps of the entries that have these lines are wrong
  display_zone: Text?,  // write the ranges in this zone's time instead of UTC. It isn't evidence
} where files.size > 0, "name at least one log"

Options is cli.Cli {
  files as "LOG",
  formats as "--format LOG=PATTERN",
  zones as "--zone [LOG=]ZONE",
  years as "--year [LOG=]YEAR",
  slacks as "--slack [LOG=]LENGTH",
  same as "--match EVENT EVENT",
  near as "--near EVENT EVENT LENGTH",
  uptime_logs as "--uptime LOG",
  reboots as "--reboot LOG:LINE",
  ignored as "--ignore-stamp LOG:LINE[-LAST]",
  display_zone as "--display-zone ZONE"
}

fn read_sources(options: Options) -> List<Source> {
  names: List<Text> = options.files.map(file => file.text())
  zones = sources.values_by_log("--zone", options.zones, names)
  years = sources.values_by_log("--year", options.years, names)
  slacks = sources.values_by_log("--slack", options.slacks, names)
  notations = sources.notations_by_log(options.formats, options.uptime_logs, names)
  var found = List<Source>(), seen = List<io.Stat>()
  for at, file in options.files {
    stat = io.stat(file.path()) else fail io.error(file.path(), :missing)
    if seen.any(earlier => earlier.is_same_file(stat)) {
      fail Refusal.unusable("{names[at]} is given twice")
    }

    seen.push(stat)
    bytes = io.reader(file.path()).read_all()
    var source = Source { log: logs.parse(names[at], bytes, notations[at]) }
    if zones[at] is some(text) { source.zone = sources.parse_zone(text) }
    if years[at] is some(text) { source.given_year = sources.parse_year(text) }
    if slacks[at] is some(text) { source.slack = sources.parse_tolerance(text) }
    found.push(source)
  }

  // Stamps go first, so that a reboot can't be declared at a count that's ignored.
  for lines in options.ignored { sources.ignore_stamps(edit found, lines) }
  for place in options.reboots { sources.declare_reboot(edit found, place) }

  found
}

fn report_error(exit_code: u8, message: Str) -> u8 {
  io.report(exit_code, "untangle: {system.unquoted_line(message)}")
}

fn run(options: Options) -> u8 {
  display_zone = match options.display_zone {
    some(text) => DisplayZone.parse(text)
    none => DisplayZone.utc()
  }

  given = read_sources(options) catch io.Error(e) { fail Refusal.unusable("{e}") }
  same = options.same.map(((one, other)) => matches.parse(given, one, other))
  near = options.near.map(((one, other, length)) => matches.parse(given, one, other, length))
  timings = evidence.weigh(given, same + near)
  io.with_stdout(add => report.write(given, timings, display_zone, add)) catch e {
    return report_error(3, "the output is incomplete: {e}")
  }

  0
}

fn main() -> u8 {
  options = cli.read<Options>("untangle", reject_repeats: true) catch e { return cli.report(e) }
  run(options) catch refusal {
    match refusal {
      :contradiction(message) => report_error(1, message)
      :unusable(message) => report_error(2, message)
    }
  }
}
