// The notes at the top of the merged log, which say what was inferred and what was left open.
import ./boots
import ./evidence { Timing }
import ./sources { Source }
import ./spans { Readings, Span }

pub fn about(source: Source, timing: Timing) -> List<Text> {
  boot_starts = boots.find(source).keys()
  reboots = boot_starts.filter(at => at != boot_starts[0] and not source.reboots.has(at))
  findings = [
    (
      "the count falls, so this is taken as a new boot. If it's jitter, use --slack",
      reboots.map(at => source.log.entries[at].line),
    ),
    (
      "nothing dates the boot that starts here. Tie one of its entries to an event with --match",
      boot_starts
        .filter(at => not timing.ranges[at].is_dated())
        .map(at => source.log.entries[at].line),
    ),
    (
      "the evidence doesn't settle which pass of a repeated hour this is",
      lines_where(source, at => is_unsettled(timing.readings[at], timing.ranges[at])),
    ),
    (
      "no usable stamp, so only the surrounding evidence places this",
      lines_where(source, at => source.log.entries[at].stamp is none | some(:impossible)),
    ),
    (
      "a stamp unlike the file's first, taken as part of the message above",
      source.log.foreign_lines,
    ),
  ]

  findings.filter_map(((remark, lines)) => {
    first = try lines.first()
    others = if lines.size > 1 { " and {lines.size - 1} more" } else { "" }
    "{source.log.name}:{first}{others}: {remark}"
  })
}

fn lines_where(source: Source, applies: fn(Size) -> Bool) -> List<Size> {
  var lines = List<Size>()
  for at, entry in source.log.entries {
    if applies(at) { lines.push(entry.line) }
  }

  lines
}

fn is_unsettled(readings: Readings, range: Span) -> Bool {
  readings.first != readings.second
    and range.earliest <= readings.first.latest
    and range.latest >= readings.second.earliest
}
