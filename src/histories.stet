// Says what it means for a history to agree with the evidence. Only claims use this, and it must
// stay apart from the code that it judges.
//
// A history is a list of instants. For each log it has one for each entry, and then one for each
// boot. After the logs, it has one for each time that's written out in a match.
import ./boots
import ./matches { Event, Match }
import ./sources { Source }
import ./spans { Readings }

// The first three lists have an item for each log.
pub spec data Evidence {
  sources: [Source],
  readings: [List<Readings>],
  boot_starts: [Set<Size>],
  known: [Match],
}

pub spec fn Evidence.allows(self, history: [Int]) -> Bool {
  history.size == @match_start(@known.size)
    and (every log in 0..@sources.size { @log_allows(log, history) })
    and every at in 0..@known.size { @match_allows(at, history) }
}

pub spec fn Evidence.log_allows(self, log: Int, history: [Int]) -> Bool {
  0 <= log < min(@sources.size, min(@readings.size, @boot_starts.size))
    and agrees_with_log(history, @log_start(log), @sources[log], @readings[log], @boot_starts[log])
}

// The log's entries begin at `start` in the history.
pub spec fn agrees_with_log(
  history: [Int],
  start: Int,
  source: Source,
  readings: [Readings],
  boot_starts: Set<Size>,
) -> Bool {
  first_boot = start + readings.size
  end = first_boot + boots_above(boot_starts, readings.size)
  0 <= start
    and end <= history.size
    and (every at in 0..readings.size { readings[at].allow(history[start + at]) })
    and (every boot in first_boot..end { spans.all_time.holds(history[boot]) })
    and every at in 0..readings.size { agrees_with_entry(history, start, source, boot_starts, at) }
}

// An entry isn't before the one above, and any count that it has is the time since its boot. A boot
// follows the counts of the one before, and a declared boot follows every line above it.
pub spec fn agrees_with_entry(
  history: [Int],
  start: Int,
  source: Source,
  boot_starts: Set<Size>,
  at: Int,
) -> Bool {
  if not (0 <= start and 0 <= at and start + at < history.size) { return false }
  time = history[start + at]
  if at > 0 and time < history[start + at - 1] { return false }

  count = boots.count_at(source, at) else return true
  first_boot = start + source.log.entries.size
  boot = history.get(first_boot + boots_above(boot_starts, at + 1) - 1) else return false
  before = if source.reboots.has(at) { at - 1 } else { counted_above(source, at) }
  boot <= time
    and count.micros - source.slack <= time - boot < count.micros + count.unit + source.slack
    and if boot_starts.has(at) and before >= 0 { history[start + before] <= boot }
}

pub spec fn Evidence.match_allows(self, at: Int, history: [Int]) -> Bool {
  pair = @known.get(at) else return false
  next = @match_start(at)
  agrees_with_match(
    history,
    pair,
    @position(pair.one, next),
    @position(pair.other, next + times_in(pair.one)),
  )
}

// The two events are at `one` and `other` in the history. Either may have come first.
pub spec fn agrees_with_match(history: [Int], pair: Match, one: Int, other: Int) -> Bool {
  0 <= one < history.size
    and 0 <= other < history.size
    and (history[one] - history[other]).abs() <= pair.within
    and (if pair.one is :time(given) { given.allow(history[one]) })
    and if pair.other is :time(given) { given.allow(history[other]) }
}

// The rest says where things are in a history.

pub spec fn Evidence.log_start(self, log: Int) -> Int {
  claim result >= 0

  if log <= 0 or log > @readings.size or log > @boot_starts.size { return 0 }
  size = @readings[log - 1].size
  @log_start(log - 1) + size + boots_above(@boot_starts[log - 1], size)
}

pub spec fn Evidence.match_start(self, at: Int) -> Int {
  if at <= 0 or at > @known.size { return @log_start(@sources.size) }
  @match_start(at - 1) + times_in(@known[at - 1].one) + times_in(@known[at - 1].other)
}

spec fn Evidence.position(self, event: Event, next: Int) -> Int {
  if event is :entry(log, entry) { @log_start(log) + entry } else { next }
}

pub spec fn times_in(event: Event) -> Int {
  if event is :time(_) { 1 } else { 0 }
}

pub spec fn boots_above(boot_starts: Set<Size>, at: Int) -> Int {
  claim result >= 0

  if at <= 0 { return 0 }
  boots_above(boot_starts, at - 1) + (if boot_starts.has(at - 1) { 1 } else { 0 })
}

// Returns the nearest entry above that has a count, or -1.
pub spec fn counted_above(source: Source, at: Int) -> Int {
  claim -1 <= result < max(at, 0)

  if at <= 0 { return -1 }
  if boots.count_at(source, at - 1) is none { counted_above(source, at - 1) } else { at - 1 }
}
