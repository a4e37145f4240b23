// Divides a file into entries. A line with a stamp begins an entry, and the lines below it that
// have none belong to it.
import time
import ./notations { Notation }
import ./refusals { Refusal }
import ./stamps { Stamp }

// `start` is the entry's offset in the file, and `line` is its first line, counted from 1. Only
// the text above a file's first stamp has no stamp, and an entry whose stamp is ignored.
pub data Entry { start: Size, line: Size, stamp: Stamp? }

// From entry `first` on, the stamps have this word under %Z. It seldom changes, so it isn't kept
// with every stamp.
data NameRun { first: Size, word: List<u8>? }

pub type LogFile {
  pub readonly name: Text,
  pub readonly entries: List<Entry>,
  pub readonly line_count: Size,
  // Lines with a stamp that begins no entry, such as one in another form than the file's.
  pub readonly foreign_lines: List<Size>,
  notation: Notation,
  zone_names: List<NameRun> = [],
  bytes: List<u8>,
}
  claim divides(@entries, @bytes.size)

// The entries leave no byte out, and share none.
spec fn divides(entries: [Entry], size: Int) -> Bool {
  (if entries.size == 0 { size == 0 } else { entries[0].start == 0 })
    and (every entry in entries { entry.start < size })
    and every at in 1..entries.size { entries[at - 1].start < entries[at].start }
}

pub fn parse(name: Str, take bytes: List<u8>, take given: Notation = :undetected) -> LogFile {
  // Nothing of the file is lost, unless it's blank after any byte-order mark.
  claim if succeeds {
    result.bytes == old bytes
      or (old bytes).trim().is_empty()
      or ((old bytes) is [0xef, 0xbb, 0xbf, ..] and (old bytes)[3..].trim().is_empty())
  }

  var draft = Draft { notation: given }, start: Size = 0, line_count: Size = 0
  while start < bytes.size {
    line = first_line(bytes[start..])
    if start == 0 or bytes[start - 1] == '\n' { line_count += 1 }
    draft.add_line(line, line_count, above: bytes[..start])
    start += line.size
    if bytes.get(start) == '\n' { start += 1 }
  }

  Draft { notation, entries, foreign_lines, zone_names } = take draft
  if entries is [only] and only.stamp is none {
    if is_blank(bytes) {
      return LogFile { name, entries: [], line_count: 0, foreign_lines, notation, bytes: [] }
    }

    if notation is :patterns(_) { fail Refusal.unusable("{name}: no line fits its --format") }
    fail Refusal.unusable("{name}: no line begins with a stamp in a known format")
  }

  LogFile { name, entries, line_count, foreign_lines, notation, zone_names, bytes }
}

// What the lines so far have made of a log.
type Draft {
  notation: Notation,
  entries: List<Entry> = [],
  foreign_lines: List<Size> = [],
  zone_names: List<NameRun> = [],
}

// `above` is all of the file before this line. Where NULs divide a line, each part comes by itself,
// with the same `number`.
fn Draft.add_line(edit self, line: [u8], number: Size, above: [u8]) {
  found = @notation.read(line)
  is_message = found is none and not @entries.is_empty()
  if not is_message { @add_entry(found?.stamp, number, above) }

  // A built-in stamp has no such name, so the notation is tested only for speed.
  if found is not none and @notation is :patterns(_) { @keep_zone_name(found?.zone_name) }

  if (is_message and @notation.resembles_stamp(line))
      or (stamps.has_stamp_after_return(line) and @foreign_lines.last() != number) {
    @foreign_lines.push(number)
  }
}

fn Draft.add_entry(edit self, stamp: Stamp?, line: Size, above: [u8]) {
  if @entries.size == 1 and is_blank(above) {
    @entries[0].stamp = stamp  // Blank lines at the top aren't an entry of their own.
  } else {
    @entries.push(Entry { start: above.size, line, stamp })
  }
}

// Takes the word under %Z in the last entry's stamp.
fn Draft.keep_zone_name(edit self, word: [u8]?) {
  if last_word(@zone_names) != word { @zone_names.push(NameRun { first: @entries.size - 1, word }) }
}

fn last_word(runs: [NameRun]) -> [u8]? {
  if runs is [.., run] and run.word is some(word) { word[..] } else { none }
}

fn is_blank(text: [u8]) -> Bool {
  (text.strip_prefix(stamps.byte_order_mark) else text).trim().is_empty()
}

const nul = ascii_set("\u{0}")
const line_ends = ascii_set("\n\u{0}")

// A power cut can leave half a line and then a run of NULs, so that ends a line as a line feed
// does.
fn first_line(text: [u8]) -> [u8] {
  // So `parse` stays inside the file, and always moves on.
  claim result.size <= text.size
  claim result.size > 0 or text.size == 0 or text[0] == '\n'

  var end = text.skip(0, nul)
  loop {
    end += text[end..].find_in(line_ends) else return text
    if text[end] == '\n' or text.get(end + 1) == 0 { return text[..end] }
    end += 1
  }
}

// Returns an entry's lines, without their line breaks.
pub fn LogFile.lines_of(self, entry: Size) -> List<[u8]> {
  claim are_lines_of(result, @bytes_of(entry))

  end = @entries.get(entry + 1)?.start else @bytes.size
  text = @bytes[@entries[entry].start..end]
  var lines = text.split('\n').list()
  for at in 0..lines.size - 1 { lines[at] = lines[at].strip_suffix("\r") else lines[at] }

  // The last line may have no line break.
  if lines[lines.size - 1].is_empty() { _ = lines.pop() }
  lines
}

spec fn LogFile.bytes_of(self, entry: Int) -> [u8] {
  if not (0 <= entry < @entries.size) { return [] }
  end = if entry + 1 < @entries.size { @entries[entry + 1].start } else { @bytes.size }
  @bytes[@entries[entry].start..end]
}

// Each part that a line feed ends is a line, less the CR of a CR LF, and so is any text after the
// last.
spec fn are_lines_of(lines: [[u8]], text: [u8]) -> Bool {
  parts = text.parts('\n')
  ended = parts.size - 1
  lines.size >= ended
    and (every at in 0..ended { parts[at] == lines[at] or parts[at] == lines[at] + ['\r'] })
    and if parts[ended].size == 0 {
      lines.size == ended
    } else {
      lines.size == ended + 1 and lines[ended] == parts[ended]
    }
}

// Returns the word that may name an entry's pass of a repeated hour. Few entries need it, so the
// one after a built-in stamp is read again here, and isn't kept with every stamp.
pub fn LogFile.pass_name(self, entry: Size) -> [u8]? {
  if @notation is :patterns(_) { return @zone_name(entry) }
  stamps.capitals_after(@stamped_line(entry))
}

// Returns the number after an entry's stamp, if it could be a year. A pattern reads only what it
// names, so there's none under one.
pub fn LogFile.year_after_stamp(self, entry: Size) -> Int? {
  if @notation is :patterns(_) { return none }
  stamps.year_after(@stamped_line(entry))
}

fn LogFile.stamped_line(self, entry: Size) -> [u8] {
  // The first entry may begin with blank lines.
  text = @bytes[@entries[entry].start..]
  first_line((text.strip_prefix(stamps.byte_order_mark) else text).trim_start())
}

// Returns the word under %Z in an entry's stamp, unless it's UTC or GMT.
pub fn LogFile.zone_name(self, entry: Size) -> [u8]? {
  last_word(@zone_names[..@zone_names.partition_point(run => run.first <= entry)])
}

pub fn LogFile.has_zone_names(self) -> Bool { not @zone_names.is_empty() }

// Names an entry for the user, as in app.log:12.
pub fn LogFile.place(self, entry: Size) -> Text { "{@name}:{@entries[entry].line}" }

// Begins a refusal of two entries whose stamps are out of order.
pub fn LogFile.fall_text(self, entry: Size, above: Size, micros: Int) -> Text {
  "{@place(entry)} is stamped {time.format_duration(micros * 1us)} before {@place(above)}"
}

// Returns the entry that a line is part of.
pub fn LogFile.entry_at(self, line: Int) -> Size {
  if not (1 <= line <= @line_count) { fail Refusal.unusable("{@name} has no line {line}") }
  @entries.partition_point(entry => entry.line <= line) - 1
}

// Takes away the stamp of each entry that has one of the lines from `first` to `last`. Nothing is
// kept of it, so it can't change a range.
pub fn LogFile.forget_stamps(edit self, first: Int, last: Int) {
  var from = @entry_at(first)

  // After a power cut, an entry may begin in the middle of a line that the one above has too.
  while from > 0 and @entries[from].line == first and @bytes[@entries[from].start - 1] != '\n' {
    from -= 1
  }

  for at in from..=@entry_at(last) { @entries[at].stamp = none }
}

pub fn LogFile.lacks_years(self) -> Bool {
  @entries.any(entry => entry.stamp is some(:wall(wall)) and wall.year is none)
}
