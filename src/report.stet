// Writes the merged log. A line's first column is always ours, so no message can fake a bracket.
import ./display { DisplayZone }
import ./evidence { Timing }
import ./remarks
import ./sources { Source }
import ./timeline { Row, is_certain_cut }

const range_width = "2026-10-25 00:30:00.000000 .. 00:30:00.999999".size

// What the labels of all the rows have in common.
type Layout { zone: DisplayZone, place_width: Int }

pub fn write<E>(sources: [Source], timings: [Timing], zone: DisplayZone, add: fn([u8]) fails E) {
  add("# Each entry's earliest and latest possible time, in {zone.name}. ")
  add("? means that there's no bound.\n")
  var place_width = 0
  for at, source in sources {
    for remark in remarks.about(source, timings[at]) { add(line("# ", remark)) }
    if not source.log.entries.is_empty() {
      place_width = max(place_width, source.log.place(source.log.entries.size - 1).char_count())
    }
  }

  layout = Layout { zone, place_width }
  write_rows(sources, timeline.merge(timings.map(timing => timing.ranges)), layout, add)
}

// A claim can't name the calls of `add`, so print only through the three helpers below.
fn write_rows<E>(sources: [Source], rows: [Row], layout: Layout, add: fn([u8]) fails E) {
  // Each row is written once, in order.
  claim before write_entry(row: row) { rows.get(write_entry.calls.size) == row }
  claim if succeeds { write_entry.calls.size == rows.size and not is_in_bracket() }

  // A row is marked as uncertain just when it's inside a bracket.
  claim before write_entry(gutter: gutter) {
    gutter == if is_in_bracket() { "|" } else { " " }
  }

  // A bracket's edges, and those of a row outside one, are only where the order is certain.
  claim before open_bracket(_, _) {
    not is_in_bracket() and is_certain_cut(rows, write_entry.calls.size)
  }

  claim before close_bracket(_) {
    is_in_bracket() and is_certain_cut(rows, write_entry.calls.size)
  }

  claim before write_entry(row: _) {
    is_in_bracket()
      or (is_certain_cut(rows, write_entry.calls.size)
        and is_certain_cut(rows, write_entry.calls.size + 1))
  }

  groups = timeline.group(rows)
  for at, group in groups {
    invariant write_entry.calls.size == if at == 0 { 0 } else { groups[at - 1].end }
    invariant open_bracket.calls.size == close_bracket.calls.size

    members = rows[group.start..group.end]
    if members is [only] {
      write_entry(sources, only, " ", layout, add)
      continue
    }

    open_bracket(members.size, add)
    for done, row in members {
      invariant write_entry.calls.size == group.start + done

      write_entry(sources, row, "|", layout, add)
    }

    close_bracket(add)
  }
}

spec fn is_in_bracket() -> Bool { open_bracket.calls.size > close_bracket.calls.size }

fn open_bracket<E>(size: Size, add: fn([u8]) fails E) {
  add("[ order uncertain between files: {size} entries\n")
}

fn close_bracket<E>(add: fn([u8]) fails E) { add("]\n") }

fn write_entry<E>(sources: [Source], row: Row, gutter: Str, layout: Layout, add: fn([u8]) fails E) {
  add(entry_text(sources, row, gutter, layout))
}

fn entry_text(sources: [Source], row: Row, gutter: Str, layout: Layout) -> List<u8> {
  // Every line of the entry is printed, whole and in order, and with nothing between them.
  claim if sources[row.log].log.lines_of(row.entry) returns lines
      and label_text(sources, row, gutter, layout) returns label
      and gutter.pad_end(label.char_count()) returns indent {
    result == printed(label, lines[0]) + lines[1..].flat_map(rest => printed(indent, rest))
  }

  lines = sources[row.log].log.lines_of(row.entry)
  label = label_text(sources, row, gutter, layout)
  var text = line(label, lines[0])
  indent = if lines.size > 1 { gutter.pad_end(label.char_count()) } else { "" }
  for at, rest in lines[1..] {
    // The prover can find this for itself, but only after a long search.
    invariant text
      == printed(label, lines[0]) + lines[1..][..at].flat_map(done => printed(indent, done))

    text.append(line(indent, rest))
  }

  text
}

fn label_text(sources: [Source], row: Row, gutter: Str, layout: Layout) -> Text {
  range = layout.zone.range_text(row.range).pad_end(range_width)
  "{gutter} {range}  {sources[row.log].log.place(row.entry).pad_end(layout.place_width)}  "
}

// Control characters are spelled out, since on a terminal they could overwrite a bracket.
fn line(label: [u8], message: [u8]) -> List<u8> {
  claim result == printed(label, message)

  // No message can print a line feed, a carriage return or an escape.
  claim every byte in result[..result.size - 1] { byte >= ' ' or byte == '\t' }

  // Nor can it print any of U+0080 to U+009F, some of which a terminal takes for an escape.
  claim every at in 1..result.size { result[at - 1] != 0xc2 or result[at] is not 0x80..=0x9f }

  var text = concat([label, message])
  if text.any(may_begin_control) {
    text = spell_out(text)
  } else {
    proof is_left_alone(text, text.size)
  }

  text.push('\n')
  text
}

fn spell_out(text: [u8]) -> List<u8> {
  claim result == spelled_until(text, text.size)
  claim is_safe_to_print(result)

  var shown = List<u8>()
  for at, byte in text {
    invariant shown == spelled_until(text, at)

    if is_in_control(text, at) { shown.extend("\\x{byte.hex(2)}") } else { shown.push(byte) }
  }

  shown
}

fn may_begin_control(byte: u8) -> Bool { is_ascii_control(byte) or byte == 0xc2 }

fn is_ascii_control(byte: u8) -> Bool { (byte < ' ' and byte != '\t') or byte == 0x7f }

// In UTF-8, U+0080 to U+009F are 0xc2 and then the character's own number.
fn is_in_control(text: [u8], at: Size) -> Bool {
  is_ascii_control(text[at])
    or text[at..] is [0xc2, 0x80..=0x9f, ..]
    or (at > 0 and text[at - 1..] is [0xc2, 0x80..=0x9f, ..])
}

spec fn is_safe_to_print(text: [u8]) -> Bool {
  (every byte in text { byte >= ' ' or byte == '\t' })
    and every at in 1..text.size { text[at - 1] != 0xc2 or text[at] is not 0x80..=0x9f }
}

spec fn printed(label: [u8], message: [u8]) -> [u8] {
  spelled_until(label + message, label.size + message.size) + ['\n']
}

spec fn spelled_until(text: [u8], end: Int) -> [u8] {
  if 0 < end <= text.size { spelled_until(text, end - 1) + spelled(text, end - 1) } else { [] }
}

spec fn spelled(text: [u8], at: Int) -> [u8] {
  byte = text.get(at) else return []
  digits = "0123456789abcdef".bytes
  if byte is 0..=8 | 10..=31 | 127
      or (byte == 194 and text.get(at + 1) is some(128..=159))
      or (byte is 128..=159 and text.get(at - 1) == 194) {
    ['\\', 'x', digits[byte / 16], digits[byte % 16]]
  } else {
    [byte]
  }
}

proof fn is_left_alone(text: [u8], end: Int) {
  require 0 <= end <= text.size, every byte in text { not may_begin_control(byte) }
  claim spelled_until(text, end) == text[..end]

  if end > 0 { is_left_alone(text, end - 1) }
}
