import zone
import server/scenarios
import ./main { merged, refused }
import ./patterns
import ./stamps { BuiltInForm }

// Returns each entry as its first line's number and its lines, as in "1:a|b".
fn entries_of(text: Str) -> List<Text> {
  log = parse("a", text.bytes)
  List.filled_by(log.entries.size, at => {
    "{log.entries[at].line}:{log.lines_of(at).map(line => line.utf8_lossy()).join("|")}"
  })
}

fn by_pattern(text: Str) -> Notation { :patterns([patterns.parse(text)]) }

table stamp_in(form: BuiltInForm) -> Str {
  :dated      => "2026-10-25 01:30:00"
  :yearless   => "Oct 25 01:30:00"
  :kernel     => "[ 5000.25]"
  :any_number => "5000.25"
}

// Which lines make an entry

test "lines with no stamp stay with the entry above" {
  text = "[1.0] a\n  b\n\nc\n[2.0] d{each("", "\n")}".replace("\n", each("\n", "\r\n"))
  expect entries_of(text) == ["1:[1.0] a|  b||c", "5:[2.0] d"]
}

test "a carriage return is dropped only as part of a line break" {
  expect entries_of("[1.0] a\r\r\nb\r") == ["1:[1.0] a\r|b\r"]
}

test "text above the first stamp is an entry of its own, unless it's blank" {
  expect entries_of("  at main\nend\n[1.0] a\n") == ["1:  at main|end", "3:[1.0] a"]
  expect entries_of(")\n[1.0] a\n") == ["1:)", "2:[1.0] a"]
  expect entries_of("\n[1.0] a\n[2.0] b\n") == ["1:|[1.0] a", "3:[2.0] b"]
}

test "a blank file has no entries, and one with no stamps is refused" {
  expect entries_of(each("", "\n \n")).is_empty()
  expect entries_of("12 up\n") fails :unusable(_)
  expect parse("a", "12 up\n13 down\n".bytes, :built_in(:any_number)).entries.size == 2
}

test "each line is found in the entry that it's part of" {
  log = parse("a", "[1.0] a\n  b\n  c\n".repeat(1000).bytes)
  for line in 1..=3000 { expect log.entry_at(line) == (line - 1) / 3 }
  expect log.entry_at(each(0, 3001)) fails :unusable(_)
}

test "digits that are only part of a word, an address or a time begin no entry" (
  form: BuiltInForm,
  large: u32,
  small: u8,
) {
  moment = Moment.from_seconds(large)
  stamp = stamp_in(form)
  for line in [
    "0x{large.hex(8)} in main",
    large.be_bytes().map(byte => "{byte}").join("."),
    "{large}{Char('a' + small % 26)}{Char('A' + small / 26)} left",
    "{large}ms",
    "{large}_{small}",
    "[{small}/{large}] building",
    zone.format("%T", moment),
    zone.format("%F", moment),
    zone.format("[%d/%b/%Y]", moment),
  ] {
    log = parse("a", "{stamp}\n{line}\n{stamp}".bytes, :built_in(form))
    expect log.entries.map(entry => entry.line) == [1, 3]
  }
}

test "a message in a log of bare counts stays whole, though its lines begin with digits"
    with scenarios {
  line = each("0x7ffd12 in main", "10.0.0.1 refused", "2026-10-25 01:30:00 quoted")
  a = "5000 crash\n{line}\n5002 next"
  expect merged([a], "--uptime a --match a:1 2026-07-01T12:00:00Z") == """
    # a:2: a stamp unlike the file's first, taken as part of the message above
      2026-07-01 12:00:00.000000 .. 12:00:00.999999  a:1  5000 crash
                                                          {line}
      2026-07-01 12:00:01.000001 .. 12:00:03.999998  a:3  5002 next
    """
}

test "damage is kept, placed by its neighbors and noted" with scenarios {
  a = "cut off\n2026-02-28T23:00:00Z\n2026-02-30T00:00:00Z\n\u{0}2026-03-01T01:00:00Z\n[1.0] \r\u{1b}[A\n"
  expect merged([a, ""]) == """
    # a:1 and 1 more: no usable stamp, so only the surrounding evidence places this
    # a:5: a stamp unlike the file's first, taken as part of the message above
      ? .. 2026-02-28 23:00:00.999999                a:1  cut off
      2026-02-28 23:00:00.000000 .. 23:00:00.999999  a:2  2026-02-28T23:00:00Z
      2026-02-28 23:00:00.000000 .. 2026-03-01 01:00:00.999999  a:3  2026-02-30T00:00:00Z
      2026-03-01 01:00:00.000000 .. 01:00:00.999999  a:4  \\x002026-03-01T01:00:00Z
                                                          [1.0] \\x0d\\x1b[A
    """
}

// Power cuts

test "the first entry after a power cut isn't lost in the line that was cut off" with scenarios {
  a = "2026-07-01T12:00:00Z cut of\u{0}\u{0}2026-07-01T13:00:00Z boot\n2026-07-01T13:00:01Z up"
  expect merged([a, "2026-07-01T12:30:00Z"], "--match a:1 2026-07-01T13:00:00Z") == """
      2026-07-01 12:00:00.000000 .. 12:00:00.999999  a:1  2026-07-01T12:00:00Z cut of
      2026-07-01 12:30:00.000000 .. 12:30:00.999999  b:1  2026-07-01T12:30:00Z
      2026-07-01 13:00:00.000000 .. 13:00:00.999999  a:1  \\x00\\x002026-07-01T13:00:00Z boot
      2026-07-01 13:00:01.000000 .. 13:00:01.999999  a:2  2026-07-01T13:00:01Z up
    """
}

test "wherever a power cut ends a log, what's written afterward keeps its entries" {
  form = each(BuiltInForm.all)
  stamp = stamp_in(form)
  written = "{stamp} a\r\n  b\n{stamp} c\n"
  for cut in stamp.size..=written.size {
    kept = written[..cut]
    gap = "\u{0}".repeat(2 + cut % 3 * 2000)
    before = parse("a", kept.bytes, :built_in(form)).entries
    after = parse("a", "{gap}{written}".bytes, :built_in(form)).entries.map(entry => Entry {
      ..entry,
      start: entry.start + cut,
      line: entry.line + kept.count("\n"),
    })

    expect parse("a", "{kept}{gap}{written}".bytes, :built_in(form)).entries == before + after
  }
}

test "a lone NUL, or NULs with no stamp after them, begin no entry" {
  line = each("[1.0] echo\u{0}[2.0]", "[1.0] a\u{0}\u{0}b", "[1.0] a\u{0}\u{0}")
  expect entries_of("{line}\n[3.0]") == ["1:{line}", "2:[3.0]"]
}

table Part  | text: Str           | begins_entry: Bool {
  stamped   | "\n[1.0] a"         | true
  message   | "\n  b"             | false
  power_cut | "\u{0}\u{0}[1.0] c" | true
  clean_cut | "\n\u{0}\u{0}[1.0]" | true
}

test "under a pattern, a file's top and its power cuts make the same entries" (
  top: List<Line>,
  parts: List<Part>,
  has_mark: Bool,
) {
  mark = if has_mark { "\u{feff}" } else { "" }
  text = "{mark}{top.map(line => line.text).join("")}[1.0]{parts.map(part => part.text).join("")}"
  for pattern in ["[%u]", "%*[%u]", "%*%u%*"] {
    expect parse("a", text.bytes, by_pattern(pattern)).entries == parse("a", text.bytes).entries
  }
}

// Carriage returns, NULs and byte-order marks

table Line | text: Str {
  empty    | "\n"
  blank    | " \r\n"
  message  | "a\n"
  stamped  | "[1.0] a\n"
}

test "a byte-order mark changes no entry, and no refusal" (lines: List<Line>) {
  text = lines.map(line => line.text).join("")
  outcomes = ["", "\u{feff}"].map(mark => {
    log = parse("a", "{mark}{text}".bytes) catch _ { return none }
    some(log.entries.map(entry => (entry.line, entry.stamp)))
  })

  expect outcomes[0] == outcomes[1]
}

test "an empty log may have a byte-order mark" with scenarios {
  expect merged(["\u{feff}", "2026-07-01T12:00:00Z"])
    == "  2026-07-01 12:00:00.000000 .. 12:00:00.999999  b:1  2026-07-01T12:00:00Z"
}

test "a serial console's lines, which end in LF CR, each begin an entry" with scenarios {
  a = "[   10.000000] start\n\r[ 3610.000000] oops\n\r"
  expect merged([a, "2026-07-01T12:30:00Z db down\n"], "--match a:1 2026-07-01T12:00:00Z") == """
      2026-07-01 12:00:00.000000 .. 12:00:00.999999  a:1  [   10.000000] start
      2026-07-01 12:30:00.000000 .. 12:30:00.999999  b:1  2026-07-01T12:30:00Z db down
      2026-07-01 13:00:00.000000 .. 13:00:00.999999  a:2  \\x0d[ 3610.000000] oops
                                                          \\x0d
    """
}

test "a stamp after a carriage return begins an entry, or is noted in mid-line" with scenarios {
  a = "2026-07-01T12:00:00Z copy 10%\r2026-07-01T12:10:00Z copy 90%\n"
    + "\u{0}\u{0}\u{feff}2026-07-01T13:00:00Z crash\n"
  expect merged([a, "1782909000 db down\n\r1782912600 db up\n"], "--format b=%s") == """
    # a:1: a stamp unlike the file's first, taken as part of the message above
      2026-07-01 12:00:00.000000 .. 12:00:00.999999  a:1  2026-07-01T12:00:00Z copy 10%\\x0d2026-07-01T12:10:00Z copy 90%
      2026-07-01 12:30:00.000000 .. 12:30:00.999999  b:1  1782909000 db down
      2026-07-01 13:00:00.000000 .. 13:00:00.999999  a:2  \\x00\\x00\u{feff}2026-07-01T13:00:00Z crash
      2026-07-01 13:30:00.000000 .. 13:30:00.999999  b:2  \\x0d1782912600 db up
    """
}

table Debris      | text: Str {
  carriage_return | "\r"
  nul             | "\u{0}"
  mark            | "\u{feff}"
}

type Content = stamp | indented_stamp | message

test "whatever unseen bytes begin its lines, a log has the same stamps and notes" (
  lines: List<(List<Debris>, Content)>,
  form: BuiltInForm,
  has_pattern: Bool,
) {
  stamp = if has_pattern { "Jul  1 12:00:00" } else { stamp_in(form) }
  var clean = "{stamp}", littered = "{stamp}"
  for (debris, content) in lines {
    line = match content {
      :stamp => "{stamp} up"
      :indented_stamp => " {stamp}"
      :message => "at main"
    }

    clean.add("\n{line}")
    littered.add("\n{debris.map(part => part.text).join("")}{line}")
  }

  outcomes = [clean, littered].map(text => {
    notation: Notation = if has_pattern { by_pattern("%b %d %H:%M:%S") } else { :built_in(form) }
    log = parse("a", text.bytes, notation)
    (log.entries.map(entry => (entry.line, entry.stamp)), log.foreign_lines)
  })

  expect outcomes[0] == outcomes[1]
}

test "whatever unseen bytes begin a file, its first stamp and the word after it are read" (
  debris: List<Debris>,
) {
  log = parse("a", "{debris.map(part => part.text).join("")}Oct 25 01:30:00 BST".bytes)
  expect log.pass_name(log.entry_at(1)) == "BST".bytes
}

test "a line is noted once if built-in stamps follow its carriage returns, and stays whole" (
  pieces: List<BuiltInForm?>,
  form: BuiltInForm,
  has_pattern: Bool,
) {
  rest = pieces.map(piece => "\r{piece.map(stamp_in) else ""}").join("")
  is_noted = pieces.any(piece => piece is some(:dated | :yearless | :kernel))
  stamp = if has_pattern { "t=5" } else { stamp_in(form) }
  text = "top{rest}\n{stamp} up{rest}\n\rat main{rest}\n {stamp_in(:kernel)}{rest}\r\n"
  log = parse("a", text.bytes, if has_pattern { by_pattern("t=%u") } else { :built_in(form) })
  expect log.entries.map(entry => entry.line) == [1, 2]
  expect log.foreign_lines == if is_noted { [1, 2, 3, 4] } else { [4] }
}

test "in mid-line, only a whole stamp right after the carriage return is noted" {
  rest = each(" [2.0]", "\u{1b}[1m[2.0]", "2026-07-01 14:00", "at [2.0]")
  expect parse("a", "[1.0] a\r{rest}".bytes).foreign_lines.is_empty()
}

test "a serial console's digits that run on are noted, and its power cut ends a line" {
  expect parse("a", "1 a\n\r250ms".bytes, :built_in(:any_number)).foreign_lines == [2]
  expect entries_of("[1.0] a\u{0}\u{0}\r[2.0]") == ["1:[1.0] a", "1:\u{0}\u{0}\r[2.0]"]
  expect entries_of("[1.0] a\n\r\u{0}\u{0}[2.0]") == ["1:[1.0] a|\r", "2:\u{0}\u{0}[2.0]"]
}

test "a serial console's bare counts begin entries, and can follow a reboot" with scenarios {
  a = "5.000000 up\n\r250ms late\n\r7.500000 disk\n60.000000 up again\n"
  expect merged([a], "--uptime a --reboot a:4 --match a:1 2026-07-01t12:00:00.000000z") == """
    # a:4: nothing dates the boot that starts here. Tie one of its entries to an event with --match
    # a:2: a stamp unlike the file's first, taken as part of the message above
      2026-07-01 12:00:00.000000 .. 12:00:00.000000  a:1  5.000000 up
                                                          \\x0d250ms late
      2026-07-01 12:00:02.500000 .. 12:00:02.500000  a:3  \\x0d7.500000 disk
      2026-07-01 12:01:02.500000 .. ?                a:4  60.000000 up again
    """
}

test "digits that run on aren't noted after a NUL or a byte-order mark" {
  debris = each("\u{0}", "\u{feff}", "\r\u{0}", "\u{feff}\r")
  expect parse("a", "1 a\n{debris}250ms".bytes, :built_in(:any_number)).foreign_lines.is_empty()
}

// The note on a stamp that begins no entry

test "a stamp in another form is part of a message, and is noted" {
  text = "Oct 25 01:30:00 dump:\n[1.0] a\n"
  expect entries_of(text) == ["1:Oct 25 01:30:00 dump:|[1.0] a"]
  expect parse("a", text.bytes).foreign_lines == [2]
}

test "a stamp that's colored, indented or has no seconds is noted" with scenarios {
  a = "2026-07-01 12:00:00 start\n  at Pool.connect\n"
    + "\u{1b}[1;32m2026-07-01 13:00:00\u{1b}[0m colored\n"
    + "2026-07-01 14:00 no seconds\n  Jul  1 15:00:00 indented\n"
  expect merged([a], "--zone UTC") == """
    # a:3 and 2 more: a stamp unlike the file's first, taken as part of the message above
      2026-07-01 12:00:00.000000 .. 12:00:00.999999  a:1  2026-07-01 12:00:00 start
                                                            at Pool.connect
                                                          \\x1b[1;32m2026-07-01 13:00:00\\x1b[0m colored
                                                          2026-07-01 14:00 no seconds
                                                            Jul  1 15:00:00 indented
    """
}

table Lead | text: Str {
  space    | " "
  tab      | "\t"
  color    | "\u{1b}[1;32m"
  reset    | "\u{1b}[m"
}

test "whatever leads up to a stamp, its line begins an entry or is noted" (
  leads: List<Lead>,
  form: BuiltInForm,
  seconds: u32,
) {
  lead = leads.map(part => part.text).join("")
  stamped = [
    "%F %T", "%b %e %T", "[%Y/%m/%d %T]", "%F %H:%M", "[%FT%H:%MZ]", "%Ft%Tz", "%Ft%H:%Mz",
    "%b %e %-H:%M: up",
  ].map(pattern => zone.format(pattern, Moment.from_seconds(seconds)))
    + ["[ {seconds}.25] up", stamp_in(form)]
  for line in stamped {
    log = parse("a", "{stamp_in(form)}\n{lead}{line}".bytes, :built_in(form))
    is_entry = stamps.parse("{lead}{line}", form) is not none
    expect (log.entries.size, log.foreign_lines.size) == if is_entry { (2, 0) } else { (1, 1) }
  }
}

test "a line with no stamp after its indent or its color isn't noted" {
  form = each(BuiltInForm.all)
  line = each("", "at 2026-07-01 14:00", "2026-07-01", "Jul  1 14", "14:00:00", "0x7f", "250ms")
  lead = each("  ", "\u{1b}[31m")
  expect parse("a", "{stamp_in(form)}\n{lead}{line}".bytes, :built_in(form)).foreign_lines
    .is_empty()
}

test "a bare count is noted only in a log of bare counts, and only a color code is skipped" {
  form = each(BuiltInForm.all)
  text = "{stamp_in(form)}\n  404 Not Found\n\u{1b}[2K[1.0]\n\u{1b}[1[1.0]"
  expect parse("a", text.bytes, :built_in(form)).foreign_lines
    == if form == :any_number { [2] } else { [] }
}

test "a line that fits no pattern is noted if it begins with a built-in stamp" (leads: List<Lead>) {
  lead = leads.map(part => part.text).join("")
  lines = ["2026-10-25 01:30:00", "Oct 25 01:30:00", "[ 5.25]", "2026-10-25 01:30", "404", "t=x"]
  text = "t=5{lines.map(line => "\n{lead}{line}").join("")}"
  log = parse("a", text.bytes, by_pattern("t=%u"))
  expect log.entries.size == 1
  expect log.foreign_lines == [2, 3, 4, 5]
}

test "a stamp isn't noted if its color is inside its bracket, or grep's codes or a prefix hide it" {
  line = each("[\u{1b}[31m2026-07-01T13:00:00Z\u{1b}[0m]", "\u{1b}[01;31m\u{1b}[K[2.0]", "<3>[2.0]")
  log = parse("a", "[1.0] a\n{line}".bytes)
  expect (log.entries.size, log.foreign_lines.size) == (1, 0)
}

test "each part of a line that NULs divide is noted, but its carriage returns add no note" {
  text = "[1.0] a\nOct 25 01:30:00\u{0}\u{0}Oct 25 01:30:01\u{0}\u{0}b\r[2.0]"
  expect parse("a", text.bytes).foreign_lines == [2, 2]
}

// Ignored stamps

const router = """
  Jul  1 12:00:00 link down
  Jan  1 00:00:05 boot
  Jan  1 00:00:09 eth0 up
  Jul  1 12:05:00 clock set
  """

test "a clock that restarts at January 1 can be ignored" with scenarios {
  b = "2026-07-01 12:02:00 timeout\n2026-07-01 13:00:00 recovered\n"
  ignored = each("a:2-3", "a:3 --ignore-stamp a:2", "a:2-2 --ignore-stamp a:2-3")
  expect merged([router, b], "--zone UTC --year 2026 --ignore-stamp {ignored}") == """
    # a:2 and 1 more: no usable stamp, so only the surrounding evidence places this
      2026-07-01 12:00:00.000000 .. 12:00:00.999999  a:1  Jul  1 12:00:00 link down
    [ order uncertain between files: 3 entries
    | 2026-07-01 12:00:00.000000 .. 12:05:00.999999  a:2  Jan  1 00:00:05 boot
    | 2026-07-01 12:00:00.000000 .. 12:05:00.999999  a:3  Jan  1 00:00:09 eth0 up
    | 2026-07-01 12:02:00.000000 .. 12:02:00.999999  b:1  2026-07-01 12:02:00 timeout
    ]
      2026-07-01 12:05:00.000000 .. 12:05:00.999999  a:4  Jul  1 12:05:00 clock set
      2026-07-01 13:00:00.000000 .. 13:00:00.999999  b:2  2026-07-01 13:00:00 recovered
    """
}

test "an ignored stamp causes no reboot, no refusal and no note but its own" with scenarios {
  (a, options) = each(
    ("5000 crash\n404 Not Found\n5002 next", "--uptime a --match a:1 2026-07-01T12:00:00Z"),
    ("[5.1]\n[5.0]\n[5.2]", "--match a:1 2026-07-01T12:00:00Z"),
    ("2026-07-01 13:00:00Z\n2026-07-01 13:00:01 -1000 credits\n2026-07-01 13:00:02Z", ""),
    ("2026-03-29 00:00:00Z\n2026-03-29 01:30:00", each("", "--zone Europe/London")),
    ("Feb 28 00:00:00\nFeb 29 01:00:00 PM: suspend", "--zone UTC --year 2026"),
  )

  expect merged([a], "{options} --ignore-stamp a:2").lines().filter(line => line.starts_with("#"))
    == ["# a:2: no usable stamp, so only the surrounding evidence places this"]
}

test "just the entries that have one of the lines lose their stamps" (
  parts: List<Part>,
  ends: (u8, u8),
) {
  var text = "[1.0]", line = 1, lines_by_entry: List<List<Int>> = [[1]]
  for part in parts {
    text.add(part.text)
    line += part.text.count("\n")
    if part.begins_entry { lines_by_entry.push([]) }
    lines_by_entry[lines_by_entry.size - 1].push(line)
  }

  (one, other) = (1 + Int(ends.0) % line, 1 + Int(ends.1) % line)
  (first, last) = (min(one, other), max(one, other))
  var log = parse("a", text.bytes)
  log.forget_stamps(first, last)
  expect log.entries.map(entry => entry.stamp is none)
    == lines_by_entry.map(lines => lines.any(own => first <= own <= last))
}

test "mistakes in the lines to ignore are refused" with scenarios {
  (lines, message) = each(
    ("a:3-2", "a:3-2 ends before it begins"),
    ("a:0-2", "a has no line 0"),
    ("a:2-5", "a has no line 5"),
    ("a:5", "a has no line 5"),
    ("b:1", "b isn't one of the logs"),
    ("a", "a isn't LOG:LINE or LOG:FIRST-LAST"),
    ("a:2-", "a:2- isn't LOG:LINE or LOG:FIRST-LAST"),
    ("a:1-2-3", "a:1-2-3 isn't LOG:LINE or LOG:FIRST-LAST"),
  )

  expect refused([router], "--zone UTC --year 2026 --ignore-stamp {lines}") == "2: {message}"
  expect refused(["[1.0]\n[2.0]"], "--reboot a:2 --ignore-stamp a:2")
    == "2: --reboot a:2 isn't an entry that counts seconds since boot"
}
