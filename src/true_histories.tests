// Makes up a true history, writes it down as three machines would, and checks the printed timeline
// against the truth. It only runs the command, and must stay independent of the program's own code,
// of the model and of the model's incidents.
import time
import zone
import server/scenarios
import ./main { merged }

type Machine = exact | london | kernel

table Pause | length: Duration {
  instant   | 0s
  tick      | 1us
  moment    | 400ms
  minutes   | 7m
  long      | 41m
  hour      | 1h
  season    | 1632h
}

// Each machine in `seen_by` logs the happening, and the records are matched with one another.
data Happening { pause: Pause, seen_by: (Machine, Machine), follows_reboot: Bool }

data Record { place: Text, truth: Moment }
data Outage { texts: List<Text>, records: List<Record>, options: Text }

fn stage(happenings: [Happening]) -> Outage {
  clocks_go_back = time.parse("2026-10-25T01:00:00Z") else panic("a valid time")
  clocks_go_forward = time.parse("2027-03-28T01:00:00Z") else panic("a valid time")
  var outage = Outage { texts: ["", "", ""], records: [], options: "--zone Europe/London" }
  var now = clocks_go_back - 70m, boot = now - 1h, is_new_boot = false
  for happening in happenings {
    if happening.follows_reboot {
      boot = now
      is_new_boot = true
    }

    // The offset below is only right until the spring.
    if now + happening.pause.length < clocks_go_forward { now += happening.pause.length }

    var places = List<Text>()
    for machine in Set.of([happening.seen_by.0, happening.seen_by.1]) {
      uptime = (now - boot).micros()
      stamp = match machine {
        :exact => zone.format("%FT%T%.3fZ", now)
        :london => zone.format("%b %e %T", if now < clocks_go_back { now + 1h } else { now })
        :kernel => "[{uptime / 1_000_000}.{(uptime % 1_000_000).zero_pad(6)}]"
      }

      edit text = outage.texts[Int(machine)]
      place = "{Char("abc"[Int(machine)])}:{text.count("\n") + 1}"
      text.add("{stamp} is {place}\nrest of {place}\n")
      outage.records.push(Record { place, truth: now })
      places.push(place)
      if machine == :kernel and replace(edit is_new_boot, false) {
        outage.options += " --reboot {place}"
      }
    }

    if places is [one, other] { outage.options += " --match {one} {other}" }
  }

  outage
}

// Rows in one bracket share a `group`.
data Printed { place: Text, earliest: Moment, latest: Moment, group: Int }

fn read_back(output: Str) -> List<Printed> {
  lines = output.lines()
  var rows = List<Printed>(), group = 0
  for at, line in lines {
    if not line.starts_with("|") { group += 1 }
    (label, some(place)) = line.cut_text(" is ") else continue
    if line.starts_with("#") { continue }

    expect lines[at + 1].ends_with(" rest of {place}")
    (from, some(to)) = label[2..].cut_text("  ").0.cut_text(" .. ") else panic("no range")
    full_to = if to.contains(" ") or to == "?" { "{to}" } else { "{from[..10]} {to}" }
    earliest = read_bound(from, "0000-01-01 00:00:00")
    rows.push(Printed {
      place,
      earliest,
      latest: read_bound(full_to, "9999-01-01 00:00:00"),
      group,
    })
  }

  rows
}

fn read_bound(text: Str, unbounded: Str) -> Moment {
  time.parse("{if text == "?" { unbounded } else { text }}Z") else panic("not a time")
}

test "the printed timeline never misleads about what really happened" (
  happenings: List<Happening>,
  knows_year: Bool,
) with scenarios {
  var outage = stage(happenings)
  if knows_year and outage.records.first_where(record => record.place[0] == 'b') is some(first) {
    outage.options += " --year {time.date(first.truth).year}"
  }

  rows = read_back(merged(outage.texts.map(text => text[..]), outage.options))
  for log in "abc".bytes {
    written = outage.records.map(record => record.place).filter(place => place[0] == log)
    expect rows.map(row => row.place).filter(place => place[0] == log) == written
  }

  truths = Map.of(outage.records, record => (record.place, record.truth))
  for at, row in rows {
    truth = truths.get(row.place) else panic("an entry that nobody wrote")
    expect row.earliest <= truth <= row.latest
    for above in rows[..at] {
      if above.place[0] != row.place[0] and above.group != row.group {
        expect above.latest < row.earliest
      }
    }
  }
}
