// Runs the command on drawn incidents, and compares what it says with the plain model.
import server/scenarios { CommandResult }
import ./incidents { Incident }
import ./main { untangle }
import ./model

// The tests' fixed seeds are all below this.
const seed_count = 1000

// Returns the seed for the first, second or third change that a test makes to an incident. Each has
// a block of seeds to itself, or its choices would repeat those that drew the incident, or those of
// another change, and some combinations would never be tried.
fn seed_for_change(seed: u64, change: u64) -> u64 {
  require seed < seed_count

  seed + change * seed_count
}

// Runs the test on an ordinary incident, and again on one whose stamps jitter.
fn draw_each_kind(seed: u64) -> Incident { each(incidents.draw(seed), incidents.draw_jitter(seed)) }

fn run_incident(incident: Incident, more_options: Str = "") -> CommandResult {
  texts = incident.logs.map(log => log.text())
  untangle(texts.map(text => text[..]), "{incident.options()} {more_options}")
}

fn check_against_model(incident: Incident) {
  outcome = run_incident(incident)
  ranges = model.ranges_of(incident) else {
    expect (outcome.exit_code, outcome.stdout) == (1, "")
    expect not incident.is_honest
    check_culprits(incident, outcome.stderr)
    return
  }

  expect (outcome.exit_code, outcome.stderr) == (0, "")
  lines = outcome.stdout.lines().filter(line => not line.starts_with("#")).map(line => "{line}")

  // The rules leave open the order of entries that have no earliest time, so that's read back.
  var rows = List<model.Row>()
  for line in lines {
    (_, some(place)) = line.cut_text(" is ") else continue
    log = Size(place[0] - 'a')
    entry = rows.count(row => row.log == log)
    rows.push(model.Row { log, entry, range: ranges[log][entry] })
  }

  expect rows.size == incident.logs.sum(log => log.entries.size)
  expect rows.map(row => row.range.earliest.map(at => (at, Int(row.log))) else (0, 0)).is_sorted()
  expect lines == model.printed(incident, rows)
  for row in rows {
    truth = incident.logs[row.log].entries[row.entry].truth
    expect not incident.is_honest
      or (row.range.earliest else truth) <= truth <= (row.range.latest else truth)
  }
}

// The matches that a refusal names do conflict, and wouldn't if any one were left out.
fn check_culprits(incident: Incident, message: Str) {
  (_, some(rest)) = message.cut_text(" rule out ") else return
  named = rest.cut_text(". Check").0.trim_suffix(" together").split_text(" and ").map(text => {
    incident.ties.first_where(tie => incident.tie_text(tie) == text) else panic("not a given match")
  })

  expect model.ranges_of(Incident { ..incident, ties: named }) is none
  for at in 0..named.size {
    ties = named[..at] + named[at + 1..]
    expect model.ranges_of(Incident { ..incident, ties }) is not none
  }
}

test "the timeline, or the refusal, is the plain model's" (seed: u64) with scenarios {
  check_against_model(incidents.draw(seed))
}

test "the command agrees with the model on a fixed thousand incidents" with scenarios {
  check_against_model(incidents.draw(u64(each(0..1000))))
}

test "those incidents reach each kind of outcome" with scenarios {
  set_time_limit(120s)
  outcomes = List.filled_by(1000, seed => run_incident(incidents.draw(u64(seed))))
  for words in [
    "order uncertain",
    "taken as a new boot",
    "nothing dates the boot",
    "taken to have gone back",
    "which pass",
    "taken as a new year",
    "the matches put the first stamp",
    "nothing settles the year",
    "together. Check",
    "which is above it",
    "clocks skipped",
    "to show a reboot",
  ] {
    expect outcomes.any(outcome => outcome.stdout.contains(words) or outcome.stderr.contains(words))
  }
}

test "whatever times the ignored stamps name, the ranges are the model's" (
  seed: u64,
  spoiling_seed: u64,
) with scenarios {
  var incident = incidents.draw(seed)
  incident.spoil_stamps(spoiling_seed)
  check_against_model(incident)
}

test "on small falls, the command agrees with the model" with scenarios {
  check_against_model(incidents.draw_jitter(u64(each(0..1000))))
}

test "with words after the stamps, the command agrees with the model" with scenarios {
  seed = u64(each(0..500))
  var incident = draw_each_kind(seed)
  incident.add_words(seed_for_change(seed, 1))
  check_against_model(incident)
}

test "with years after the stamps, the command agrees with the model" with scenarios {
  seed = u64(each(0..1000))
  var incident = incidents.draw(seed)
  incident.add_numbers(seed_for_change(seed, 1))
  if seed % 3 == 0 { incident.spoil_stamps(seed_for_change(seed, 2)) }
  if seed % 5 == 0 { incident.use_patterns(seed_for_change(seed, 3)) }
  check_against_model(incident)
}

test "with patterns, names under %Z and whole minutes, the command agrees with the model"
    with scenarios {
  seed = u64(each(0..400))
  var incident = draw_each_kind(seed)
  incident.use_patterns(seed_for_change(seed, 1))
  if seed % 2 == 0 { incident.drop_seconds() }
  if seed % 3 == 0 { incident.add_words(seed_for_change(seed, 2)) }
  check_against_model(incident)
}

test "with a display zone, the command agrees with the model" with scenarios {
  seed = u64(each(0..400))
  var incident = draw_each_kind(seed)
  incident.is_shown_locally = true
  check_against_model(incident)
}

// What follows compares the command with itself, on two ways to put one incident.

// Returns all that the command says of an incident, but for the text of its entries' first lines.
fn without_stamps(incident: Incident) -> CommandResult {
  var outcome = run_incident(incident)
  for log in incident.logs {
    for at in 0..log.entries.size {
      outcome.stdout = outcome.stdout.replace("{log.lines(at)[0]}\n", "\n")
    }
  }

  outcome
}

test "a time gives the same ranges, brackets, notes and refusals by a pattern as in a built-in form"
    with scenarios {
  seed = u64(each(0..300))
  var incident = draw_each_kind(seed)
  if seed % 3 == 0 { incident.spoil_stamps(seed_for_change(seed, 2)) }
  built_in = without_stamps(incident)
  incident.use_patterns(seed_for_change(seed, 1))
  expect without_stamps(incident) == built_in
}

// Leaves out the first line, each row's range, and the indent of an entry's other lines.
fn without_ranges(outcome: CommandResult) -> CommandResult {
  lines = outcome.stdout.lines().map(line => {
    if line.starts_with("# Each entry's") { return "#" }
    if line[0] is '#' | '[' | ']' { return "{line}" }

    (_, some(rest)) = line[2..].cut_text("  ") else panic("no gap after the range")
    "{line[..2]}{rest.trim_start()}"
  })

  CommandResult { ..outcome, stdout: lines.join("\n") }
}

test "any display zone gives the same entries, order, brackets, notes and refusals" with scenarios {
  incident = incidents.draw(u64(each(0..100)))
  expect without_ranges(run_incident(incident, "--display-zone {each(incidents.Place.all).zone}"))
    == without_ranges(run_incident(incident))
}
