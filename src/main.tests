// Runs the real main on a simulated machine. A rule's tests are beside the module that it's about,
// and those that need the whole command import the helpers here.
import server/scenarios { CommandResult, run_command }

pub fn untangle(texts: [Str], options: Str, names: [Str] = ["a", "b", "c"]) -> CommandResult {
  var outcome = CommandResult {}
  scenarios.run(main, autostart: false, () => {
    for at, text in texts { scenarios.write_file(names[at], text) }
    outcome = run_command("{names[..texts.size].join(" ")} {options}")
  })

  outcome
}

// Returns what's printed below the first line, which has to name the display zone as it was typed.
pub fn merged(
  texts: [Str],
  options: Str = "",
  names: [Str] = ["a", "b", "c"],
  display_zone: Str? = none,
) -> Text {
  display_option = display_zone.map(text => " --display-zone {text}") else ""
  outcome = untangle(texts, "{options}{display_option}", names)
  expect (outcome.exit_code, outcome.stderr) == (0, "")
  lines = outcome.stdout.lines()
  expect lines[0]
    == "# Each entry's earliest and latest possible time, in {display_zone else "UTC"}. "
      + "? means that there's no bound."
  lines[1..].join("\n")
}

// Returns the exit code and the message, as in "2: no such file".
pub fn refused(texts: [Str], options: Str = "") -> Text {
  outcome = untangle(texts, options)
  expect outcome.stdout == ""
  "{outcome.exit_code}{outcome.stderr.trim().trim_prefix("untangle")}"
}

test "logs are interleaved, messages stay whole, and overlaps are bracketed" with scenarios {
  a = "2026-07-01 13:00:00 failed\n  at main\n2026-07-01 13:00:02 again\n]\n"
  b = "2026-07-01T12:00:01.000Z one\n2026-07-01T14:00:02.500+02:00 two"
  expect merged([a, b], "--zone Europe/London") == """
      2026-07-01 12:00:00.000000 .. 12:00:00.999999  a:1  2026-07-01 13:00:00 failed
                                                            at main
      2026-07-01 12:00:01.000000 .. 12:00:01.000999  b:1  2026-07-01T12:00:01.000Z one
    [ order uncertain between files: 2 entries
    | 2026-07-01 12:00:02.000000 .. 12:00:02.999999  a:3  2026-07-01 13:00:02 again
    |                                                     ]
    | 2026-07-01 12:00:02.500000 .. 12:00:02.500999  b:2  2026-07-01T14:00:02.500+02:00 two
    ]
    """
}

test "only what was inferred is noted" with scenarios {
  (log, options) = each(
    ("2026-10-25T01:30:00.000000Z\n".repeat(2), ""),
    ("Jan  1 00:00:00\nDec 31 23:59:59", "--zone UTC --year 2026 --slack 1s"),
    ("2026-07-01 01:00:00 PMTU\n2026-07-01 13:00:00 PM: suspend", "--zone UTC"),
    ("[5.0]\n[1.0]", "--reboot a:2 --match a:2 2026-07-01T12:00:00Z --near a:1 a:2 1h"),
  )

  expect not merged([log], options).contains("#")
}

test "every option can name a log, whatever it's called" with scenarios {
  start = each("kern", "7", "a=b", "a:1", "2026-07-01", "2026-07-01T11:00:00+02:00")
  name = "{start}{each("", ".log", ":30", "T11:00")}"
  file = "{each("", "./")}{name}"
  scenarios.run(main, autostart: false, () => {
    scenarios.write_file(name, "5 up\n".repeat(10))
    outcome = run_command(
      "--uptime {name} {file} --zone {name}=UTC --year {name}=2026 --slack {name}=1s "
        + "--ignore-stamp {name}:2-3 "
        + "--reboot {name}:10 --match {name}:10 2026-07-01T12:00:00Z --near {name}:1 {name}:10 1h"
    )

    expect (outcome.exit_code, outcome.stderr) == (0, "")
    expect outcome.stdout.contains("2026-07-01 12:00:00.000000 .. 12:00:00.999999  {file}:10")
  })
}
