# Log Clock Untangler

`untangle` merges logs that tell time differently into one timeline, in UTC or a zone that you choose.
It gives each entry the range of times that the evidence allows, and brackets the entries whose order
can't be known.

Build it with `stet release -o out/untangle`. Then, in example/:

    ../out/untangle app.log syslog dmesg --zone app.log=Europe/London --zone syslog=UTC \
      --near app.log:3 syslog:2 5s --match dmesg:2 syslog:2 --match dmesg:4 syslog:3

That prints:

    # Each entry's earliest and latest possible time, in UTC. ? means that there's no bound.
    # app.log:2: the evidence doesn't settle which pass of a repeated hour this is
    # syslog:1: the matches put the first stamp in 2026
    # dmesg:3: the count falls, so this is taken as a new boot. If it's jitter, use --slack
      2026-10-24 23:58:10.000000 .. 23:58:10.999999  app.log:1  2026-10-25 00:58:10 backup started
    [ order uncertain between files: 2 entries
    | 2026-10-25 00:20:05.000000 .. 01:20:05.999999  app.log:2  2026-10-25 01:20:05 slow query
    | 2026-10-25 00:45:00.000000 .. 00:45:00.999999  syslog:1   Oct 25 00:45:00 db smartd: sda is failing
    ]
      2026-10-25 01:41:15.750000 .. 01:41:16.749999  dmesg:1    [86000.100000] sda: reset
    [ order uncertain between files: 2 entries
    | 2026-10-25 01:41:28.000000 .. 01:41:28.999999  syslog:2   Oct 25 01:41:28 db kernel: sda offline
    | 2026-10-25 01:41:28.000000 .. 01:41:28.999999  dmesg:2    [86012.350000] sda offline
    ]
      2026-10-25 01:41:30.000000 .. 01:41:30.999999  app.log:3  2026-10-25 01:41:30 database unreachable
                                                                  at Pool.connect(pool.py:88)
      2026-10-25 02:02:05.800000 .. 02:02:06.799999  dmesg:3    [    0.000000] Linux version 6.1
    [ order uncertain between files: 2 entries
    | 2026-10-25 02:02:10.000000 .. 02:02:10.999999  syslog:3   Oct 25 02:02:10 db kernel: eth0 up
    | 2026-10-25 02:02:10.000000 .. 02:02:10.999999  dmesg:4    [    4.200000] eth0 up
    ]
      2026-10-25 02:03:00.000000 .. 02:03:00.999999  app.log:5  2026-10-25 02:03:00 recovered

Inside a bracket, only entries from the same file are in a known order. Everything else is in its
true order, if the evidence is true. Read the `#` lines: they say what was inferred or left open.

## Local time: `--display-zone ZONE`
This writes each range in that zone's time instead of UTC. ZONE is anything that `--zone` takes, with
no `LOG=`, and can be given once. With `--display-zone Europe/London`, the example's first line ends
`in Europe/London. ? means that there's no bound.`, and its rows begin:

      2026-10-25 00:58:10.000000 .. 00:58:10.999999  app.log:1  2026-10-25 00:58:10 backup started
    [ order uncertain between files: 2 entries
    | 2026-10-25 01:20:05.000000+01:00 .. 01:20:05.999999+00:00  app.log:2  2026-10-25 01:20:05 slow query
    | 2026-10-25 01:45:00.000000+01:00 .. 01:45:00.999999+01:00  syslog:1   Oct 25 00:45:00 db smartd: sda is failing
    ]

- A time that the zone's clocks show twice has its offset after it, to say which pass it is. So
  app.log:2's range is an hour and a second long, and syslog:1's is one second. No other time has one.
- The latest time leaves off its date when both bounds are on the same date in that zone.
- A bound is `?` if it's missing, or if its date in that zone is outside the years 0 to 9999.
- It isn't evidence. A log with local times still needs its own `--zone`, and a time in an EVENT its
  own offset. The entries, their text and order, the brackets and the notes are the same in any zone.

## Stamps
A line that begins with a stamp begins an entry, and other lines belong to the entry above. A file's
first stamp decides which kind it has. A stamp that's of another kind, is indented or colored, or has
no seconds stays in the message above, with a note.

Carriage returns, NULs and byte-order marks at a line's start don't hide its stamp, even from a pattern, so
a serial console's lines may end in LF CR. A built-in stamp right after a carriage return in the middle of
a line stays where it is, and the line gets that note.

| Kind | Examples |
|-|-|
| With a year | `2026-10-25 01:30:00`, `[2026/10/25 01:30:00,250]`, `2026-10-25T01:30:00.25+01:00` |
| Without a year | `Oct 25 01:30:00` |
| Seconds since boot | `[   12.345678]`, or with `--uptime` any leading number |

A stamp may give its own zone: an offset, `Z`, or `UTC` or `GMT` with or without a space before it. After
either name and one space, an offset is read only if it has a colon, as in `UTC +02:00`. `t` and `z` are
read as `T` and `Z` are. All of this holds in an EVENT too, but not in a pattern.

A stamp's own zone comes before `--zone`.

Signed hours, minutes and seconds after a space, as in ` +00:00:03`, are message and not an offset. So is a
signed number with two or more points straight after the time, as in `12:00:00-10.0.0.1`.

In a log with no years and no pattern, the first usable stamp may be followed by one space, a number from
1970 to 2099, and then a space, a colon or the line's end, as in `Jul  1 12:00:00 2026 link down`. If
`--year` or the matches put that stamp in any other year, it's refused. `--format` can read the number,
with `%b %d %H:%M:%S %Y`, or leave it out, with `%b %d %H:%M:%S`.

In a repeated hour, the zone's name for one pass settles it, as in `2026-10-25 01:30:00.123 BST` with
`--zone Europe/London`.

Digits after a comma are a fraction, unless they run on into another comma, a point and a digit, or a
letter, as a CSV log's next column does. The stamp then ends before the comma, and covers its whole
second. Letters that are part of the stamp, as in `,250Z` or `,250PM`, don't count.

## Other stamps: `--format LOG=PATTERN`
In a log with a pattern, a line begins an entry just when the pattern fits its start. LOG ends at the
first `=`. Only what the pattern names is read, and the whole line is printed.

| Log | A line begins | Option |
|-|-|-|
| Access log | `10.0.0.1 - - [01/Jul/2026:07:00:00 -0500]` | `--format 'access.log=%*[%d/%b/%Y:%H:%M:%S %z]'` |
| JSON lines | `{"level":50,"time":1782907201250,` | `--format 'api.json={%*"time":%Q'` |
| | `{"time":"2026-07-01T12:00:02.5Z",` | `--format 'api.json={%*"time":"%Y-%m-%dT%H:%M:%S%z'` |
| Kubernetes | `I0701 12:00:03.000001` | `--format 'kube.log=I%m%d %H:%M:%S'`, and again with `W`, `E` and `F` for `I` |
| Redis | `1:M 01 Jul 2026 12:00:04.123` | `--format 'redis.log=%*:%* %d %b %Y %H:%M:%S'` |
| auditd | `type=SYSCALL msg=audit(1782907205.120:45):` | `--format 'audit.log=%*msg=audit(%s:'` |

| Part | Fits |
|-|-|
| `%Y` | The year: four digits. Without it, the year comes from `--year` or a match. |
| `%m`, `%d`, `%H` | Month, day, hour: two digits if there are two, else one. |
| `%b` | The month: `Jan` to `Dec`, in any case. |
| `%M`, `%S` | Minutes, seconds: two digits. Without `%S`, a stamp covers its whole minute. |
| `%p` | `AM` or `PM`, in any case. The hour is then 1 to 12. |
| `%z` | `Z` but not `z`, or an offset such as `+01`, `-0500` or `+05:30`. |
| `%Z` | A whole word of capitals. `UTC` and `GMT` are offsets. Any other is a contradiction, unless it's the name that the log's `--zone` has at that time. It settles a repeated hour. |
| `%s`, `%Q` | Seconds, or whole milliseconds, since 1970 in UTC. |
| `%u` | Seconds since boot. |
| `%*` | The shortest text, perhaps none, that lets the rest fit. |
| `%%` | `%` |

- A run of spaces fits any run of spaces, and other characters fit themselves. Neither `%*` nor the
  pattern may end between two digits.
- `%S`, `%s` and `%u` take any fraction after a point, and `%S` after a comma too, unless that
  character comes next in the pattern.
- A pattern has `%s`, `%Q` or `%u` as its only field, or else a month, day, hour and minutes, with any
  of `%Y`, `%S`, `%p`, and `%z` or `%Z`. No field comes twice.
- A log may have several patterns, and each line is read by the first that fits. They must be of one
  kind: with a year (as `%s` and `%Q` are), without one, or since boot.
- A line that fits but names no time, such as month 13, is an entry with no usable stamp. One that
  fits no pattern joins the entry above, with a note if it begins with a built-in stamp.
- Every other option works on these logs, except `--uptime`.

## Evidence
Line order is always evidence. Each option adds more, and can be repeated. Without `LOG=`, a value
is for all the logs. An EVENT is `LOG:LINE`, or a time such as `2026-10-25T01:30:00Z`.

| Option | What it says |
|-|-|
| `--zone [LOG=]ZONE` | The zone of stamps with no offset: `Europe/London`, `+02:00` or `GMT0BST,M3.5.0/1,M10.5.0`. |
| `--year [LOG=]YEAR` | The year of the first usable stamp, if it has none. A match can settle it instead. |
| `--match EVENT EVENT` | These are two records of one instant. One match dates a whole boot. |
| `--near EVENT EVENT 5s` | These were at most 5 s apart, in either order. |
| `--slack [LOG=]2s` | Each stamp may be off by 2 s. **Without it, clocks are taken to be right,** so use it for skew and drift. For lines written slightly out of order, give at least the largest step back. |
| `--uptime LOG` | This log's lines begin with a bare count of seconds since boot. |
| `--reboot LOG:LINE` | This entry is the first after a reboot. Needed where the count falls by a second or less, or not at all. |
| `--ignore-stamp LOG:LINE`, or `LOG:FIRST-LAST` | The entries that have these lines have wrong stamps, as when a clock restarts at January 1. They keep their text, and only their neighbors and matches place them. Ranges may overlap. |

It exits with 0 when it has written the timeline, 1 if the evidence contradicts itself (it names the
lines or matches at fault), 2 for a bad option or file, and 3 if output was lost.

## Limits
- Clocks are trusted to their last digit, unless you give `--slack`. Evidence that contradicts itself
  is refused, and gives no timeline.
- A fall of one second or less is too small to show a reboot, or that the clocks went back. It's
  refused until `--slack` or `--reboot` explains it. A larger one is taken as real, with a note.
- In a log with no years, a silence of a year or more isn't seen, and a match that shows one is
  refused.
- A log whose year is open isn't checked, so a stamp that runs backward or a wrong match passes.
- A number after a stamp never supplies a year, and only the first usable stamp's is checked. So
  `Jul  1 12:00:00 2048 bytes` there is refused with `--year 2026`, until a pattern leaves the number out.
- A name under `%Z` doesn't help to find a year. In London, `Mar 28 12:00 BST` can be in 2027 but not
  in 2026, yet if the matches allow both, the year stays open.
- A reboot whose count doesn't fall, or falls by less than slack explains, isn't seen. Declare it with `--reboot`.
- ` -1000 credits` after a stamp is read as an offset, and with `--uptime` the line `404 Not Found` is
  read as a count. Neither gets a note of its own, and `--ignore-stamp` is the way out.
- ` UTC -1000 credits` stays in UTC, and so does ` UTC +0200`, since neither has a colon.
- `12:00:00-10.5` and `12:00:00+00:00:03` are read as offsets, and ` +01:00:10.0.0.1` isn't.
- `12:00:00,250,INFO` loses its milliseconds unless a pattern reads them, and `12:00:00,404 Not Found` is
  read as a fraction. A pattern's `%S` takes a CSV column for a fraction too, so write `%S,` for such a log.
- A carriage return alone doesn't end a line, so a log that has only those is one entry. It's noted if its
  stamps are built in, but not if they're bare counts or only a pattern reads them.
- A pattern that begins with `%*` also fits a stamp that a message quotes, and one for JSON takes the
  first key that fits, however deeply it's nested.
- `--format` can't name a log whose file name has `=` in it.
- Logs are held in memory. Three million entries (156 MB) took about 3 s and 800 MB, or 5 s with
  `--display-zone`.

## What's proved, and what's tested
The proofs start from stamps and options that have already been read. **Reading them is only tested,** and
a misread stamp gives a wrong range and order. REVIEWS.md lists the known cases.

Proved, whenever the command gets as far as an answer:
- **Ranges are exact.** An entry's range holds every time that fits the stamps, the slack, the matches,
  the order of the lines and the reboots that were found or declared. Both of its ends are possible. If
  nothing fits, no ranges are given (src/graph.stet, with "fits" defined in src/histories.stet). A log
  whose year is open counts as having no stamps, so its ranges may be wider than they need be.
- **Reboots.** A boot begins at a log's first count, at a declared reboot, and at a count that falls
  by more than precision and slack explain, and nowhere else. Such a fall is refused just when it's a
  second or less and isn't declared (src/boots.stet).
- **No text is lost.** Unless a file is blank or is refused, each of its bytes is in exactly one entry,
  whatever its patterns (src/logs.stet). The text that's made for an entry has all of its lines, whole
  and in order. Only line endings change, and control characters other than tabs, which are spelled out
  (src/report.stet).
- **A pattern's hour.** The number under `%H`, with any AM or PM, becomes the right hour of the day. One
  that no clock shows, such as 13 PM, gives no time (src/pattern_stamps.stet).
- **Each entry once.** The timeline has every entry once, and each file's entries in their order
  (src/timeline.stet). Unless writing fails, each is passed on for printing once, in that order
  (src/report.stet).
- **Brackets.** Entries of different files whose ranges overlap are always in the same bracket. Two
  entries of different files that don't share a bracket are in a certain order: the upper one's range
  ends before the lower one's begins (src/timeline.stet and src/report.stet).
- **Local time.** In the years 2 to 9997, the date and time that are worked out for a bound are its time
  in UTC plus the display zone's offset at that moment. Two different moments never get the same date
  and time, unless an offset tells them apart (src/display.stet).

Only tested:
- which line begins an entry, which stamps are ignored, which rules a zone has, and what a stamp means
  in its zone, such as whether it's in a repeated hour
- that a pattern fits as a slow search would (src/fitting.tests), that it doesn't stall on a long line
  (test/formats.sh), and that a time gives the same answers by a pattern as in a built-in form
- finding years, and refusing a stamp that runs backward, that names a skipped time, that's followed by
  another year than it's put in, or whose small fall would settle a repeated hour
- that working out the ranges finishes, and naming the matches that conflict
- that rows come by their earliest time, and that no bracket is needless
- turning a bound's date, time and offset into text, that only a repeated time has an offset, bounds at
  the calendar's ends, and that a display zone changes nothing but the ranges and the first line
- the header's notes, a bracket's wording, and each row's label: its `|`, its range and its place
- the code that joins the proved parts, and that an entry which is passed on really is printed

Two kinds of test check the whole command on drawn incidents. One compares the timeline with the history
that really happened. The other compares it, or the refusal, with a slow, plain model's
(src/model.tests), using --near, --slack, undeclared reboots, damaged and ignored stamps, small falls,
the names of passes, written years, patterns, seven zones, --display-zone and evidence that's wrong. Its
incidents last for hours, so longer logs are left to src/years.tests.
