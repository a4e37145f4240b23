# Log Clock Untangler

After an outage, you may have logs that each tell time differently. One leaves out the year, another repeats
an hour when the clocks go back, and a third counts seconds since the last reboot. `untangle` is a command
that merges them into one timeline. It gives each entry the range of times that the evidence allows, keeps
the lines of each message together, and brackets the entries whose order can't be known.

## An example
The folder example/ has three logs from a night when a database server lost a disk and rebooted.

- **app.log** is from an application that uses the database. It's in London's local time, where 01:00 to
  02:00 came twice that night.
- **syslog** is the server's system log. It's in UTC, and its stamps have no year.
- **dmesg** is the same server's kernel log. It counts seconds since boot, and starts again at the reboot.

To build the command and merge them, run this from the project's top folder:

    stet release -o out/untangle
    cd example
    ../out/untangle app.log syslog dmesg --zone app.log=Europe/London --zone syslog=UTC \
      --near app.log:3 syslog:2 5s --match dmesg:2 syslog:2 --match dmesg:4 syslog:3

The options say what you know and the logs don't. `app.log:3` means the entry on line 3 of app.log.

- The two `--zone` options give the zones of app.log and syslog, since a zone is never guessed.
- `--near app.log:3 syslog:2 5s` says that the application lost the database within 5 seconds of the disk
  going offline. That gives syslog its year, and shows that app.log:3 is from the second time that London's
  clocks showed 01:41, which is called the second *pass* of the repeated hour.
- `--match dmesg:2 syslog:2` says that the two "sda offline" lines record one instant. That dates the whole
  of the first boot.
- `--match dmesg:4 syslog:3` does the same for the second boot, with the two "eth0 up" lines.

The last command prints:

    # Each entry's earliest and latest possible time, in UTC. ? means that there's no bound.
    # app.log:2: the evidence doesn't settle which pass of a repeated hour this is
    # syslog:1: the matches put the first stamp in 2026
    # dmesg:3: the count falls, so this is taken as a new boot. If it's jitter, use --slack
      2026-10-24 23:58:10.000000 .. 23:58:10.999999  app.log:1  2026-10-25 00:58:10 backup started
    [ order uncertain between files: 2 entries
    | 2026-10-25 00:20:05.000000 .. 01:20:05.999999  app.log:2  2026-10-25 01:20:05 slow query
    | 2026-10-25 00:45:00.000000 .. 00:45:00.999999  syslog:1   Oct 25 00:45:00 db smartd: sda is failing
    ]
      2026-10-25 01:41:15.750000 .. 01:41:16.749999  dmesg:1    [86000.100000] sda: reset
    [ order uncertain between files: 2 entries
    | 2026-10-25 01:41:28.000000 .. 01:41:28.999999  syslog:2   Oct 25 01:41:28 db kernel: sda offline
    | 2026-10-25 01:41:28.000000 .. 01:41:28.999999  dmesg:2    [86012.350000] sda offline
    ]
      2026-10-25 01:41:30.000000 .. 01:41:30.999999  app.log:3  2026-10-25 01:41:30 database unreachable
                                                                  at Pool.connect(pool.py:88)
      2026-10-25 02:02:05.800000 .. 02:02:06.799999  dmesg:3    [    0.000000] Linux version 6.1
    [ order uncertain between files: 2 entries
    | 2026-10-25 02:02:10.000000 .. 02:02:10.999999  syslog:3   Oct 25 02:02:10 db kernel: eth0 up
    | 2026-10-25 02:02:10.000000 .. 02:02:10.999999  dmesg:4    [    4.200000] eth0 up
    ]
      2026-10-25 02:03:00.000000 .. 02:03:00.999999  app.log:5  2026-10-25 02:03:00 recovered

Each row has an entry's earliest and latest possible time, its log and line, and its text. Inside a bracket,
only entries from the same file are in a known order. Everything else is in its true order, if the evidence
is true and the stamps were read rightly. Read the `#` lines, which are notes on what was inferred or left
open. Here nothing says which pass app.log:2 is from, so its range is over an hour long.

The command exits with 0 when it has written the timeline. It exits with 1 if the evidence contradicts
itself, and then names the lines or matches at fault. It exits with 2 for a bad option or file, and with 3
if output was lost.

## Evidence
The order of a log's lines is always evidence. Each option adds more, and can be repeated. Without `LOG=`, a
value is for all the logs. An EVENT is `LOG:LINE`, or a time such as `2026-10-25T01:30:00Z`.

| Option | What it says |
|-|-|
| `--zone [LOG=]ZONE` | Stamps with no offset are in this zone, such as `Europe/London`, `+02:00` or `GMT0BST,M3.5.0/1,M10.5.0`. |
| `--year [LOG=]YEAR` | The first usable stamp is in this year, if it has none of its own. A match can settle it instead. |
| `--match EVENT EVENT` | These are two records of one instant. One match dates a whole boot. |
| `--near EVENT EVENT 5s` | These were at most 5 s apart, in either order. |
| `--slack [LOG=]2s` | Each stamp may be off by 2 s. **Without it, clocks are taken to be right,** so use it for skew and drift. For lines written slightly out of order, give at least the largest step back. |
| `--uptime LOG` | This log's lines begin with a bare count of seconds since boot. |
| `--reboot LOG:LINE` | This entry is the first after a reboot. It's needed where the count falls by a second or less, or not at all. |
| `--ignore-stamp LOG:LINE`, or `LOG:FIRST-LAST` | The entries that have these lines have wrong stamps, as when a clock restarts at January 1. They keep their text, and only their neighbors and matches place them. Ranges may overlap. |

A stamp is *usable* if it names a real time and isn't ignored. A *fall* is a stamp that's earlier than one
above it. A fall of more than a second that slack doesn't explain is taken as a reboot in a count, and as the
clocks going back in a repeated hour. The output notes both.

## Local time: `--display-zone ZONE`
This option writes each range in that zone's time instead of UTC. ZONE is anything that `--zone` takes, with
no `LOG=`, and can be given once. With `--display-zone Europe/London`, the example's first line ends
`in Europe/London. ? means that there's no bound.`, and its rows begin:

      2026-10-25 00:58:10.000000 .. 00:58:10.999999  app.log:1  2026-10-25 00:58:10 backup started
    [ order uncertain between files: 2 entries
    | 2026-10-25 01:20:05.000000+01:00 .. 01:20:05.999999+00:00  app.log:2  2026-10-25 01:20:05 slow query
    | 2026-10-25 01:45:00.000000+01:00 .. 01:45:00.999999+01:00  syslog:1   Oct 25 00:45:00 db smartd: sda is failing
    ]

- A time that the zone's clocks show twice has its offset after it, to say which pass it is. So
  app.log:2's range is an hour and a second long, and syslog:1's is one second. No other time has one.
- The latest time leaves off its date when both bounds are on the same date in that zone.
- A bound is `?` if it's missing, or if its date in that zone is outside the years 0 to 9999.
- It isn't evidence. A log with local times still needs its own `--zone`, and a time in an EVENT its
  own offset. The entries, their text and order, the brackets and the notes are the same in any zone.

## Stamps
A line that begins with a stamp begins an entry, and other lines belong to the entry above. Three kinds of
stamp are built in, and a file's first stamp decides which kind it has.

| Kind | Examples |
|-|-|
| With a year | `2026-10-25 01:30:00`, `[2026/10/25 01:30:00,250]`, `2026-10-25T01:30:00.25+01:00` |
| Without a year | `Oct 25 01:30:00` |
| Seconds since boot | `[   12.345678]`, or with `--uptime` any leading number |

A stamp that's of another kind, is indented, follows a plain color code such as `\x1b[1;32m`, or has no
seconds stays in the message above, with a note. The limits below say which stamps stay there with no note.

Carriage returns, NULs and byte-order marks at a line's start don't hide its stamp, even from a pattern, so
a serial console's lines may end in LF CR. A built-in stamp right after a carriage return in the middle of
a line stays where it is, and the line gets that note.

A stamp may give its own zone, which then comes before `--zone`. That can be an offset, `Z`, or `UTC` or
`GMT` with or without a space before it. After either name and one space, an offset is read only if it has a
colon, as in `UTC +02:00`. `t` and `z` are read as `T` and `Z` are. All of this holds in an EVENT too, but not
in a pattern.

Signed hours, minutes and seconds after a space, as in ` +00:00:03`, are message and not an offset. So is a
signed number with two or more points straight after the time, as in `12:00:00-10.0.0.1`.

In a log with no years and no pattern, the first usable stamp may be followed by one space, a number from
1970 to 2099, and then a space, a colon or the line's end, as in `Jul  1 12:00:00 2026 link down`. If
`--year` or the matches put that stamp in any other year, it's refused. `--format` can read the number,
with `%b %d %H:%M:%S %Y`, or leave it out, with `%b %d %H:%M:%S`.

In a repeated hour, the zone's name for one pass settles it, as in `2026-10-25 01:30:00.123 BST` with
`--zone Europe/London`.

Digits after a comma are a fraction, unless they run on into another comma, a point and a digit, or a
letter, as a CSV log's next column does. The stamp then ends before the comma, and covers its whole
second. Letters that are part of the stamp, as in `,250Z` or `,250PM`, don't count.

## Other stamps: `--format LOG=PATTERN`
For stamps that aren't built in, give the log a pattern. A line then begins an entry just when the pattern
fits its start. LOG ends at the first `=`. Only what the pattern names is read, and the whole line is printed.

| Log | A line begins | Option |
|-|-|-|
| Access log | `10.0.0.1 - - [01/Jul/2026:07:00:00 -0500]` | `--format 'access.log=%*[%d/%b/%Y:%H:%M:%S %z]'` |
| JSON lines | `{"level":50,"time":1782907201250,` | `--format 'api.json={%*"time":%Q'` |
| | `{"time":"2026-07-01T12:00:02.5Z",` | `--format 'api.json={%*"time":"%Y-%m-%dT%H:%M:%S%z'` |
| Kubernetes | `I0701 12:00:03.000001` | `--format 'kube.log=I%m%d %H:%M:%S'`, and again with `W`, `E` and `F` for `I` |
| Redis | `1:M 01 Jul 2026 12:00:04.123` | `--format 'redis.log=%*:%* %d %b %Y %H:%M:%S'` |
| auditd | `type=SYSCALL msg=audit(1782907205.120:45):` | `--format 'audit.log=%*msg=audit(%s:'` |

| Part | Fits |
|-|-|
| `%Y` | The year: four digits. Without it, the year comes from `--year` or a match. |
| `%m`, `%d`, `%H` | Month, day, hour: two digits if there are two, else one. |
| `%b` | The month: `Jan` to `Dec`, in any case. |
| `%M`, `%S` | Minutes, seconds: two digits. Without `%S`, a stamp covers its whole minute. |
| `%p` | `AM` or `PM`, in any case. The hour is then 1 to 12. |
| `%z` | `Z`, or an offset such as `+01`, `-0500` or `+05:30`. |
| `%Z` | A whole word of capitals. `UTC` and `GMT` are offsets. Any other is a contradiction, unless it's the name that the log's `--zone` has at that time. It settles a repeated hour. |
| `%s`, `%Q` | Seconds, or whole milliseconds, since 1970 in UTC. |
| `%u` | Seconds since boot. |
| `%*` | The shortest text, perhaps none, that lets the rest fit. |
| `%%` | `%` |

- A run of spaces fits any run of spaces, and other characters fit themselves. Neither `%*` nor the
  pattern may end between two digits.
- A pattern's `%z` fits `Z` and not `z`, and its `T` fits only `T`. To read a log that has `z`, write `%Sz` and
  give `--zone UTC`.
- `%S`, `%s` and `%u` take any fraction after a point, and `%S` after a comma too, unless that
  character comes next in the pattern.
- A pattern has `%s`, `%Q` or `%u` as its only field, or else a month, day, hour and minutes, with any
  of `%Y`, `%S`, `%p`, and `%z` or `%Z`. No field comes twice.
- A log may have several patterns, and each line is read by the first that fits. They must be of one
  kind: with a year (as `%s` and `%Q` are), without one, or since boot.
- A line that fits but names no time, such as month 13, is an entry with no usable stamp. One that
  fits no pattern joins the entry above, with a note if it begins with a built-in stamp.
- Every other option works on these logs, except `--uptime`.

## Limits

### Text after a stamp
Each line is read by itself, so the start of a message can be taken for part of its stamp, or the reverse.
None of these cases gets a note of its own. A pattern or `--ignore-stamp` is the way out.
- PM after a tab, a no-break space or two spaces is neither read nor noted.
- `2026-07-01 10:00:00 pm install` is read as 22:00.
- ` -1000 credits` after a stamp is read as an offset.
- ` UTC -1000 credits` stays in UTC, and so does ` UTC +0200`, since neither has a colon.
- `12:00:00-10.5` and `12:00:00+00:00:03` are read as offsets, and ` +01:00:10.0.0.1` isn't.
- `12:00:00,250,INFO` loses its milliseconds unless a pattern reads them, and `12:00:00,404 Not Found` is
  read as a fraction.

### Where entries begin
- A stamp joins the entry above with no note if its color is inside its bracket, or if it follows grep's
  color codes or a prefix such as `<3>`.
- With `--uptime`, the line `404 Not Found` is read as a count, and no note says so. `--ignore-stamp` takes
  that count away.
- A carriage return alone doesn't end a line, so a log that has only those is one entry. It's noted if its
  stamps are built in, but not if they're bare counts or only a pattern reads them.

### Clocks, zones and repeated hours
- Clocks are trusted to their last digit, unless you give `--slack`. Evidence that contradicts itself
  is refused, and gives no timeline.
- A fall of one second or less is too small to show that the clocks went back, so it's refused until
  `--slack` explains it. The exception is a fall to a stamp that gives its own offset or names its own pass.
  In London's repeated hour, `01:30:01` and then `01:30:00 GMT` isn't refused, and it puts the first line in
  the first pass.
- The zone `JST+9` is nine hours behind UTC, as in POSIX. For Japan, write `+09:00` or `Asia/Tokyo`.

### Reboots
- A fall of one second or less is too small to show a reboot, so it's refused until `--slack` or `--reboot`
  explains it.
- A reboot whose count doesn't fall isn't seen. Declare it with `--reboot`.
- A large `--slack` can hide a reboot, since a fall that slack explains isn't taken for one. Declare that
  reboot too, or give the slack only to the logs that need it.

### Years
- In a log with no years, a silence of a year or more isn't seen, and a match that shows one is
  refused.
- A log whose year is open isn't checked, so a stamp that runs backward or a wrong match passes.
- A number after a stamp never supplies a year, and only the first usable stamp's is checked. So
  `Jul  1 12:00:00 2048 bytes` there is refused with `--year 2026`, until a pattern leaves the number out.
- A name under `%Z` doesn't help to find a year. In London, `Mar 28 12:00 BST` can be in 2027 but not
  in 2026, yet if the matches allow both, the year stays open.

### Patterns
- `%Z` at a pattern's end reads `GMT+02:00` as UTC.
- A pattern's `%S` takes a CSV column for a fraction, so write `%S,` for such a log.
- A pattern that begins with `%*` also fits a stamp that a message quotes, and one for JSON takes the
  first key that fits, however deeply it's nested.
- `--format` can't name a log whose file name has `=` in it.

### Time and memory
- Logs are held in memory. Three million entries (156 MB) took about 3 s and 800 MB, or 5 s with
  `--display-zone`.
- Passing a year along many logs by `--near` is slow. Thirty logs of 20,000 lines took 10 s, against under
  1 s with `--year` for all. A mistyped year can take minutes.

## What's proved, and what's tested
The proofs start from stamps and options that have already been read. **Reading them is only tested,** and
a misread stamp gives a wrong range and order. The limits above list the cases to watch for.

These things are proved, whenever the command gets as far as an answer:
- **Ranges are exact.** An entry's range holds every time that fits the stamps, the slack, the matches,
  the order of the lines and the reboots that were found or declared. Both of its ends are possible. If
  nothing fits, no ranges are given (src/graph.stet, with "fits" defined in src/histories.stet). A log
  whose year is open counts as having no stamps, so its ranges may be wider than they need be.
- **Reboots follow the counts.** A boot begins at a log's first count, at a declared reboot, and at a count
  that falls by more than precision and slack explain, and nowhere else. Such a fall is refused just when
  it's a second or less and isn't declared (src/boots.stet).
- **No text is lost.** Unless a file is blank or is refused, each of its bytes is in exactly one entry,
  whatever its patterns (src/logs.stet). The text that's made for an entry has all of its lines, whole
  and in order. Only line endings change, and control characters other than tabs, which are spelled out
  (src/report.stet).
- **A pattern's hour allows for AM and PM.** The number under `%H`, with any AM or PM, becomes the right
  hour of the day. One that no clock shows, such as 13 PM, gives no time (src/pattern_stamps.stet).
- **Each entry appears once.** The timeline has every entry once, and each file's entries in their order
  (src/timeline.stet). Unless writing fails, each is passed on for printing once, in that order
  (src/report.stet).
- **Overlaps are bracketed.** Entries of different files whose ranges overlap are always in the same
  bracket. Two entries of different files that don't share a bracket are in a certain order: the upper one's
  range ends before the lower one's begins (src/timeline.stet and src/report.stet).
- **Local times follow the zone's offset.** In the years 2 to 9997, the date and time that are worked out
  for a bound are its time in UTC plus the display zone's offset at that moment. Two different moments never
  get the same date and time, unless an offset tells them apart (src/display.stet).

The rest is only tested:
- Tests check which line begins an entry, which stamps are ignored, which rules a zone has, and what a stamp
  means in its zone, such as whether it's in a repeated hour.
- They check that a pattern fits as a slow search would (src/fitting.tests), that it doesn't stall on a long
  line (test/formats.sh), and that a time gives the same answers by a pattern as in a built-in form.
- They check how years are found. They check that a stamp is refused if it runs backward, names a skipped
  time, is followed by another year than it's put in, or would settle a repeated hour by a small fall.
- They check that working out the ranges finishes, and that the matches which conflict are named.
- They check that rows come by their earliest time, and that no bracket is needless.
- They check how a bound's date, time and offset become text, even at the calendar's ends, that only a
  repeated time has an offset, and that a display zone changes nothing but the ranges and the first line.
- They check the notes, a bracket's wording, and each row's `|`, range and place.
- They check the code that joins the proved parts, and that an entry which is passed on really is printed.

Two kinds of test check the whole command on drawn incidents. One compares the timeline with the history
that really happened (src/true_histories.tests). The other (src/comparisons.tests) compares the timeline, or
the refusal, with that of a slow, plain model (src/model.tests). It uses `--near`, `--slack`, undeclared
reboots, damaged and ignored stamps, small falls, the names of passes, written years, patterns, seven zones,
`--display-zone` and evidence that's wrong. Its incidents last for hours, so longer logs are left to
src/years.tests.

To run the proofs and the tests, use `stet prove` and then `stet test --scripts`.
