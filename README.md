# Log Clock Untangler

`untangle` merges logs that tell time differently into one timeline in UTC. It gives each entry the
range of times that the evidence allows, and brackets the entries whose order can't be known.

Build it with `stet release -o out/untangle`. Then, in example/:

    ../out/untangle app.log syslog dmesg --zone app.log=Europe/London --zone syslog=UTC \
      --near app.log:3 syslog:2 5s --match dmesg:2 syslog:2 --match dmesg:4 syslog:3

That prints:

    # Each entry's earliest and latest possible time, in UTC. ? means that there's no bound.
    # app.log:2: the evidence doesn't settle which pass of a repeated hour this is
    # syslog:1: the matches put the first stamp in 2026
    # dmesg:3: the count falls, so this is taken as a new boot. If it's jitter, use --slack
      2026-10-24 23:58:10.000000 .. 23:58:10.999999  app.log:1  2026-10-25 00:58:10 backup started
    [ order uncertain between files: 2 entries
    | 2026-10-25 00:20:05.000000 .. 01:20:05.999999  app.log:2  2026-10-25 01:20:05 slow query
    | 2026-10-25 00:45:00.000000 .. 00:45:00.999999  syslog:1   Oct 25 00:45:00 db smartd: sda is failing
    ]
      2026-10-25 01:41:15.750000 .. 01:41:16.749999  dmesg:1    [86000.100000] sda: reset
    [ order uncertain between files: 2 entries
    | 2026-10-25 01:41:28.000000 .. 01:41:28.999999  syslog:2   Oct 25 01:41:28 db kernel: sda offline
    | 2026-10-25 01:41:28.000000 .. 01:41:28.999999  dmesg:2    [86012.350000] sda offline
    ]
      2026-10-25 01:41:30.000000 .. 01:41:30.999999  app.log:3  2026-10-25 01:41:30 database unreachable
                                                                  at Pool.connect(pool.py:88)
      2026-10-25 02:02:05.800000 .. 02:02:06.799999  dmesg:3    [    0.000000] Linux version 6.1
    [ order uncertain between files: 2 entries
    | 2026-10-25 02:02:10.000000 .. 02:02:10.999999  syslog:3   Oct 25 02:02:10 db kernel: eth0 up
    | 2026-10-25 02:02:10.000000 .. 02:02:10.999999  dmesg:4    [    4.200000] eth0 up
    ]
      2026-10-25 02:03:00.000000 .. 02:03:00.999999  app.log:5  2026-10-25 02:03:00 recovered

Inside a bracket, only entries from the same file are in a known order. Everything else is in its
true order, if the evidence is true. Read the `#` lines: they say what was inferred or left open.

## Stamps
A line that begins with a stamp begins an entry, and other lines belong to the entry above. A file's
first stamp decides which kind it has.

| Kind | Examples |
|-|-|
| With a year | `2026-10-25 01:30:00`, `[2026/10/25 01:30:00,250]`, `2026-10-25T01:30:00.25+01:00` |
| Without a year | `Oct 25 01:30:00` |
| Seconds since boot | `[   12.345678]`, or with `--uptime` any leading number |

## Evidence
Line order is always evidence. Each option adds more, and can be repeated. Without `LOG=`, a value
is for all the logs. An EVENT is `LOG:LINE`, or a time such as `2026-10-25T01:30:00Z`.

| Option | What it says |
|-|-|
| `--zone [LOG=]ZONE` | The zone of stamps with no offset: `Europe/London`, `+02:00` or `GMT0BST,M3.5.0/1,M10.5.0`. |
| `--year [LOG=]YEAR` | The year of the first stamp, if it has none. A match can settle it instead. |
| `--match EVENT EVENT` | These are two records of one instant. One match dates a whole boot. |
| `--near EVENT EVENT 5s` | These were at most 5 s apart, in either order. |
| `--slack [LOG=]2s` | Each stamp may be off by 2 s. **Without it, clocks are taken to be right,** so use it for skew, drift and lines written slightly out of order. |
| `--uptime LOG` | This log's lines begin with a bare count of seconds since boot. |
| `--reboot LOG:LINE` | This entry is the first after a reboot. Needed where the count doesn't fall. |

It exits with 0 when it has written the timeline, 1 if the evidence contradicts itself (it names the
lines or matches at fault), 2 for a bad option or file, and 3 if output was lost.

Logs are held in memory. Three million entries (156 MB) took about 3 s and 800 MB.

## What's proved, and what's tested
Proved, for every input:
- Given what each stamp may mean and the limits between entries, each range holds every time that
  fits them, and both of its ends are possible. They're refused only if no history fits them
  (src/solver.stet).
- The merged sequence has every entry once, and each file's entries in order (src/timeline.stet).
- That sequence is divided exactly where all above is before all below in other files, so entries
  of different files whose ranges overlap always share a group (src/timeline.stet).
- A log's entries cover the bytes that it holds, with no gap or overlap (src/logs.stet).

Only tested: reading stamps and options, which line begins an entry, zones, finding years and
reboots, turning all of those into the solver's input, that the solver finishes, naming the matches
that conflict, and printing the entries and each group's bracket. One test makes up true histories,
logs them on three kinds of clock, and checks the printed timeline against the truth.
