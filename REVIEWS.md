# Reviews
Each review describes the commit that it names. Since then, the first one's bugs 1 to 3 and the second one's
bug 2 have been fixed, within the limits that README.md gives, and a year after a log's first stamp is
checked. The offset on a time that's shown twice is now rule 12 of NOTES.md. The other findings stay as built.

## 2027-01-08, at a5bd24e

### What was tried
- 6,000 drawn incidents of up to months, against their true times and Python's zoneinfo: 18 zones, New
  Year, leap days, changes of the clocks, patterns, slack, reboots, matches and `--display-zone`. Every
  range held its true time, no certain order was wrong, and no true evidence was refused.
- Odd display zones and lengths, pipes, a link, a copy of a log, a full disk, the output fed back in,
  stamps cut short, and about 40 kinds of text right after a stamp. All of the bugs came from the last.
- Two million entries with 500 boots and 500 matches, right, wrong and drifting, and a log that begins
  with 200 MB of NULs. None took over 8 s.

### Bugs, worst first
Each gives a wrong range with exit 0 and no note, against rule 3 of NOTES.md. None needs `--display-zone`.

**1. A CSV log's second column is read as a fraction of a second.** Run `untangle a b --zone UTC` on:

    a: 2026-07-01 12:00:00,192.168.0.7,GET /pay
    b: 2026-07-01 12:00:00.500 db down

- Right: a:1 is `12:00:00.000000 .. 12:00:00.999999`, in a bracket with b:1, since 192.168.0.7 is no
  fraction. SPEC.md says that such entries are never shown as certainly ordered.
- Seen: a:1 is `12:00:00.192000 .. 12:00:00.192999`, and certainly before b:1. The columns `,98.6,` and
  `,5f3a9c,` give .98 and .5.
- Add `2026-07-01 12:00:00,10.0.0.5,GET /` to a, and this sound log exits with 1: "a:2 is stamped 92ms
  before a:1".

**2. A stamp that gives its own zone is put in another.** Run `untangle a b --zone Europe/Berlin`, where
b is `2026-07-01 13:00:00 restart`, which is 11:00 UTC. NOTES.md says that a stamp's own offset, `Z`,
`UTC` or `GMT` comes before `--zone`. Each line below, as a, is shown on the wrong side of b, with no bracket.

| a | Right, in UTC | Seen |
|-|-|-|
| `2026-07-01T12:00:00UTC disk full`, as `date -u +%FT%T%Z` writes it | 12:00 | 10:00 |
| `2026-07-01T12:00:00z x`, which RFC 3339 allows | 12:00 | 10:00 |
| `2026-07-01 12:00:00 UTC +02:00 x` | 10:00, by its offset and by `--zone` | 12:00 |

**3. A number that runs on is read as an offset.** The command and b are as in 2. Both lines are at 10:00
UTC, before b, since neither has an offset. NOTES.md says that an offset after a space can't run on.

| a | Seen, in UTC |
|-|-|
| `2026-07-01 12:00:00 +00:00:03 step done`, with a column for the time elapsed | 12:00, certainly after b |
| `2026-07-01 12:00:00-10.0.0.1 GET` | 22:00, certainly after b |

**4. PM after a no-break space (U+00A0), a tab or two spaces is neither read nor noted.** The command and
b are as in 2, and a is `2026-07-01 02:00:00  PM x`.
- Right: 12:00 UTC, after b, or else the note that it may be 12 hours off. NOTES.md says that PM is read,
  or noted if it would change the time.
- Seen: 00:00 UTC, and certainly before b.

### For the owner to decide
These are as README.md or NOTES.md describes them, but could hurt a user. With no note:
- `2026-07-01 12:00:00 -1000 credits` in Berlin is put 12 hours late, and `… 12:00:00 UTC offset changed`
  2 hours late. Should a log in which just some lines have an offset get a note?
- `2026-07-01 12:00:00 EDT` with `--zone Europe/Berlin` is read as Berlin's time. Only `%Z` checks a name.
- `--zone JST+9` means 9 hours *behind* UTC, as in POSIX, and so does `--display-zone JST+9`. Only `UTC+9`
  and `GMT+9` are refused for that.
- A reboot between `[ 10.000000]` and `[ 20.000000]` isn't seen, so the two are put exactly 10 s apart.
- `Jul  1` of 2025 and then `Jul  5` of 2026 are both put in 2025. The true match is refused, and no
  option gives a later line's year.
- `{%*"time":%Q` on `{"req":{"time":1000},"time":1782907201250}` takes the inner key, and gives 1970.
- A last line that's cut from `12:00:05+05:30` to `12:00:05+05` is put 30 minutes late.

With a note:
- `01:30:02` and then `01:30:00` in London's repeated hour are put an hour apart, by a fall of 2 s.
- A clock that restarts at `Jan  1` in July moves all later entries to the next year.
- With `--uptime`, the line `404 Not Found` splits its message and makes up a reboot.
- While their years are open, a match of July 1 with March 5 is accepted.

`--display-zone` adds an offset to a time that's shown twice, which the ticket's layout doesn't have. That
is the open question in NOTES.md. I'd keep it, since an open hour would otherwise read as one second.

## 2027-01-08, second review, at 8230666
The code is as it was, so the four bugs above are still open. This review looked where that one didn't.

### What was tried
- What comes *before* a stamp: line endings, terminal codes, NULs and prefixes. Bugs 1 and 2 came from it.
- Years that pass from log to log, and conflicts that take many matches to show. Bug 3 came from it.
- 60,000 drawn commands at the edges: the years 0 and 9999, counts, slack and `--near` of 10,000 years,
  offsets of a day, patterns and ignored stamps. None panicked, stalled, or lost or reordered a line.
  Their ranges weren't checked.
- Every change of the clocks from 2000 to 2040 in 598 zones, against Python's zoneinfo, and 583 agree. The
  rest are Morocco, Cuba and parts of Canada from late 2026, and Moldova from 2022. Python's database was
  2025b and the program's is 2026f, which probably explains them, but I couldn't confirm it.
- About 55 spellings of zones and lengths, a log of 4.4 GB, and a pipe that stalls for 70 s. Nothing new.

### Bugs, worst first
**1. Some colored stamps join the message above with no note.** Run `untangle a b`, where b is
`2026-07-01T12:30:00Z db down`, and a is what either of these prints:

    printf '[2026-07-01T12:00:00Z] start\n[\033[31m2026-07-01T13:00:00Z\033[0m] crash\n'
    printf '2026-07-01T12:00:00Z start\n\033[01;31m\033[K2026-07-01T13:00:00Z\033[m\033[K crash\n'

The first has its color inside the bracket, and the second is how `grep --color=always` marks a stamp.
- Right: the note on a:2, "a stamp unlike the file's first", as when the color is outside the bracket.
  README.md says that a colored stamp "stays in the message above, with a note".
- Seen: exit 0 and no note. The crash of 13:00 is under the range of 12:00:00, certainly before b:1.
- The codes `\033[38:5:2m` and `\033(B\033[m` before a stamp do the same.

**2. A log whose lines end in LF CR, as a serial console's may, becomes one entry with no note.** With b
as in 1, run `untangle a b --match a:1 2026-07-01T12:00:00Z` on:

    printf '[   10.000000] start\n\r[ 3610.000000] oops\n\r' > a

- Right: a:2 is an entry at 13:00, after b:1, or at least is noted as an indented stamp is. Nothing but a
  carriage return is before its stamp, so on a terminal it's an ordinary line. NOTES.md has no rule for it.
- Seen: exit 0 and no note. All of a is at 12:00:00, so the oops is certainly before b:1.
- Dated stamps do the same, and so do lines that end in CR alone. So does a stamp after NULs and then a
  byte-order mark, though it begins an entry after either one.

**3. Rotated logs that pass their year along take minutes, where a second would do.** Make one syslog for
each day from 2026-07-01, s1 to sN. Each has 20,000 lines spread evenly over its day, from
`Jul  1 00:00:00 db cron: job 0` on. Tie each to the next, and run with `--zone Europe/London`:

    ties=$(for k in $(seq $((N - 1))); do echo --near s$k:20000 s$((k + 1)):1 1m; done)

| N | Options, after `$ties` | Answer | Time |
|-|-|-|-|
| 30 (20 MB) | `--year s1=2025 --match s30:1 2026-07-29T23:00:00Z`, with the year mistyped | exit 1 | **246 s** |
| 30 | the same with `--year 2025` | exit 1 | 0.7 s |
| 90 | `--year s1=2026` | a timeline | **88 s** |
| 90 | `--year 2026` | the same rows | 1.3 s |

- Right: seconds. README.md gives about 3 s for three million entries, and 30 logs have 600,000.
- Seen: the answers are right, but nothing is printed until then. With 14 logs of 100,000 lines, the
  mistyped year takes 82 s.

### For the owner to decide
These are as README.md, NOTES.md or a test has them, but could hurt a user. With no note:
- `01:30:01` and then `01:30:00 GMT` in London's repeated hour puts the *first* line in the first pass, an
  hour earlier, by a fall of one second. A test asks for that, but rule 7 and README.md's limits read as
  if it's refused. With `--slack 1s` the pass is open.
- `--slack 60s`, given to all logs for skew, hides the reboot from `[ 100.000000]` to `[ 0.000000]`. The
  new boot is then dated by the old one's match, and its entries get a certain order that may be wrong.
- `--year 2027` for two rotated logs that begin on `Dec 28` and `Jan  3` puts the older one last.
- A stamp after any other prefix joins the entry above: `login: [ 3610.000000]`, `<3>[ 3610.000000]`,
  `*Jul  1 13:00:00`, or an `E0701 …` line when only the pattern for `I` was given.
- `2026-07-01 10:00:00 pm install foo` is put at 22:00, and the year in `Jul  1 12:00:00 2025` isn't read.
- `%Z` at a pattern's end reads `GMT+02:00` as UTC, and `%s` reads `1.7829072012501e+09` as 1970.

Also:
- A power cut that leaves half a count, as in `5000.1`, `50`, NULs, `5002.1`, makes up a reboot with
  `--uptime`, which is noted. Under `%s` it gets the log refused. `--ignore-stamp` then drops the sound stamp
  after the NULs too. Both entries have one label, and `--match` can't name the first.
- Two logs of a million entries, whose 500 boots each are dated in a zigzag by 1,000 matches, take 65 s.
