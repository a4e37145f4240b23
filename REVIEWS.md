# Reviews

## 2027-01-08, at a5bd24e

### What was tried
- 6,000 drawn incidents of up to months, against their true times and Python's zoneinfo: 18 zones, New
  Year, leap days, changes of the clocks, patterns, slack, reboots, matches and `--display-zone`. Every
  range held its true time, no certain order was wrong, and no true evidence was refused.
- Odd display zones and lengths, pipes, a link, a copy of a log, a full disk, the output fed back in,
  stamps cut short, and about 40 kinds of text right after a stamp. All of the bugs came from the last.
- Two million entries with 500 boots and 500 matches, right, wrong and drifting, and a log that begins
  with 200 MB of NULs. None took over 8 s.

### Bugs, worst first
Each gives a wrong range with exit 0 and no note, against rule 3 of NOTES.md. None needs `--display-zone`.

**1. A CSV log's second column is read as a fraction of a second.** Run `untangle a b --zone UTC` on:

    a: 2026-07-01 12:00:00,192.168.0.7,GET /pay
    b: 2026-07-01 12:00:00.500 db down

- Right: a:1 is `12:00:00.000000 .. 12:00:00.999999`, in a bracket with b:1, since 192.168.0.7 is no
  fraction. SPEC.md says that such entries are never shown as certainly ordered.
- Seen: a:1 is `12:00:00.192000 .. 12:00:00.192999`, and certainly before b:1. The columns `,98.6,` and
  `,5f3a9c,` give .98 and .5.
- Add `2026-07-01 12:00:00,10.0.0.5,GET /` to a, and this sound log exits with 1: "a:2 is stamped 92ms
  before a:1".

**2. A stamp that gives its own zone is put in another.** Run `untangle a b --zone Europe/Berlin`, where
b is `2026-07-01 13:00:00 restart`, which is 11:00 UTC. NOTES.md says that a stamp's own offset, `Z`,
`UTC` or `GMT` comes before `--zone`. Each line below, as a, is shown on the wrong side of b, with no bracket.

| a | Right, in UTC | Seen |
|-|-|-|
| `2026-07-01T12:00:00UTC disk full`, as `date -u +%FT%T%Z` writes it | 12:00 | 10:00 |
| `2026-07-01T12:00:00z x`, which RFC 3339 allows | 12:00 | 10:00 |
| `2026-07-01 12:00:00 UTC +02:00 x` | 10:00, by its offset and by `--zone` | 12:00 |

**3. A number that runs on is read as an offset.** The command and b are as in 2. Both lines are at 10:00
UTC, before b, since neither has an offset. NOTES.md says that an offset after a space can't run on.

| a | Seen, in UTC |
|-|-|
| `2026-07-01 12:00:00 +00:00:03 step done`, with a column for the time elapsed | 12:00, certainly after b |
| `2026-07-01 12:00:00-10.0.0.1 GET` | 22:00, certainly after b |

**4. PM after a no-break space (U+00A0), a tab or two spaces is neither read nor noted.** The command and
b are as in 2, and a is `2026-07-01 02:00:00  PM x`.
- Right: 12:00 UTC, after b, or else the note that it may be 12 hours off. NOTES.md says that PM is read,
  or noted if it would change the time.
- Seen: 00:00 UTC, and certainly before b.

### For the owner to decide
These are as README.md or NOTES.md describes them, but could hurt a user. With no note:
- `2026-07-01 12:00:00 -1000 credits` in Berlin is put 12 hours late, and `… 12:00:00 UTC offset changed`
  2 hours late. Should a log in which just some lines have an offset get a note?
- `2026-07-01 12:00:00 EDT` with `--zone Europe/Berlin` is read as Berlin's time. Only `%Z` checks a name.
- `--zone JST+9` means 9 hours *behind* UTC, as in POSIX, and so does `--display-zone JST+9`. Only `UTC+9`
  and `GMT+9` are refused for that.
- A reboot between `[ 10.000000]` and `[ 20.000000]` isn't seen, so the two are put exactly 10 s apart.
- `Jul  1` of 2025 and then `Jul  5` of 2026 are both put in 2025. The true match is refused, and no
  option gives a later line's year.
- `{%*"time":%Q` on `{"req":{"time":1000},"time":1782907201250}` takes the inner key, and gives 1970.
- A last line that's cut from `12:00:05+05:30` to `12:00:05+05` is put 30 minutes late.

With a note:
- `01:30:02` and then `01:30:00` in London's repeated hour are put an hour apart, by a fall of 2 s.
- A clock that restarts at `Jan  1` in July moves all later entries to the next year.
- With `--uptime`, the line `404 Not Found` splits its message and makes up a reboot.
- While their years are open, a match of July 1 with March 5 is accepted.

`--display-zone` adds an offset to a time that's shown twice, which the ticket's layout doesn't have. That
is the open question in NOTES.md. I'd keep it, since an open hour would otherwise read as one second.
