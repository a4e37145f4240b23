# Notes

## Rules that must always hold
The evidence in these rules is the stamps as they're read, the order of the lines and the options. A line
that could be read two ways is read as README.md says, and its limits say where a stamp can be misread or a
reboot missed.

1. Every entry appears once, with all of its lines whole and together, and entries from one file keep
   their order, whatever patterns read it.
2. An entry's range holds every time that the evidence allows, and is no wider than the evidence makes
   it. So a repeated hour is resolved just when the evidence settles it. Only a log whose year is open
   may have wider ranges, since its stamps aren't used or checked at all.
3. Entries from different files whose ranges overlap are never shown as certainly ordered.
4. Evidence that contradicts itself is refused, and never turned into a timeline. The stamps of a log
   whose year is open don't count here either.
5. A fall of one second or less never, by itself, begins a boot. Nor does it settle a repeated hour,
   unless the stamp that falls gives its own offset or names its own pass.
6. An ignored stamp changes no range: whatever time it names, every range is the same.
7. A stamp that a pattern reads gives the same ranges, brackets and contradictions as that time,
   equally precise, in a built-in form.
8. With any display zone, the same entries come in the same order, inside the same brackets.
9. A bound has its offset just when the display zone shows that time twice.

## Other rules

### Files and entries
- A blank file has no entries. Any other file with no stamp is refused, as is a file named twice.
- Text above a file's first stamp is one entry, and so is a line whose stamp names no time, such as
  February 30 or a leap second. Only their neighbors and matches place them.
- An entry whose stamp is ignored is like one of February 30. So it's noted as having no usable stamp,
  it can still decide its file's kind of stamp, and `--reboot` can't name it.
- A stamp right after two or more NULs, as a power cut leaves, begins an entry even in the middle of a
  line. Carriage returns and byte-order marks after those NULs don't hide the stamp, and any before them
  stay with the entry above.
- In an option, a log's folder may be left out if that's unambiguous, and LINE may be any line of the
  entry. Where NULs divide a line, LOG:LINE means the last entry that begins on it, but `--ignore-stamp`
  takes every entry that has a part of it.

### The note on a stamp that begins no entry
- The stamp may be of any built-in kind, and may follow any mix of spaces, tabs and plain color codes. A
  stamp with no seconds needs a date, an hour and minutes.
- A bare count is noted only with `--uptime`. So is a line that begins, after any carriage returns, with
  digits that run on, as in `0x7f`, `250ms` or `10.0.0.1`.
- A file's first line is an entry even if it has no stamp or fits no pattern, so its start isn't noted.
- After a carriage return in the middle of a line, a stamp that's indented, colored or has no seconds isn't
  noted. A whole one is noted on any line, even a file's first.

### Built-in stamps
- Time is counted in whole microseconds. Stamps are taken as cut short, and not rounded.
- An hour may have one digit.
- `AM` and `PM` are read straight after the time, or after one space or a narrow no-break space (U+202F).
  So are `am` and `pm`, but after a plain space only in a stamp with a year. One in those places that could
  begin the message, as in ` PM: suspend`, ` p.m.` or `,250p.m.`, isn't read, and is noted if it would
  change the time.
- A letter of any script makes a column of a comma's digits, as in `,5µs`, but `_` doesn't.
- After a space or between hyphens, an offset needs its minutes, has to be whole quarters of an hour up to
  14 hours, and can't run on. So ` -03` and ` -1000ms` aren't offsets. ` +01:00:3` and ` +01:00:192` are,
  since seconds have two digits.
- A signed number with two points is message straight after `UTC` or `GMT`, as it is after the time.

### Patterns
- A pattern is fitted after the carriage returns, NULs and byte-order marks that begin a line, so it can't
  begin with one.
- Each field takes all that it can, and gives nothing back to let the rest fit. So `%m%d` doesn't fit `11`,
  and `%z` doesn't fit `+05:300`. A count has no sign.
- A run of spaces needs at least one space, and fits no tab. Those on both sides of a `%*` may share one
  run, so `a %* b` fits `a  b`, but not `a b`.
- `%m` and `%b` are one field, so a pattern can't have both.
- The word for `%Z` can't follow a letter, or run on into a letter, a digit or `_`. Right after `%*`, it
  can't follow a digit or `_` either. `Z` is a name there, and not an offset. The name in an unusable stamp
  isn't checked.
- A stamp with no seconds has its zone's offset at the start of its minute.

### Zones and repeated hours
- A zone is never guessed. A local time in a log with no `--zone` exits with 2 and asks for the zone, even
  if it has a name such as `BST` under `%Z`.
- `--zone` refuses `UTC` or `GMT` with a sign after it, as in `UTC+2`, which POSIX reads backward. It also
  refuses a summer time rule with no dates. Named zones come from a database that's built in.
- A time that the zone skipped is a contradiction.
- A built-in stamp with no offset names its pass by a whole word of capitals, one space after the time or
  after an AM or PM that's read. `BST_ID` and `ESTÁ` name no pass. The word counts only in a repeated hour,
  and only if it's the zone's name for just one of the two passes. Under `%Z`, a name that both passes have
  is right, and settles neither.

### Falls and boots
- A date and time that runs backward outside a repeated hour is a contradiction.
- A fall is measured as written, from the highest stamp since the last reboot or change of the clocks. One
  of a second or less is refused if it would begin a boot or rule out a first pass, whatever the matches
  say. A stamp that gives its own offset or names its own pass isn't refused for that, but a fall from it
  is, and one with an offset is compared by what the zone's clocks then showed.
- "The time falls" isn't noted where a stamp above is in the second pass of that same repeated hour by
  its own offset or its zone's name.
- A reboot that's found by a fall counts as much as a declared one, so a fall from 5000 s to 100 s puts the
  next entry at least 100 s later.
- An entry is never before its own boot, whatever the slack. A line with no count that's just above a
  new boot may be from either side of the reboot, unless `--reboot` declares it.
- Boots that add up to more than 10,000 years, over all the logs, are refused.

### Years
- A year is never guessed, from this machine or from the other logs' dates. Matches settle one only if they
  bound a stamped entry of the log from below and one from above, and just one year puts every stamp inside
  the range that the other evidence gives its entry.
- In a log with no years, a date that falls by more than 31 days, counted as in a leap year, begins the next
  year. A smaller fall is out of order, and December 31 right after January 1 is the day before. A slack of
  12 hours or more widens both limits by twice itself and two days, up to half a year. Otherwise the year
  stays. So a clock that restarts at January 1 moves all that follows to the next year, with a note, unless
  its stamps are ignored.
- A year that's written after the first usable stamp comes after any AM, PM, offset, `UTC` or `GMT` that's
  read, but not after another word or a `]`. It isn't checked while the year is open, even if the matches
  rule it out.

### Output
- Entries come by their earliest time, and then by their log's place on the command line. Those with
  no earliest time come first, and their logs may be in any order.
- An open year or an undated boot gives ranges with `?`. At the calendar's ends, a bound that's `?` in UTC
  may have a date in another display zone.
- `--display-zone` is checked before any log is read, and is refused if it's given twice, even with the
  same zone.
- Messages keep their bytes, except that CR LF becomes LF, and ASCII control characters other than
  tabs are spelled out, as in `\x1b`. So are U+0080 to U+009F where they're written in UTF-8, as in
  `\xc2\x9b`. A lone byte such as 0x9b is kept, since a log needn't be UTF-8.
