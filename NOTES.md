# Notes

## Open questions about the spec
- **Should a pattern's `%z` fit `z`?** `t` and `z` are to be read "wherever `T` and `Z` are", but patterns
  "otherwise read what they read today". That's taken to mean built-in stamps and EVENTs, so `%z` fits only
  `Z`, and a pattern's `T` only `T`. A log that has `z` can be read by `%Sz` with `--zone UTC`.

## Rules that must always hold
1. Every entry appears once, with all of its lines together.
2. Entries from one file keep their order.
3. An entry's range holds every time that the evidence allows, so a repeated hour is resolved only
   when the evidence settles it. A line that could be read two ways is read as README.md says.
4. A range is no wider than the evidence makes it, so a repeated hour that is settled is resolved.
   The exception is a log whose year is open, whose stamps aren't used or checked at all.
5. Entries from different files whose ranges overlap are never shown as certainly ordered.
6. Evidence that contradicts itself is refused, and never turned into a timeline. Rule 4's
   exception holds here too.
7. A fall of one second or less never, by itself, begins a boot or settles a repeated hour.
8. An ignored stamp changes no range: whatever time it names, every range is the same.
9. A stamp that a pattern reads gives the same ranges, brackets and contradictions as that time,
   equally precise, in a built-in form.
10. Whatever the pattern, a timeline has every line once, whole, and in its file's order.
11. With any display zone, the same entries come in the same order, inside the same brackets.
12. A bound has its offset just when the display zone shows that time twice.

## Other rules
- Stamps are taken as right to their last digit, unless `--slack` says otherwise, and lines are always
  taken as in true order. So a fall of more than a second is taken as the clocks going back inside a
  repeated hour, and as a reboot in a count. The output notes both. Such a reboot counts as much as
  a declared one, so a fall from 5000 s to 100 s puts the next entry at least 100 s later.
- "The time falls" isn't noted where a stamp above is in the second pass of that same repeated hour by
  its own offset or its zone's name.
- A fall is measured as written, from the highest stamp since the last reboot or change of the
  clocks. One of a second or less is refused if it would begin a boot or rule out a first pass,
  whatever the matches say. A stamp that names its own pass isn't refused for that, but a fall from
  it is, and one with an offset is compared by what the zone's clocks then showed.
- A reboot after which the count doesn't fall, or falls by less than slack explains, isn't seen. It
  has to be declared with `--reboot`.
- The contradictions that are refused include a stamp that runs backward outside a repeated hour, and
  a time that the zone skipped.
- In a log with no years, a date that falls by more than 31 days, counted as in a leap year, begins
  the next year. A smaller fall is out of order, and December 31 right after January 1 is the day
  before. A slack of 12 hours or more widens both limits by twice itself and two days, up to half a
  year. Otherwise the year stays, so a silence of a year or more isn't seen, and a match that shows
  one is refused. A clock that restarts at January 1 moves all that follows to the next year, with a
  note, unless its stamps are ignored.
- A log whose year is open isn't checked, so a stamp that runs backward, or a match of July 1 with
  March 5, passes until a year is given.
- Each line is read by itself. ` -1000 credits` after a stamp is an offset, and with `--uptime` the
  line `404 Not Found` is a count. Neither gets a note of its own.
- A zone or a year is never guessed, from this machine or from the other logs' dates. A local time
  with no zone is refused. An open year or an undated boot gives ranges with `?`.
- Matches settle a year only if they bound a stamped entry of the log from below and one from above,
  and just one year puts every stamp inside the range that the other evidence gives its entry.
- A year that's written after the first usable stamp comes after any AM, PM, offset, `UTC` or `GMT` that's
  read, but not after another word or a `]`. It isn't checked while the year is open, even if the matches
  rule it out.
- Time is counted in whole microseconds. Stamps are taken as cut short, and not rounded.
- A bound is printed as `?` if its date in the display zone, which is UTC unless one is given, is
  outside the years 0 to 9999. So one that's `?` in UTC may have a date in another zone.
- `--display-zone` is checked before any log is read, and is refused if it's given twice, even with the
  same zone.
- An entry is never before its own boot, whatever the slack. A line with no count that's just above a
  new boot may be from either side of the reboot, unless `--reboot` declares it.
- Boots that add up to more than 10,000 years, over all the logs, are refused.
- A stamp's own offset, `Z`, `UTC` or `GMT` comes before `--zone`. After a space or between hyphens,
  an offset needs its minutes, has to be whole quarters of an hour up to 14 hours, and can't run on.
  So ` -03` and ` -1000ms` aren't offsets. Nor is ` +01:00:03`, though ` +01:00:3` and ` +01:00:192`
  are, since seconds have two digits. A number with two points is message straight after `UTC` or `GMT` too.
- In a repeated hour, a stamp with no offset is in the pass that a whole word of capitals names, if
  that's the zone's name for just one of the two. The word comes one space after the time, or after
  an AM or PM that's read. `BST_ID` and `ESTÁ` name no pass. Any other word, and any outside a
  repeated hour, is message.
- An hour may have one digit. `AM` and `PM` are read, and so are `am` and `pm` in a stamp with a
  year. One that could begin the message, as in ` PM: suspend` or ` p.m.`, isn't read, and is noted
  if it would change the time.
- A letter of any script makes a column of a comma's digits, as in `,5µs`, but `_` doesn't. An unread PM
  after such digits, as in `,250p.m.`, is still noted.
- `--zone` refuses `UTC+2`, which POSIX reads backward, and a summer time rule with no dates. Named
  zones come from a database that's built in.
- Text above a file's first stamp is one entry, and so is a line whose stamp names no time, such as
  February 30 or a leap second. Only their neighbors and matches place them.
- A line with another kind of stamp than its file's is part of the message above, and is noted.
  So is one with a stamp of any kind after spaces, tabs or color codes, and one that begins, after any
  of those, with a date, an hour and minutes but no seconds. So, with `--uptime`, is a line that
  begins with digits that run on, as in `0x7f`, `250ms` or `10.0.0.1`.
- With `--format`, a line that fits no pattern gets that note if it begins with any built-in stamp. A
  bare count doesn't, and nor does a file's first line, which is an entry with no usable stamp.
- In a pattern, each field takes all that it can, and gives nothing back to let the rest fit. So `%m%d`
  doesn't fit `11`, and `%z` doesn't fit `+05:300`. A count has no sign.
- A pattern's run of spaces needs at least one space, and fits no tab. Those on both sides of a `%*` may
  share one run, so `a %* b` fits `a  b`, but not `a b`.
- The word for `%Z` can't follow a letter, or run on into a letter, a digit or `_`. Right after `%*`, it
  can't follow a digit or `_` either. `Z` is a name like any other there. A name that both passes of a
  repeated hour have is right, and settles neither. The name in an unusable stamp isn't checked.
- `BST` under `%Z` in a log with no `--zone` exits with 2 and asks for the zone, as any local time does.
- `%m` and `%b` are one field, so a pattern can't have both.
- A stamp with no seconds has its zone's offset at the start of its minute.
- A stamp right after two or more NULs, as a power cut leaves, begins an entry even in the middle of a
  line. LOG:LINE then means the last entry that begins on that line, but `--ignore-stamp` takes every
  entry that has a part of it. Carriage returns and byte-order marks after those NULs don't hide the stamp,
  and any before them stay with the entry above.
- A pattern is fitted after the carriage returns, NULs and byte-order marks that begin a line, so it can't
  begin with one.
- After a carriage return in the middle of a line, a stamp that's indented, colored or has no seconds isn't
  noted. A whole one is noted on any line, even a file's first.
- An entry whose stamp is ignored is like one of February 30. So it's noted as having no usable stamp,
  it can still decide its file's kind of stamp, and `--reboot` can't name it.
- A blank file has no entries. Any other file with no stamp is refused, as is a file named twice.
- In an option, a log's folder may be left out if that's unambiguous, and LINE may be any line of
  the entry.
- Entries come by their earliest time, and then by their log's place on the command line. Those with
  no earliest time come first, and their logs may be in any order.
- Messages keep their bytes, except that CR LF becomes LF, and ASCII control characters other than
  tabs are spelled out, as in `\x1b`. So are U+0080 to U+009F where they're written in UTF-8, as in
  `\xc2\x9b`. A lone byte such as 0x9b is kept, since a log needn't be UTF-8.
