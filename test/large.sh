#!/bin/sh
# Merges three logs of 200,000 entries each, which run through a repeated hour.
set -eu
export LC_ALL=C

awk 'function clock(s) { return sprintf("%02d:%02d:%02d", s / 3600, s / 60 % 60, s % 60) }
BEGIN {
  for (i = 0; i < 200000; i++) {
    s = int(i / 10)
    printf "2026-10-25T%s.%d00Z entry %d\n", clock(s), i % 10, i > "a"
    printf "Oct 25 %s entry %d\n", clock(s < 3600 ? s + 3600 : s), i > "b"
    printf "[%d.%d00000] entry %d\n", s, i % 10, i > "c"
  }
}'

"$PROGRAM" a b c --zone Europe/London --match a:1 b:1 --match a:200000 c:200000 > out

# Each log can be taken back out of the merged one.
for log in a b c; do
  grep -F "  $log:" out | cut -c 60- | cmp - "$log"
done

# All is settled, so each second makes one bracket, with ten entries from each log.
test "$(grep -c '^\[ order uncertain between files: 30 entries$' out)" = 20000

# In local time, the rows and brackets are the same, and the repeated hour's two passes have offsets.
"$PROGRAM" a b c --zone Europe/London --match a:1 b:1 --match a:200000 c:200000 \
  --display-zone Europe/London > local
test "$(grep -c '+01:00  ' local) $(grep -c '+00:00  ' local)" = '108000 108000'
sed 1d out | cut -c 1,48- > rows
sed '1d; s/+0[01]:00//g' local | cut -c 1,48- | cmp - rows

# A bound has to pass through 40,000 reboots in a row. Each boot lasts at least 4 s.
awk 'BEGIN { for (i = 0; i < 200000; i++) printf "[%d.000000] entry %d\n", i % 5, i }' > d
"$PROGRAM" d --match d:100000 2026-07-01T12:00:00.000000Z > out
grep -qF '  ? .. 2026-06-30 13:46:40.000000                d:1  ' out
grep -qF '  2026-07-02 10:13:20.000000 .. ?                d:200000  ' out
