#!/bin/sh
# Merges a message of 100,000 lines, whose last is a megabyte long, and takes it back out.
set -eu
export LC_ALL=C

awk 'BEGIN {
  print "2026-07-01T12:00:00Z stack overflow"
  for (i = 1; i < 99999; i++) printf "  at frame %d\n", i
  for (i = 0; i < 100000; i++) printf "%010d", i
  print ""
}' > a

"$PROGRAM" a > out
tail -n +2 out | cut -c 55- | cmp - a

# A progress bar redraws one line a million times, and a stamp follows the last carriage return.
awk 'BEGIN {
  printf "2026-07-01T12:00:00Z copy"
  for (i = 0; i < 500000; i++) printf "\r%d%%", i / 5000
  for (i = 0; i < 500000; i++) printf "\r"
  print "x\r2026-07-01T12:10:00Z done"
}' > a

(ulimit -t 15 && exec "$PROGRAM" a) > out
grep -q '^# a:1: a stamp unlike' out
tail -n +3 out | cut -c 55- | sed 's/\\x0d/\r/g' | cmp - a
