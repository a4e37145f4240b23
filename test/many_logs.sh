#!/bin/sh
# Merges the same 500,000 entries from few logs and from many. Each run takes about a second, so the
# limit only stops work that grows with the number of logs times the number of entries.
set -eu
export LC_ALL=C

for count in 1 100 10000; do
  mkdir "$count"
  awk -v count="$count" 'BEGIN {
    for (file = 0; file < count; file++) {
      name = count "/" file
      for (i = file; i < 500000; i += count) printf "2026-07-01T12:00:00.%06dZ %d\n", i, i > name
      close(name)
    }
  }'

  (ulimit -t 15 && exec "$PROGRAM" "$count"/*) > out
  awk 'NR > 1 && $NF != NR - 2 { wrong = 1 } END { exit wrong || NR != 500001 }' out
done
