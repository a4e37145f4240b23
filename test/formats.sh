#!/bin/sh
# Tries --format on lines of a megabyte, and on a long log. Each run takes well under a second, so
# the limit only stops work that grows with the square of a line's length.
set -eu
export LC_ALL=C

untangle() { (ulimit -t 15 && exec "$PROGRAM" a --zone UTC --year 2026 --format "a=$1") > out; }

# Takes a pattern, a line that fits it, and a text that nearly does, which is repeated for a megabyte.
# The long text is no entry by itself, and is one when the line that fits comes after it.
try_long_line() {
  awk -v fits="$2" -v text="$3" 'BEGIN {
    while (length(text) < 1000000) text = text text
    print fits; print text; print text ";" fits
  }' > a

  untangle "$1"
  tail -n +2 out | cut -c 55- | cmp - a
  test "$(tail -n +2 out | cut -c 50-52 | tr -d '\n')" = 'a:1   a:3'
}

try_long_line '%*a%*a%*a%*a%*=%s' 'aaaa=5' 'a'
try_long_line '%* %* %* =%s' 'a b c =5' ' '
try_long_line '%* %* %* =%s' 'a b c =5' 'a '
try_long_line '%*%*%*%s=' '5=' '1'
try_long_line '%*%*%*%s=' '5=' '1.'
try_long_line '%*%*%Z %m%d %H:%M' 'UTC 0701 12:00' 'A'
try_long_line '%*%*_%Z %m%d %H:%M' '_UTC 0701 12:00' 'A_'
try_long_line '%*%m%*%d%*%H%*%M=' '1 1 1 00=' '1 '

awk 'BEGIN {
  for (i = 0; i < 200000; i++) printf "{\"level\":30,\"time\":1782907%06d,\"n\":%d}\n", 200000 + i, i
}' > a
untangle '{%*"time":%Q'
tail -n +2 out | cut -c 60- | cmp - a
grep -qF '  2026-07-01 12:03:19.999000 .. 12:03:19.999999  a:200000  ' out
