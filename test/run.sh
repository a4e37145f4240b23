#!/bin/sh
# Tests the output and exit codes of the built program, $PROGRAM. It runs in an empty folder.
set -eu
export LC_ALL=C

# Runs a command, saves what it prints in the files out and err, and checks its exit code.
expect_exit() {
  expected_code=$1
  shift
  code=0
  "$@" > out 2> err || code=$?
  if [ "$code" != "$expected_code" ]; then
    echo "$*: expected exit code $expected_code, but got $code: $(cat err)"
    exit 1
  fi
}

expect_text() {
  grep -qF -- "$2" "$1" || { echo "expected '$2' in $1, but got: $(cat "$1")"; exit 1; }
}

# A log may be a pipe, and needn't be UTF-8.
printf '2026-07-01 13:00:00 caf\351\n' | expect_exit 0 "$PROGRAM" /dev/stdin --zone Europe/London
expect_text out '2026-07-01 12:00:00.000000 .. 12:00:00.999999'
expect_text out "$(printf 'caf\351')"

# Half of a control character's UTF-8 is printed as it is.
printf '[1.0] \233 \302\302\233\233 \302' | expect_exit 0 "$PROGRAM" /dev/stdin
expect_text out "$(printf '\233 \302\\xc2\\x9b\233 \302')"

expect_exit 2 "$PROGRAM" missing
expect_text err 'no such file or folder'

expect_exit 0 "$PROGRAM" --help
expect_text out usage
expect_text out '--display-zone ZONE'

# The example in README.md, in UTC and in local time.
cp "$(dirname "$0")"/../example/* .
set -- app.log syslog dmesg --zone app.log=Europe/London --zone syslog=UTC \
  --near app.log:3 syslog:2 5s --match dmesg:2 syslog:2 --match dmesg:4 syslog:3
expect_exit 0 "$PROGRAM" "$@"
diff merged.txt out
expect_exit 0 "$PROGRAM" "$@" --display-zone Europe/London
expect_text out '  2026-10-25 00:58:10.000000 .. 00:58:10.999999  app.log:1  '
expect_text out '| 2026-10-25 01:20:05.000000+01:00 .. 01:20:05.999999+00:00  app.log:2  '
expect_text out '| 2026-10-25 01:45:00.000000+01:00 .. 01:45:00.999999+01:00  syslog:1   '

# The patterns in README.md.
echo '10.0.0.1 - - [01/Jul/2026:07:00:00 -0500] "GET /" 200' > access.log
printf '%s\n' '{"level":50,"time":1782907201250,"n":1}' '{"time":"2026-07-01T12:00:02.5Z","n":2}' > api.json
echo 'I0701 12:00:03.000001       7 main.go:12] sync' > kube.log
echo '1:M 01 Jul 2026 12:00:04.123 * Ready' > redis.log
echo 'type=SYSCALL msg=audit(1782907205.120:45): success=yes' > audit.log
expect_exit 0 "$PROGRAM" access.log api.json kube.log redis.log audit.log --zone UTC --year 2026 \
  --format 'access.log=%*[%d/%b/%Y:%H:%M:%S %z]' \
  --format 'api.json={%*"time":%Q' --format 'api.json={%*"time":"%Y-%m-%dT%H:%M:%S%z' \
  --format 'kube.log=I%m%d %H:%M:%S' \
  --format 'redis.log=%*:%* %d %b %Y %H:%M:%S' \
  --format 'audit.log=%*msg=audit(%s:'
for seconds in 00.000000 01.250000 02.500000 03.000001 04.123000 05.120000; do
  expect_text out "  2026-07-01 12:00:$seconds .. "
done

expect_exit 1 "$PROGRAM" dmesg --match dmesg:1 dmesg:2
expect_text err 'rule out --match dmesg:1 dmesg:2'

# A line break in a log's name can't start a line of the output.
name=$(printf 'x\n]')
echo '[1.0] up' > "$name"
expect_exit 0 "$PROGRAM" "$name"
test "$(grep -cF 'x\x0a]:1' out)" = 2
test "$(wc -l < out)" -eq 3

# Lost output isn't a success.
if [ -w /dev/full ]; then
  expect_exit 3 sh -c '"$PROGRAM" dmesg > /dev/full'
  expect_text err 'the output is incomplete'
fi
