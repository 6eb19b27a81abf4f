#!/bin/sh
# Runs the built program on the example voyage, and checks each exit code.
set -eu

cp "$(dirname "$0")"/../example/* .

expect_exit() {
  expected=$1
  shift
  code=0
  "$PROGRAM" --clock clock.csv --limits limits.csv "$@" 2> err || code=$?
  [ "$code" = "$expected" ] || { echo "$*: exit code $code, not $expected: $(cat err)" >&2; exit 1; }
}

expect_exit 1 hotel.csv technical.csv safety.csv > out
diff report.txt out

expect_exit 0 hotel.csv safety.csv --crew 'chidi okafor' > out
grep -q '^0 of 1 crew fell short' out

expect_exit 1 --crew-list crew.csv hotel.csv technical.csv safety.csv > out
grep -q '^Dina Park: 0 duties, no shortfalls$' out
grep -q '^2 of 4 crew fell short' out

expect_exit 0 --crew-list crew.csv hotel.csv technical.csv safety.csv \
  --cover-from '2027-03-03 06:00' --cover-to '2027-03-03 10:00' > out
diff cover.txt out

expect_exit 1 --ignore-under 5m hotel.csv technical.csv safety.csv doors.csv > out
grep -q '^Left out 2 duties under 5m.$' out
grep -v '^Left out' out | diff report.txt -

expect_exit 2 hotel.csv missing.csv > out
[ ! -s out ]
grep -q 'missing.csv: no such file' err

if [ -e /dev/full ]; then
  expect_exit 3 hotel.csv > /dev/full
  grep -q 'the report is incomplete' err
  expect_exit 3 hotel.csv --cover-from '2027-03-03 06:00' --cover-to '2027-03-03 10:00' > /dev/full
fi
