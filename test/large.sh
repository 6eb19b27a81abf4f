#!/bin/sh
# A large ship's year: 2,500 crew and 1.7 million duties, with a clock change every other night.
set -eu

awk 'BEGIN {
  print "at,utc_offset\n2027-01-01 00:00,+00:00" > "clock.csv"
  print "crew,kind,start,end" > "duties.csv"
  for (month = 1; month <= 12; month++) for (day = 1; day <= 28; day++) {
    date = sprintf("2027-%02d-%02d", month, day)
    if (day % 2 == 0) printf "%s 02:00,+0%d:00\n", date, day / 2 % 2 > "clock.csv"
    for (crew = 0; crew < 2500; crew++) {
      print "Crew " crew ",shift," date " 08:00," date " 13:00" > "duties.csv"
      print "Crew " crew ",shift," date " 15:00," date " 22:00" > "duties.csv"
      # This leaves one in ten with 5h 30m and 4h 30m of sleep, once a month.
      if (day == 15 && crew % 10 == 0) print "Crew " crew ",callout," date " 03:30," date " 03:30" > "duties.csv"
    }
  }
}'
printf 'window,rest,periods\nday,10h,2\nday,6h,1\nweek,77h,\n' > limits.csv

code=0
"$PROGRAM" --clock clock.csv --limits limits.csv duties.csv > out || code=$?
[ "$code" = 1 ]
grep -q '^250 of 2,500 crew fell short' out
[ "$(grep -c 'Short of 6h of unbroken rest' out)" = 3000 ]
[ "$(grep -c 'Short of 77h' out)" = 0 ]

# A crew list adds the one person who's in no log, an empty log is named, and nothing else changes.
awk 'BEGIN { print "crew\nZoe"; for (crew = 0; crew < 2500; crew++) print "Crew " crew }' > crew.csv
echo crew,kind,start,end > empty.csv
{
  sed '$d' out
  printf 'Zoe: 0 duties, no shortfalls\n\nempty.csv has no duties.\n'
  tail -n 1 out | sed 's/2,500/2,501/'
} > expected

code=0
"$PROGRAM" --clock clock.csv --limits limits.csv --crew-list crew.csv duties.csv empty.csv > out || code=$?
[ "$code" = 1 ]
cmp expected out

# Everyone swipes a door in the middle of every night. Left out, that adds only a line to the
# report, and the callouts of no length still break the night.
awk -F, 'NR == 1 { print } $3 ~ /08:00$/ {
  date = substr($3, 1, 10)
  print $1 ",shift," date " 04:30," date " 04:34"
}' duties.csv > doors.csv
awk '/^empty.csv has no duties/ { print "Left out 840,000 duties under 5m." } { print }' out > expected

code=0
"$PROGRAM" --clock clock.csv --limits limits.csv --crew-list crew.csv --ignore-under 5m \
  doors.csv duties.csv empty.csv > out || code=$?
[ "$code" = 1 ]
cmp expected out
