#!/bin/sh
# Cover among 1,500 crew, with a month logged on each side. All but one work 13 hours a day, which
# leaves just the week's 77 hours of rest, so each of them has a whole week of starts to rule out.
set -eu

awk 'BEGIN {
  print "crew,kind,start,end"
  for (month = 7; month <= 8; month++) for (day = 1; day <= 31; day++) {
    date = sprintf("2027-%02d-%02d", month, day)
    for (crew = 0; crew < 1500; crew++) {
      print "Crew " crew ",shift," date " 08:00," date " 13:00"
      if (crew != 700) print "Crew " crew ",shift," date " 14:00," date " 22:00"
    }
  }
}' > duties.csv
printf 'at,utc_offset\n2027-07-01 00:00,+00:00\n' > clock.csv
printf 'window,rest,periods\nday,10h,2\nday,6h,1\nweek,77h,\n' > limits.csv

# A duty of one minute is the slowest, since it fits between any two others.
for end in 22:01 23:00; do
  timeout 10 "$PROGRAM" --clock clock.csv --limits limits.csv duties.csv \
    --cover-from '2027-07-31 22:00' --cover-to "2027-07-31 $end" > out
  [ "$(sed -n 3p out)" = 'Crew 700: can take it, and stay until 2027-08-01 07:00 +00:00' ]
  [ "$(grep -c 'No start in the next week would do' out)" = 1499 ]
  grep -q '^1 of 1,500 crew can take it' out
done
