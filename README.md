# Rest on a Moving Clock

`restcheck` puts a ship's shifts, drills and callouts on one steady timeline, however its clock was
changed. It checks every rolling day and week against your limits, to the minute. Each person's
record shows their shortfalls, the duty that tipped them over, and when they're rested again.

Build it with `stet release -o out/restcheck`, and try the example voyage:

    cd example
    ../out/restcheck --clock clock.csv --limits limits.csv hotel.csv technical.csv safety.csv

That prints [example/report.txt](example/report.txt), in which one record is:

    Ben Larsen: 3 duties, 1 shortfall
      Short of 6h of unbroken rest in any day
        Fell short    2027-03-04 01:01 +01:00
        Tipped by     callout "Bilge alarm" (technical.csv:3)
                      2027-03-04 01:40 +02:00 to 2027-03-04 01:10 +01:00
        Worst window  2027-03-03 13:00 +02:00 to 2027-03-04 12:00 +01:00
                      20m short: of 5h 40m + 4h 50m of rest, 5h 40m counts
        Rested at     2027-03-04 07:10 +01:00, if off duty from 2027-03-04 01:10 +01:00
                      2027-03-04 18:00 +01:00, with the later duties that are logged

A rested time is the first minute after falling short at which the day and the week that end then
meet every limit at once. It speaks for that minute alone, so more duty may start a new shortfall.

Add `--crew "Ben Larsen"` for one person, and `--timeline` to list each duty and rest period. It
exits with 0 if nobody fell short, 1 if someone did, 2 if the input is refused, and 3 if the report
can't be written.

## The inputs
They're UTF-8 CSV files. The first line names the columns, in any order, and others are ignored.

**The clock.** The first row says how it was set to begin with. Each later row is a change: what
the clock showed just before, and its new offset. Crossing the date line is a change of 24 hours.

    at,utc_offset
    2027-03-01 00:00,+01:00
    2027-03-02 02:00,+02:00
    2027-03-04 02:00,+01:00

**The limits.** Each row asks for some rest in any `day` (24 real hours) or `week` (168). If it has
`periods`, only that many of the longest rest periods count. These ask for 10 hours a day in at most
two periods, of which one is 6 hours, and for 77 hours a week.

    window,rest,periods
    day,10h,2
    day,6h,1
    week,77h,

**The duties,** in any number of files and any order. `kind` is shift, drill or callout, and the
`note` column may be left out. Times are the ship's. One that the clock showed twice needs its
offset, and is refused without it, as is one that the clock skipped.

    crew,kind,start,end,note
    Ben Larsen,shift,2027-03-03 08:00,2027-03-03 20:00,Engine room
    Ben Larsen,callout,2027-03-04 01:40 +02:00,2027-03-04 01:10 +01:00,Bilge alarm

Time that no log mentions counts as rest, so to check a month, include the week before it.
[NOTES.md](NOTES.md) has the finer rules.

## What's proved
- A ship's time that's accepted is placed at the one instant when the clock showed it, or with an
  offset, at the instant when it showed it with that offset.
- Overlapping duties count once: a window's rest is just its minutes that no duty covers.
- No rest period runs through a callout or any other duty, even one of no length.
- For a limit on total rest, a record's shortfalls hold every short window, wherever it starts, and
  no other window. Under a limit with `periods`, every window in a shortfall is short.
- The duty that's named is the person's own, and was under way when the shortfall began. (The code
  looks for such a duty, and would stop if it found none. That it always finds one is tested.)
- At both rested times every limit is met, including those with `periods`, and at no earlier minute
  since falling short were they all met. The time as logged counts every duty. The stood-down time
  leaves out those that begin after the person is first off duty.

## What's only tested
These are compared with a slow model that tries every minute, on generated duties:
- that a limit with `periods` misses no shortfall, and which windows it excuses
- the worst window, and which of several duties is named

That a duty keeps its real times from the log to the timeline is tested on generated clock changes.
Reading the files, matching names and writing the report are tested by example. So is a year for
2,500 crew, which takes a few seconds.
