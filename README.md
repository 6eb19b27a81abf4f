# Rest on a Moving Clock

`restcheck` is a command that checks whether a ship's crew have had enough rest. You give it the
departments' logs of shifts, drills and callouts, a log of the ship's clock changes, and your limits,
such as 10 hours of rest in any day. It tells you who fell short, which duty tipped them over, and
when they're rested again. It can also tell you who is free to cover one more duty.

It counts real minutes, so changing the ship's clock never adds rest or takes any away. A *window* is
any 24 real hours (a day) or any 168 (a week), starting at any minute. A window is *short* if it
doesn't meet a limit, and a *shortfall* is an unbroken run of short windows under one limit.

## Try it
Build the program, and run it on the example voyage. The later examples run in that folder too.

    stet release -o out/restcheck
    cd example
    ../out/restcheck --clock clock.csv --limits limits.csv hotel.csv technical.csv safety.csv

That prints [example/report.txt](example/report.txt), which has a record for each person. Add
`--crew "Ben Larsen"` to check just him, or `--timeline` to list each duty and rest period. The exit
code is 0 if nobody fell short, 1 if someone did, 2 if the input is refused, and 3 if the report can't
be written.

## The input files
The inputs are CSV files in UTF-8. The first line names the columns, in any order, and columns that
the program doesn't use are ignored. A line that's empty, or has only spaces and tabs, is skipped
wherever it stands. One bad row refuses the whole run, since a missing duty would pass for rest.

**Every row has to be on one line.** A cell that holds a line break is refused, in any file and any
column, even an ignored one or a heading. That goes for a real note of two lines too, since it looks
just like a row that stray quotes swallowed. Go to the line that's named, and put the note on one
line, or if there are ditto marks (`"`), write out what they stand for. A quoted cell on one line may
have commas and doubled quotes.

### The clock log
The first row says how the clock was set to begin with. Each later row is a change, and gives what
the clock showed just before it and the new offset. Crossing the date line is a change of 24 hours.

    at,utc_offset
    2027-03-01 00:00,+01:00
    2027-03-02 02:00,+02:00
    2027-03-04 02:00,+01:00

### The limits
Each row asks for some rest in any `day` or `week`. If it has `periods`, only that many of the
window's longest rest periods count. These rows ask for 10 hours a day in at most two periods, of
which one lasts 6 hours, and for 77 hours a week.

    window,rest,periods
    day,10h,2
    day,6h,1
    week,77h,

### The duty logs
The duties can be in any number of files, in any order. `kind` is shift, drill or callout, and the
`note` column may be left out.

    crew,kind,start,end,note
    Ben Larsen,shift,2027-03-03 08:00,2027-03-03 20:00,Engine room
    Ben Larsen,callout,2027-03-04 01:40 +02:00,2027-03-04 01:10 +01:00,Bilge alarm

Times are the ship's. A time that the clock showed twice is refused unless it has its offset, and one
that the clock skipped is always refused. A callout may end in the minute that it starts, but **a
shift or a drill that does so is refused,** even with `--ignore-under`.

### The crew list
The crew list is optional. It has one row for each person, and only its `crew` column is used.

    crew,rank
    Ana Reyes,Cook
    Ben Larsen,Fitter
    Chidi Okafor,Receptionist
    Dina Park,Nurse

Give it with `--crew-list`:

    ../out/restcheck --clock clock.csv --limits limits.csv --crew-list crew.csv \
      hotel.csv technical.csv safety.csv

A duty whose name isn't on the list then refuses the run, as do two rows of the list that are one
name. Everyone on it gets a record, so `Dina Park: 0 duties, no shortfalls` shows who is missing from
the logs.

If you join two lists, take the second heading out. A row whose name is `crew`, in any case or
spacing, is refused. **That's the only heading that's caught.** Any other, such as `Name`, or the
`rank` of a list whose columns are in another order, is taken for a person.

Case and spacing don't matter in a name, but accents and the order of its words do. **Without a list,
these mistakes go unnoticed:**
- José Cruz and Jose Cruz, or any typing slip, are two people. A 17-hour day that's split between
  them passes.
- A drill for "All crew" breaks nobody's rest.
- Li Na and Lina are one person, so their duties are mixed.
- Someone who's in no log gets no record.

## Reading a record
This is one of the example's records. Ben was called out on a night when the clock went back.

    Ben Larsen: 3 duties, 1 shortfall
      Short of 6h of unbroken rest in any day
        Fell short    2027-03-04 01:01 +01:00
        Tipped by     callout "Bilge alarm" (technical.csv:3)
                      2027-03-04 01:40 +02:00 to 2027-03-04 01:10 +01:00
        Worst window  2027-03-03 13:00 +02:00 to 2027-03-04 12:00 +01:00
                      20m short: of 5h 40m + 4h 50m of rest, 5h 40m counts
        Rested at     2027-03-04 07:10 +01:00, if off duty from 2027-03-04 01:10 +01:00
                      2027-03-04 18:00 +01:00, with the later duties that are logged

"Fell short" is when the first short window ended, and "Tipped by" is the duty that he was on then.
"Worst window" shows how short he got. "Rested at" is the first minute after falling short at which
the day and the week that end then meet every limit at once.

- **A rested time can lapse with no more duty,** because it speaks for that minute alone. Someone who
  is rested at 01:00 may be short as soon as they're called at 02:30. So use
  [cover](#finding-cover-for-a-duty) to learn when someone can be called.
- **A shortfall of three weeks is listed once, with no length.** Shifts of 08:00 to 22:30 for 21 days
  give one daily shortfall, which names the first day and says `30m short`. Only the later rested
  time hints that it went on.
- **Some short windows aren't reported.** Under a limit with `periods`, a window that both starts and
  ends partway through a rest is *excused*, which means that it can't begin a shortfall. So sleeping
  from 22:00 to 08:00 every night keeps to 6h unbroken, though the day from 03:00 holds only 5h + 5h.
- **An excused window can be hours short.** Working 06:00 to 10:00, 12:00 to 16:00 and 18:00 to 22:00
  every day passes the limits above, though the day from 02:00 has only 8h in its best two periods.

The records are in order of their names, whatever their case or accents: Álvarez, Amaro, Azevedo.
Jose Cruz comes just before José Cruz. Letters that Unicode doesn't split into a letter and an
accent, such as Ø and Ł, come after Z.

## When someone who is short can pass
Time that no log mentions counts as rest, and **the report gives neither its limits nor its dates.**
So check these things yourself:
- **Include the week before.** A month's logs alone miss the weeks that run across its start.
- **Use the latest clock log.** Its last offset holds from then on, so an old copy misplaces the
  later duties with no warning. A night on which the clock went forward would seem an hour longer.
- **Make sure that no file is cut short.** A log that has lost its last rows is accepted. So is a
  limits file that has lost its `week` row, or in which `day,10h,2` is cut to `day,10h,`.
- **Look for empty logs.** A log with no duties is accepted if another has some, but a failed export
  looks the same. So the report says `technical.csv has no duties.` just above its last line.
- **Check the dates and the names.** A callout that's dated 2027-11-03 for 2027-03-11 leaves the real
  night unbroken. Even with a crew list, a duty that's logged under another listed name counts
  toward that person.

## Finding cover for a duty
Describe the duty to cover with `--cover-from` and `--cover-to`, which are written as a log's times
are:

    ../out/restcheck --clock clock.csv --limits limits.csv --crew-list crew.csv \
      --cover-from "2027-03-03 06:00" --cover-to "2027-03-03 10:00" \
      hotel.csv technical.csv safety.csv

The answer replaces the records:

    Cover for 2027-03-03 06:00 +02:00 to 2027-03-03 10:00 +02:00 (4h)

    Dina Park (no duties logged): can take it, and stay until 2027-03-03 20:00 +02:00
    Chidi Okafor: can take it, and stay until 2027-03-03 10:00 +02:00
    Ana Reyes: can't take it
      Short of 10h of rest in any day, in at most 2 periods, from 2027-03-03 07:01 +02:00
      Could work until 2027-03-03 07:00 +02:00
      Could do it all from 2027-03-03 07:00 +02:00
    Ben Larsen: can't take it
      Clashes with shift "Engine room" (technical.csv:2)
      Could do it all from 2027-03-04 18:00 +01:00

    2 of 4 crew can take it. Time that isn't logged counts as rest.

Someone can take a duty if it clashes with none of theirs, and with it added, no window that holds a
minute of it is in a shortfall. They're listed first, by who can stay latest. Ties, and then those
who can't take it, are in order of their names. The reason why someone can't is a clash, or else the
first such shortfall, which may begin before the duty or after it.

"Stay until" and "Could work until" give the latest end that they could take, from the same start.
The latter is left out if they can't take even a minute. "Could do it all from" is the first later
start, up to and including 168 hours on, for a duty of the same real length.

- **Each offer stands alone.** Ana could work until 07:00, or from 07:00, but not both.
- **Later duties count too,** so include what's planned for the two weeks after the duty, as well as
  the week before it.
- **Someone may look fresh only because their duties are missing.** They're marked
  `(no duties logged)` if the logs have none of theirs, or `--ignore-under` left them all out. But
  someone whose logs stop early isn't marked.

`--crew` and the crew list work as usual, and `--timeline` is refused. The exit code is 0 if somebody
can take the duty, 1 if nobody can, and 2 or 3 as above.

## Leaving out stray badge swipes
Someone who swipes in and straight out again is logged for a minute or two, which can cut a night's
sleep in half. Give `--ignore-under` a length from 1m to 15m, and each shorter shift or drill is left
out of the records, the timeline and the answer on cover:

    ../out/restcheck --clock clock.csv --limits limits.csv --ignore-under 5m \
      hotel.csv technical.csv safety.csv doors.csv

The last paragraph then begins with how many were left out, for the people who are checked:

    Left out 2 duties under 5m.
    2 of 3 crew fell short. Time that isn't logged counts as rest.

- **A callout is never left out,** since it always breaks rest, however short it is. Nor is the duty
  to cover, or a duty of exactly that length.
- **Real work that's logged as a run of short rows is left out too,** and counts as rest. Each row
  goes by its own real length, even if it touches or overlaps another.
- **Every row is still read, and a bad one refuses the run.** So a swipe that ends in the minute that
  it starts has to be deleted by hand. A log of nothing but swipes isn't called empty, and someone
  who has nothing else is checked with no duties.

[NOTES.md](NOTES.md) has the program's finer rules.

## What's proved
`stet prove` shows that the following hold for any duties and any limits.

**Each person's record is right.** Overlapping duties count once, and a callout always breaks rest,
even one of no length. Every short window that isn't excused is in a shortfall, wherever it starts,
and nobody is called short when they had the rest. The tipping duty is one that they were on when
they fell short, and only an excused window of a shortfall can have less counted rest than its worst
one. Each rested time is the first minute since falling short at which every limit is met.

**Each answer on cover is right.** Someone is turned down just if they can't take the duty, and for
the reason that's described above. The times that they're offered are exact to the minute. Logging
any one offer gives them no new shortfall, and makes none longer or deeper.

**No row is lost, and no time is misplaced.** A file is only accepted if each line below its heading
was read as a row of its own, unless its cells are all blank. Each row of a log adds one duty to the
person whom it names, at the instants when the ship's clock showed its times. If any log is refused,
or all of them are empty, no report is printed. A log is called empty just if it has no rows.

**The right people and duties are checked.** With a crew list, the crew are just those on it, and
`--crew` keeps just those whom it names. `--ignore-under` leaves out just the shifts and drills that
are shorter than its length, and counts them exactly. Sorting never joins two people or drops one.
The counts for the last line, and an exit code of 0 or 1, agree with those people's answers.

## What's only tested
The proofs take the standard libraries on trust, and leave these jobs to `stet test --scripts`.

**Reading the text is only tested.** That includes which files are opened, which cell is in which
column, how a time, a length or a kind is read, and which spellings are one name. Nor is it proved
that good input is accepted, that a line break in a cell is refused, that blank lines change only
line numbers, that every clock change and limit is kept, or that a repeated limit is dropped.

**Passing the duties from one step to the next is only tested, and so is printing.** That includes
every name, time and count as it appears, the order of the names, and that a crew list changes
nobody's shortfalls. Whole reports on generated voyages are compared with a second version, which
shares only the proved code that builds a record or an answer on cover. As a check on the proofs' own
wording, that code is compared with slow versions that try every minute.

**Speed and extreme dates are only tested.** A year for 2,500 crew takes a second or two, and cover
among 1,500 crew with two months logged takes about a second. Arithmetic on times is checked for
overflow as the program runs, and is tested on the first and last dates.

Each subject's tests are in one file, such as src/names.tests, and src/ships.tests sets up their runs.
