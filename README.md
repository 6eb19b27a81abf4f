# Rest on a Moving Clock

`restcheck` puts a ship's shifts, drills and callouts on one steady timeline, however its clock was
changed. It checks every rolling day and week against your limits, to the minute. Each person's
record shows their shortfalls, the duty that tipped them over, and when they're rested again.

Build it with `stet release -o out/restcheck`, and try the example voyage:

    cd example
    ../out/restcheck --clock clock.csv --limits limits.csv hotel.csv technical.csv safety.csv

That prints [example/report.txt](example/report.txt), in which one record is:

    Ben Larsen: 3 duties, 1 shortfall
      Short of 6h of unbroken rest in any day
        Fell short    2027-03-04 01:01 +01:00
        Tipped by     callout "Bilge alarm" (technical.csv:3)
                      2027-03-04 01:40 +02:00 to 2027-03-04 01:10 +01:00
        Worst window  2027-03-03 13:00 +02:00 to 2027-03-04 12:00 +01:00
                      20m short: of 5h 40m + 4h 50m of rest, 5h 40m counts
        Rested at     2027-03-04 07:10 +01:00, if off duty from 2027-03-04 01:10 +01:00
                      2027-03-04 18:00 +01:00, with the later duties that are logged

A rested time is the first minute after falling short at which the day and the week that end then
meet every limit at once. It speaks for that minute alone, so more duty may start a new shortfall.

The records are in order of their names, whatever their case or accents: Álvarez, Amaro, Azevedo.
Jose Cruz comes just before José Cruz. Letters that Unicode doesn't split into a letter and an
accent, such as Ø and Ł, come after Z. Cover uses the same order for ties, and for those who can't
take the duty.

Add `--crew "Ben Larsen"` for one person, and `--timeline` to list each duty and rest period. It
exits with 0 if nobody fell short, 1 if someone did, 2 if the input is refused, and 3 if the report
can't be written.

## Who can take this duty?
Describe one extra duty with `--cover-from` and `--cover-to`, which are written as a log's times
are:

    ../out/restcheck --clock clock.csv --limits limits.csv --crew-list crew.csv \
      --cover-from "2027-03-03 06:00" --cover-to "2027-03-03 10:00" \
      hotel.csv technical.csv safety.csv

The answer replaces the records:

    Cover for 2027-03-03 06:00 +02:00 to 2027-03-03 10:00 +02:00 (4h)

    Dina Park (no duties logged): can take it, and stay until 2027-03-03 20:00 +02:00
    Chidi Okafor: can take it, and stay until 2027-03-03 10:00 +02:00
    Ana Reyes: can't take it
      Short of 10h of rest in any day, in at most 2 periods, from 2027-03-03 07:01 +02:00
      Could work until 2027-03-03 07:00 +02:00
      Could do it all from 2027-03-03 07:00 +02:00
    Ben Larsen: can't take it
      Clashes with shift "Engine room" (technical.csv:2)
      Could do it all from 2027-03-04 18:00 +01:00

    2 of 4 crew can take it. Time that isn't logged counts as rest.

Someone can take a duty if it clashes with none of theirs, and with it added, no window that holds a
minute of it is in a shortfall. Their later duties count too, so include what's planned for the two
weeks after it, as well as the week before.
- **Stay until** and **Could work until** are the latest end that they could take, from the same
  start. The latter is left out if they can't take even a minute.
- **Could do it all from** is the first later start, up to 168 hours on, for a duty of the same real
  length. Each offer stands alone: Ana could work until 07:00, or from 07:00, but not both.
- **The reason** is a clash, or else the first such shortfall, which may begin before the duty or
  after it.
- **(no duties logged)** marks someone who may look fresh only because the logs left them out, or
  `--ignore-under` left out all of their duties.

`--crew` and the crew list work as usual, and `--timeline` is refused. It exits with 0 if somebody
can take it, 1 if nobody can, and 2 or 3 as above.

## Stray badge swipes
Someone who swipes in and straight out again is logged for a minute or two, which can cut a night's
sleep in half. Add `--ignore-under 5m`, or any length from 1m to 15m, to leave each shorter shift or
drill out of the records, the timeline and the answer on cover. The report's last paragraph then
begins with how many were left out, for the people who are checked:

    Left out 2 duties under 5m.

- **A callout is never left out,** since it always breaks rest, however short it is. Nor is the duty
  to cover, or a duty of exactly that length.
- Each row goes by its own real length, even if it touches or overlaps another. So real work that's
  logged as a run of short rows is left out too, and counts as rest.
- Every row is still read, and a bad one refuses the run. A log of nothing but swipes isn't called
  empty, and someone who has nothing else is checked with no duties.

## The inputs
They're UTF-8 CSV files. The first line names the columns, in any order, and others are ignored. A
line that's empty, or has only spaces and tabs, is skipped wherever it stands. The other lines keep
their numbers.

**Every row has to be on one line.** A cell that holds a line break refuses the run, in any file and
any column, even an ignored one or a heading. That goes for a real note of two lines too, since it
looks just like a row that stray quotes swallowed. Go to the line that's named, and put the note on
one line, or if there are ditto marks (`"`), write out what they stand for. A quoted cell on one line
may have commas and doubled quotes.

**The clock.** The first row says how it was set to begin with. Each later row is a change: what
the clock showed just before, and its new offset. Crossing the date line is a change of 24 hours.

    at,utc_offset
    2027-03-01 00:00,+01:00
    2027-03-02 02:00,+02:00
    2027-03-04 02:00,+01:00

The last offset holds from then on, and nothing in the input can show that the log is out of date.
So always use the latest copy: an old one misplaces the later duties, with no warning. A night on
which the clock went forward would seem an hour longer than it was.

**The limits.** Each row asks for some rest in any `day` (24 real hours) or `week` (168). If it has
`periods`, only that many of the longest rest periods count. These ask for 10 hours a day in at most
two periods, of which one is 6 hours, and for 77 hours a week.

    window,rest,periods
    day,10h,2
    day,6h,1
    week,77h,

**The duties,** in any number of files and any order. `kind` is shift, drill or callout, and the
`note` column may be left out. Times are the ship's. One that the clock showed twice needs its
offset, and is refused without it, as is one that the clock skipped.

    crew,kind,start,end,note
    Ben Larsen,shift,2027-03-03 08:00,2027-03-03 20:00,Engine room
    Ben Larsen,callout,2027-03-04 01:40 +02:00,2027-03-04 01:10 +01:00,Bilge alarm

Time that no log mentions counts as rest, so to check a month, include the week before it. A log
with no duties is accepted if another has some, but a failed export looks the same. So the report
says `technical.csv has no duties.` just above its last line.

**The crew list** is optional. It has one row for each person, and only its `crew` column is used.

    crew,rank
    Ana Reyes,Cook
    Ben Larsen,Fitter
    Chidi Okafor,Receptionist
    Dina Park,Nurse

Give it with `--crew-list`:

    ../out/restcheck --clock clock.csv --limits limits.csv --crew-list crew.csv \
      hotel.csv technical.csv safety.csv

A duty whose name isn't on the list then refuses the run, as do two rows of the list that are one
name. Everyone on it gets a record, so `Dina Park: 0 duties, no shortfalls` shows who was left out of
the logs.

If you join two lists, take the second heading out. A row whose name is `crew`, in any case or
spacing, is refused. **That's the only heading that's caught:** any other, such as `Name`, or the
`rank` of a list whose columns are in another order, is taken for a person.

Case and spacing don't matter in a name, but accents and the order of its words do. **Without a
list, these go unnoticed:**
- José Cruz and Jose Cruz, or any typing slip, are two people. A 17-hour day that's split between
  them passes.
- A drill for "All crew" breaks nobody's rest.
- Li Na and Lina are one person, so their duties are mixed.
- Someone who's in no log gets no record.

Even with a list, a duty that's logged under another listed name counts toward that person.
[NOTES.md](NOTES.md) has the finer rules.

## What's proved
A *window* is any 24 or 168 real hours. It's *short* if it doesn't meet a limit, and a *shortfall* is
an unbroken run of short windows. The proofs cover each step below, but not reading the text, passing
the duties from one step to the next, or printing: see [What's only tested](#whats-only-tested).

**Of a person's record,** for any duties and limits, including those with `periods`:
- Overlapping duties count once: a window's rest is just its minutes that no duty covers.
- A window meets a limit just if it has enough rest, in few enough periods, with no duty inside any
  of them. So a callout always breaks rest, even one of no length.
- Every short window is in a shortfall, wherever it starts, with one exception. Under a limit with
  `periods`, a window that both starts and ends partway through a rest is *excused*: it can't begin
  a shortfall. So sleeping from 22:00 to 08:00 every night keeps to 6h unbroken, though the day from
  03:00 to 03:00 holds only 5h + 5h.
- Every window in a shortfall is short. A shortfall begins on duty and lasts until its limit is met.
  Shortfalls are in order, and each is listed once, provided that no limit is repeated.
- "Tipped by" is the person's own duty, and was under way when the shortfall began. Of several, it's
  the one that began first, and among those the first logged.
- No window in a shortfall has less counted rest than its "worst window", unless it's an excused
  one. Of the windows with that little which end as the person comes off duty, it's the first.
- At each "rested at" time every limit is met, and at no earlier minute since falling short were
  they all met. The time "if off duty" leaves out the duties that begin after the person next comes
  off duty, and the other counts them all. Neither says that the limits stay met after that minute.
- There's always a duty to name and a worst window, and every search ends.

**Of a person's answer on cover,** for any duties and limits:
- They're turned down just if the duty clashes with one of theirs, or with it added, a window that
  holds a minute of it is in a shortfall. A shortfall means the same here as in a record.
- From the same start, they can take every end up to "stay until" or "could work until", and no
  later one. If neither is given, they can't take a minute.
- They can take it from "could do it all from", and from no minute between the given start and that.
  If there's no such time, no start in the next 168 hours would do.
- Logging any one duty that they can take, such as one of those offers, gives them no new shortfall,
  and makes none longer or deeper.
- The reason is the clash that began first, and among those the first logged. With no clash, it's
  the first shortfall with a window that holds a minute of the duty, and among those the one whose
  limit is listed first.
- Every search ends. Ranking the answers loses nobody, and puts first those who can stay latest.

**Of `--ignore-under`:**
- A duty that really lasted as long as the length is never left out, and nor is a callout. Every
  shorter shift or drill is. The others keep their order and their lines, and nobody is dropped.
- Duties are left out just when the option is given, and by the length that's read from it.
- The count is just how many duties were left out, of the people who are checked.

**Of the inputs:**
- An accepted time is placed at the one instant when the ship's clock showed it. If it has an offset,
  that's the instant when the clock showed it with that offset. This holds for the start and end of
  every duty, and of a duty to cover, which also has to end after it starts.
- No row is lost. A file of any of the four kinds is only accepted if each line below its heading
  that isn't blank was read, once, as a row of just that line's cells. A line whose cells are all
  blank, such as `,,,`, counts as blank.
- A log is only accepted if it added a duty for each of those lines. A row's duty goes to the person
  whom it names, and changes nobody else's.
- If any log is refused, no record is printed, and no answer on cover.
- `--crew` keeps just those who are named, with all of their duties.
- A crew list is only accepted if it has somebody on it, and each row that isn't blank is a different
  person, none of whom is called `crew`. It gives nobody a duty.
- With a list, a log is only accepted if each of its rows names someone on the list. The row's duty
  is the same as it would be without one. The people who are checked are just those on the list, or
  those of them whom `--crew` names.
- A log is called empty just if all of its rows are blank. If every log is, no record is printed.

**Of the summary and the exit code,** for the people who are checked:
- Putting their names in order never joins two people, or drops one.
- The summary counts them all, and just those of them who have a shortfall. Exit 0 means that none
  has a shortfall, and exit 1 that somebody has.
- With a duty to cover, it counts just those who can take it. Exit 0 means that somebody can, and
  exit 1 that nobody can.

## What's only tested
The proofs take the standard libraries on trust, and don't cover:
- **Reading the text:** which files are opened, which cell is in which column, how it's read as a
  time, a length or a kind, and which spellings are one name. Nor that good input is accepted, that
  a line break in a cell is refused, that every clock change and limit that was read is kept, or
  that a repeated limit is dropped.
- **Passing it on:** that every duty that was read, and the duty to cover, reaches the check
  unchanged, apart from what `--crew` and `--ignore-under` take out.
- **Printing:** every name, time and count as it appears, and the order of the lines.
- **Overflow** in arithmetic on times, which is checked at run time, and tested on the first and last
  dates.

What the tests check:
- The whole report and the exit code are compared with a second version, on generated voyages with
  clock changes, three logs that may be empty, several spellings of each name, and a crew list or
  none, with `--ignore-under` and without. That version shares only the proved code that builds a
  record or an answer on cover. This is what checks that each answer is printed under the right
  name, and that ties are alphabetical.
- That an accepted crew list changes nobody's shortfalls is tested by running such voyages with it
  and without it.
- The order of names with accents, and that each keeps their own answer, is tested in both reports
  on generated names.
- Matching names is tested on generated spellings, and on every space and cased letter in Unicode.
- That blank lines change nothing but line numbers is tested by adding them to such voyages, and to
  small files that are refused.
- A small file of each kind is tried with a line break in each cell, two stray quotes in each pair of
  cells, and every pattern of ditto marks in up to three columns.
- Other refusals and their messages are tested by example. So is a year for 2,500 crew, with a list
  and without, and with a swipe to leave out every night, which takes a few seconds. So is cover for
  1,500 crew with two months logged, which takes under a second at two duties a day.

As a check on the claims themselves, records are also compared with a slow model that tries every
minute, on scattered duties and on rosters of up to three weeks. So are the reasons and the latest
ends for cover, on scattered duties. Its later starts are compared with trying each minute in turn.
