# Reviews

## 2027-01-07, of 4760e53
No wrong shortfall, rested time, answer on cover or count was found, and no panic. There are two
small bugs, neither of which passes someone who's short. Below, the limits are example/limits.csv.

### What was tried
- 1,000 random voyages against a model written apart from the program, which tries every minute.
  They had clock changes, the date line, odd limits, callouts of no length and `--ignore-under`.
  Each whole record agreed, as did the verdict on cover and the minute on each side of every offer.
  The 29 given cases pass too.
- Odd files: a byte-order mark, CR LF, notes of several lines, other encodings, repeated columns,
  two logs joined, one log twice, a pipe, a folder and a full disk. Also odd times, lengths and
  names, the first and last dates, and a swipe across a clock change.
- Speed. A year for 500 crew takes under a second. The slowest rosters were contrived: for 100 crew,
  2 s if all are a minute short for a whole year, and 3 s for a minute's cover at 52 duties a day.

### Bugs
1. **A blank line that holds a space or a tab refuses the run.** Give example/clock.csv,
   example/hotel.csv and a second log `d.csv` of `crew,kind,start,end`, and then a line of one space.
   - Right: the report, with `d.csv has no duties.`, and exit 0. NOTES.md says that a log with
     nothing but blank rows is accepted, and an empty line and ` , , , ` both are.
   - Seen: `d.csv:2: a row has a different number of cells than the header`, and exit 2. The same
     happens for such a line among good rows, after the last one, or in a crew list of two columns.
2. **A name with an accent is out of alphabetical order.** Log the same shift for Álvarez, Amaro and
   Azevedo, and ask for the records, or for cover that all three can take.
   - Right: Álvarez, Amaro, Azevedo. README.md says that ties are alphabetical, and the tickets say
     so of the records too. Among 1,500 crew, Álvarez would be looked for under Al.
   - Seen: Amaro, Azevedo, Álvarez. Likewise Eva comes before Émile.

### For the owner to decide
Each was seen, and follows from a rule or a gap that README.md or NOTES.md gives. But it could hurt.
- **Real work in short rows vanishes.** With `--ignore-under 15m`, 06:00 to 22:00 logged as 96 rows
  of 10m gives `0 duties, no shortfalls` and exit 0. Cover offers that person 14 hours from noon on
  the same day. The report has the total left out, but not whose rows they were, or which.
- **A swipe in and out within one minute refuses the run,** even with `--ignore-under 5m`, since a
  shift may not end as it starts. Those rows still have to be deleted by hand.
- **A swipe that's logged as a callout stays,** as the open question in NOTES.md says. One from 02:30
  to 02:32, between shifts of 08:00 to 21:00, gives a shortfall and `Left out 0 duties under 5m.`
- **A rested time can lapse with no more duty.** Ana works 00:00 to 13:00 on 1 March, 08:00 to 21:00
  from the 2nd to the 6th, and 08:00 to 22:00 on the 7th. She's rested at 01:00 on the 8th. Called
  back at 02:30, she's at once short of 6h unbroken. Only cover says when it's safe to call someone.
- **A limits file that's cut short passes people,** and the report doesn't say which limits it used.
  Without the `week` row, seven days of 08:00 to 22:00 exit with 0. If `day,10h,2` is cut to
  `day,10h,`, it's accepted as a looser limit.
- **An old clock log passes people.** Two days of 08:00 to 22:00 exit with 0 if the log lacks the
  hour that the clock went forward between them. With it, they're 1h short.
- **Logs that stop early make someone look fresh.** Bo's last row is on 1 March, and he's listed
  first for cover on the 3rd, with no mark. Only someone with no duties at all is marked.
- **Without a crew list, a name can split or join people.** José Cruz and Jose Cruz pass a 17-hour
  day, a drill for "All crew" breaks nobody's rest, and Li Na is mixed with Lina. Jean Luc and
  Jean-Luc are two people. So are O'Brien and the same with a rare look-alike for its apostrophe
  (U+201B, U+02B9, U+0384 or U+A78C), though the usual styles match.

## 2027-01-07, a second review, of ae8ab3a
There are two bugs. In each, ditto marks lose a row with no warning, and someone who's short passes.
The code is the same as above, so that review's findings still stand. Below, the clock log and the
limits are those in example/, unless others are given.

### What was tried
Mostly what the first review didn't try. Its comparison with a model wasn't repeated.
- Ditto marks in every pattern over two rows with one to four further columns, and beside bad rows.
- A log and a clock log cut at every byte, and 4,000 runs with random damage to one of the four kinds
  of file. None panicked. Also clock rows that are repeated, newest first or in steps of 20m, two
  crew lists joined, names in other scripts, and a report given as a log.
- Options that are empty, repeated or lack their value, a comma in `--crew`, links and odd file names.
- Speed, on a year for 1,500 crew: with a million bad rows (all were listed), accented names,
  `--timeline`, shuffled rows, 5,000 logs, or duties that end in 9998. Each took under 3 s. A
  contrived clock log with a row for every minute took 9 s.

### Bugs
1. **Ditto marks in three columns lose every second row.** Give this log, with or without a crew list:

       crew,kind,start,end,note,dept,signed
       Ana,shift,2027-03-10 08:00,2027-03-10 21:00,Galley,Hotel,JM
       Ana,shift,2027-03-11 08:00,2027-03-11 21:00,",","
       Ana,callout,2027-03-11 02:30,2027-03-11 03:00,",","

   - Right: a refusal and exit 2, as for ditto marks in one column. Or else 3 duties, 30m short of 6h
     unbroken and exit 1, as when the words are written out. SPEC.md says that a callout always
     breaks rest, and NOTES.md's rule 9 that with a list, every logged duty counts.
   - Seen: `Ana: 2 duties, no shortfalls`, and exit 0.
   - Put six shifts with those marks below the first, from 08:00 to 22:00 on the 11th to the 16th.
     Her week is 6h short, but she has `4 duties, no shortfalls`. Cover says that she can take 10:00
     to 12:00 on the 12th, in the middle of her own shift.
   - The same marks lose a clock change, a limit, or a person on the crew list.
2. **Two ditto marks lose a row whose times are written wrongly.** Give this log:

       crew,kind,start,end,note
       Ana,shift,2027-03-10 08:00,2027-03-10 21:00,Galley
       Ana,shift,2027-03-11 08:00,2027-03-11 21:00,"
       Ana,callout,2027-03-11 2:30,2027-03-11 3:00,"

   - Right: a refusal and exit 2, as for either the marks or the one-digit hours alone. NOTES.md says
     that one bad row refuses the run, and README.md that two stray quotes can't hide a row.
   - Seen: `Ana: 2 duties, no shortfalls`, and exit 0, though she's 30m short of 6h unbroken.
   - A clock change at `2027-03-02 2:00` and a limit of `77 h` are lost in the same way, and each
     passed someone who was short.

### For the owner to decide
Each was seen, and isn't listed above. None breaks a written rule, but each could hurt.
- **A wrong date passes people,** and the report doesn't say which dates it covers. With Ana's
  callout above dated 2027-11-03, not 2027-03-11, she has `3 duties, no shortfalls`.
- **So does a wrong name that's on the crew list,** as when that callout is logged for Anna.
- **So does a log that's cut short** between two rows, or inside an unquoted note. Only a log that
  has lost every row is named.
- **Checking a month at a time misses the week between.** Shifts of 08:00 to 22:00 from 28 March to
  3 April fall short, but March's log and April's each exit with 0. Only README.md warns of it.
- **Cover can offer someone who doesn't exist.** Join two crew lists with `cat`, and the second
  heading is a person. When nobody real can take the duty, it says `crew (no duties logged): can take
  it`, and exits with 0. With no list, the "All crew" of a drill can take it, and has no mark.
- **Two offers look as if both could be taken.** In README.md's example, Ana could work until 07:00,
  and could do it all from 07:00. Logging both leaves her 1h short. The report doesn't say "or".
- **Three weeks short can look like one day.** Shifts of 08:00 to 22:30 for 21 days give one daily
  shortfall, which names the first day and `30m short`. Only the later rested time hints at the rest.
- **An excused window can be hours short.** Work from 06:00 to 10:00, 12:00 to 16:00 and 18:00 to
  22:00 passes, though the day from 02:00 has only 8h in its best two periods. The owner has settled
  this rule, but the report doesn't mention it.
