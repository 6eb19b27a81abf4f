# Reviews

## 2027-01-07, of 4760e53
No wrong shortfall, rested time, answer on cover or count was found, and no panic. There are two
small bugs, neither of which passes someone who's short. Below, the limits are example/limits.csv.

### What was tried
- 1,000 random voyages against a model written apart from the program, which tries every minute.
  They had clock changes, the date line, odd limits, callouts of no length and `--ignore-under`.
  Each whole record agreed, as did the verdict on cover and the minute on each side of every offer.
  The 29 given cases pass too.
- Odd files: a byte-order mark, CR LF, notes of several lines, other encodings, repeated columns,
  two logs joined, one log twice, a pipe, a folder and a full disk. Also odd times, lengths and
  names, the first and last dates, and a swipe across a clock change.
- Speed. A year for 500 crew takes under a second. The slowest rosters were contrived: for 100 crew,
  2 s if all are a minute short for a whole year, and 3 s for a minute's cover at 52 duties a day.

### Bugs
1. **A blank line that holds a space or a tab refuses the run.** Give example/clock.csv,
   example/hotel.csv and a second log `d.csv` of `crew,kind,start,end`, and then a line of one space.
   - Right: the report, with `d.csv has no duties.`, and exit 0. NOTES.md says that a log with
     nothing but blank rows is accepted, and an empty line and ` , , , ` both are.
   - Seen: `d.csv:2: a row has a different number of cells than the header`, and exit 2. The same
     happens for such a line among good rows, after the last one, or in a crew list of two columns.
2. **A name with an accent is out of alphabetical order.** Log the same shift for Álvarez, Amaro and
   Azevedo, and ask for the records, or for cover that all three can take.
   - Right: Álvarez, Amaro, Azevedo. README.md says that ties are alphabetical, and the tickets say
     so of the records too. Among 1,500 crew, Álvarez would be looked for under Al.
   - Seen: Amaro, Azevedo, Álvarez. Likewise Eva comes before Émile.

### For the owner to decide
Each was seen, and follows from a rule or a gap that README.md or NOTES.md gives. But it could hurt.
- **Real work in short rows vanishes.** With `--ignore-under 15m`, 06:00 to 22:00 logged as 96 rows
  of 10m gives `0 duties, no shortfalls` and exit 0. Cover offers that person 14 hours from noon on
  the same day. The report has the total left out, but not whose rows they were, or which.
- **A swipe in and out within one minute refuses the run,** even with `--ignore-under 5m`, since a
  shift may not end as it starts. Those rows still have to be deleted by hand.
- **A swipe that's logged as a callout stays,** as the open question in NOTES.md says. One from 02:30
  to 02:32, between shifts of 08:00 to 21:00, gives a shortfall and `Left out 0 duties under 5m.`
- **A rested time can lapse with no more duty.** Ana works 00:00 to 13:00 on 1 March, 08:00 to 21:00
  from the 2nd to the 6th, and 08:00 to 22:00 on the 7th. She's rested at 01:00 on the 8th. Called
  back at 02:30, she's at once short of 6h unbroken. Only cover says when it's safe to call someone.
- **A limits file that's cut short passes people,** and the report doesn't say which limits it used.
  Without the `week` row, seven days of 08:00 to 22:00 exit with 0. If `day,10h,2` is cut to
  `day,10h,`, it's accepted as a looser limit.
- **An old clock log passes people.** Two days of 08:00 to 22:00 exit with 0 if the log lacks the
  hour that the clock went forward between them. With it, they're 1h short.
- **Logs that stop early make someone look fresh.** Bo's last row is on 1 March, and he's listed
  first for cover on the 3rd, with no mark. Only someone with no duties at all is marked.
- **Without a crew list, a name can split or join people.** José Cruz and Jose Cruz pass a 17-hour
  day, a drill for "All crew" breaks nobody's rest, and Li Na is mixed with Lina. Jean Luc and
  Jean-Luc are two people. So are O'Brien and the same with a rare look-alike for its apostrophe
  (U+201B, U+02B9, U+0384 or U+A78C), though the usual styles match.
