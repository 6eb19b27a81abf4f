# Notes

## Open questions for the owner
1. **Should the names be checked against a crew list?** José and Jose, "Cruz, Ana" and Ana Cruz, 0042
   and 42, or a typing slip are two people today, with no warning. A 17-hour day that's split between
   them passes, and `--crew` shows only one half. A drill for "All crew" breaks nobody's rest. The
   other way round, Akın and Akin or Li Na and Lina are one person, who may be reported short. With a
   list of the crew, any name that isn't on it could be refused.
2. **Should a log with no duties be refused?** One with just its first line is accepted if another
   log has duties, since a department may have had no callouts. So a failed export passes for rest.
3. **Should the clock log say how long it's good for?** Its last offset holds from then on. So with
   an old copy, a night on which the clock went forward seems an hour longer, with no warning. A last
   row could be required, and any duty after it refused.

## Rules that must always hold
1. Changing the ship's clock never gives me a minute of rest, and never takes one away.
2. A minute that two departments both log counts once.
3. A callout always breaks my rest, however short it is.
4. My shortfall is found wherever its window starts, including across midnight.
5. I'm never reported short when I had the rest.
6. The duty that's named is one that I was on when I fell short.
7. At any time that I'm called rested, every limit is met, including those with a number of periods.
8. There's no earlier minute, since I fell short, at which they were all met.

## Other rules
- A shortfall is an unbroken run of short windows under one limit, so a long one is listed once.
- A window whose edges both cut a rest is excused, but only from beginning a shortfall. So under a
  limit with periods, a shortfall begins only on duty, or as a duty starts or ends. Sleeping from
  22:00 to 08:00 every night is no shortfall, though the day from 03:00 to 03:00 holds only 5h + 5h.
  A limit on total rest excuses nothing.
- Time that no log mentions is rest, before the first duty and after the last too.
- Rest that equals the limit is enough. Only the part of a rest period inside a window counts.
- Every kind of duty breaks rest alike, and any gap of a minute or more is a rest period.
- The tipping duty is the one under way when the first short window ends, even if an earlier callout
  used up the slack. If there are several, it's the one that began first, and among those the first
  logged.
- Among a shortfall's windows that end as a run of duty ends, the worst window is the first with the
  least counted rest.
- A rested time is the first minute, after falling short, at which the day and the week that end
  then meet every limit at once. No window is excused for this, and it doesn't matter whether a
  later window meets the limits.
- The stood-down time leaves out every duty after the unbroken run that holds the tipping duty. The
  time as logged counts them all, and is printed only if it differs.
- A callout may end in the minute that it starts, and still breaks rest. A shift or a drill may not.
- At a clock change, the old and the new reading both name that instant. So when 02:00 goes back to
  01:00, both 01:00 and 02:00 need an offset. The report shows that instant by the new clock.
- A time's offset has to be the ship's at that time. A duty before the clock log's first row is
  refused, and the last row's offset holds from then on.
- Times are whole minutes in the years 1 to 9998. A `T` may replace the space, and 24:00 ends a day.
- Names that differ only in case, spacing or how an accent is encoded are one person, shown as first
  logged. Spaces and invisible characters don't count at all, so De la Cruz is Dela Cruz. Nor does
  the style of an apostrophe or a hyphen, or a letter's width. Accents count, except where capitals
  lose them: Νίκος is ΝΙΚΟΣ, and i, ı, I and İ are one letter. Two people with one name have to be
  told apart in the logs, as by a crew number.
- One bad row refuses the whole run, since a missing duty would pass for rest. Every bad duty row is
  listed, up to any damage to a file's CSV. Logs with no duties at all are refused, and so is a
  `--crew` name that's in none of them.
- Two stray quotes, such as ditto marks, would join their rows into one cell. So a cell is refused
  if it has several lines, a whole row's commas, and a time between them (in the limits, a length).
- A name has to have a letter or a digit, so a ditto mark or a dash in its place is refused.
- No two columns may have the same name, even if they're ignored.
