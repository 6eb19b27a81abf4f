# Notes

## Rules that must always hold
1. Changing the ship's clock never gives me a minute of rest, and never takes one away.
2. A minute that two departments both log counts once.
3. A callout always breaks my rest, however short it is.
4. My shortfall is found wherever its window starts, including across midnight.
5. I'm never reported short when I had the rest.
6. The duty that's named is one that I was on when I fell short.
7. At any time that I'm called rested, every limit is met, including those with a number of periods.
8. There's no earlier minute, since I fell short, at which they were all met.
9. With a crew list, a report is printed only if every logged duty counts toward exactly one person
   on the list, as one of their duties or as one of theirs that was left out.
10. A crew list that's accepted never changes anyone's shortfalls.
11. A log that gave no duties, not even one that was left out, is always named in the report.
12. If I'm told that I can work certain hours, logging them gives me no new shortfall, and makes
    none longer or deeper.
13. I'm never turned down for a duty that I can take, and the times I'm offered are exact to the
    minute.
14. A duty that really lasted as long as the length that I give `--ignore-under` is never left out.
15. The report's count of duties that were left out is just how many of these people's were.
16. No row is ever lost. If I get a report, each line below a heading that isn't blank was read as a
    row of its own.
17. Adding blank lines to my files changes nothing but line numbers.
18. Putting names in order never joins two people, drops one, or changes anyone's answer.

## Other rules
- A shortfall is an unbroken run of short windows under one limit, so a long one is listed once.
- A window whose edges both cut a rest is excused, but only from beginning a shortfall. So under a
  limit with periods, a shortfall begins only on duty, or as a duty starts or ends. Sleeping from
  22:00 to 08:00 every night is no shortfall, though the day from 03:00 to 03:00 holds only 5h + 5h.
  A limit on total rest excuses nothing.
- Time that no log mentions is rest, before the first duty and after the last too.
- Rest that equals the limit is enough. Only the part of a rest period inside a window counts.
- Every kind of duty breaks rest alike, unless it's left out, and any gap of a minute or more is a
  rest period.
- The tipping duty is the one under way when the first short window ends, even if an earlier callout
  used up the slack. If there are several, it's the one that began first, and among those the first
  logged.
- Among a shortfall's windows that end as a run of duty ends, the worst window is the first with the
  least counted rest.
- A rested time is the first minute, after falling short, at which the day and the week that end
  then meet every limit at once. No window is excused for this, and it doesn't matter whether a
  later window meets the limits.
- The stood-down time leaves out every duty after the unbroken run that holds the tipping duty. The
  time as logged counts them all, and is printed only if it differs.
- A callout may end in the minute that it starts, and still breaks rest. A shift or a drill may not.
- At a clock change, the old and the new reading both name that instant. So when 02:00 goes back to
  01:00, both 01:00 and 02:00 need an offset. The report shows that instant by the new clock.
- A time's offset has to be the ship's at that time. A duty before the clock log's first row is
  refused, and the last row's offset holds from then on, since nothing in the input can show that a
  clock log is out of date.
- Times are whole minutes in the years 1 to 9998. A `T` may replace the space, and 24:00 ends a day.
- Names that differ only in case, spacing or how an accent is encoded are one person, shown as the
  crew list spells them, or with no list as first logged, but always with single spaces. Spaces and
  invisible characters don't count at all, so De la Cruz is Dela Cruz. Nor does the style of an
  apostrophe or a hyphen, or a letter's width. Accents count, except where capitals lose them: Νίκος
  is ΝΙΚΟΣ, and i, ı, I and İ are one letter. Two people with one name have to be told apart in the
  logs and the list, as by a crew number.
- Names are ordered by the Unicode numbers of their characters, in lower case and without accents,
  so a word at a time, and then with each accent after its letter. A mark that belongs to one
  script, such as a Hindi or Thai vowel, isn't an accent for this, and keeps its place.
- One bad row refuses the whole run, since a missing duty would pass for rest. Every bad duty row is
  listed, up to any damage to a file's CSV. If no log has a duty, the run is refused, even with a
  crew list. So is a `--crew` name that isn't on the list, or with no list, that's in no log.
- `--crew-list` may be given once at most. With it, a duty whose name isn't on the list is a bad
  row, even if `--crew` asks for someone else.
- A row of the crew list is bad if a log would refuse its name, if that name is `crew`, or if it's
  the same name as an earlier row, of which the first is cited. Every bad row of the list is listed,
  up to any damage to its CSV, and then the logs aren't read. A list with nobody on it is refused.
- Everyone on the crew list gets a record and counts in the last line, even with no duties. `--crew`
  may name such a person, and their timeline is just its heading.
- A file's heading is its first line that has more than spaces and tabs. A byte-order mark may begin
  the file, or the heading. Below it, a row whose cells are all blank is skipped too.
- A log with nothing but blank lines and rows below its heading is accepted, and named just above
  the report's last line, as it was given and in the order given (so twice, if it was given twice).
  Neither `--crew` nor a crew list affects that, and it doesn't change the exit code. A file that
  lacks even its heading is refused.
- A line break is an LF, a CR LF or a CR by itself. A row with one in a cell is refused even if it's
  otherwise blank, and a quote that's never closed is refused in the same words. Such a row is
  listed once, and the bad rows after its closing quote are listed too, unless it's the heading.
- A name has to have a letter or a digit, so a ditto mark or a dash in its place is refused.
- No two columns may have the same name, even if they're ignored.
- Someone can take an extra duty just if it clashes with none of their logged duties, and with it
  added to them all, no window that holds a minute of it is in a shortfall. A duty clashes if it
  starts before the extra one ends, and ends after it starts.
- `--cover-from` and `--cover-to` come together, once each, and never with `--timeline`. They're
  read as a log's times are, once the files have been accepted, and the first that's bad is named.
  The end has to be after the start.
- Those who can take it are listed first, by who can stay latest. Ties, and then those who can't,
  are in the report's order.
- A clash is the reason if there is one: of several, the one that began first, and then the first
  logged. Otherwise it's the first shortfall with a window that holds a minute of the duty, though
  it may begin before the duty or after it. Ties go to the limit that's listed first.
- "Stay until" and "Could work until" are the latest end that could be taken from the same start.
  The latter is left out if not even a minute could be.
- "Could do it all from" is the first later start for a duty of the same real length, up to and
  including 168 real hours after the start that was given.
- `--ignore-under` may be given once at most. It's written as a limit's rest is, from 1m to 15m, and
  anything else is refused before a file is read.
- It leaves out each shift or drill whose own real length is under that, even if it touches or
  overlaps another duty. It never leaves out a callout, or the duty to cover.
- A row that's left out is still read and refused as any other is. So its log isn't empty, its
  spelling may be the one that's shown, and its person is checked, even with no duties left.
- With the option, the last paragraph of either report begins with how many duties were left out,
  even if none were, for just the people who are checked. Each row counts, so a swipe that's logged
  twice counts twice.
