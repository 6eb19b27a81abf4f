# Notes

## Rules that must always hold
1. Changing the ship's clock never gives me a minute of rest, and never takes one away.
2. A minute that two departments both log counts once.
3. A callout always breaks my rest, however short it is.
4. My shortfall is found wherever its window starts, including across midnight.
5. I'm never reported short when I had the rest.
6. The duty that's named is one that I was on when I fell short.
7. At a time that I'm called rested, every limit is met, including those with a number of periods,
   and there's no earlier minute since I fell short at which they all were.
8. No row is ever lost. If I get a report, each line below a heading that isn't blank was read as a
   row of its own. With a crew list, each logged duty counts toward exactly one person on it, as one
   of their duties or as one of theirs that was left out.
9. A crew list that's accepted never changes anyone's shortfalls.
10. A log that gave no duties, not even one that was left out, is always named in the report.
11. If I'm told that I can work certain hours, logging them gives me no new shortfall, and makes
    none longer or deeper.
12. I'm never turned down for a duty that I can take, and the times I'm offered are exact to the
    minute.
13. A duty that really lasted as long as the length that I give `--ignore-under` is never left out.
14. The report's count of duties that were left out is just how many of these people's were.
15. Adding blank lines to my files changes nothing but line numbers.
16. Putting names in order never joins two people, drops one, or changes anyone's answer.

## Other rules
These are the rules that neither SPEC.md nor README.md gives.

### Records
- Rest that equals the limit is enough. Only the part of a rest period inside a window counts.
- Every kind of duty breaks rest alike, and any gap of a minute or more is a rest period.
- A person's shortfalls are listed in the order that they began. A repeated limit counts once.
- The tipping duty is named even if an earlier callout used up the slack. If several were under way,
  it's the one that began first, and among those the first logged.
- Among a shortfall's windows that end as a run of duty ends, the worst window is the first with the
  least counted rest.
- No window is excused when a rested time is worked out. The time "if off duty" leaves out every duty
  after the unbroken run that holds the tipping duty. The other counts them all, and is printed only
  if it differs.

### Cover
- A logged duty clashes if it starts before the duty to cover ends, and ends after it starts. Of
  several, the reason is the one that began first, and among those the first logged. If shortfalls
  tie for the reason, it's the one whose limit is listed first.
- `--cover-from` and `--cover-to` come together. They're read once the files have been accepted, and
  the first that's bad is named. The end has to be after the start.

### Times
- Times are whole minutes in the years 1 to 9998. A `T` may replace the space, and 24:00 ends a day.
- At a clock change, the old and the new reading both name that instant. So when 02:00 goes back to
  01:00, both 01:00 and 02:00 need an offset. The report shows that instant by the new clock.
- A time's offset has to be the ship's at that time. A time before the clock log's first row is
  refused.

### Names
- A name has to have a letter or a digit, in a log or in the crew list. So a ditto mark or a dash in
  its place is refused.
- Spaces and invisible characters don't count at all in a name, so De la Cruz is Dela Cruz. Nor does
  the style of an apostrophe or a hyphen, a letter's width, or how an accent is encoded. Accents
  don't count where capitals lose them: Νίκος is ΝΙΚΟΣ, and i, ı, I and İ are one letter. Two people
  with one name have to be told apart in the logs and the list, as by a crew number.
- A name is shown with single spaces, as the crew list spells it. With no list, it's shown as first
  logged, even in a row that was left out.
- Names are ordered by the Unicode numbers of their characters, in lower case and without accents,
  so a word at a time, and then with each accent after its letter. A mark that belongs to one
  script, such as a Hindi or Thai vowel, isn't an accent for this, and keeps its place.

### Files
- A file's heading is its first line that has more than spaces and tabs, and a file with none is
  refused. A byte-order mark may begin the file, or the heading. No two columns may have the same
  name, even if they're ignored.
- A row whose cells are all blank, such as `,,,`, is skipped as a blank line is. Skipped lines still
  count in line numbers.
- A line break is an LF, a CR LF or a CR by itself. A row with one in a cell is refused even if it's
  otherwise blank, and a quote that's never closed is refused in the same words.
- Every bad row of a file is listed, and those of all the logs together. A row with a line break is
  listed once, and the list goes on after its closing quote, unless it's the heading. Any other
  damage to a file's CSV ends that file's list.
- Empty logs are named as they were given and in the order given, so twice if one was given twice.
  Neither `--crew` nor a crew list affects that, and it doesn't change the exit code. If every log is
  empty, the run is refused, even with a crew list.

### The crew list and the options
- A crew list with nobody on it is refused. A row that repeats a name is refused with the line that
  first had it. If the list is refused, the logs aren't read.
- A duty whose name isn't on the list is a bad row, even if `--crew` asks for someone else.
- Someone on the list who has no duties counts in the last line, and their timeline is just its
  heading. `--crew` may name them. It's refused for a name that isn't on the list, or with no list,
  that's in no log.
- `--crew-list`, `--cover-from`, `--cover-to` and `--ignore-under` may each be given once at most.
- The length for `--ignore-under` is written as a limit's rest is, and a bad one is refused before
  any file is read. The count of duties that were left out is printed even if it's 0, and a swipe
  that's logged twice counts twice.
