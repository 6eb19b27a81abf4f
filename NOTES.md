# Notes

## Open questions for the owner
1. **May a window's own edges split a night's sleep?** Someone who sleeps from 22:00 to 08:00 every
   night has only 5h + 5h in the day from 03:00 to 03:00. Read literally, "6h unbroken in any day"
   would fail them, and nearly every lawful roster. So a shortfall can only *begin* on duty: a
   window that ends during a rest is excused if one that ended earlier in that same rest met the
   limit. This only affects limits with a number of periods. A limit on total rest excuses nothing.
2. **Is time that no log mentions rest?** It's taken to be, before the first duty and after the last
   too. So a reported shortfall is real, but one that needs a duty from outside the logs is missed.
   To check a month, include the week before it.
3. **What is "properly rested"?** It's taken to mean out of shortfall on every limit at once. The
   spec doesn't say whether later duties count, so a record gives the time if the person is stood
   down, and also the time as logged if that's different.
4. **Which duty "tipped them over"?** It's taken to be the one under way when the first short window
   ends, even if an earlier callout is what used up the slack.

## Rules that must always hold
1. Changing the ship's clock never gives me a minute of rest, and never takes one away.
2. A minute that two departments both log counts once.
3. A callout always breaks my rest, however short it is.
4. My shortfall is found wherever its window starts, including across midnight.
5. I'm never reported short when I had the rest.
6. The duty that's named is one that I was on when I fell short.
7. I'm never called rested too early, or later than I really was.
