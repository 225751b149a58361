# Notes

## Rules that must always hold
1. Two sightings are never one bird if it would have had to fly faster than the speed I set.
2. Two sightings are never one bird if any of their definite markings conflict.
3. Birds that I called different never become one, even through other reports.
4. Each report is in exactly one journey.
5. Reports are joined only because I said so, and stay joined until I take it back.
6. The lower bound never claims more birds than there must have been.
7. An answer that the screen has accepted is never lost.
8. An answer never applies to an edited report unless I've said to keep it.
9. A run that stops over edited reports or stale answers leaves my saved review exactly as it was.
10. No answer is forgotten unless I asked for that, and it was listed.

## Other rules
- A report is one exact moment at one exact place, with no span or margin of error. Two reports in the
  same minute, 30 m apart, are two birds, so give one site's reports the same coordinates.
- There are two bounds, by travel alone and overall. Both are shown and saved, each under its own name.
- The count is a lower bound with witnesses, and not the exact fewest. Five reports that each conflict
  with the next, in a ring, need three birds, and it says "at least 2".
- "Closest" means the shortest distance, and then the shortest time.
- Markings are free text, compared by spelling, so `ring=red` doesn't conflict with `rings=blue`.
- A flight at exactly the speed is allowed. Distances are great circles, rounded up to a metre.
- An answer is about two whole journeys, so the queue has one link for each pair that could be joined.
- An unknown link stays at the back of the queue, marked `?`, and can be answered later.
- The queue rounds a distance of 1 km or more to the nearest 100 m. It rounds a time down to seconds,
  to minutes from a minute, and to days from 48 hours, so 71 hours is "2 days".
- In markings and headings, a tab or a no-break space counts as an ordinary space, any dash counts as
  a hyphen, and an invisible character such as a zero-width space doesn't count.
- Times are compared as moments, and one with no offset counts as UTC, so adding `+01:00` to a time is
  an edit. Positions are compared to six decimals, as places, so longitudes 180 and -180 are the same.
- A run that stops over edited reports doesn't go on to list stale answers.
- If a list of reports or answers can't be written to standard error, the review doesn't open.
- A speed that's too low for a confirmed journey is refused. Undo doesn't cover the speed.
- A change that can't be saved doesn't take effect. If the disk failed late in the save, the next run
  may still find it, and this run takes no other change until that one is made again.
- A review file that another program has changed since it was opened isn't overwritten.
- One bad row stops the whole CSV from loading, and so does a date with no time of day, or an offset
  outside -12:00 to +14:00.
- The rule against spans covers every way to write an offset, such as `-11`, `-1100` or with a space
  before it. A small `t` after the date counts as a `T`.
- `--speed`, `--drop-stale` and `--edited` are saved as the review opens, even if there then turns out
  to be no terminal.
- The search for the overall bound has a limit on its work. With hundreds of reports it may settle
  for less than the best, but never for less than the travel bound.
- The exit code is 0 after `q`, 130 after Ctrl-C, 2 for a command line that can't be parsed, and 1 if
  the review can't be opened.
