# Notes

## Open questions
- **Should times and places have a margin of error?** The spec gives none, so they're taken as exact.
  Two reports in the same minute, 30 m apart, are two birds. Give one site's reports the same
  coordinates.
- **Does the lower bound use anything but travel times?** The spec saves one "based on travel times",
  but also tracks "the fewest individuals", which markings and answers can raise. Both are shown and
  saved, each under its own name.
- **Is "closest" in space or in time?** It's taken as the shortest distance, and then the shortest time.
- **May a report give a span of time?** Each is taken as one moment. `14:00-16:30` is refused, but
  `08:00-09:30` is also how an offset is written, and is read as one if every row has such an ending.
  Spans would need a column of their own.
- **Should the count be the exact fewest?** While links are open it's a lower bound, which can be too
  low. Five reports that each conflict with the next, in a ring, need three birds, and it says "at
  least 2". An exact count would need a search, and would have no witnesses to check by hand.
- **Should markings come from a fixed list?** They're free text, compared by spelling. So `1st-year` or
  `n/a` conflicts with `first-year`, which can count a bird too many, and `ring=red` doesn't conflict
  with `rings=blue`. A list of features and values would refuse those rows.
- **Should an answer be asked again if its report is edited?** It follows the id, and is kept while the
  rules allow it. So if ids are renumbered, or another CSV has the same ones, old answers apply to
  other reports with no warning. Saving each report's time and place would catch that, but would also
  stop at every small correction.

## Rules that must always hold
1. Two sightings are never one bird if it would have had to fly faster than the speed I set.
2. Two sightings are never one bird if any of their definite markings conflict.
3. Birds that I called different never become one, even through other reports.
4. Each report is in exactly one journey.
5. Reports are joined only because I said so, and stay joined until I take it back.
6. The lower bound never claims more birds than there must have been.
7. An answer that the screen has accepted is never lost.

## Other rules
- A flight at exactly the speed is allowed. Distances are great circles, rounded up to a metre.
- An answer is about two whole journeys, so the queue has one link for each pair that could be joined.
- An unknown link stays at the back of the queue, marked `?`, and can be answered later.
- The queue rounds a distance of 1 km or more to the nearest 100 m. It rounds a time down to seconds,
  to minutes from a minute, and to days from 48 hours, so 71 hours is "2 days".
- In markings and headings, a tab or a no-break space counts as an ordinary space, any dash counts as
  a hyphen, and an invisible character such as a zero-width space doesn't count.
- A speed that's too low for a confirmed journey is refused. Undo doesn't cover the speed.
- A change that can't be saved doesn't take effect. If the disk failed late in the save, the next run
  may still find it, and this run takes no other change until that one is made again.
- A review file that another program has changed since it was opened isn't overwritten.
- One bad row stops the whole CSV from loading, and so does a date with no time of day, or an offset
  outside -12:00 to +14:00.
- `--speed` and `--drop-stale` are saved as the review opens, even if there then turns out to be no
  terminal.
- The search for the overall bound has a limit on its work. With hundreds of reports it may settle
  for less than the best, but never for less than the travel bound.
- The exit code is 0 after `q`, 130 after Ctrl-C, 2 for a command line that can't be parsed, and 1 if
  the review can't be opened.
