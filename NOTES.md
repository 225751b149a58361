# Notes

## Open questions
None.

## Rules that must always hold
1. Two sightings are never one bird if it would have had to fly faster than the speed I set, once
   both margins are taken off the distance. Each report of a journey has one moment in its span from
   which every other is in reach, earlier or later, at some moment of that other's span.
2. Two sightings are never one bird if any of their definite markings conflict.
3. Birds that I called different never become one, even through other reports.
4. Each report is in exactly one journey.
5. Reports are joined only because I said so, and stay joined until I take it back.
6. Neither bound claims more birds than there must have been, wherever and whenever within their
   margins and spans they were seen.
7. An answer that the screen has accepted is never lost.
8. An answer never applies to an edited report unless I've said to keep it.
9. A run that stops over edited reports or stale answers leaves my saved review exactly as it was.
10. No answer is forgotten unless I asked for that, and it was listed.
11. Widening a margin or a span never rules out an answer that was allowed.
12. `p` never answers a link that names a vague report. Once it has saved, every link of 0 m and
    24 hours or less is unknown or names one.
13. One press of `p` is saved whole or not at all.
14. `z` leaves the review as it was before the change that it undoes.
15. Invisible characters in a markings cell never change whether it loads, or what it means.

## Other rules
- A report's margin is its own accuracy, even if that's 0, and otherwise the review's default. It's
  shown in whole metres however large it is, and a margin of 0 isn't shown.
- An accuracy in the CSV is digits alone, so `+5` and `100.0` are refused.
- A heading contains `accuracy` even if it's part of a longer word, as in `coordinateAccuracy`. If the
  file is refused for that, every such heading is named.
- The `to` of a span may be in capitals, with any spaces around it. An end with no date takes the date
  that its start was written with, along with any `T`.
- If two reports alone are out of reach, the reason is that their flight is too fast. A report is said
  to have no moment only when it takes several others to rule them all out.
- There are two bounds, by travel alone and overall. Both are shown and saved, each under its own name.
- The count is a lower bound with witnesses, and not the exact fewest. Five reports that each conflict
  with the next, in a ring, need three birds, and it says "at least 2".
- "Closest" means the shortest distance, and then the shortest gap between the spans. Of two journeys'
  pairs of reports that tie, the queue shows the pair with the earliest report.
- Markings are free text, compared by spelling, so `ring=red` doesn't conflict with `rings=blue`.
- A flight at exactly the speed is allowed. Distances are great circles, rounded up to a metre.
- An answer is about two whole journeys, so the queue has one link for each pair that could be joined.
- An unknown link stays at the back of the queue, marked `?`, and can be answered later.
- `p` takes links with equal gaps in the order that the queue had when it was pressed.
- A journey that has a vague report can still be joined by `p`, through a link that names another of
  its reports. A vague link between the same two journeys then leaves the queue.
- `p` passes over a link that its own earlier joins have ruled out, or have turned into an unknown one.
  So it never joins two reports that I marked unknown, even through a third.
- Setting the speed with `v` is a change for `z` to undo, even if it's the same speed. What the command
  line does as the review opens, such as `--speed` or `--drop-stale`, isn't.
- The queue rounds a distance of 1 km or more to the nearest 100 m. It rounds a time down to seconds,
  to minutes from a minute, and to days from 48 hours, so 71 hours is "2 days".
- In markings and headings, a tab or a no-break space counts as an ordinary space, any dash counts as
  a hyphen, and an invisible character such as a zero-width space doesn't count. Those are the ones
  that Unicode calls default ignorable. Outside a cell's quotes, one is refused, as a space is.
- An accuracy, or a whole row of cells, with only spaces and invisible characters counts as blank.
- Times are compared as moments, and one with no offset counts as UTC, so adding `+01:00` to a time is
  an edit. Positions are compared to six decimals, as places, so longitudes 180 and -180 are the same.
- Changing either end of a span or a report's own accuracy is an edit, and a blank accuracy differs
  from any number. Changing the default is no edit, but answers that it rules out are stale.
- A run that stops over edited reports doesn't go on to list stale answers.
- If a list of reports or answers can't be written to standard error, the review doesn't open.
- A speed that's too low for a confirmed journey is refused.
- A change that can't be saved doesn't take effect. If the disk failed late in the save, the next run
  may still find it, and this run takes no other change until that one is made again.
- A review file that another program has changed since it was opened isn't overwritten.
- One bad row stops the whole CSV from loading, and so does an offset outside -12:00 to +14:00.
- The rule against `07:00-11:00` covers every way to write an offset, such as `-11`, `-1100` or with a
  space before it. A small `t` after the date counts as a `T`.
- `--speed`, `--accuracy`, `--drop-stale` and `--edited` are saved as the review opens, even if there
  then turns out to be no terminal.
- The search for the overall bound has a limit on its work. With hundreds of reports it may settle
  for less than the best, but never for less than the travel bound. The travel bound's search has a
  limit too, but only if some report has a margin or a span.
- The exit code is 0 after `q`, 130 after Ctrl-C, 2 for a command line that can't be parsed, and 1 if
  the review can't be opened.
