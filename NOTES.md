# Notes

## Rules that must always hold
1. Two sightings are never one bird if it would have had to fly faster than the speed I set, once
   both margins are taken off the distance. Each report of a journey has one moment in its span from
   which every other is in reach, earlier or later, at some moment of that other's span.
2. Two sightings are never one bird if any of their definite markings conflict.
3. Birds that I called different never become one, even through other reports.
4. Each report is in exactly one journey.
5. Reports are joined only because I said so, and stay joined until I take it back.
6. Neither bound claims more birds than there must have been, wherever and whenever within their
   margins and spans they were seen.
7. An answer that the screen has accepted is never lost. None is forgotten unless I asked for that,
   and it was listed.
8. An answer never applies to an edited report unless I've said to keep it.
9. A run that stops over edited reports or stale answers leaves my saved review exactly as it was.
10. Widening a margin or a span never rules out an answer that was allowed.
11. A press of `p` is saved whole or not at all, and never answers a link that names a vague report.
    Once it has saved, every link of 0 m and 24 hours or less is unknown or names one.
12. `z` leaves the review as it was before the change that it undoes.
13. Invisible characters in a markings cell never change whether it loads, or what it means.

## Other rules
README.md gives most of the rules. These are the ones that it leaves out.

### Reading the reports
- One bad row stops the whole CSV from loading.
- Invisible characters are those that Unicode calls default ignorable, such as a zero-width space. They
  don't count in a heading either, and an accuracy or a whole row with only them and spaces is blank.
  Outside a cell's quotes, one is refused, as a space is.
- In markings and headings, a tab or a no-break space counts as an ordinary space, and any dash as a hyphen.
- An accuracy is digits alone, so `+5` and `100.0` are refused.
- A heading contains `accuracy` even as part of a longer word, as in `coordinateAccuracy`. If the file is
  refused for that, every such heading is named.
- The `to` of a span may be in capitals, with any spaces around it. An end with no date takes any `T`
  along with its start's date.
- A time needs a colon somewhere, so `20261017T0700` is refused, though `20261017T0700+01:00` loads.
- An offset outside -12:00 to +14:00 is refused. The rule against `07:00-11:00` covers every way to write
  one, such as `-11`, `-1100` or with a space before it. A small `t` after the date counts as a `T`.

### Journeys and the queue
- A flight at exactly the speed is allowed. Distances are rounded up to a metre.
- If two reports alone are out of reach, the reason is that their flight is too fast. A report is said
  to have no moment only when it takes several others to rule them all out.
- If two journeys have several pairs of reports that are equally close, the queue shows the pair with the
  earliest report.
- An unknown link is marked `?`, and can be answered later.
- The queue rounds a time down to seconds, to minutes from a minute, and to days from 48 hours, so 71 hours
  is "2 days".
- A margin is shown in whole metres however large it is, and a margin of 0 isn't shown.
- The search for the overall bound has a limit on its work, so with hundreds of reports it may settle for
  less than the best.

### Changes
- `p` takes links with equal gaps in the order that the queue had at the press, and passes over any that
  its own joins have made unknown. It can join a journey that has a vague report, by a link that names
  another of its reports, and a vague link between the same two journeys then leaves the queue.
- `v` refuses a speed that's too low for a confirmed journey. Any other is a change for `z` to undo, even
  if it's the same speed.
- If a save failed after it had reached the file, this run takes no other change until that one is made
  again.

### Opening and closing
- `--speed`, `--accuracy`, `--drop-stale` and `--edited` are saved as the review opens, even if there
  then turns out to be no terminal. `z` doesn't undo them.
- Times are compared as moments, and one with no offset counts as UTC, so adding `+01:00` to a time is
  an edit. Positions are compared to six decimals, as places, so longitudes 180 and -180 are the same.
- A run that stops over edited reports doesn't go on to list stale answers.
- The exit code is 0 after `q`, 130 after Ctrl-C, 2 for a command line that can't be parsed, and 1 if
  the review can't be opened. After SIGTERM, the program leaves the full screen and ends by that signal.
