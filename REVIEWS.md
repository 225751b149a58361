# Reviews

## 2027-01-08, at 62d13b1
I found one small bug, and no lost answer, panic or slow case. All of this was on the built program:
- 400 random reviews of 2 to 9 reports, with spans, margins, markings and ties. Each had 20 answers,
  presses of `p`, `z` or `x`, speed changes or reopenings. After each step the answers, journeys, bounds
  and length of the queue matched a separate model.
- About 90 odd times, speeds and CSV files. Terminals from 1×1 up, keys under a dialog, and pasted text.
- A review that was cut short, deleted in use, reached by a link, or open twice. A kill around `p`'s save,
  a failed save and a retry, an edit after `p`, and `--drop-stale` with standard error closed or full.
- `p` on six kinds of crowded file. It took at most 0.08 s with 500 reports, and 0.42 s with 1,000.

Below, the speed is 40, Titchwell is 52.963, 0.604, and Cley is 52.955, 1.050, which is 45 minutes away.

### Bug: an hour with no minutes is taken as an exact time, if its offset has a colon

    id,time,latitude,longitude,markings
    A,2026-10-17 07+01:00,52.963,0.604,
    B,2026-10-17 07:00+01:00,52.955,1.050,

Line 2 should be refused, as `07`, `07Z`, `07+01` and `07+0100` are. The rule is in src/reports.tests, "a
time needs a real date, and minutes if it has an hour", though not in README.md or NOTES.md. The program
reads A as 07:00 exactly, and says "At least 2 birds (2 by travel alone)", when one bird could have reached
Titchwell within that hour. It accepts `07+01:00 to 11+01:00` too.

### For the owner to decide
Each of these follows the rules as they're written, but can give a wrong count or journey with no warning.

1. **Should `p` join two sites through one rough report?** A is Titchwell at 08:00, C is Cley at 16:00, and
   B has only that date, at 52.959, 0.827 with an accuracy of 15000. `p` makes them one journey, so a
   flight of 30 km is confirmed without ever being asked about.
2. **Should `p` pass over a report that could be either of two birds?** Its choice can raise the count.
   At Titchwell, take `age=adult` at 08:00, `sex=male` at 08:10, an adult female at 09:00 and a juvenile
   male at 10:00. `p` joins the first two, and "At least 2 birds" becomes "At least 3". Also, README.md's
   "whichever is nearer in time" counts the reports that `p` has already joined. With an adult at 08:00,
   a juvenile at 10:40, and unmarked reports at 09:00 and 09:50, both go to the juvenile.
3. **Should a heading that's nearly `accuracy` be refused?** `accuracy (m)` is ignored, like any unknown
   column. Two reports at one time, 112 m apart and each with 100 there, are "At least 2 birds", not 1.
4. **Should markings be checked against a list?** `ring=not visible` conflicts with `ring=metal`, and
   counts a bird too many. So does a file that's cut short in its last cell, at `age=ad`. And `p` now
   joins `ring=red` to `rings=blue` without your seeing their cards.
5. **Should a note that looks as if it holds a row be refused?** In a CSV that's typed by hand, a ditto
   mark `"` as the last cell of two rows makes one quoted note, and the second report disappears.
6. **Should times without offsets be refused across a change of the clocks?** On 2026-10-25, Titchwell at
   01:50 summer time and Cley at 02:00 winter time count as two birds, though they're 70 minutes apart.
7. **Should the screen say when a search gave up?** With 150 reports across a county in half an hour, and
   `--accuracy 100`, the travel bound was 74 where 76 witnesses exist. A bound fell short in 2 of 120
   such files of 150 reports, and in none of over 1,000 files of 120 reports or fewer.

Three limits that you've already accepted behave as README.md says: `22:00-02:00` is an offset, reports
that are alike can swap ids, and several spans aren't fitted into one timetable.
