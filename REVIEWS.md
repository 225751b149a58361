# Reviews

## 2027-01-08, at 62d13b1
I found one small bug, and no lost answer, panic or slow case. All of this was on the built program:
- 400 random reviews of 2 to 9 reports, with spans, margins, markings and ties. Each had 20 answers,
  presses of `p`, `z` or `x`, speed changes or reopenings. After each step the answers, journeys, bounds
  and length of the queue matched a separate model.
- About 90 odd times, speeds and CSV files. Terminals from 1×1 up, keys under a dialog, and pasted text.
- A review that was cut short, deleted in use, reached by a link, or open twice. A kill around `p`'s save,
  a failed save and a retry, an edit after `p`, and `--drop-stale` with standard error closed or full.
- `p` on six kinds of crowded file. It took at most 0.08 s with 500 reports, and 0.42 s with 1,000.

Below, the speed is 40, Titchwell is 52.963, 0.604, and Cley is 52.955, 1.050, which is 45 minutes away.

### Bug: an hour with no minutes is taken as an exact time, if its offset has a colon

    id,time,latitude,longitude,markings
    A,2026-10-17 07+01:00,52.963,0.604,
    B,2026-10-17 07:00+01:00,52.955,1.050,

Line 2 should be refused, as `07`, `07Z`, `07+01` and `07+0100` are. The rule is in src/reports.tests, "a
time needs a real date, and minutes if it has an hour", though not in README.md or NOTES.md. The program
reads A as 07:00 exactly, and says "At least 2 birds (2 by travel alone)", when one bird could have reached
Titchwell within that hour. It accepts `07+01:00 to 11+01:00` too.

### For the owner to decide
Each of these follows the rules as they're written, but can give a wrong count or journey with no warning.

1. **Should `p` join two sites through one rough report?** A is Titchwell at 08:00, C is Cley at 16:00, and
   B has only that date, at 52.959, 0.827 with an accuracy of 15000. `p` makes them one journey, so a
   flight of 30 km is confirmed without ever being asked about.
2. **Should `p` pass over a report that could be either of two birds?** Its choice can raise the count.
   At Titchwell, take `age=adult` at 08:00, `sex=male` at 08:10, an adult female at 09:00 and a juvenile
   male at 10:00. `p` joins the first two, and "At least 2 birds" becomes "At least 3". Also, README.md's
   "whichever is nearer in time" counts the reports that `p` has already joined. With an adult at 08:00,
   a juvenile at 10:40, and unmarked reports at 09:00 and 09:50, both go to the juvenile.
3. **Should a heading that's nearly `accuracy` be refused?** `accuracy (m)` is ignored, like any unknown
   column. Two reports at one time, 112 m apart and each with 100 there, are "At least 2 birds", not 1.
4. **Should markings be checked against a list?** `ring=not visible` conflicts with `ring=metal`, and
   counts a bird too many. So does a file that's cut short in its last cell, at `age=ad`. And `p` now
   joins `ring=red` to `rings=blue` without your seeing their cards.
5. **Should a note that looks as if it holds a row be refused?** In a CSV that's typed by hand, a ditto
   mark `"` as the last cell of two rows makes one quoted note, and the second report disappears.
6. **Should times without offsets be refused across a change of the clocks?** On 2026-10-25, Titchwell at
   01:50 summer time and Cley at 02:00 winter time count as two birds, though they're 70 minutes apart.
7. **Should the screen say when a search gave up?** With 150 reports across a county in half an hour, and
   `--accuracy 100`, the travel bound was 74 where 76 witnesses exist. A bound fell short in 2 of 120
   such files of 150 reports, and in none of over 1,000 files of 120 reports or fewer.

Three limits that you've already accepted behave as README.md says: `22:00-02:00` is an offset, reports
that are alike can swap ids, and several spans aren't fitted into one timetable.

## 2027-01-08, a second look, at 0a2fcfb
I looked where the review above didn't. I found one more small bug, which refuses a good file, and no lost
answer, panic or slow case. The code is unchanged, so that review's bug is still there. On the built program:
- Invisible characters and odd spaces at each position of the headings and of six markings cells, 1,080
  trials. About 110 more times, markings, positions and CSV layouts. Long ids, and control codes in notes.
- 25 bursts of 40 keys, which gave the same screen and file as the same keys typed singly. The mouse, stray
  escape sequences, Ctrl-Z, four signals, a closed terminal, and a save that hit a limit on file size.
- Reviews made by builds of 3950fd8 and df2ab7f, which kept their answers. Those builds refuse a new review.
- The two files swapped, one file as both, a CSV from a pipe, a dangling link, and odd or long file names.
- 90 files of 40 to 1,000 exact reports, whose travel bounds all matched a separate count of the fewest birds.
- Reading a journey of 1,000 long notes, zooming in on a long journey, and 500 spans of two months against
  a journey of 500 exact reports. The slowest key took about 1 s.

The speed and the sites are as above, and times are on 2026-10-17.

### Bug: some invisible characters stop the file from loading, if they're alone in a markings cell

    printf 'id,time,latitude,longitude,markings\nA,2026-10-17 08:00,52.963,0.604,\xe2\x80\x8e\n' > a.csv
    tmp/main a.csv a.json --speed 40

That cell looks empty, and holds a left-to-right mark (U+200E), which can come with pasted text. A should
load with no markings, since NOTES.md says that in markings "an invisible character such as a zero-width
space doesn't count". The program exits with 1 and "line 2: write the markings like age=adult; sex=male?",
though there's nothing to see there. It also refuses the mark after a semicolon with no marking to follow,
as in `age=adult;`. U+200F, U+202C and a soft hyphen do the same. All four are ignored at the end of
`age=adult`, and a zero-width space is ignored in each of these places.

### For the owner to decide
These follow the rules as they're written too.

8. **Should `z` take back an answer straight after `x` or `v`?** The help line calls it "undo". On
   examples/hoopoe.csv, press `s`, `s` and `d`, and withdraw the oldest answer with `x`. `z` doesn't bring
   it back, but withdraws "H6 and H8 are different birds" too. After a new speed, `z` keeps the speed and
   withdraws an answer. The status line says so, but the only way back is to find the link and answer again.
9. **Should "different" outlast the one report that it was saved on?** A, B and C are Titchwell at 08:00,
   08:30 and 10:00. Join A and B, and call that bird different from C, which is saved as B and C. Delete B
   as a duplicate, and pass `--drop-stale`. Both answers are listed, but nothing says that A and C are no
   longer kept apart, and `p` then joins them.
10. **Should a correction cost an answer about two other reports?** With those times and C as
    `age=juvenile`, join A and B, and then B and C. Correct A to `age=adult`, and pass `--edited keep
    --drop-stale`. It lists and drops B and C, which weren't edited, and keeps the adult A joined to B.
11. **Should the birds page say "One bird could explain every report." when margins leave that in doubt?**
    A is Titchwell at 08:00, B is 53.075, 0.827 at 08:23 with an accuracy of 5000, and C is Cley at 08:46.
    It says that, and lets you join all three, though the shortest way through B's margin needs 44 km/h.
    README.md gives this limit, but the screen doesn't.
12. **Should a `species` column with two values be refused?** README.md asks for one species, and the column
    is ignored. `p` joins a Hoopoe at 08:00 to a Wryneck at 09:00 at one site, and no card shows the species.

More on question 7: one rough report is enough. With 300 exact reports in two hours, adding a report that
had only a date, three days later, lowered the travel bound from 57 to 55. That was 1 of the 90 files above.

## What came of those two
Both bugs are fixed. The owner answered questions 1, 3 and 8 with changes to `p`, the headings and `z`,
which README.md describes. For all of the others, the program stays as it is.
