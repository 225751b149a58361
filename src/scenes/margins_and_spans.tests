// Reports whose place or time is rough.
import server/scenarios
import ../main {
  a_is_b, press, quit, refusal, saved_journeys, saved_review, screen, visit, with_new_review,
}
import ../screens { list_rows }
import ./sheets { cley, hide, row, titchwell, titchwell_and_cley, two_watchers }

test "two watchers saw two birds if their margins don't meet" with scenarios {
  with_new_review(each(two_watchers(), two_watchers("56", "55")), app => {
    expect screen(app).contains("At least 2 birds (2 by travel alone)")
    expect screen(app).contains("Queue (0)")
  })
}

test "two watchers may have seen one bird if their margins just meet" with scenarios {
  with_new_review(two_watchers("56", "56"), app => {
    expect screen(app).contains("At least 1 bird ")
      and list_rows(screen(app)) == ["A and B 0 m 0 s"]
    expect screen(app).count("±56 m") == 2
  })
}

test "two birds can't be joined through a report with a wide margin" with scenarios {
  rows = [
    row("A", "2026-10-17 08:00", titchwell),
    row("C", "2026-10-17 08:10", cley),
    row("B", "2026-10-17 08:05", "52.959,0.827", accuracy: "20000"),
  ]
  with_new_review(rows, app => {
    expect screen(app).contains("At least 2 birds (2 by travel alone)")
    expect list_rows(screen(app)) == ["A and B 0 m 5 min", "B and C 0 m 5 min"]
    expect screen(app).contains("±20000 m") and screen(app).count("±") == 1
    press(app, "s", "No uncertain links are left.")
  })
}

test "the default accuracy doesn't apply to a report that gives its own, even 0" with scenarios {
  with_new_review(two_watchers("0"), "--accuracy 100", app => {
    expect screen(app).contains("At least 2 birds (2 by travel alone)")
    expect screen(app).contains("Queue (0)")
  })
}

test "the default accuracy is saved, and lowering it makes answers stale" with scenarios {
  with_new_review(two_watchers(), "--accuracy 100", app => {
    expect screen(app).count("±100 m") == 3  // It's beside the speed, and on both cards.
    press(app, "s", "Saved: A and B")
    quit(app)
    expect visit().screen.contains("2 reports · 40 km/h · ±100 m")
    expect saved_review().answers == [a_is_b] and saved_review().default_accuracy_metres == 100

    said = refusal("--accuracy {each(50, 0)}")
    expect said.contains("no longer hold:\n  A and B (same): ") and not said.contains("edited")
    expect visit("--accuracy 50 --drop-stale").screen.contains("At least 2 birds")
    expect saved_review().answers.is_empty() and saved_review().default_accuracy_metres == 50
    expect not visit("--accuracy 0").screen.contains("±")
  })
}

test "changing the speed or taking back an answer keeps the default accuracy" with scenarios {
  with_new_review(two_watchers(), "--accuracy 100000", app => {
    press(app, "szv50\r", "50 km/h · ±100000 m")
    expect saved_review().default_accuracy_metres == 100_000
  })
}

test "a span is in reach if any of its moments is, and is listed by its start" with scenarios {
  (time, first, second) = each(
    ("2026-10-17 08:00 to 08:45", "A", "B"),
    ("2026-10-17 07:15 to 08:10", "B", "A"),
    ("2026-10-17", "B", "A"),
    ("2026-10-16 to 2026-10-17", "B", "A"),
  )
  with_new_review(titchwell_and_cley(time).reversed(), app => {
    expect list_rows(screen(app)) == ["{first} and {second} 29.9 km 0 s"]
    press(app, "s4", "One bird could explain every report.")
    expect saved_journeys() == [[first, second]]
  })
}

test "a span that's too short at both ends is another bird" with scenarios {
  with_new_review(titchwell_and_cley("2026-10-17 07:16 to 08:44"), app => {
    expect screen(app).contains("At least 2 birds (2 by travel alone)")
    expect screen(app).contains("Queue (0)")
  })
}

test "a bird seen at Titchwell every hour can't also be that morning's Cley bird" with scenarios {
  rows = [
    row("A", "2026-10-17 08:00", titchwell),
    row("B", "2026-10-17 09:00", titchwell),
    row("C", "2026-10-17 08:00 to 09:00", cley),
  ]
  with_new_review(rows, app => {
    expect screen(app).contains("At least 1 bird ") and screen(app).contains("Queue (3)")
    press(app, "4", "Any two journeys could be one bird.")
    press(app, "1s", "Saved: A and B are the same bird.")
    expect screen(app).contains("At least 2 birds (1 by travel alone)")
    expect screen(app).contains("Queue (0)")
    press(app, "4", "C has no moment that fits")
    press(app, "1v60\r", "Queue (1)")
    press(app, "s", "Journeys (1)")
    press(app, "v59\r", "Refused: C has no moment that fits")
    quit(app)
    expect saved_review().speed_kmh == 60 and saved_journeys() == [["A", "C", "B"]]
    expect refusal("--speed 59").contains("A and C (same): C has no moment that fits")
  })
}

test "the queue goes by the distance less the margins, and then by the gap" with scenarios {
  rows = [
    row("A", "2026-10-17 08:00 to 10:00", titchwell),
    row("B", "2026-10-17 09:30", hide),
    row("C", "2026-10-17 12:00", titchwell),
  ]
  (options, expected) = each(
    ("--accuracy 100", "A and B 0 m 0 s, A and C 0 m 2 h 00, B and C 0 m 2 h 30"),
    ("", "A and C 0 m 2 h 00, A and B 112 m 0 s, B and C 112 m 2 h 30"),
  )
  with_new_review(rows, options, app => { expect list_rows(screen(app)).join(", ") == expected })
}
