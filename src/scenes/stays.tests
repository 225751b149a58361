// The key p, which joins the birds that stayed put.
import server/scenarios { read_file, write_file }
import ../main {
  open, press, quit, saved_answers, saved_journeys, saved_review, screen, with_new_review,
}
import ../screens { down, end_key, list_rows }
import ./sheets { cley, hide, row, stay_and_flight, titchwell }

const two_stays: List<Text> = [
  row("A", "2026-10-17 08:00", titchwell),
  row("B", "2026-10-17 10:00", titchwell),
  row("C", "2026-10-17 08:00", cley),
  row("D", "2026-10-17 08:30", cley),
]

fn at_titchwell(times: [Str]) -> List<Text> {
  List.filled_by(times.size, index => row("ABC"[index..index + 1], times[index], titchwell))
}

test "p joins a bird that stayed put, whichever row is selected, and leaves its flight"
    with scenarios {
  with_new_review(stay_and_flight, app => {
    expect screen(app).contains("Queue (10)")
    press(app, "{end_key}p", "Saved: joined 3 links.")
    expect saved_answers() == "A and B (same), B and C (same), C and D (same)"
    expect screen(app).contains("Journeys (2)")
      and list_rows(screen(app)) == ["D and E 29.9 km 3 h 00"]
    quit(app)

    reopened = open()
    press(reopened, "", "Queue (1)  2 Journeys (2)  3 Answers (3)")
    expect list_rows(screen(reopened)) == ["D and E 29.9 km 3 h 00"]
  })
}

test "p joins each site's bird, and then has nothing to join" with scenarios {
  with_new_review(two_stays, app => {
    first_links = list_rows(screen(app))
    press(app, "p", "No uncertain links are left.")
    expect saved_answers() == "C and D (same), A and B (same)"
    expect screen(app).contains("At least 2 birds (2 by travel alone)")
    joined = read_file("out.json")
    press(app, "p", "There's nothing to join.")
    expect read_file("out.json") == joined
    press(app, "z", "Withdrawn: 2 answers.")
    expect list_rows(screen(app)) == first_links and first_links.size == 4
  })
}

test "p leaves a gap of just over 24 hours" with scenarios {
  rows = at_titchwell(["2026-10-17 08:00", "2026-10-18 08:00", "2026-10-19 08:01"])
  with_new_review(rows, app => {
    press(app, "p", "Saved: joined 1 link.")
    expect list_rows(screen(app)) == ["B and C 0 m 24 h 01"]
  })
}

test "p joins gaps of exactly 24 hours" with scenarios {
  rows = at_titchwell(["2026-10-17 08:00", "2026-10-18 08:00", "2026-10-19 08:00"])
  with_new_review(rows, app => {
    press(app, "p", "Saved: joined 2 links.")
    expect saved_journeys() == [["A", "B", "C"]]
  })
}

test "p goes by the gap between two spans" with scenarios {
  (date, message) =
    each(("2026-10-19", "Saved: joined 1 link."), ("2026-10-20", "There's nothing to join."))
  with_new_review(at_titchwell(["2026-10-17", date]), app => press(app, "p", message))
}

test "p goes by the distance less the margins" with scenarios {
  rows = [row("A", "2026-10-17 08:00", titchwell), row("B", "2026-10-17 09:00", hide)]
  (accuracy, metres, message) =
    each((55, 2, "There's nothing to join."), (56, 0, "Saved: joined 1 link."))
  with_new_review(rows, "--accuracy {accuracy}", app => {
    expect list_rows(screen(app)) == ["A and B {metres} m 1 h 00"]
    press(app, "p", message)
  })
}

test "p passes over an unknown link" with scenarios {
  with_new_review(two_stays, app => {
    press(app, "up", "Saved: joined 1 link.")
    expect saved_answers() == "C and D (unknown), A and B (same)"
    expect list_rows(screen(app)) == ["? C and D 0 m 30 min"]
  })
}

test "p doesn't confirm a flight through a vague report, whose links can still be answered"
    with scenarios {
  rows = [
    row("A", "2026-10-17 08:00", titchwell),
    row("B", "2026-10-17", "52.959,0.827", accuracy: "15000"),
    row("C", "2026-10-17 16:00", cley),
    row("D", "2026-10-17 09:00", titchwell),
  ]
  with_new_review(rows, app => {
    press(app, "p", "Saved: joined 1 link.")
    expect saved_answers() == "A and D (same)" and screen(app).contains("Journeys (3)")
    expect list_rows(screen(app))
      == ["B and A 0 m 0 s", "B and C 0 m 0 s", "D and C 29.9 km 7 h 00"]
    press(app, "p", "There's nothing to join.")
    (keys, other) = each(("s", "A"), ("{down}s", "C"))
    press(app, keys, "Saved: B and {other} are the same bird.")
  })
}

test "p doesn't join the 1st to the 30th through a report of the whole month" with scenarios {
  rows = at_titchwell(["2026-10-01 08:00", "2026-10-01 to 2026-10-30", "2026-10-30 08:00"])
  with_new_review(rows, app => press(app, "p", "There's nothing to join."))
}

test "p takes a margin of up to 1,000 m, and a span of up to 24 hours" with scenarios {
  (time, accuracy, options, is_joined) = each(
    ("2026-10-17 09:00", "1000", "", true),
    ("2026-10-17 09:00", "1001", "", false),
    ("2026-10-17 09:00", "", "--accuracy 1000", true),
    ("2026-10-17 09:00", "", "--accuracy 1001", false),
    ("2026-10-17", "", "", true),
    ("2026-10-17 07:00 to 2026-10-18 07:00", "", "", true),
    ("2026-10-17 07:00 to 2026-10-18 07:01", "", "", false),
  )
  rows = [row("A", "2026-10-17 08:00", titchwell), row("B", time, titchwell, accuracy: accuracy)]
  with_new_review(rows, options, app => {
    press(app, "p", if is_joined { "Saved: joined 1 link." } else { "There's nothing to join." })
  })
}

test "p can raise the count, if a report could be either of two birds" with scenarios {
  rows = [
    row("1", "2026-10-17 08:00", titchwell, "age=adult"),
    row("2", "2026-10-17 08:10", titchwell, "sex=male"),
    row("3", "2026-10-17 09:00", titchwell, "age=adult; sex=female"),
    row("4", "2026-10-17 10:00", titchwell, "age=juvenile; sex=male"),
  ]
  with_new_review(rows, app => {
    expect screen(app).contains("At least 2 birds")
    press(app, "p", "At least 3 birds")
  })
}

test "x takes back one of p's answers alone" with scenarios {
  with_new_review(stay_and_flight, app => {
    press(app, "p3{down}x", "Withdrawn: B and C are the same bird.")
    expect saved_journeys() == [["A", "B"], ["C", "D"], ["E"]]
  })
}

test "p joins nothing if the review was changed from outside" with scenarios {
  with_new_review(stay_and_flight, app => {
    opened = read_file("out.json") else panic("it was saved")
    press(app, "2pm", "Map, zoomed")
    expect read_file("out.json") == opened

    write_file("out.json", opened + " ")
    press(app, "1p", "Not saved: another program has changed the review")
    expect screen(app).contains("Queue (10)  2 Journeys (5)  3 Answers (0)")
    expect read_file("out.json") == opened + " "
  })
}

test "p is saved whole or not at all, despite a kill, a power cut or a failing disk"
    with scenarios {
  with_new_review(stay_and_flight, app => {
    simulate(() => {
      app.type_text("p")
      scenarios.wait(2s)
    })

    was_accepted = screen(app).contains("Saved: joined 3 links.")
    scenarios.power_loss()
    count = saved_review().answers.size
    expect count == 3 or (not was_accepted and count == 0)
  })
}

test "five reports that conflict in a ring count as two birds, and after p as three"
    with scenarios {
  rows = [
    row("A", "2026-10-17 08:00", titchwell, "a=1; e=2"),
    row("B", "2026-10-17 09:00", titchwell, "a=2; b=1"),
    row("C", "2026-10-17 10:00", titchwell, "b=2; c=1"),
    row("D", "2026-10-17 11:00", titchwell, "c=2; d=1"),
    row("E", "2026-10-17 12:00", titchwell, "d=2; e=1"),
  ]
  with_new_review(rows, app => {
    expect screen(app).contains("At least 2 birds (1 by travel alone)")
    expect screen(app).contains("Queue (5)")
    press(app, "p", "No uncertain links are left.")
    expect saved_answers() == "A and C (same), B and D (same)"
    expect screen(app).contains("At least 3 birds (1 by travel alone)")
  })
}
