// The key z, which undoes the latest change.
import server/scenarios { read_file }
import ../main { open, press, quit, saved_answers, saved_review, screen, with_new_review }
import ../screens { down, end_key, list_rows }
import ./sheets { stay_and_flight }

// The answers page has the newest first, so this withdraws the oldest.
const withdraw_oldest = "3{end_key}x"

test "z puts withdrawn answers back in their places, and then goes further back" with scenarios {
  with_new_review(stay_and_flight, app => {
    press(app, "ssd", "Saved: C and D are different birds.")
    earlier = read_file("out.json")
    press(app, withdraw_oldest, "Withdrawn: A and B are the same bird.")
    press(app, "z", "Restored: A and B are the same bird.")
    expect read_file("out.json") == earlier

    press(app, withdraw_oldest.repeat(2), "Withdrawn: B and C are the same bird.")
    press(app, "z", "Restored: B and C are the same bird.")
    press(app, "z", "Restored: A and B are the same bird.")
    press(app, "z", "Withdrawn: C and D are different birds.")
    expect saved_answers() == "A and B (same), B and C (same)"
  })
}

test "z restores the speed, and keeps the answer before it" with scenarios {
  with_new_review(stay_and_flight, app => {
    press(app, "sv50\r", "Saved: the speed is 50 km/h.")
    press(app, "z", "Restored: the speed is 40 km/h.")
    expect saved_review().speed_kmh == 40 and saved_answers() == "A and B (same)"
    press(app, "z", "Withdrawn: A and B are the same bird.")
    press(app, "z", "There's no answer to undo.")
  })
}

test "on reopening, z withdraws the latest answer, and the speed stays" with scenarios {
  with_new_review(stay_and_flight, app => {
    press(app, "sv50\r", "Saved: the speed is 50 km/h.")
    quit(app)
    (options, speed) = each(("", "50.000"), ("--speed 60", "60.000"))
    press(open(options), "z", "Withdrawn: A and B are the same bird.")
    expect "{saved_review().speed_kmh}" == speed and saved_review().answers.is_empty()
  })
}

test "z takes back all that p added, and then the answer before that" with scenarios {
  with_new_review(stay_and_flight, app => {
    press(app, "{down.repeat(6)}u", "Saved: D and E may or may not be one bird.")
    earlier = read_file("out.json")
    press(app, "p", "Answers (4)")
    press(app, "z", "Withdrawn: 3 answers.")
    expect screen(app).contains("Queue (10)  2 Journeys (5)  3 Answers (1)")
    expect read_file("out.json") == earlier
    press(app, "z", "Withdrawn: D and E may or may not be one bird.")
  })
}

test "on reopening, z takes back p's answers one at a time" with scenarios {
  with_new_review(stay_and_flight, app => {
    press(app, "p", "Saved: joined 3 links.")
    quit(app)
    press(open(), "z", "Withdrawn: C and D are the same bird.")
    expect saved_answers() == "A and B (same), B and C (same)"
  })
}

test "p is one step for z, even after another answer" with scenarios {
  with_new_review(stay_and_flight, app => {
    press(app, "psz", "Withdrawn: D and E are the same bird.")
    press(app, "z", "Withdrawn: 3 answers.")
    expect saved_review().answers.is_empty()
  })
}

test "p is one step for z, even after one of its answers was withdrawn" with scenarios {
  with_new_review(stay_and_flight, app => {
    press(app, "p3{down}xp", "Withdrawn: B and C are the same bird.")
    press(app, "z", "Restored: B and C are the same bird.")
    expect saved_answers() == "A and B (same), B and C (same), C and D (same)"
    press(app, "z", "Withdrawn: 3 answers.")
    expect saved_review().answers.is_empty()
  })
}

test "z undoes a speed that only just fits a flight, and not one that was refused" with scenarios {
  with_new_review(stay_and_flight, app => {
    press(app, "ps", "Saved: D and E are the same bird.")
    earlier = read_file("out.json")
    press(app, "v9.962\r", "Refused: the flight between D and E would be too fast.")
    expect screen(app).words().list().join(" ").contains("too fast. Split that journey first.")
    expect read_file("out.json") == earlier

    press(app, "v9.963\r", "Saved: the speed is 9.963 km/h.")
    press(app, "z", "Restored: the speed is 40 km/h.")
    press(app, "z", "Withdrawn: D and E are the same bird.")
  })
}

test "z restores a withdrawn answer of different, and the count with it" with scenarios {
  with_new_review(stay_and_flight, app => {
    press(app, "d3x", "Withdrawn: A and B are different birds.")
    press(app, "z", "Restored: A and B are different birds.")
    expect screen(app).contains("At least 2 birds (1 by travel alone)")
    expect screen(app).contains("Queue (9)")
  })
}

test "z restores a withdrawn answer of unknown, which sends its link to the back" with scenarios {
  with_new_review(stay_and_flight, app => {
    press(app, "u3x", "Withdrawn: A and B may or may not be one bird.")
    press(app, "z", "Restored: A and B may or may not be one bird.")
    press(app, "1", "? A and B")
    links = list_rows(screen(app))
    expect screen(app).contains("Queue (10)") and links[9..] == ["? A and B 0 m 1 h 00"]
  })
}
