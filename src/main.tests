// Runs the real main on a simulated machine, for the tests in scenes/, which has a file for each
// feature.
import extra/tui
import server/scenarios {
  HostProcess, becomes_true, read_file, run_command, start_command, write_file,
}
import ./saved { SavedAnswer, SavedReview }
import ./scenes/sheets {
  cley, hide, row, stay_and_flight, titchwell, usual_last_headings, write_reports,
}
import ./screens { down, end_key, list_rows }

// Runs the scene on a machine that has these reports, and no review yet.
pub fn with_reports(rows: [Text], last_headings: Str = usual_last_headings, scene: fn()) {
  scenarios.run(main, autostart: false, () => {
    write_reports(rows, last_headings)
    scene()
  })
}

// Starts from a new review of these reports at 40 km/h, with its first screen showing.
pub fn with_new_review(rows: [Text], options: Str = "", scene: fn(HostProcess)) {
  with_reports(rows, () => {
    app = open("--speed 40 {options}")
    press(app, "", "q quit")
    scene(app)
  })
}

pub fn open(options: Str = "") -> HostProcess {
  start_command("in.csv out.json {options}", has_terminal: true)
}

pub fn screen(app: HostProcess) -> Text {
  var pane = tui.Pane.new(80, 24, 0)
  _ = pane.push(app.terminal_output().bytes)
  pane.frame(0).text()
}

// Types the keys, and waits for the screen to show the text.
pub fn press(app: HostProcess, keys: Str, expected: Str) {
  app.type_text(keys)
  expect becomes_true(5s, () => screen(app).contains(expected))
}

pub fn quit(app: HostProcess) {
  app.type_text("q")
  expect app.wait_for_exit(5s) == 0
}

// `output` is all that the terminal was sent, including any lists from before the screen opened.
pub data Visit { screen: Text, output: Text }

// Opens the review, and quits at once.
pub fn visit(options: Str = "") -> Visit {
  app = open(options)
  press(app, "", "q quit")
  shown = screen(app)
  quit(app)
  Visit { screen: shown, output: app.terminal_output() }
}

// Expects the run to stop with the review untouched, and returns what it said.
pub fn refusal(options: Str = "") -> Text {
  earlier = read_file("out.json")
  result = run_command("in.csv out.json {options}")
  expect read_file("out.json") == earlier
  expect result.exit_code == 1 and result.stdout == ""
  result.stderr
}

pub fn saved_review() -> SavedReview {
  saved.decode(read_file("out.json") else panic("nothing was saved"))
}

pub fn saved_journeys() -> List<List<Text>> { saved_review().journeys }

pub fn saved_answers() -> Text {
  saved_review().answers.map(answer => answer.text()).join(", ")
}

// Makes a review of `three_reports` that has one answer.
pub fn join_a_and_b() {
  app = open("--speed 30")
  press(app, "s", "Saved: a and b")
  quit(app)
}

pub const a_is_b = SavedAnswer { a: "A", b: "B", verdict: :same }

const two_stays: List<Text> = [
  row("A", "2026-10-17 08:00", titchwell),
  row("B", "2026-10-17 10:00", titchwell),
  row("C", "2026-10-17 08:00", cley),
  row("D", "2026-10-17 08:30", cley),
]

test "p joins a bird that stayed put, whichever row is selected, and leaves its flight"
    with scenarios {
  with_new_review(stay_and_flight, app => {
    expect screen(app).contains("Queue (10)")
    press(app, "{end_key}p", "Saved: joined 3 links.")
    expect saved_answers() == "A and B (same), B and C (same), C and D (same)"
    expect screen(app).contains("Journeys (2)")
      and list_rows(screen(app)) == ["D and E 29.9 km 3 h 00"]
    quit(app)

    reopened = open()
    press(reopened, "", "Queue (1)  2 Journeys (2)  3 Answers (3)")
    expect list_rows(screen(reopened)) == ["D and E 29.9 km 3 h 00"]
  })
}

test "p joins each site's bird, and then has nothing to join" with scenarios {
  with_new_review(two_stays, app => {
    first_links = list_rows(screen(app))
    press(app, "p", "No uncertain links are left.")
    expect saved_answers() == "C and D (same), A and B (same)"
    expect screen(app).contains("At least 2 birds (2 by travel alone)")
    joined = read_file("out.json")
    press(app, "p", "There's nothing to join.")
    expect read_file("out.json") == joined
    press(app, "z", "Withdrawn: 2 answers.")
    expect list_rows(screen(app)) == first_links and first_links.size == 4
  })
}

fn at_titchwell(times: [Str]) -> List<Text> {
  List.filled_by(times.size, index => row("ABC"[index..index + 1], times[index], titchwell))
}

test "p leaves a gap of just over 24 hours" with scenarios {
  rows = at_titchwell(["2026-10-17 08:00", "2026-10-18 08:00", "2026-10-19 08:01"])
  with_new_review(rows, app => {
    press(app, "p", "Saved: joined 1 link.")
    expect list_rows(screen(app)) == ["B and C 0 m 24 h 01"]
  })
}

test "p joins gaps of exactly 24 hours" with scenarios {
  rows = at_titchwell(["2026-10-17 08:00", "2026-10-18 08:00", "2026-10-19 08:00"])
  with_new_review(rows, app => {
    press(app, "p", "Saved: joined 2 links.")
    expect saved_journeys() == [["A", "B", "C"]]
  })
}

test "p goes by the gap between two spans" with scenarios {
  (date, message) =
    each(("2026-10-19", "Saved: joined 1 link."), ("2026-10-20", "There's nothing to join."))
  with_new_review(at_titchwell(["2026-10-17", date]), app => press(app, "p", message))
}

test "p goes by the distance less the margins" with scenarios {
  rows = [row("A", "2026-10-17 08:00", titchwell), row("B", "2026-10-17 09:00", hide)]
  (accuracy, metres, message) =
    each((55, 2, "There's nothing to join."), (56, 0, "Saved: joined 1 link."))
  with_new_review(rows, "--accuracy {accuracy}", app => {
    expect list_rows(screen(app)) == ["A and B {metres} m 1 h 00"]
    press(app, "p", message)
  })
}

test "p passes over an unknown link" with scenarios {
  with_new_review(two_stays, app => {
    press(app, "up", "Saved: joined 1 link.")
    expect saved_answers() == "C and D (unknown), A and B (same)"
    expect list_rows(screen(app)) == ["? C and D 0 m 30 min"]
  })
}

test "x takes back one of p's answers alone" with scenarios {
  with_new_review(stay_and_flight, app => {
    press(app, "p3{down}x", "Withdrawn: B and C are the same bird.")
    expect saved_journeys() == [["A", "B"], ["C", "D"], ["E"]]
  })
}

test "p joins nothing if the review was changed from outside" with scenarios {
  with_new_review(stay_and_flight, app => {
    opened = read_file("out.json") else panic("it was saved")
    press(app, "2pm", "Map, zoomed")
    expect read_file("out.json") == opened

    write_file("out.json", opened + " ")
    press(app, "1p", "Not saved: another program has changed the review")
    expect screen(app).contains("Queue (10)  2 Journeys (5)  3 Answers (0)")
    expect read_file("out.json") == opened + " "
  })
}

test "p is saved whole or not at all, despite a kill, a power cut or a failing disk"
    with scenarios {
  with_new_review(stay_and_flight, app => {
    simulate(() => {
      app.type_text("p")
      scenarios.wait(2s)
    })

    was_accepted = screen(app).contains("Saved: joined 3 links.")
    scenarios.power_loss()
    count = saved_review().answers.size
    expect count == 3 or (not was_accepted and count == 0)
  })
}

test "z takes back all that p added, and then the answer before that" with scenarios {
  with_new_review(stay_and_flight, app => {
    press(app, "{down.repeat(6)}u", "Saved: D and E may or may not be one bird.")
    earlier = read_file("out.json")
    press(app, "p", "Answers (4)")
    press(app, "z", "Withdrawn: 3 answers.")
    expect screen(app).contains("Queue (10)  2 Journeys (5)  3 Answers (1)")
    expect read_file("out.json") == earlier
    press(app, "z", "Withdrawn: D and E may or may not be one bird.")
  })
}

test "on reopening, z takes back p's answers one at a time" with scenarios {
  with_new_review(stay_and_flight, app => {
    press(app, "p", "Saved: joined 3 links.")
    quit(app)
    press(open(), "z", "Withdrawn: C and D are the same bird.")
    expect saved_answers() == "A and B (same), B and C (same)"
  })
}

test "p is one step for z, even after another answer" with scenarios {
  with_new_review(stay_and_flight, app => {
    press(app, "psz", "Withdrawn: D and E are the same bird.")
    press(app, "z", "Withdrawn: 3 answers.")
    expect saved_review().answers.is_empty()
  })
}

// The answers page has the newest first, so this withdraws the oldest.
const withdraw_oldest = "3{end_key}x"

test "z puts withdrawn answers back in their places, and then goes further back" with scenarios {
  with_new_review(stay_and_flight, app => {
    press(app, "ssd", "Saved: C and D are different birds.")
    earlier = read_file("out.json")
    press(app, withdraw_oldest, "Withdrawn: A and B are the same bird.")
    press(app, "z", "Restored: A and B are the same bird.")
    expect read_file("out.json") == earlier

    press(app, withdraw_oldest.repeat(2), "Withdrawn: B and C are the same bird.")
    press(app, "z", "Restored: B and C are the same bird.")
    press(app, "z", "Restored: A and B are the same bird.")
    press(app, "z", "Withdrawn: C and D are different birds.")
    expect saved_answers() == "A and B (same), B and C (same)"
  })
}

test "z restores the speed, and keeps the answer before it" with scenarios {
  with_new_review(stay_and_flight, app => {
    press(app, "sv50\r", "Saved: the speed is 50 km/h.")
    press(app, "z", "Restored: the speed is 40 km/h.")
    expect saved_review().speed_kmh == 40 and saved_answers() == "A and B (same)"
    press(app, "z", "Withdrawn: A and B are the same bird.")
    press(app, "z", "There's no answer to undo.")
  })
}

test "on reopening, z withdraws the latest answer, and the speed stays" with scenarios {
  with_new_review(stay_and_flight, app => {
    press(app, "sv50\r", "Saved: the speed is 50 km/h.")
    quit(app)
    (options, speed) = each(("", "50.000"), ("--speed 60", "60.000"))
    press(open(options), "z", "Withdrawn: A and B are the same bird.")
    expect "{saved_review().speed_kmh}" == speed and saved_review().answers.is_empty()
  })
}

test "p is one step for z, even after one of its answers was withdrawn" with scenarios {
  with_new_review(stay_and_flight, app => {
    press(app, "p3{down}xp", "Withdrawn: B and C are the same bird.")
    press(app, "z", "Restored: B and C are the same bird.")
    expect saved_answers() == "A and B (same), B and C (same), C and D (same)"
    press(app, "z", "Withdrawn: 3 answers.")
    expect saved_review().answers.is_empty()
  })
}

test "p doesn't confirm a flight through a vague report, whose links can still be answered"
    with scenarios {
  rows = [
    row("A", "2026-10-17 08:00", titchwell),
    row("B", "2026-10-17", "52.959,0.827", accuracy: "15000"),
    row("C", "2026-10-17 16:00", cley),
    row("D", "2026-10-17 09:00", titchwell),
  ]
  with_new_review(rows, app => {
    press(app, "p", "Saved: joined 1 link.")
    expect saved_answers() == "A and D (same)" and screen(app).contains("Journeys (3)")
    expect list_rows(screen(app))
      == ["B and A 0 m 0 s", "B and C 0 m 0 s", "D and C 29.9 km 7 h 00"]
    press(app, "p", "There's nothing to join.")
    (keys, other) = each(("s", "A"), ("{down}s", "C"))
    press(app, keys, "Saved: B and {other} are the same bird.")
  })
}

test "p doesn't join the 1st to the 30th through a report of the whole month" with scenarios {
  rows = at_titchwell(["2026-10-01 08:00", "2026-10-01 to 2026-10-30", "2026-10-30 08:00"])
  with_new_review(rows, app => press(app, "p", "There's nothing to join."))
}

test "p takes a margin of up to 1,000 m, and a span of up to 24 hours" with scenarios {
  (time, accuracy, options, is_joined) = each(
    ("2026-10-17 09:00", "1000", "", true),
    ("2026-10-17 09:00", "1001", "", false),
    ("2026-10-17 09:00", "", "--accuracy 1000", true),
    ("2026-10-17 09:00", "", "--accuracy 1001", false),
    ("2026-10-17", "", "", true),
    ("2026-10-17 07:00 to 2026-10-18 07:00", "", "", true),
    ("2026-10-17 07:00 to 2026-10-18 07:01", "", "", false),
  )
  rows = [row("A", "2026-10-17 08:00", titchwell), row("B", time, titchwell, accuracy: accuracy)]
  with_new_review(rows, options, app => {
    press(app, "p", if is_joined { "Saved: joined 1 link." } else { "There's nothing to join." })
  })
}

test "p can raise the count, if a report could be either of two birds" with scenarios {
  rows = [
    row("1", "2026-10-17 08:00", titchwell, "age=adult"),
    row("2", "2026-10-17 08:10", titchwell, "sex=male"),
    row("3", "2026-10-17 09:00", titchwell, "age=adult; sex=female"),
    row("4", "2026-10-17 10:00", titchwell, "age=juvenile; sex=male"),
  ]
  with_new_review(rows, app => {
    expect screen(app).contains("At least 2 birds")
    press(app, "p", "At least 3 birds")
  })
}
