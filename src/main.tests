// Runs the real main on a simulated machine, for the tests in scenes/, which has a file for each
// feature.
import extra/tui
import server/scenarios {
  HostProcess, becomes_true, read_file, run_command, start_command, write_file,
}
import ./samples { Age }
import ./saved { SavedAnswer, SavedReview }
import ./scenes/sheets {
  cley, hide, row, stay_and_flight, titchwell, titchwell_and_cley, two_watchers,
  usual_last_headings, write_reports,
}
import ./screens { down, end_key, list_rows }

// Runs the scene on a machine that has these reports, and no review yet.
pub fn with_reports(rows: [Text], last_headings: Str = usual_last_headings, scene: fn()) {
  scenarios.run(main, autostart: false, () => {
    write_reports(rows, last_headings)
    scene()
  })
}

// Starts from a new review of these reports at 40 km/h, with its first screen showing.
pub fn with_new_review(rows: [Text], options: Str = "", scene: fn(HostProcess)) {
  with_reports(rows, () => {
    app = open("--speed 40 {options}")
    press(app, "", "q quit")
    scene(app)
  })
}

pub fn open(options: Str = "") -> HostProcess {
  start_command("in.csv out.json {options}", has_terminal: true)
}

pub fn screen(app: HostProcess) -> Text {
  var pane = tui.Pane.new(80, 24, 0)
  _ = pane.push(app.terminal_output().bytes)
  pane.frame(0).text()
}

// Types the keys, and waits for the screen to show the text.
pub fn press(app: HostProcess, keys: Str, expected: Str) {
  app.type_text(keys)
  expect becomes_true(5s, () => screen(app).contains(expected))
}

pub fn quit(app: HostProcess) {
  app.type_text("q")
  expect app.wait_for_exit(5s) == 0
}

// `output` is all that the terminal was sent, including any lists from before the screen opened.
pub data Visit { screen: Text, output: Text }

// Opens the review, and quits at once.
pub fn visit(options: Str = "") -> Visit {
  app = open(options)
  press(app, "", "q quit")
  shown = screen(app)
  quit(app)
  Visit { screen: shown, output: app.terminal_output() }
}

// Expects the run to stop with the review untouched, and returns what it said.
pub fn refusal(options: Str = "") -> Text {
  earlier = read_file("out.json")
  result = run_command("in.csv out.json {options}")
  expect read_file("out.json") == earlier
  expect result.exit_code == 1 and result.stdout == ""
  result.stderr
}

pub fn saved_review() -> SavedReview {
  saved.decode(read_file("out.json") else panic("nothing was saved"))
}

pub fn saved_journeys() -> List<List<Text>> { saved_review().journeys }

pub fn saved_answers() -> Text {
  saved_review().answers.map(answer => answer.text()).join(", ")
}

// Makes a review of `three_reports` that has one answer.
pub fn join_a_and_b() {
  app = open("--speed 30")
  press(app, "s", "Saved: a and b")
  quit(app)
}

pub const a_is_b = SavedAnswer { a: "A", b: "B", verdict: :same }

const coast: List<Text> = [
  row("1", "2026-10-17 08:00", titchwell),
  row("2", "2026-10-17 10:00", titchwell),
  row("3", "2026-10-17 14:00", cley),
]

const renumbered_coast: List<Text> = [
  row("1", "2026-10-17 14:00", cley),
  row("2", "2026-10-17 08:00", titchwell),
  row("3", "2026-10-17 10:00", titchwell),
]

const one_is_two = SavedAnswer { a: "1", b: "2", verdict: :same }
const two_is_not_three = SavedAnswer { a: "2", b: "3", verdict: :different }

// Starts from a review of `coast` that has those two answers.
fn with_coast_review(scene: fn()) {
  with_reports(coast, () => {
    app = open("--speed 40")
    press(app, "s", "Saved: 1 and 2 are the same bird.")
    press(app, "d", "Saved: 2 and 3 are different birds.")
    quit(app)
    scene()
  })
}

const edited_heading = "These reports have been edited since the review was saved:\n"

const both_choices =
  "birds: pass --edited keep if these are corrections, or --edited forget to forget their answers\n"

test "renumbering the reports doesn't move their answers" with scenarios {
  with_coast_review(() => {
    write_reports(renumbered_coast)
    expect refusal(each("", "--drop-stale --speed 50"))
      == edited_heading
        + "  report 1: the time was 2026-10-17 08:00 and is 2026-10-17 14:00; "
        + "the position was (52.963000, 0.604000) and is (52.955000, 1.050000)\n"
        + "  report 2: the time was 2026-10-17 10:00 and is 2026-10-17 08:00\n"
        + "  report 3: the time was 2026-10-17 14:00 and is 2026-10-17 10:00; "
        + "the position was (52.955000, 1.050000) and is (52.963000, 0.604000)\n"
        + both_choices
  })
}

test "a correction keeps its answers on request, and isn't asked about again" with scenarios {
  with_coast_review(() => {
    write_reports([coast[0], coast[1], row("3", "2026-10-17 14:30", cley)])
    listing = "  report 3: the time was 2026-10-17 14:00 and is 2026-10-17 14:30"
    expect refusal() == "{edited_heading}{listing}\n{both_choices}"

    Visit { screen: shown, output: said } = visit("--edited keep")
    expect shown.contains("At least 2 birds (1 by travel alone)") and said.contains(listing)
    expect not visit().output.contains("edited")
    expect saved_review().answers == [one_is_two, two_is_not_three]
  })
}

test "after renumbering, every answer is listed and forgotten on request" with scenarios {
  with_coast_review(() => {
    write_reports(renumbered_coast)
    Visit { screen: shown, output: said } = visit("--edited forget")
    for id in 1..=3 { expect said.contains("report {id}: the time was") }
    expect said.contains("1 and 2 (same)") and said.contains("2 and 3 (different)")
    expect shown.contains("Queue (3)  2 Journeys (3)  3 Answers (0)")
    expect saved_review().answers.is_empty()
  })
}

test "only the answers that name an edited report are forgotten" with scenarios {
  with_coast_review(() => {
    write_reports([coast[0], coast[1], row("3", "2026-10-17 14:30", cley)])
    Visit { screen: shown, output: said } = visit("--edited forget")
    expect said.contains("2 and 3 (different)") and not said.contains("1 and 2 (same)")
    expect shown.contains("At least 1 bird ") and shown.contains("Queue (1)")
    expect not visit().output.contains("edited")
    expect saved_review().answers == [one_is_two]
  })
}

test "forgetting an edited report's answers doesn't drop a missing report's" with scenarios {
  with_coast_review(() => {
    write_reports([coast[1], row("3", "2026-10-17 14:30", cley)])
    expect refusal("--edited forget").contains("1 and 2 (same): there's no report 1\n")
    said = visit("--edited forget --drop-stale").output
    expect said.contains("1 and 2 (same)") and said.contains("2 and 3 (different)")
    expect saved_review().answers.is_empty()
  })
}

test "--edited does nothing if no report is edited, and takes no other value" with scenarios {
  with_coast_review(() => {
    earlier = read_file("out.json")
    expect not visit(each("--edited forget", "--edited keep")).output.contains("edited")
    expect run_command("in.csv out.json --edited maybe").exit_code == 2
    expect read_file("out.json") == earlier
  })
}

test "answers that are kept still have to pass the rules" with scenarios {
  with_coast_review(() => {
    write_reports([row("1", "2026-10-17 09:50", cley), coast[1], coast[2]])
    expect refusal("--edited keep").contains("no longer hold:\n  1 and 2 (same): the flight")
    expect refusal("--drop-stale").ends_with(both_choices)
    expect visit("--edited keep --drop-stale").output.contains("1 and 2 (same): the flight")
    expect saved_review().answers == [two_is_not_three]
  })
}

test "retyping, reordering, notes, doubts and unanswered reports aren't edits" with scenarios {
  with_coast_review(() => {
    var rows: List<Text> = [
      coast[2],
      row("2", "2026-10-17 10:00", titchwell, "age=adult?", notes: "On a lawn"),
      row("1", "2026-10-17T08:00:00", "52.9630,0.604"),
      "",
    ]
    for time in ["16:00", "17:00"] {
      rows[3] = row("4", "2026-10-17 {time}", cley)
      write_reports(rows)
      expect visit().screen.contains("4 reports")
      expect saved_review().answers == [one_is_two, two_is_not_three]
    }

    rows[1] = row("2", "2026-10-17 10:00", titchwell, "age=adult", notes: "On a lawn")
    write_reports(rows)
    listing = "  report 2: the definite markings were blank and are (age=adult)\n"
    expect refusal() == edited_heading + listing + both_choices
  })
}

test "a review saved without its reports opens, and is protected from then on" with scenarios {
  with_reports(coast, () => {
    write_file(
      "out.json",
      `{"speed_kmh":40.000,"lower_bound_by_travel":{"birds":1,"witnesses":["3"]},`
        + `"lower_bound_overall":{"birds":2,"witnesses":["1","3"]},"journeys":[["1","2"],["3"]],`
        + `"answers":[{"a":"1","b":"2","verdict":"same"},{"a":"2","b":"3","verdict":"different"}]}`,
    )
    _ = visit()
    expect saved_review().answers == [one_is_two, two_is_not_three]
    write_reports([coast[0], coast[1], row("3", "2026-10-17 14:30", cley)])
    expect refusal().contains("report 3: the time was")
  })
}

test "a copy that was open during an edit can't answer for the edited report" with scenarios {
  with_reports(coast, () => {
    app = open("--speed 40")
    press(app, "", "Queue")
    write_reports([coast[0], row("2", "2026-10-17 10:30", titchwell), coast[2]])
    press(app, "s", "Saved: 1 and 2")
    expect refusal().contains("report 2: the time was")

    _ = visit("--edited keep")
    press(app, "d", "another program has changed the review")
    expect saved_review().answers == [one_is_two]
  })
}

// A row of the recorder's spreadsheet. A retyped row has the same values, written another way.
data Entry { id: Int, seen: Seen, is_retyped: Bool = false }

data Seen { hour: Int, second: Int = 0, north: Int = 0, east: Int = 0, age: Age = :unseen }

fn Entry.text(self) -> Text {
  Seen { hour, second, north, east, age } = @seen
  if @is_retyped {
    markings = "tail=gap?; AGE = {age.text.upper_ascii()}; Ring=Red"
    site = "52.00000{north}0,+1.00000{east}"
    row("{@id}", "2026-10-17 {hour + 1}:00:0{second}+01:00", site, markings, notes: "On a lawn")
  } else {
    row(
      "{@id}",
      "2026-10-17 {hour}:00:0{second}Z",
      "52.00000{north},1.00000{east}",
      "ring=red;age={age.text}",
    )
  }
}

type RowIndex = Int where 0 <= it < 4

type Change =
  | delay(RowIndex)
  | move_north(RowIndex)
  | move_east(RowIndex)
  | set_age(RowIndex, Age)
  | retype(RowIndex)
  | swap_ids(RowIndex, RowIndex)
  | swap_rows(RowIndex, RowIndex)

type Changes = List<Change> where it.size <= 4

// Reports 1 and 2 are alike, and report 4 will have no answer.
const sheet: List<Entry> = [
  Entry { id: 1, seen: Seen { hour: 10 } },
  Entry { id: 2, seen: Seen { hour: 10 } },
  Entry { id: 3, seen: Seen { hour: 12, age: :adult } },
  Entry { id: 4, seen: Seen { hour: 14, north: 5 } },
]

fn sheet_after(changes: [Change]) -> List<Entry> {
  var rows = copy sheet
  for change in changes {
    match change {
      :delay(at) => rows[at].seen.second += 1
      :move_north(at) => rows[at].seen.north += 1
      :move_east(at) => rows[at].seen.east += 1
      :set_age(at, age) => rows[at].seen.age = age
      :retype(at) => rows[at].is_retyped = true
      :swap_ids(a, b) => (rows[a].id, rows[b].id) = (rows[b].id, rows[a].id)
      :swap_rows(a, b) => rows.swap(a, b)
    }
  }

  rows
}

test "however the sheet changes, a run stops just if an answered id now names something else" (
  changes: Changes,
  is_unsure: Bool,
) with scenarios {
  with_reports(sheet.map(entry => entry.text()), () => {
    app = open("--speed 40")
    press(app, if is_unsure { "su" } else { "sd" }, "Answers (2)")
    quit(app)
    answers = saved_review().answers

    rows = sheet_after(changes)
    write_reports(rows.map(entry => entry.text()))
    edited = rows.filter(entry => entry.id != 4 and entry.seen != sheet[entry.id - 1].seen)
    if edited.is_empty() {
      press(open(), "", "Answers (2)")
      expect saved_review().answers == answers
    } else {
      said = refusal("--drop-stale")
      for entry in rows {
        expect said.contains("report {entry.id}:") == edited.has(entry)
      }

      ids = edited.map(entry => "{entry.id}")
      kept = answers.filter(answer => not ids.has(answer.a) and not ids.has(answer.b))
      listed = visit("--edited forget").output
      expect saved_review().answers == kept
      for answer in answers {
        expect listed.contains("{answer.a} and {answer.b} (") != kept.has(answer)
      }
    }
  })
}

test "two watchers saw two birds if their margins don't meet" with scenarios {
  with_new_review(each(two_watchers(), two_watchers("56", "55")), app => {
    expect screen(app).contains("At least 2 birds (2 by travel alone)")
    expect screen(app).contains("Queue (0)")
  })
}

test "two watchers may have seen one bird if their margins just meet" with scenarios {
  with_new_review(two_watchers("56", "56"), app => {
    expect screen(app).contains("At least 1 bird ")
      and list_rows(screen(app)) == ["A and B 0 m 0 s"]
    expect screen(app).count("±56 m") == 2
  })
}

test "two birds can't be joined through a report with a wide margin" with scenarios {
  rows = [
    row("A", "2026-10-17 08:00", titchwell),
    row("C", "2026-10-17 08:10", cley),
    row("B", "2026-10-17 08:05", "52.959,0.827", accuracy: "20000"),
  ]
  with_new_review(rows, app => {
    expect screen(app).contains("At least 2 birds (2 by travel alone)")
    expect list_rows(screen(app)) == ["A and B 0 m 5 min", "B and C 0 m 5 min"]
    expect screen(app).contains("±20000 m") and screen(app).count("±") == 1
    press(app, "s", "No uncertain links are left.")
  })
}

test "the default accuracy doesn't apply to a report that gives its own, even 0" with scenarios {
  with_new_review(two_watchers("0"), "--accuracy 100", app => {
    expect screen(app).contains("At least 2 birds (2 by travel alone)")
    expect screen(app).contains("Queue (0)")
  })
}

test "the default accuracy is saved, and lowering it makes answers stale" with scenarios {
  with_new_review(two_watchers(), "--accuracy 100", app => {
    expect screen(app).count("±100 m") == 3  // It's beside the speed, and on both cards.
    press(app, "s", "Saved: A and B")
    quit(app)
    expect visit().screen.contains("2 reports · 40 km/h · ±100 m")
    expect saved_review().answers == [a_is_b] and saved_review().default_accuracy_metres == 100

    said = refusal("--accuracy {each(50, 0)}")
    expect said.contains("no longer hold:\n  A and B (same): ") and not said.contains("edited")
    expect visit("--accuracy 50 --drop-stale").screen.contains("At least 2 birds")
    expect saved_review().answers.is_empty() and saved_review().default_accuracy_metres == 50
    expect not visit("--accuracy 0").screen.contains("±")
  })
}

test "changing the speed or taking back an answer keeps the default accuracy" with scenarios {
  with_new_review(two_watchers(), "--accuracy 100000", app => {
    press(app, "szv50\r", "50 km/h · ±100000 m")
    expect saved_review().default_accuracy_metres == 100_000
  })
}

test "a span is in reach if any of its moments is, and is listed by its start" with scenarios {
  (time, first, second) = each(
    ("2026-10-17 08:00 to 08:45", "A", "B"),
    ("2026-10-17 07:15 to 08:10", "B", "A"),
    ("2026-10-17", "B", "A"),
    ("2026-10-16 to 2026-10-17", "B", "A"),
  )
  with_new_review(titchwell_and_cley(time).reversed(), app => {
    expect list_rows(screen(app)) == ["{first} and {second} 29.9 km 0 s"]
    press(app, "s4", "One bird could explain every report.")
    expect saved_journeys() == [[first, second]]
  })
}

test "a span that's too short at both ends is another bird" with scenarios {
  with_new_review(titchwell_and_cley("2026-10-17 07:16 to 08:44"), app => {
    expect screen(app).contains("At least 2 birds (2 by travel alone)")
    expect screen(app).contains("Queue (0)")
  })
}

test "a bird seen at Titchwell every hour can't also be that morning's Cley bird" with scenarios {
  rows = [
    row("A", "2026-10-17 08:00", titchwell),
    row("B", "2026-10-17 09:00", titchwell),
    row("C", "2026-10-17 08:00 to 09:00", cley),
  ]
  with_new_review(rows, app => {
    expect screen(app).contains("At least 1 bird ") and screen(app).contains("Queue (3)")
    press(app, "4", "Any two journeys could be one bird.")
    press(app, "1s", "Saved: A and B are the same bird.")
    expect screen(app).contains("At least 2 birds (1 by travel alone)")
    expect screen(app).contains("Queue (0)")
    press(app, "4", "C has no moment that fits")
    press(app, "1v60\r", "Queue (1)")
    press(app, "s", "Journeys (1)")
    press(app, "v59\r", "Refused: C has no moment that fits")
    quit(app)
    expect saved_review().speed_kmh == 60 and saved_journeys() == [["A", "C", "B"]]
    expect refusal("--speed 59").contains("A and C (same): C has no moment that fits")
  })
}

test "the queue goes by the distance less the margins, and then by the gap" with scenarios {
  rows = [
    row("A", "2026-10-17 08:00 to 10:00", titchwell),
    row("B", "2026-10-17 09:30", hide),
    row("C", "2026-10-17 12:00", titchwell),
  ]
  (options, expected) = each(
    ("--accuracy 100", "A and B 0 m 0 s, A and C 0 m 2 h 00, B and C 0 m 2 h 30"),
    ("", "A and C 0 m 2 h 00, A and B 112 m 0 s, B and C 112 m 2 h 30"),
  )
  with_new_review(rows, options, app => { expect list_rows(screen(app)).join(", ") == expected })
}

test "changing either end of a span is an edit, but rewriting it isn't" with scenarios {
  with_new_review(titchwell_and_cley("2026-10-17"), app => {
    press(app, "s", "Saved: B and A")
    quit(app)
    write_reports([
      row("A", "2026-10-17 08:00 to 08:00", titchwell),
      row("B", "2026-10-17 00:00 to 2026-10-18 00:00", cley),
    ])
    expect visit().screen.contains("Answers (1)")

    time = each("2026-10-17 00:00 to 12:00", "2026-10-16 to 2026-10-17", "2026-10-18")
    write_reports(titchwell_and_cley(time))
    listing = "  report B: the time was 2026-10-17 00:00 to 2026-10-18 00:00 and is {time}\n"
    expect refusal() == edited_heading + listing + both_choices
    expect visit("--edited keep").screen.contains("Answers (1)")
  })
}

test "giving a report an accuracy is an edit, even if it's the default" with scenarios {
  with_new_review(titchwell_and_cley("2026-10-17"), app => {
    press(app, "s", "Saved: B and A")
    quit(app)
    write_reports(titchwell_and_cley("2026-10-17", "0"))
    expect refusal()
      == "{edited_heading}  report B: the accuracy was blank and is 0 m\n{both_choices}"
    expect visit("--edited keep").screen.contains("Answers (1)")
  })
}

const review_before_spans = `{"speed_kmh":40.000,`
  + `"lower_bound_by_travel":{"birds":1,"witnesses":["B"]},`
  + `"lower_bound_overall":{"birds":1,"witnesses":["B"]},"journeys":[["A","B"]],`
  + `"answers":[{"a":"A","b":"B","verdict":"same"}],"reports":[`
  + `{"id":"A","time_micros":1792224000000000,"written_time":"2026-10-17 08:00",`
  + `"position":{"latitude":52.963000,"longitude":0.604000},"definite":{}},`
  + `{"id":"B","time_micros":1792238400000000,"written_time":"2026-10-17 12:00",`
  + `"position":{"latitude":52.955000,"longitude":1.050000},"definite":{}}]}`

test "a review from before margins and spans has none of either" with scenarios {
  edited = each(
    titchwell_and_cley("2026-10-17 12:00", "0"),
    titchwell_and_cley("2026-10-17 12:00 to 12:01"),
  )
  with_reports(edited, () => {
    write_file("out.json", review_before_spans)
    expect refusal().starts_with("{edited_heading}  report B: ")

    write_reports(titchwell_and_cley("2026-10-17 12:00"))
    expect not visit().screen.contains("±")
    expect saved_review().answers == [a_is_b] and saved_review().default_accuracy_metres == 0
  })
}

const two_stays: List<Text> = [
  row("A", "2026-10-17 08:00", titchwell),
  row("B", "2026-10-17 10:00", titchwell),
  row("C", "2026-10-17 08:00", cley),
  row("D", "2026-10-17 08:30", cley),
]

test "p joins a bird that stayed put, whichever row is selected, and leaves its flight"
    with scenarios {
  with_new_review(stay_and_flight, app => {
    expect screen(app).contains("Queue (10)")
    press(app, "{end_key}p", "Saved: joined 3 links.")
    expect saved_answers() == "A and B (same), B and C (same), C and D (same)"
    expect screen(app).contains("Journeys (2)")
      and list_rows(screen(app)) == ["D and E 29.9 km 3 h 00"]
    quit(app)

    reopened = open()
    press(reopened, "", "Queue (1)  2 Journeys (2)  3 Answers (3)")
    expect list_rows(screen(reopened)) == ["D and E 29.9 km 3 h 00"]
  })
}

test "p joins each site's bird, and then has nothing to join" with scenarios {
  with_new_review(two_stays, app => {
    first_links = list_rows(screen(app))
    press(app, "p", "No uncertain links are left.")
    expect saved_answers() == "C and D (same), A and B (same)"
    expect screen(app).contains("At least 2 birds (2 by travel alone)")
    joined = read_file("out.json")
    press(app, "p", "There's nothing to join.")
    expect read_file("out.json") == joined
    press(app, "z", "Withdrawn: 2 answers.")
    expect list_rows(screen(app)) == first_links and first_links.size == 4
  })
}

fn at_titchwell(times: [Str]) -> List<Text> {
  List.filled_by(times.size, index => row("ABC"[index..index + 1], times[index], titchwell))
}

test "p leaves a gap of just over 24 hours" with scenarios {
  rows = at_titchwell(["2026-10-17 08:00", "2026-10-18 08:00", "2026-10-19 08:01"])
  with_new_review(rows, app => {
    press(app, "p", "Saved: joined 1 link.")
    expect list_rows(screen(app)) == ["B and C 0 m 24 h 01"]
  })
}

test "p joins gaps of exactly 24 hours" with scenarios {
  rows = at_titchwell(["2026-10-17 08:00", "2026-10-18 08:00", "2026-10-19 08:00"])
  with_new_review(rows, app => {
    press(app, "p", "Saved: joined 2 links.")
    expect saved_journeys() == [["A", "B", "C"]]
  })
}

test "p goes by the gap between two spans" with scenarios {
  (date, message) =
    each(("2026-10-19", "Saved: joined 1 link."), ("2026-10-20", "There's nothing to join."))
  with_new_review(at_titchwell(["2026-10-17", date]), app => press(app, "p", message))
}

test "p goes by the distance less the margins" with scenarios {
  rows = [row("A", "2026-10-17 08:00", titchwell), row("B", "2026-10-17 09:00", hide)]
  (accuracy, metres, message) =
    each((55, 2, "There's nothing to join."), (56, 0, "Saved: joined 1 link."))
  with_new_review(rows, "--accuracy {accuracy}", app => {
    expect list_rows(screen(app)) == ["A and B {metres} m 1 h 00"]
    press(app, "p", message)
  })
}

test "p passes over an unknown link" with scenarios {
  with_new_review(two_stays, app => {
    press(app, "up", "Saved: joined 1 link.")
    expect saved_answers() == "C and D (unknown), A and B (same)"
    expect list_rows(screen(app)) == ["? C and D 0 m 30 min"]
  })
}

test "x takes back one of p's answers alone" with scenarios {
  with_new_review(stay_and_flight, app => {
    press(app, "p3{down}x", "Withdrawn: B and C are the same bird.")
    expect saved_journeys() == [["A", "B"], ["C", "D"], ["E"]]
  })
}

test "p joins nothing if the review was changed from outside" with scenarios {
  with_new_review(stay_and_flight, app => {
    opened = read_file("out.json") else panic("it was saved")
    press(app, "2pm", "Map, zoomed")
    expect read_file("out.json") == opened

    write_file("out.json", opened + " ")
    press(app, "1p", "Not saved: another program has changed the review")
    expect screen(app).contains("Queue (10)  2 Journeys (5)  3 Answers (0)")
    expect read_file("out.json") == opened + " "
  })
}

test "p is saved whole or not at all, despite a kill, a power cut or a failing disk"
    with scenarios {
  with_new_review(stay_and_flight, app => {
    simulate(() => {
      app.type_text("p")
      scenarios.wait(2s)
    })

    was_accepted = screen(app).contains("Saved: joined 3 links.")
    scenarios.power_loss()
    count = saved_review().answers.size
    expect count == 3 or (not was_accepted and count == 0)
  })
}

test "z takes back all that p added, and then the answer before that" with scenarios {
  with_new_review(stay_and_flight, app => {
    press(app, "{down.repeat(6)}u", "Saved: D and E may or may not be one bird.")
    earlier = read_file("out.json")
    press(app, "p", "Answers (4)")
    press(app, "z", "Withdrawn: 3 answers.")
    expect screen(app).contains("Queue (10)  2 Journeys (5)  3 Answers (1)")
    expect read_file("out.json") == earlier
    press(app, "z", "Withdrawn: D and E may or may not be one bird.")
  })
}

test "on reopening, z takes back p's answers one at a time" with scenarios {
  with_new_review(stay_and_flight, app => {
    press(app, "p", "Saved: joined 3 links.")
    quit(app)
    press(open(), "z", "Withdrawn: C and D are the same bird.")
    expect saved_answers() == "A and B (same), B and C (same)"
  })
}

test "p is one step for z, even after another answer" with scenarios {
  with_new_review(stay_and_flight, app => {
    press(app, "psz", "Withdrawn: D and E are the same bird.")
    press(app, "z", "Withdrawn: 3 answers.")
    expect saved_review().answers.is_empty()
  })
}

// The answers page has the newest first, so this withdraws the oldest.
const withdraw_oldest = "3{end_key}x"

test "z puts withdrawn answers back in their places, and then goes further back" with scenarios {
  with_new_review(stay_and_flight, app => {
    press(app, "ssd", "Saved: C and D are different birds.")
    earlier = read_file("out.json")
    press(app, withdraw_oldest, "Withdrawn: A and B are the same bird.")
    press(app, "z", "Restored: A and B are the same bird.")
    expect read_file("out.json") == earlier

    press(app, withdraw_oldest.repeat(2), "Withdrawn: B and C are the same bird.")
    press(app, "z", "Restored: B and C are the same bird.")
    press(app, "z", "Restored: A and B are the same bird.")
    press(app, "z", "Withdrawn: C and D are different birds.")
    expect saved_answers() == "A and B (same), B and C (same)"
  })
}

test "z restores the speed, and keeps the answer before it" with scenarios {
  with_new_review(stay_and_flight, app => {
    press(app, "sv50\r", "Saved: the speed is 50 km/h.")
    press(app, "z", "Restored: the speed is 40 km/h.")
    expect saved_review().speed_kmh == 40 and saved_answers() == "A and B (same)"
    press(app, "z", "Withdrawn: A and B are the same bird.")
    press(app, "z", "There's no answer to undo.")
  })
}

test "on reopening, z withdraws the latest answer, and the speed stays" with scenarios {
  with_new_review(stay_and_flight, app => {
    press(app, "sv50\r", "Saved: the speed is 50 km/h.")
    quit(app)
    (options, speed) = each(("", "50.000"), ("--speed 60", "60.000"))
    press(open(options), "z", "Withdrawn: A and B are the same bird.")
    expect "{saved_review().speed_kmh}" == speed and saved_review().answers.is_empty()
  })
}

test "p is one step for z, even after one of its answers was withdrawn" with scenarios {
  with_new_review(stay_and_flight, app => {
    press(app, "p3{down}xp", "Withdrawn: B and C are the same bird.")
    press(app, "z", "Restored: B and C are the same bird.")
    expect saved_answers() == "A and B (same), B and C (same), C and D (same)"
    press(app, "z", "Withdrawn: 3 answers.")
    expect saved_review().answers.is_empty()
  })
}

test "p doesn't confirm a flight through a vague report, whose links can still be answered"
    with scenarios {
  rows = [
    row("A", "2026-10-17 08:00", titchwell),
    row("B", "2026-10-17", "52.959,0.827", accuracy: "15000"),
    row("C", "2026-10-17 16:00", cley),
    row("D", "2026-10-17 09:00", titchwell),
  ]
  with_new_review(rows, app => {
    press(app, "p", "Saved: joined 1 link.")
    expect saved_answers() == "A and D (same)" and screen(app).contains("Journeys (3)")
    expect list_rows(screen(app))
      == ["B and A 0 m 0 s", "B and C 0 m 0 s", "D and C 29.9 km 7 h 00"]
    press(app, "p", "There's nothing to join.")
    (keys, other) = each(("s", "A"), ("{down}s", "C"))
    press(app, keys, "Saved: B and {other} are the same bird.")
  })
}

test "p doesn't join the 1st to the 30th through a report of the whole month" with scenarios {
  rows = at_titchwell(["2026-10-01 08:00", "2026-10-01 to 2026-10-30", "2026-10-30 08:00"])
  with_new_review(rows, app => press(app, "p", "There's nothing to join."))
}

test "p takes a margin of up to 1,000 m, and a span of up to 24 hours" with scenarios {
  (time, accuracy, options, is_joined) = each(
    ("2026-10-17 09:00", "1000", "", true),
    ("2026-10-17 09:00", "1001", "", false),
    ("2026-10-17 09:00", "", "--accuracy 1000", true),
    ("2026-10-17 09:00", "", "--accuracy 1001", false),
    ("2026-10-17", "", "", true),
    ("2026-10-17 07:00 to 2026-10-18 07:00", "", "", true),
    ("2026-10-17 07:00 to 2026-10-18 07:01", "", "", false),
  )
  rows = [row("A", "2026-10-17 08:00", titchwell), row("B", time, titchwell, accuracy: accuracy)]
  with_new_review(rows, options, app => {
    press(app, "p", if is_joined { "Saved: joined 1 link." } else { "There's nothing to join." })
  })
}

test "p can raise the count, if a report could be either of two birds" with scenarios {
  rows = [
    row("1", "2026-10-17 08:00", titchwell, "age=adult"),
    row("2", "2026-10-17 08:10", titchwell, "sex=male"),
    row("3", "2026-10-17 09:00", titchwell, "age=adult; sex=female"),
    row("4", "2026-10-17 10:00", titchwell, "age=juvenile; sex=male"),
  ]
  with_new_review(rows, app => {
    expect screen(app).contains("At least 2 birds")
    press(app, "p", "At least 3 birds")
  })
}
