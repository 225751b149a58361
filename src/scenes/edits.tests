// Reopening a review after its reports have been edited.
import server/scenarios { read_file, run_command, write_file }
import ../main {
  Visit, a_is_b, open, press, quit, refusal, saved_answers, saved_review, visit, with_new_review,
  with_reports,
}
import ../samples { Age }
import ../saved { SavedAnswer }
import ./sheets { cley, row, titchwell, titchwell_and_cley, write_reports }

const coast: List<Text> = [
  row("1", "2026-10-17 08:00", titchwell),
  row("2", "2026-10-17 10:00", titchwell),
  row("3", "2026-10-17 14:00", cley),
]

const renumbered_coast: List<Text> = [
  row("1", "2026-10-17 14:00", cley),
  row("2", "2026-10-17 08:00", titchwell),
  row("3", "2026-10-17 10:00", titchwell),
]

const one_is_two = SavedAnswer { a: "1", b: "2", verdict: :same }
const two_is_not_three = SavedAnswer { a: "2", b: "3", verdict: :different }

// Starts from a review of `coast` that has those two answers.
fn with_coast_review(scene: fn()) {
  with_reports(coast, () => {
    app = open("--speed 40")
    press(app, "s", "Saved: 1 and 2 are the same bird.")
    press(app, "d", "Saved: 2 and 3 are different birds.")
    quit(app)
    scene()
  })
}

const edited_heading = "These reports have been edited since the review was saved:\n"

const both_choices =
  "birds: pass --edited keep if these are corrections, or --edited forget to forget their answers\n"

test "renumbering the reports doesn't move their answers" with scenarios {
  with_coast_review(() => {
    write_reports(renumbered_coast)
    expect refusal(each("", "--drop-stale --speed 50"))
      == edited_heading
        + "  report 1: the time was 2026-10-17 08:00 and is 2026-10-17 14:00; "
        + "the position was (52.963000, 0.604000) and is (52.955000, 1.050000)\n"
        + "  report 2: the time was 2026-10-17 10:00 and is 2026-10-17 08:00\n"
        + "  report 3: the time was 2026-10-17 14:00 and is 2026-10-17 10:00; "
        + "the position was (52.955000, 1.050000) and is (52.963000, 0.604000)\n"
        + both_choices
  })
}

test "a correction keeps its answers on request, and isn't asked about again" with scenarios {
  with_coast_review(() => {
    write_reports([coast[0], coast[1], row("3", "2026-10-17 14:30", cley)])
    listing = "  report 3: the time was 2026-10-17 14:00 and is 2026-10-17 14:30"
    expect refusal() == "{edited_heading}{listing}\n{both_choices}"

    Visit { screen: shown, output: said } = visit("--edited keep")
    expect shown.contains("At least 2 birds (1 by travel alone)") and said.contains(listing)
    expect not visit().output.contains("edited")
    expect saved_review().answers == [one_is_two, two_is_not_three]
  })
}

test "after renumbering, every answer is listed and forgotten on request" with scenarios {
  with_coast_review(() => {
    write_reports(renumbered_coast)
    Visit { screen: shown, output: said } = visit("--edited forget")
    for id in 1..=3 { expect said.contains("report {id}: the time was") }
    expect said.contains("1 and 2 (same)") and said.contains("2 and 3 (different)")
    expect shown.contains("Queue (3)  2 Journeys (3)  3 Answers (0)")
    expect saved_review().answers.is_empty()
  })
}

test "only the answers that name an edited report are forgotten" with scenarios {
  with_coast_review(() => {
    write_reports([coast[0], coast[1], row("3", "2026-10-17 14:30", cley)])
    Visit { screen: shown, output: said } = visit("--edited forget")
    expect said.contains("2 and 3 (different)") and not said.contains("1 and 2 (same)")
    expect shown.contains("At least 1 bird ") and shown.contains("Queue (1)")
    expect not visit().output.contains("edited")
    expect saved_review().answers == [one_is_two]
  })
}

test "forgetting an edited report's answers doesn't drop a missing report's" with scenarios {
  with_coast_review(() => {
    write_reports([coast[1], row("3", "2026-10-17 14:30", cley)])
    expect refusal("--edited forget").contains("1 and 2 (same): there's no report 1\n")
    said = visit("--edited forget --drop-stale").output
    expect said.contains("1 and 2 (same)") and said.contains("2 and 3 (different)")
    expect saved_review().answers.is_empty()
  })
}

test "--edited does nothing if no report is edited, and takes no other value" with scenarios {
  with_coast_review(() => {
    earlier = read_file("out.json")
    expect not visit(each("--edited forget", "--edited keep")).output.contains("edited")
    expect run_command("in.csv out.json --edited maybe").exit_code == 2
    expect read_file("out.json") == earlier
  })
}

test "answers that are kept still have to pass the rules" with scenarios {
  with_coast_review(() => {
    write_reports([row("1", "2026-10-17 09:50", cley), coast[1], coast[2]])
    expect refusal("--edited keep").contains("no longer hold:\n  1 and 2 (same): the flight")
    expect refusal("--drop-stale").ends_with(both_choices)
    expect visit("--edited keep --drop-stale").output.contains("1 and 2 (same): the flight")
    expect saved_review().answers == [two_is_not_three]
  })
}

test "a correction can cost an answer about two other reports" with scenarios {
  others = [
    row("B", "2026-10-17 09:00", titchwell),
    row("C", "2026-10-17 11:00", titchwell, "age=juvenile"),
  ]
  with_new_review([row("A", "2026-10-17 08:00", titchwell)] + others, app => {
    press(app, "ss", "Saved: B and C are the same bird.")
    quit(app)

    write_reports([row("A", "2026-10-17 08:00", titchwell, "age=adult")] + others)
    reopened = visit("--edited keep --drop-stale")
    expect reopened.output.replace("\r", "").starts_with(
      edited_heading
        + "  report A: the definite markings were blank and are (age=adult)\n"
        + "These saved answers no longer hold:\n"
        + "  B and C (same): A and C differ in age\n"
    )
    expect saved_answers() == "A and B (same)"
    expect reopened.screen.contains("At least 2 birds (1 by travel alone)")
  })
}

test "retyping, reordering, notes, doubts and unanswered reports aren't edits" with scenarios {
  with_coast_review(() => {
    var rows: List<Text> = [
      coast[2],
      row("2", "2026-10-17 10:00", titchwell, "age=adult?", notes: "On a lawn"),
      row("1", "2026-10-17T08:00:00", "52.9630,0.604"),
      "",
    ]
    for time in ["16:00", "17:00"] {
      rows[3] = row("4", "2026-10-17 {time}", cley)
      write_reports(rows)
      expect visit().screen.contains("4 reports")
      expect saved_review().answers == [one_is_two, two_is_not_three]
    }

    rows[1] = row("2", "2026-10-17 10:00", titchwell, "age=adult", notes: "On a lawn")
    write_reports(rows)
    listing = "  report 2: the definite markings were blank and are (age=adult)\n"
    expect refusal() == edited_heading + listing + both_choices
  })
}

test "a review saved without its reports opens, and is protected from then on" with scenarios {
  with_reports(coast, () => {
    write_file(
      "out.json",
      `{"speed_kmh":40.000,"lower_bound_by_travel":{"birds":1,"witnesses":["3"]},`
        + `"lower_bound_overall":{"birds":2,"witnesses":["1","3"]},"journeys":[["1","2"],["3"]],`
        + `"answers":[{"a":"1","b":"2","verdict":"same"},{"a":"2","b":"3","verdict":"different"}]}`,
    )
    _ = visit()
    expect saved_review().answers == [one_is_two, two_is_not_three]
    write_reports([coast[0], coast[1], row("3", "2026-10-17 14:30", cley)])
    expect refusal().contains("report 3: the time was")
  })
}

test "a copy that was open during an edit can't answer for the edited report" with scenarios {
  with_reports(coast, () => {
    app = open("--speed 40")
    press(app, "", "Queue")
    write_reports([coast[0], row("2", "2026-10-17 10:30", titchwell), coast[2]])
    press(app, "s", "Saved: 1 and 2")
    expect refusal().contains("report 2: the time was")

    _ = visit("--edited keep")
    press(app, "d", "another program has changed the review")
    expect saved_review().answers == [one_is_two]
  })
}

test "changing either end of a span is an edit, but rewriting it isn't" with scenarios {
  with_new_review(titchwell_and_cley("2026-10-17"), app => {
    press(app, "s", "Saved: B and A")
    quit(app)
    write_reports([
      row("A", "2026-10-17 08:00 to 08:00", titchwell),
      row("B", "2026-10-17 00:00 to 2026-10-18 00:00", cley),
    ])
    expect visit().screen.contains("Answers (1)")

    time = each("2026-10-17 00:00 to 12:00", "2026-10-16 to 2026-10-17", "2026-10-18")
    write_reports(titchwell_and_cley(time))
    listing = "  report B: the time was 2026-10-17 00:00 to 2026-10-18 00:00 and is {time}\n"
    expect refusal() == edited_heading + listing + both_choices
    expect visit("--edited keep").screen.contains("Answers (1)")
  })
}

test "giving a report an accuracy is an edit, even if it's the default" with scenarios {
  with_new_review(titchwell_and_cley("2026-10-17"), app => {
    press(app, "s", "Saved: B and A")
    quit(app)
    write_reports(titchwell_and_cley("2026-10-17", "0"))
    expect refusal()
      == "{edited_heading}  report B: the accuracy was blank and is 0 m\n{both_choices}"
    expect visit("--edited keep").screen.contains("Answers (1)")
  })
}

const review_before_spans = `{"speed_kmh":40.000,`
  + `"lower_bound_by_travel":{"birds":1,"witnesses":["B"]},`
  + `"lower_bound_overall":{"birds":1,"witnesses":["B"]},"journeys":[["A","B"]],`
  + `"answers":[{"a":"A","b":"B","verdict":"same"}],"reports":[`
  + `{"id":"A","time_micros":1792224000000000,"written_time":"2026-10-17 08:00",`
  + `"position":{"latitude":52.963000,"longitude":0.604000},"definite":{}},`
  + `{"id":"B","time_micros":1792238400000000,"written_time":"2026-10-17 12:00",`
  + `"position":{"latitude":52.955000,"longitude":1.050000},"definite":{}}]}`

test "a review from before margins and spans has none of either" with scenarios {
  edited = each(
    titchwell_and_cley("2026-10-17 12:00", "0"),
    titchwell_and_cley("2026-10-17 12:00 to 12:01"),
  )
  with_reports(edited, () => {
    write_file("out.json", review_before_spans)
    expect refusal().starts_with("{edited_heading}  report B: ")

    write_reports(titchwell_and_cley("2026-10-17 12:00"))
    expect not visit().screen.contains("±")
    expect saved_review().answers == [a_is_b] and saved_review().default_accuracy_metres == 0
  })
}

// A row of the recorder's spreadsheet. A retyped row has the same values, written another way.
data Entry { id: Int, seen: Seen, is_retyped: Bool = false }

data Seen { hour: Int, second: Int = 0, north: Int = 0, east: Int = 0, age: Age = :unseen }

fn Entry.text(self) -> Text {
  Seen { hour, second, north, east, age } = @seen
  if @is_retyped {
    markings = "tail=gap?; AGE = {age.text.upper_ascii()}; Ring=Red"
    site = "52.00000{north}0,+1.00000{east}"
    row("{@id}", "2026-10-17 {hour + 1}:00:0{second}+01:00", site, markings, notes: "On a lawn")
  } else {
    row(
      "{@id}",
      "2026-10-17 {hour}:00:0{second}Z",
      "52.00000{north},1.00000{east}",
      "ring=red;age={age.text}",
    )
  }
}

type RowIndex = Int where 0 <= it < 4

type Change =
  | delay(RowIndex)
  | move_north(RowIndex)
  | move_east(RowIndex)
  | set_age(RowIndex, Age)
  | retype(RowIndex)
  | swap_ids(RowIndex, RowIndex)
  | swap_rows(RowIndex, RowIndex)

type Changes = List<Change> where it.size <= 4

// Reports 1 and 2 are alike, and report 4 will have no answer.
const sheet: List<Entry> = [
  Entry { id: 1, seen: Seen { hour: 10 } },
  Entry { id: 2, seen: Seen { hour: 10 } },
  Entry { id: 3, seen: Seen { hour: 12, age: :adult } },
  Entry { id: 4, seen: Seen { hour: 14, north: 5 } },
]

fn sheet_after(changes: [Change]) -> List<Entry> {
  var rows = copy sheet
  for change in changes {
    match change {
      :delay(at) => rows[at].seen.second += 1
      :move_north(at) => rows[at].seen.north += 1
      :move_east(at) => rows[at].seen.east += 1
      :set_age(at, age) => rows[at].seen.age = age
      :retype(at) => rows[at].is_retyped = true
      :swap_ids(a, b) => (rows[a].id, rows[b].id) = (rows[b].id, rows[a].id)
      :swap_rows(a, b) => rows.swap(a, b)
    }
  }

  rows
}

test "however the sheet changes, a run stops just if an answered id now names something else" (
  changes: Changes,
  is_unsure: Bool,
) with scenarios {
  with_reports(sheet.map(entry => entry.text()), () => {
    app = open("--speed 40")
    press(app, if is_unsure { "su" } else { "sd" }, "Answers (2)")
    quit(app)
    answers = saved_review().answers

    rows = sheet_after(changes)
    write_reports(rows.map(entry => entry.text()))
    edited = rows.filter(entry => entry.id != 4 and entry.seen != sheet[entry.id - 1].seen)
    if edited.is_empty() {
      press(open(), "", "Answers (2)")
      expect saved_review().answers == answers
    } else {
      said = refusal("--drop-stale")
      for entry in rows {
        expect said.contains("report {entry.id}:") == edited.has(entry)
      }

      ids = edited.map(entry => "{entry.id}")
      kept = answers.filter(answer => not ids.has(answer.a) and not ids.has(answer.b))
      listed = visit("--edited forget").output
      expect saved_review().answers == kept
      for answer in answers {
        expect listed.contains("{answer.a} and {answer.b} (") != kept.has(answer)
      }
    }
  })
}
