// Carrying on with a saved review, and the answers that have gone stale since.
import server/scenarios { CommandResult, read_file, run_command, write_file }
import ../main {
  join_a_and_b, open, press, quit, saved_journeys, saved_review, screen, with_new_review,
  with_reports,
}
import ../saved { SavedAnswer }
import ../screens { ctrl_c }
import ./sheets { replace_b, row, stay_and_flight, three_reports, write_reports }

// It's 11.12 km from b to c, with an hour to fly it.
fn join_all_three() {
  join_a_and_b()
  app = open()
  press(app, "s", "Saved: b and c")
  quit(app)
}

test "a review carries on where it was, with any new reports" with scenarios {
  with_reports(three_reports, () => {
    join_a_and_b()
    write_reports(three_reports + [row("early", "2026-10-17 07:59", "53,1")])
    app = open()
    press(app, "", "4 reports · 30 km/h")
    expect saved_journeys() == [["early"], ["a", "b"], ["c"]]
    app.type_text(ctrl_c)
    expect app.wait_for_exit(5s) == 130
  })
}

test "an answer that a correction rules out is dropped only on request" with scenarios {
  with_reports(three_reports, () => {
    join_a_and_b()
    replace_b(row("b", "2026-10-17 09:00", "52,1", "age=juvenile"))
    result = run_command("in.csv out.json --edited keep")
    expect result.exit_code == 1 and result.stderr.contains("a and b differ in age")
    expect saved_journeys() == [["a", "b"], ["c"]]
    press(open("--edited keep --drop-stale"), "", "At least 2 birds")
    expect saved_journeys() == [["a"], ["b"], ["c"]]
  })
}

test "reopening at a higher speed opens links, and is remembered" with scenarios {
  with_reports(three_reports, () => {
    slow = open("--speed 5")
    press(slow, "s", "No uncertain links are left.")
    quit(slow)
    expect saved_review().speed_kmh == 5 and saved_review().lower_bound_by_travel.birds == 2

    for options in ["--speed 30", ""] {
      app = open(options)
      press(app, "", "3 reports · 30 km/h")
      expect screen(app).contains("At least 1 bird ") and screen(app).contains("Queue (1)")
      quit(app)
      expect saved_review().speed_kmh == 30 and saved_review().lower_bound_by_travel.birds == 1
      expect saved_journeys() == [["a", "b"], ["c"]]
    }
  })
}

test "reopening at a lower speed keeps the answers that it allows" with scenarios {
  with_reports(three_reports, () => {
    join_all_three()
    press(open("--speed 11.12"), "", "3 reports · 11.12 km/h")
    expect saved_review().speed_kmh == 11.12 and saved_journeys() == [["a", "b", "c"]]
  })
}

test "reopening at a speed that rules out an answer lists it, and stops" with scenarios {
  with_reports(three_reports, () => {
    join_all_three()
    earlier = read_file("out.json")
    listing = """
      These saved answers no longer hold:
        b and c (same): the flight between b and c would be too fast

      """
    advice = "birds: correct the reports or the speed, or pass --drop-stale to forget them\n"
    expect run_command("in.csv out.json --speed 11.119")
      == CommandResult { exit_code: 1, stderr: listing + advice }
    expect read_file("out.json") == earlier

    app = open("--speed 11.119 --drop-stale")
    press(app, "", "3 reports · 11.119 km/h")
    expect app.terminal_output().contains("b and c (same): the flight between b and c")
    expect saved_review().speed_kmh == 11.119 and saved_journeys() == [["a", "b"], ["c"]]
    expect saved_review().answers == [SavedAnswer { a: "a", b: "b", verdict: :same }]
  })
}

test "birds marked different stay apart after reopening" with scenarios {
  with_reports(three_reports, () => {
    first = open("--speed 30")
    press(first, "d", "Saved: a and b are different birds.")
    quit(first)

    app = open(each("", "--speed 900", "--drop-stale"))
    press(app, "s", "Saved: b and c are the same bird.")
    press(app, "s", "No uncertain links are left.")
    expect saved_journeys() == [["a"], ["b", "c"]] and saved_review().lower_bound_overall.birds == 2
  })
}

test "an answer isn't dropped because its report was renamed" with scenarios {
  with_reports(three_reports, () => {
    first = open("--speed 30")
    press(first, "d", "Saved: a and b are different birds.")
    quit(first)
    earlier = read_file("out.json")

    replace_b(row("B", "2026-10-17 09:00", "52,1"))
    result = run_command("in.csv out.json")
    expect result.exit_code == 1
    expect result.stderr.contains("a and b (different): there's no report b\n")
    expect read_file("out.json") == earlier
  })
}

test "a review that's cut short or can't be read isn't taken for a new one" with scenarios {
  with_reports(three_reports, () => {
    join_a_and_b()
    whole = read_file("out.json") else panic("it was saved")
    scenarios.main_host().edit_disk((edit disk) => disk.denied = ["out.json"])
    expect run_command("in.csv out.json --speed 30").stderr.contains("can't read the review")
    scenarios.main_host().edit_disk((edit disk) => disk.denied = [])
    expect read_file("out.json") == whole

    part = whole[..each(0, whole.size / 2, whole.size - 2)]
    write_file("out.json", part)
    result = run_command("in.csv out.json --speed 30 --drop-stale")
    expect result.exit_code == 1 and result.stderr.contains("isn't a saved review")
    expect read_file("out.json") == part
  })
}

test "deleting a report drops its answer of different, so p can join the rest" with scenarios {
  [a, b, c, ..] = stay_and_flight else panic("it has five reports")
  with_new_review([a, b, c], first => {
    press(first, "sd", "Saved: B and C are different birds.")
    quit(first)

    write_reports([a, c])
    app = open("--drop-stale")
    press(app, "", "At least 1 bird (1 by travel alone)")
    expect app.terminal_output().contains("A and B (same): there's no report B")
    expect app.terminal_output().contains("B and C (different): there's no report B")
    press(app, "z", "There's no answer to undo.")
    press(app, "p", "Saved: joined 1 link.")
    expect saved_journeys() == [["A", "C"]]
  })
}
