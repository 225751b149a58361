// How the program takes its command line and the CSV, and what it says about mistakes in them.
import server/scenarios { CommandResult, read_file, run_command }
import ../main {
  join_a_and_b, press, quit, refusal, saved_journeys, saved_review, screen, visit, with_new_review,
  with_reports,
}
import ./sheets { hide, replace_b, row, three_reports, titchwell, two_watchers, write_reports }

test "mistakes on the command line are explained, and overwrite nothing" with scenarios {
  with_reports(three_reports, () => {
    written = read_file("in.csv") else panic("it was written")
    expect run_command("in.csv out.json")
      == CommandResult { exit_code: 1, stderr: "birds: a new review needs --speed KMH\n" }
    expect run_command("in.csv out.json --speed 0").exit_code == 2
    expect run_command("none.csv out.json --speed 9").stderr.contains("can't read the reports")
    expect run_command("in.csv in.csv --speed 9").stderr.contains("isn't a saved review")
    expect read_file("in.csv") == written and read_file("out.json") is none
    expect run_command("in.csv out.json --speed 9").stderr.contains("can't use the terminal")
  })
}

test "--accuracy takes only whole metres up to 100 km" with scenarios {
  with_reports(three_reports, () => {
    accuracy = each("100001", "-1", "12.5", "100m", "")
    expect run_command("in.csv out.json --speed 40 --accuracy {accuracy}").exit_code == 2
    expect read_file("out.json") is none
  })
}

test "a bad row stops the program before it touches the review" with scenarios {
  with_reports(three_reports, () => {
    join_a_and_b()
    replace_b(row("b", "2026-10-17 9 am", "52,1"))
    expect run_command("in.csv out.json --drop-stale") == CommandResult {
      exit_code: 1,
      stderr: "birds: in.csv: line 3: write the time like 2026-10-17 08:30\n",
    }

    expect saved_journeys() == [["a", "b"], ["c"]]
  })
}

test "a bad accuracy or span stops the program at its line" with scenarios {
  (time, accuracy) = if each(false, true) {
    ("2026-10-17 08:00", each("-1", "12.5", "100m", "100001"))
  } else {
    (
      each(
        "2026-10-17 22:00 to 02:00",
        "2026-10-18 to 2026-10-17",
        "2026-10-17 to 11:00",
        "2026-10-17 07:00+01:00 to 11:00",
        "2026-10-17 07:00-11:00",
      ),
      "",
    )
  }

  with_reports([row("A", time, titchwell, accuracy: accuracy)], () => {
    expect refusal("--speed 40").starts_with("birds: in.csv: line 2: ")
  })
}

test "the widest margin, a night's watch and a span with offsets all load" with scenarios {
  time = each("2026-10-17 22:00 to 2026-10-18 02:00", "2026-10-17 07:00+01:00 to 11:00+01:00")
  with_new_review([row("A", time, titchwell, accuracy: "100000")], app => press(app, "2", time))
}

test "a time with no colon anywhere is refused, even if it has minutes" with scenarios {
  time = each("20261017T0700", "20261017T0700Z", "20261017T0700+0100")
  with_reports([row("A", time, titchwell)], () => {
    expect refusal("--speed 40") == "birds: in.csv: line 2: write the time like 2026-10-17 08:30\n"
  })
}

test "a date with no dashes loads alone, or with a time whose offset has a colon" with scenarios {
  midnight = 1_792_195_200s  // 2026-10-17 began this long after 1970 did, in UTC.
  (time, start, length) =
    each(("20261017T0700+01:00", midnight + 6h, 0s), ("20261017", midnight, 24h))
  with_new_review([row("A", time, titchwell)], _ => {
    [report] = saved_review().reports else panic("there's one row")
    expect report.time_micros == start.micros() and report.span_micros == length.micros()
  })
}

test "two columns with one heading are refused, even if they'd be ignored" with scenarios {
  with_reports(three_reports, each("notes,Notes", "observer,observer"), () => {
    expect refusal("--speed 40") == "birds: in.csv: line 1: two columns have the same name\n"
  })
}

test "two headings that are nearly accuracy are both named" with scenarios {
  with_reports(three_reports, "accuracy (m),GPS accuracy", () => {
    expect refusal("--speed 40")
      == "birds: in.csv: there's no column named accuracy. "
        + "If \"accuracy (m)\" or \"GPS accuracy\" has the accuracies, call it accuracy\n"
  })
}

test "a heading that's nearly accuracy is named and refused" with scenarios {
  with_reports(three_reports, () => {
    if each(false, true) { join_a_and_b() }
    heading = each("accuracy (m)", "Accuracy_m", "GPS accuracy")
    write_reports(two_watchers("100", "100"), last_headings: "{heading},notes")
    expect refusal("--speed 40 --drop-stale")
      == `birds: in.csv: there's no column named accuracy. If "`
        + heading
        + `" has the accuracies, call it accuracy`
        + "\n"
  })
}

test "other headings are ignored beside accuracy, or if they don't have that word" with scenarios {
  (last_headings, count) = each(
    ("Accuracy,notes", "At least 1 bird (1 by travel alone)"),
    ("Accuracy,accuracy notes", "At least 1 bird (1 by travel alone)"),
    ("precision,notes", "At least 2 birds (2 by travel alone)"),
  )
  rows = [
    row("A", "2026-10-17 08:00", titchwell, accuracy: "100", notes: "100"),
    row("B", "2026-10-17 08:00", hide, accuracy: "100", notes: "100"),
  ]
  with_reports(rows, last_headings, () => { expect visit("--speed 40").screen.contains(count) })
}

// Two reports at one site, the first of which has a red ring.
fn red_ring_and(other_ring: Str) -> List<Text> {
  [
    row("1", "2026-10-17 08:00", titchwell, "ring=red"),
    row("2", "2026-10-17 10:00", titchwell, "ring={other_ring}"),
  ]
}

test "a ring that wasn't seen doesn't make a second bird" with scenarios {
  with_new_review(red_ring_and(each("n/a", "N/A", "Not  seen", "not known", "-")), app => {
    expect screen(app).contains("At least 1 bird ") and screen(app).contains("Queue (1)")
    quit(app)
  })
}

test "having no ring, or one with the code NA, makes a second bird" with scenarios {
  with_new_review(red_ring_and(each("none", "NA")), app => {
    expect screen(app).contains("At least 2 birds (1 by travel alone)")
    expect screen(app).contains("Queue (0)")
    quit(app)
  })
}
