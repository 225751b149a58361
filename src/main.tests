// These tests run the real main on a simulated machine.
import extra/tui
import server/scenarios {
  CommandResult, HostProcess, becomes_true, read_file, run_command, start_command, write_file,
}

const three_reports = """
  id,time,latitude,longitude,markings
  a,2026-10-17 08:00,52,1,age=adult
  b,2026-10-17 09:00,52,1,
  c,2026-10-17 10:00,52.1,1,
  """

fn with_reports(scene: fn()) {
  scenarios.run(main, autostart: false, files: [("in.csv", three_reports)], scene)
}

fn open(options: Str = "") -> HostProcess {
  start_command("in.csv out.json {options}", has_terminal: true)
}

fn screen(app: HostProcess) -> Text {
  var pane = tui.Pane.new(80, 24, 0)
  _ = pane.push(app.terminal_output().bytes)
  pane.frame(0).text()
}

// Types the keys, and waits for the screen to show the text.
fn press(app: HostProcess, keys: Str, expected: Str) {
  app.type_text(keys)
  expect becomes_true(5s, () => screen(app).contains(expected))
}

fn saved_journeys() -> List<List<Text>> {
  saved.decode(read_file("out.json") else panic("nothing was saved")).journeys
}

fn join_a_and_b() {
  app = open("--speed 30")
  press(app, "s", "Saved: a and b")
  app.type_text("q")
  expect app.wait_for_exit(5s) == 0
}

test "a review carries on where it was, with any new reports" with scenarios {
  with_reports(() => {
    join_a_and_b()
    write_file("in.csv", three_reports + "\nearly,2026-10-17 07:59,53,1,")
    app = open()
    press(app, "", "4 reports · 30 km/h")
    expect saved_journeys() == [["early"], ["a", "b"], ["c"]]
    app.type_text("\x03")
    expect app.wait_for_exit(5s) == 130
  })
}

test "an answer that a correction rules out is dropped only on request" with scenarios {
  with_reports(() => {
    join_a_and_b()
    write_file("in.csv", three_reports.replace("09:00,52,1,", "09:00,52,1,age=juvenile"))
    result = run_command("in.csv out.json")
    expect result.exit_code == 1 and result.stderr.contains("a and b differ in age")
    expect saved_journeys() == [["a", "b"], ["c"]]
    press(open("--drop-stale"), "", "At least 2 birds")
    expect saved_journeys() == [["a"], ["b"], ["c"]]
  })
}

test "mistakes on the command line are explained, and overwrite nothing" with scenarios {
  with_reports(() => {
    expect run_command("in.csv out.json")
      == CommandResult { exit_code: 1, stderr: "birds: a new review needs --speed KMH\n" }
    expect run_command("in.csv out.json --speed 0").exit_code == 2
    expect run_command("none.csv out.json --speed 9").stderr.contains("can't read the reports")
    expect run_command("in.csv in.csv --speed 9").stderr.contains("isn't a saved review")
    expect read_file("in.csv") == three_reports and read_file("out.json") is none
    expect run_command("in.csv out.json --speed 9").stderr.contains("can't use the terminal")
  })
}

test "an accepted answer survives a kill, a power cut or a failing disk" with scenarios {
  with_reports(() => {
    app = open("--speed 30")
    press(app, "s", "Saved: a and b")
    simulate(() => {
      app.type_text("s")
      scenarios.wait(2s)
    })

    was_accepted = screen(app).contains("Saved: b and c")
    scenarios.power_loss()
    journeys = saved_journeys()
    expect journeys == [["a", "b", "c"]] or (not was_accepted and journeys == [["a", "b"], ["c"]])
  })
}

test "when two copies answer at once, one is saved and the other is told" with scenarios {
  with_reports(() => {
    first = open("--speed 30")
    press(first, "", "Queue")
    second = open()
    press(second, "", "Queue")
    simulate(only: [], () => {
      first.type_text("s")
      second.type_text("d")
      scenarios.wait(10s)
    })

    (winner, loser) = if saved_journeys().size == 2 { (first, second) } else { (second, first) }
    expect screen(winner).contains("Saved: a and b")
    expect screen(loser).contains("another program has changed the review")
  })
}
