// Runs the real main on a simulated machine, for the tests in scenes/, which has a file for each
// feature.
import extra/tui
import server/scenarios { HostProcess, becomes_true, read_file, run_command, start_command }
import ./saved { SavedAnswer, SavedReview }
import ./scenes/sheets { usual_last_headings, write_reports }

// Runs the scene on a machine that has these reports, and no review yet.
pub fn with_reports(rows: [Text], last_headings: Str = usual_last_headings, scene: fn()) {
  scenarios.run(main, autostart: false, () => {
    write_reports(rows, last_headings)
    scene()
  })
}

// Starts from a new review of these reports at 40 km/h, with its first screen showing.
pub fn with_new_review(rows: [Text], options: Str = "", scene: fn(HostProcess)) {
  with_reports(rows, () => {
    app = open("--speed 40 {options}")
    press(app, "", "q quit")
    scene(app)
  })
}

pub fn open(options: Str = "") -> HostProcess {
  start_command("in.csv out.json {options}", has_terminal: true)
}

pub fn screen(app: HostProcess) -> Text {
  var pane = tui.Pane.new(80, 24, 0)
  _ = pane.push(app.terminal_output().bytes)
  pane.frame(0).text()
}

// Types the keys, and waits for the screen to show the text.
pub fn press(app: HostProcess, keys: Str, expected: Str) {
  app.type_text(keys)
  expect becomes_true(5s, () => screen(app).contains(expected))
}

pub fn quit(app: HostProcess) {
  app.type_text("q")
  expect app.wait_for_exit(5s) == 0
}

// `output` is all that the terminal was sent, including any lists from before the screen opened.
pub data Visit { screen: Text, output: Text }

// Opens the review, and quits at once.
pub fn visit(options: Str = "") -> Visit {
  app = open(options)
  press(app, "", "q quit")
  shown = screen(app)
  quit(app)
  Visit { screen: shown, output: app.terminal_output() }
}

// Expects the run to stop with the review untouched, and returns what it said.
pub fn refusal(options: Str = "") -> Text {
  earlier = read_file("out.json")
  result = run_command("in.csv out.json {options}")
  expect read_file("out.json") == earlier
  expect result.exit_code == 1 and result.stdout == ""
  result.stderr
}

pub fn saved_review() -> SavedReview {
  saved.decode(read_file("out.json") else panic("nothing was saved"))
}

pub fn saved_journeys() -> List<List<Text>> { saved_review().journeys }

pub fn saved_answers() -> Text {
  saved_review().answers.map(answer => answer.text()).join(", ")
}

// Makes a review of `three_reports` that has one answer.
pub fn join_a_and_b() {
  app = open("--speed 30")
  press(app, "s", "Saved: a and b")
  quit(app)
}

pub const a_is_b = SavedAnswer { a: "A", b: "B", verdict: :same }
