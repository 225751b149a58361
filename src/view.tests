// A Session runs the view with no terminal.
import system { FakeDisk }
import ./disk { bytes_on_disk, desk_for, on_disk, with_full_disk }
import ./reports
import ./samples { kmh }
import ./saved
import ./screens { carded, down, end_key, escape, list_rows, pinned }

with Fs, Disk, FileInfo, FileControl = FakeDisk.new()

const hoopoe: [u8] = embed "../examples/hoopoe.csv"

type Screen { app: App, session: ui.Session }

fn Screen.new(csv: [u8] = hoopoe) -> Screen {
  desk = desk_for(Review.new(reports.parse(csv.utf8_lossy()), kmh(40)))
  Screen { app: App { desk }, session: ui.Session.new((80, 24)) }
}

// Returns the text on the screen after these keys are typed.
fn Screen.after(edit self, keys: Str) -> Text {
  @session.send_keys(keys)
  @session.render((edit provider) => with ui.View = edit provider { show(edit @app) }).text()
}

test "the first screen has the bounds, and both reports of the closest link" {
  var screen = Screen.new()
  text = screen.after("")
  expect text.contains("At least 3 birds (2 by travel alone)")
    and text.contains("12 reports · 40 km/h")
  expect text.contains("Came in off the sea") and text.contains("Feeding on the golf course")
}

const readme: [u8] = embed "../README.md"

test "the example in README.md runs as shown" {
  var screen = Screen.new()
  page = readme.utf8_lossy()
  expect page.contains(hoopoe.utf8_lossy().lines()[..4].join("\n"))
  expect page.contains(screen.after("s".repeat(7)).lines().map(line => line.trim_end()).join("\n"))

  text = screen.after("ss")
  expect text.contains("No uncertain links are left.")
  expect text.contains("At least 3 birds (2 by travel alone)")

  excerpt = page.lines().filter(line => line.starts_with(`"`) and line.contains(`": `))
  expect excerpt.size == 3
  expect without_spaces(bytes_on_disk().utf8_lossy()).contains(without_spaces(excerpt.join("")))
}

fn without_spaces(text: Str) -> Text { text.words().list().join("") }

test "each row of the queue has its link's distance and time" {
  var screen = Screen.new("""
    id,time,latitude,longitude,markings
    a,2026-10-17 08:00,52,1,
    b,2026-10-17 08:25,52.004,1,
    c,2026-10-18 09:05,52.1,1,
    d,2026-10-20 08:00,53,1,
    """)
  expect list_rows(screen.after("")) == [
    "a and b 445 m 25 min",
    "b and c 10.7 km 24 h 40",
    "a and c 11.1 km 25 h 05",
    "c and d 100.1 km 46 h 55",
    "b and d 110.8 km 2 days",
    "a and d 111.2 km 3 days",
  ]
}

test "s, d and u answer the selected question, and z takes it back" {
  var screen = Screen.new()
  expect screen.after("s").contains("Saved: H1 and H2 are the same bird.")
  expect screen.after("").contains("Joined to H1")
  expect screen.after("d").contains("Saved: H2 and H4 are different birds.")
  expect screen.after("").contains("At least 3 birds")  // H1 and H2 could still be the ringed H11.
  expect screen.after("z").contains("Withdrawn: H2 and H4 are different birds.")
  expect screen.after("{down}{down}u").contains("Saved: H3 and H5 may or may not be one bird.")
  expect screen.after(end_key).contains("? H3 and H5")
  _ = screen.after("u")
  expect screen.app.desk.findings.review.answers.size == 2
}

test "the answer that's saved is about the link that the list, the cards and the map show" {
  var screen = Screen.new()
  row = each(0..4)
  text = screen.after("sm{down.repeat(row)}")
  [a, b] = carded(text) else panic("a link has two cards")
  expect list_rows(text)[row].starts_with("{a} and {b} ")
  expect pinned(text) == [a, b].sorted()

  verdict = each(Verdict.all)
  _ = screen.after(verdict.name[..1])
  expect on_disk().answers[1..] == [saved.SavedAnswer { a, b, verdict }]
}

test "a card has the time and all of the markings as they were written" {
  var screen = Screen.new()
  text = screen.after("2{down.repeat(2)}")
  expect carded(text) == ["H3"]
  expect text.contains("2026-10-17 08:10") and text.contains("age=first-year?")
}

test "u moves on from a link that's already unknown, which can still be answered" {
  var screen = Screen.new("""
    id,time,latitude,longitude,markings
    H1,2026-10-17 08:00,52,1,
    H2,2026-10-17 09:00,52,1,
    H3,2026-10-17 11:00,52,1,
    """)
  expect carded(screen.after("uuu")) == ["H1", "H2"]
  expect carded(screen.after("u")) == ["H2", "H3"]
  expect screen.after("s").contains("Saved: H2 and H3 are the same bird.")
}

test "the queue runs out" {
  var screen = Screen.new()
  expect screen.after("s".repeat(20)).contains("No uncertain links are left.")
}

test "v sets the speed" {
  var screen = Screen.new()
  expect screen.after("v1000\r").contains("(1 by travel alone)")
  expect screen.after("v 1000 \r").contains("Saved: the speed is 1000 km/h.")
  expect screen.after("v{each("0", "-4", "quick", "")}\r").contains("must be a number above 0")
  expect screen.after("v7{escape}").contains("12 reports · 1000 km/h")
}

test "m zooms the map to the selected link, and back" {
  var screen = Screen.new()
  expect screen.after("").contains("━ 20 km")
  expect screen.after("m").contains("━ 200 m")
  expect screen.after("m").contains("━ 20 km")
}

test "the journeys page groups the reports" {
  var screen = Screen.new()
  text = screen.after("ss2")
  expect text.contains("Journeys (10)") and text.contains("1 H1 Holme dunes")
  expect text.contains("↳ H4 Titchwell") and text.contains("2 H3 Winterton dunes")
  expect carded(screen.after(down.repeat(2))) == ["H4"]
}

test "the map draws a journey once it's confirmed" {
  var screen = Screen.new("""
    id,time,latitude,longitude,markings
    H1,2026-10-17 08:00,52,1,
    H2,2026-10-17 09:00,52,1.2,
    """)
  expect not has_line(screen.after("2"))
  expect has_line(screen.after("1s2"))
}

fn has_line(text: Str) -> Bool { text.char_list().any(char => char is '⠁'..='⣿') }

test "the answers page lists them newest first, and x withdraws the one that's shown" {
  var screen = Screen.new()
  expect list_rows(screen.after("sdu3"))
    == ["H6 and H8 unknown", "H2 and H4 different", "H1 and H2 same"]

  row = each(0..3)
  var answers = on_disk().answers
  shown = carded(screen.after(down.repeat(row)))
  withdrawn = answers.remove(2 - row)
  _ = screen.after("x")
  expect shown == [withdrawn.a, withdrawn.b] and on_disk().answers == answers
}

test "an earlier answer can be withdrawn by itself" {
  var screen = Screen.new()
  expect screen.after("ss3{down}x").contains("Withdrawn: H1 and H2 are the same bird.")
  expect screen.after("").contains("Joined to H4")
}

test "the birds page says why each is separate" {
  var screen = Screen.new()
  text = screen.after("4")
  expect text.contains("Birds (3)") and text.count("It isn't") == 2
}

test "the reasons are about the selected bird" {
  var screen = Screen.new("""
    id,time,latitude,longitude,markings
    a,2026-10-17 08:00,52,1,age=adult
    b,2026-10-17 08:01,52,1,age=juvenile
    c,2026-10-17 08:02,53,1,
    """)
  text = screen.after("4{down}")
  expect text.contains("At least 3 birds (2 by travel alone)")
  expect text.contains("Why b is a separate bird")
  expect text.contains("It isn't a: b and a differ in age.")
  expect text.contains("It isn't c: the flight between b and c would be too fast.")
}

test "every page copes with no reports" {
  var screen = Screen.new("id,time,latitude,longitude,markings\n")
  expect screen.after("{each(Page.all).key}sdupxzm").contains("At least 0 birds")
}

test "whatever is pressed at any size, the file matches the screen" (
  choices: List<u8>,
  columns: u8,
  rows: u8,
) {
  var screen = Screen.new()
  screen.session.resize((columns % 100, rows % 30))
  _ = screen.after("")
  for choice in choices.first_items(15) {
    events = screen.session.active_events()
    screen.session.send_event(events[choice % events.size])
    _ = screen.after("")
  }

  expect bytes_on_disk() == saved.encode(screen.app.desk.findings)
}

test "r shows both journeys in full, and no answer can be given behind it" {
  var screen = Screen.new()
  expect not screen.after("s").contains("Came in off the sea")
  text = screen.after("rs")
  expect text.contains("Came in off the sea") and text.contains("Photographed in the car park")
  expect screen.after(escape).contains("Answers (1)")
}

test "the end of a long note can be read" {
  var screen = Screen.new(
    "id,time,latitude,longitude,markings,notes\na,2026-10-17 08:00,0,0,,{"buff ".repeat(900)}rump"
  )
  expect not screen.after("2r").contains("rump")
  expect screen.after(end_key).contains("rump")
}

test "r shows the journey of a bird on the birds page" {
  var screen = Screen.new()
  expect screen.after("4{end_key}r").contains("In a garden; ring on the left leg")
}

test "the keys that aren't for one page work on all of them" {
  var screen = Screen.new()
  (key, effect) =
    each(("r", "In full"), ("z", "Withdrawn"), ("v", "Fastest plausible"), ("m", "Map, zoomed"))
  expect not screen.after("ss{each(Page.all).key}").contains(effect)
  expect screen.after(key).contains(effect)
}

test "a card and the full view have the whole of a long span, and the margin" {
  var screen = Screen.new("""
    id,time,latitude,longitude,markings,accuracy
    a,2026-10-17T22:00:00+01:00 to 2026-10-18T02:00:59+01:00,52,1,age=adult,1049
    b,2026-10-18T08:00+01:00,52,1,,0
    """)
  text = screen.after(each("", "r", "2", "s3"))
  for part in [
    "2026-10-17T22:00:00+01:00 to",
    "2026-10-18T02:00:59+01:00",
    "±1049 m",
    "age=adult",
  ] {
    expect text.contains(part)
  }

  expect not text.contains("±0")
}

test "the queue's help line has every key at 80 columns" {
  var screen = Screen.new()
  expect screen.after("")
    .contains("r read  s same  d different  u unknown  p join  z undo  v speed  m zoom  q quit")
}

test "p does nothing on the other pages, or behind a dialog" {
  var screen = Screen.new("""
    id,time,latitude,longitude,markings
    a,2026-10-17 08:00,52,1,
    b,2026-10-17 09:00,52,1,
    c,2026-10-17 11:00,52,1,
    """)
  _ = screen.after("u{each("2", "3", "4", "r", "v")}")
  (earlier, outcome) = (on_disk(), screen.app.last_outcome)
  _ = screen.after("p")
  expect on_disk() == earlier and screen.app.last_outcome == outcome
  _ = screen.after(escape)
  expect screen.after("1p").contains("Saved: joined 1 link.")
}

test "p has nothing to join if there are no reports" {
  var screen = Screen.new("id,time,latitude,longitude,markings\n")
  expect screen.after("p").contains("There's nothing to join.")
}

// These have stays, flights, and a span whose moments depend on the speed.
const stays_and_flights = """
  id,time,latitude,longitude,markings
  a,2026-10-17 08:00,52.963,0.604,age=adult
  b,2026-10-17 09:00,52.963,0.604,
  c,2026-10-17 08:00 to 09:00,52.955,1.050,
  d,2026-10-17 11:00,52.963,0.604,
  e,2026-10-17 12:00,52.955,1.050,age=juvenile
  f,2026-10-17 13:00,52.955,1.050,
  """

type Row = Int where 0 <= it < 4
type Step = answer(Row, Verdict) | join | withdraw(Row) | speed(Row) | undo
data Attempt { step: Step, is_disk_full: Bool }

fn Step.keys(self) -> Text {
  match self {
    :answer(row, verdict) => "1{down.repeat(row)}{verdict.name[..1]}"
    :join => "1p"
    :withdraw(row) => "3{down.repeat(row)}x"
    :speed(row) => "v{20 * row}\r"
    :undo => "z"
  }
}

// Returns whether the screen accepted it.
fn Screen.attempt(edit self, attempt: Attempt) -> Bool {
  @app.last_outcome = none
  _ = with_full_disk(is_full: attempt.is_disk_full, () => @after(attempt.step.keys()))
  @app.last_outcome is some(:done(_))
}

test "each z brings back the file from before one more change, whatever the changes were" (
  attempts: List<Attempt>,
) {
  var screen = Screen.new(stays_and_flights)
  _ = screen.after("sd")

  // Opening it again leaves answers that aren't from this run.
  screen.app = App { desk: desk_for(screen.app.desk.findings.review) }

  var earlier_files = List<List<u8>>()
  steps = attempts.first_items(12)
  for attempt in steps + List.filled(steps.size, Attempt { step: :undo, is_disk_full: false }) {
    (earlier_file, earlier) = (bytes_on_disk(), on_disk())
    is_accepted = screen.attempt(attempt)
    if attempt.step is :undo and not attempt.is_disk_full {
      expect is_accepted == (earlier_files.size + earlier.answers.size > 0)
    }

    if not is_accepted {
      expect bytes_on_disk() == earlier_file
    } else if attempt.step is not :undo {
      earlier_files.push(earlier_file)
    } else if earlier_files.pop() is some(expected) {
      expect bytes_on_disk() == expected
    } else {
      expect on_disk().answers == earlier.answers[..earlier.answers.size - 1]
      expect on_disk().settings() == earlier.settings()
    }
  }
}
