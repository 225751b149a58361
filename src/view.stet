// What the screen shows, and what each key does.
import extra/term_ui as ui
import extra/tui { Style }
import ./desk { Desk, Outcome }
import ./findings { Findings }
import ./map { Line, Overlay, Pin }
import ./questions { Question }
import ./review { Answer, Link, Review, Verdict }
import ./sighting { Settings, Sighting, parse_speed }
import ./wording

pub table Page | key: Char | title: Str {
  queue        | '1'       | "Queue"
  journeys     | '2'       | "Journeys"
  answers      | '3'       | "Answers"
  birds        | '4'       | "Birds"
}

pub data App {
  desk: Desk,
  page: Page = :queue,
  // A row of the page's list.
  selected: Size = 0,
  is_zoomed: Bool = false,
  last_outcome: Outcome? = none,
  // This is none unless the speed dialog is open.
  typed_speed: Text? = none,
  // The reports whose journeys are open to be read in full.
  reading: List<Size> = [],
}

const first_style = Style { color: :cyan, bold: true }
const second_style = Style { color: :magenta, bold: true }
const journey_style = Style { color: :green }
const link_style = Style { color: :yellow, bold: true }
const muted = Style { dim: true }
const details_height = 7

pub fn show(edit app: App) {
  summary(app.desk.findings)
  page_tabs(edit app)
  match app.page {
    :queue => queue_page(edit app)
    :journeys => journeys_page(edit app)
    :answers => answers_page(edit app)
    :birds => birds_page(edit app)
  }

  status_line(app.last_outcome)

  if ui.is_pressed(:char('z'), help: "undo") { app.last_outcome = app.desk.undo() }
  if ui.is_pressed(:char('v'), help: "speed") { app.typed_speed = "" }
  if ui.is_pressed(:char('m'), help: "zoom") { app.is_zoomed = not app.is_zoomed }
  if ui.is_pressed(:char('q'), help: "quit") { ui.quit() }
  ui.key_help()
  speed_dialog(edit app)
  if not app.reading.is_empty() { reading_dialog(edit app) }
}

fn summary(findings: Findings) {
  ui.row(gap: 1, () => {
    ui.label("At least {findings.witnesses.size.with_noun("bird", "birds")}", style: Style {
      bold: true,
    })

    ui.label("({findings.travel_witnesses.size} by travel alone)")
    ui.spacer()
    reports = findings.review.sightings.size.with_noun("report", "reports")
    Settings { speed, default_accuracy } = findings.review.settings
    margin = if default_accuracy > 0 { " · {wording.margin(default_accuracy)}" } else { "" }
    ui.label("{reports} · {wording.speed(speed)}{margin}")
  })
}

fn page_tabs(edit app: App) {
  ui.row(
    () => for page in Page.all {
      count = match page {
        :queue => app.desk.findings.queue.size
        :journeys => app.desk.findings.journeys.size
        :answers => app.desk.findings.review.answers.size
        :birds => app.desk.findings.witnesses.size
      }

      ui.label(" {page.key} {page.title} ({count}) ", Style { reverse: page == app.page })
      if ui.is_pressed(:char(page.key)) { (app.page, app.selected) = (page, 0) }
    }
  )
}

fn status_line(outcome: Outcome?) {
  match outcome {
    some(:done(message)) => ui.text(message, style: Style { color: :green })
    some(:refused(message)) => ui.text(message, style: Style { color: :red, bold: true })
    none => ui.label("")
  }
}

const queue_columns = [
  ui.TableColumn { title: "One bird?" },
  ui.TableColumn { title: "Apart", width: :fit, align: :right },
  ui.TableColumn { title: "Later", width: :fit, align: :right },
]

fn queue_page(edit app: App) {
  findings = app.desk.findings
  if findings.queue.is_empty() {
    empty_page("No uncertain links are left.")
    return join_key(edit app)
  }

  ui.row(height: :fill, gap: 1, () => {
    app.selected = ui.table_list(
      "queue",
      queue_columns,
      findings.queue.size,
      app.selected,
      (row, column) => { question_cell(findings.review, findings.queue[row], column) },
    )
    map_panel(app, link_overlay(findings.queue[app.selected].link))
  })

  question = findings.queue[app.selected]
  link_cards(edit app, question.link)

  if ui.is_pressed(:char('s'), help: "same") { app.answer(question, :same) }
  if ui.is_pressed(:char('d'), help: "different") { app.answer(question, :different) }
  if ui.is_pressed(:char('u'), help: "unknown") { app.answer(question, :unknown) }
  join_key(edit app)
}

fn join_key(edit app: App) {
  if ui.is_pressed(:char('p'), help: "join") { app.last_outcome = app.desk.join_stays() }
}

fn question_cell(review: Review, question: Question, column: Size) {
  style = Style { dim: question.is_unknown }
  mark = if question.is_unknown { "? " } else { "" }
  match column {
    0 => ui.label("{mark}{wording.pair(review, question.link)}", style)
    1 => ui.label(wording.distance(question.metres), style, align: :right)
    else => ui.label(wording.duration(question.gap), style, align: :right)
  }
}

fn App.answer(edit self, question: Question, verdict: Verdict) {
  if verdict is :unknown and question.is_unknown {
    // There's nothing new to save, so this only moves on.
    @selected = (@selected + 1) % @desk.findings.queue.size
  } else {
    @last_outcome = @desk.answer(Answer { link: question.link, verdict })
  }
}

const journey_columns = [
  ui.TableColumn { title: "#", width: :fit, align: :right },
  ui.TableColumn { title: "Report" },
]

// Has a row for each report, grouped by journey.
fn journeys_page(edit app: App) {
  findings = app.desk.findings
  var stops = List<(Size, Size)>()
  for number, journey in findings.journeys {
    for report in journey { stops.push((number, report)) }
  }

  if stops.is_empty() { return empty_page("There are no reports.") }

  ui.row(height: :fill, gap: 1, () => {
    app.selected = ui.table_list(
      "journeys",
      journey_columns,
      stops.size,
      app.selected,
      (row, column) => {
        (number, report) = stops[row]
        if column == 1 { return ui.label(wording.report(findings.review, report)) }
        ui.label(
          if findings.journeys[number][0] == report { "{number + 1}" } else { "↳" },
          align: :right,
        )
      },
    )

    (number, report) = stops[app.selected]
    map_panel(app, group_overlay(findings.journeys[number], report))
  })

  cards(edit app, [stops[app.selected].1])
}

const answer_columns = [
  ui.TableColumn { title: "Newest first" },
  ui.TableColumn { title: "Answer", width: :fit },
]

fn answers_page(edit app: App) {
  findings = app.desk.findings
  answers = findings.review.answers.reversed()
  if answers.is_empty() { return empty_page("Nothing has been answered yet.") }

  ui.row(height: :fill, gap: 1, () => {
    app.selected = ui.table_list(
      "answers",
      answer_columns,
      answers.size,
      app.selected,
      (row, column) => {
        answer = answers[row]
        if column == 1 { return ui.label(answer.verdict.name) }
        ui.label(wording.pair(findings.review, answer.link))
      },
    )
    map_panel(app, link_overlay(answers[app.selected].link))
  })

  link_cards(edit app, answers[app.selected].link)
  if ui.is_pressed(:char('x'), help: "withdraw this answer") {
    app.last_outcome = app.desk.withdraw(answers.size - 1 - app.selected)
  }
}

// Shows the evidence for the lower bound: a report of each bird, and why it's none of the others.
fn birds_page(edit app: App) {
  findings = copy app.desk.findings
  review = findings.review
  witnesses = findings.witnesses
  if witnesses.is_empty() { return empty_page("There are no reports.") }

  ui.row(height: :fill, gap: 1, () => {
    columns = [ui.TableColumn { title: "A report of each separate bird" }]
    app.selected = ui.table_list(
      "birds",
      columns,
      witnesses.size,
      app.selected,
      (row, _) => ui.label(wording.report(review, witnesses[row])),
    )
    map_panel(app, group_overlay(witnesses, witnesses[app.selected]))
  })

  chosen = witnesses[app.selected]
  others = witnesses.filter(other => other != chosen)
  ui.panel(
    "Why {review.sightings[chosen].id} is a separate bird",
    height: :fixed(details_height),
    () => {
      if others.is_empty() { return ui.text(one_bird_reason(findings)) }
      ui.scroll_list("reasons", others.size, row => {
        other = others[row]
        reason =
          review.obstacle(Link { a: chosen, b: other }) else panic("witnesses can't be joined")
        ui.text("It isn't {review.sightings[other].id}: {wording.refusal(review, reason)}.")
      })
    },
  )
  read_key(edit app, [chosen])
}

// With a span, three journeys may need two birds even though any two of them could be joined.
fn one_bird_reason(findings: Findings) -> Text {
  has_spans = findings.review.sightings.any(report => not report.time.is_exact())
  if has_spans and findings.journeys.size > 2 {
    "Any two journeys could be one bird."
  } else {
    "One bird could explain every report."
  }
}

fn empty_page(message: Str) {
  ui.spacer()
  ui.text(message, align: :center)
  ui.spacer()
}

// Confirmed journeys are always drawn, under the page's own overlay.
fn map_panel(app: App, overlay: Overlay) {
  findings = app.desk.findings
  ui.panel(if app.is_zoomed { "Map, zoomed" } else { "Map" }, width: :percent(58), () => {
    ui.canvas((edit frame) => {
      lines = findings.journeys.flat_map(journey => legs(journey)) + overlay.lines
      map.draw(edit frame, findings.review.sightings, Overlay { ..overlay, lines }, app.is_zoomed)
    })
  })
}

fn legs(journey: [Size]) -> List<Line> {
  List.filled_by(journey.size - 1, leg => Line {
    link: Link { a: journey[leg], b: journey[leg + 1] },
    style: journey_style,
  })
}

fn link_overlay(link: Link) -> Overlay {
  Overlay {
    pins: [Pin { report: link.a, style: first_style }, Pin { report: link.b, style: second_style }],
    lines: [Line { link, style: link_style, is_dashed: true }],
  }
}

// The selected report comes first, so that it has first choice of a spot for its label.
fn group_overlay(reports: [Size], selected: Size) -> Overlay {
  var pins: List<Pin> = [Pin { report: selected, style: first_style }]
  for report in reports {
    if report != selected { pins.push(Pin { report, style: journey_style }) }
  }

  Overlay { pins }
}

fn link_cards(edit app: App, link: Link) { cards(edit app, [link.a, link.b]) }

fn cards(edit app: App, reports: [Size]) {
  ui.row(
    height: :fixed(details_height),
    () => for index, report in reports {
      card(app.desk.findings.review, report, if index == 0 { first_style } else { second_style })
    },
  )
  read_key(edit app, reports)
}

fn read_key(edit app: App, reports: [Size]) {
  if ui.is_pressed(:char('r'), help: "read") { app.reading = copy reports }
}

fn card(review: Review, report: Size, style: Style) {
  ui.panel(wording.report(review, report), width: :fill, border_style: style, () => {
    description(review.sightings[report], review.settings)
    others = review.journey_with(report).filter(other => other != report)
    if not others.is_empty() {
      ui.label("Joined to {others.map(other => review.sightings[other].id).join(", ")}", muted)
    }
  })
}

fn description(seen: Sighting, settings: Settings) {
  ui.text(seen.written_time)
  if seen.margin(settings) > 0 { ui.label(wording.margin(seen.margin(settings))) }
  if not seen.written_markings.is_empty() { ui.text(seen.written_markings) }
  if not seen.notes.is_empty() { ui.text(seen.notes, style: Style { italic: true }) }
}

// A card has no room for long notes, or for the rest of its journey.
fn reading_dialog(edit app: App) {
  ui.dialog("reading", "In full", width: :percent(90), height: :percent(90), () => {
    review = app.desk.findings.review
    ui.scroll(
      "reports",
      () => for index, chosen in app.reading {
        for report in review.journey_with(chosen) {
          ui.text(
            wording.report(review, report),
            if index == 0 { first_style } else { second_style },
          )
          description(review.sightings[report], review.settings)
          ui.label("")
        }
      },
    )
    if ui.is_pressed(:escape, help: "close") { app.reading.clear() }
    ui.key_help()
  })
}

fn speed_dialog(edit app: App) {
  var typed = app.typed_speed else return
  ui.dialog("speed", "Fastest plausible travel, in km/h", () => {
    current = wording.speed(app.desk.findings.review.settings.speed)
    is_entered = ui.text_input("km/h", edit typed, placeholder: "now {current}")
    app.typed_speed = typed
    if is_entered { app.enter_speed(typed) }
    if ui.is_pressed(:escape) { app.typed_speed = none }
    ui.label("Enter sets it, and Esc cancels.", muted)
  })
}

fn App.enter_speed(edit self, typed: Str) {
  @typed_speed = none
  @last_outcome = if parse_speed(typed) is some(speed) {
    @desk.set_speed(speed)
  } else {
    :refused(wording.not_a_speed)
  }
}
