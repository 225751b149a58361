// What the screen shows, and what each key does.
import extra/term_ui as ui
import extra/tui { Style }
import ./desk { Desk, Outcome }
import ./findings { Findings }
import ./map { Line, Overlay, Pin }
import ./questions { Question }
import ./review { Answer, Link, Review, Verdict }
import ./sighting { parse_speed }
import ./wording

pub data App {
  desk: Desk,
  selected: Size = 0,
  is_zoomed: Bool = false,
  last_outcome: Outcome? = none,
  // This is none unless the speed dialog is open.
  typed_speed: Text? = none,
}

const first_style = Style { color: :cyan, bold: true }
const second_style = Style { color: :magenta, bold: true }
const journey_style = Style { color: :green }
const link_style = Style { color: :yellow, bold: true }
const muted = Style { dim: true }
const details_height = 7

pub fn show(edit app: App) {
  summary(app.desk.findings)
  queue_page(edit app)
  status_line(app.last_outcome)

  if ui.is_pressed(:char('z'), help: "undo") { app.last_outcome = app.desk.undo() }
  if ui.is_pressed(:char('v'), help: "speed") { app.typed_speed = "" }
  if ui.is_pressed(:char('m'), help: "zoom map") { app.is_zoomed = not app.is_zoomed }
  if ui.is_pressed(:char('q'), help: "quit") { ui.quit() }
  ui.key_help()
  speed_dialog(edit app)
}

fn summary(findings: Findings) {
  ui.row(gap: 1, () => {
    ui.label("At least {findings.witnesses.size.with_noun("bird", "birds")}", style: Style {
      bold: true,
    })

    ui.label("({findings.travel_witnesses.size} by travel alone)")
    ui.spacer()
    reports = findings.review.sightings.size.with_noun("report", "reports")
    ui.label("{reports} · {wording.speed(findings.review.speed)}")
  })
}

fn status_line(outcome: Outcome?) {
  match outcome {
    some(:done(message)) => ui.text(message, style: Style { color: :green })
    some(:refused(message)) => ui.text(message, style: Style { color: :red, bold: true })
    none => ui.label("")
  }
}

const queue_columns = [
  ui.TableColumn { title: "One bird?" },
  ui.TableColumn { title: "Apart", width: :fit, align: :right },
  ui.TableColumn { title: "Later", width: :fit, align: :right },
]

fn queue_page(edit app: App) {
  findings = app.desk.findings
  if findings.queue.is_empty() { return empty_page("No uncertain links are left.") }

  ui.row(height: :fill, gap: 1, () => {
    app.selected = ui.table_list(
      "queue",
      queue_columns,
      findings.queue.size,
      app.selected,
      (row, column) => { question_cell(findings.review, findings.queue[row], column) },
    )
    map_panel(app, link_overlay(findings.queue[app.selected].link))
  })

  question = findings.queue[app.selected]
  link_cards(findings.review, question.link)

  if ui.is_pressed(:char('s'), help: "same") { app.answer(question, :same) }
  if ui.is_pressed(:char('d'), help: "different") { app.answer(question, :different) }
  if ui.is_pressed(:char('u'), help: "unknown") { app.answer(question, :unknown) }
}

fn question_cell(review: Review, question: Question, column: Size) {
  style = Style { dim: question.is_unknown }
  mark = if question.is_unknown { "? " } else { "" }
  match column {
    0 => ui.label("{mark}{wording.pair(review, question.link)}", style)
    1 => ui.label(wording.distance(question.metres), style, align: :right)
    else => ui.label(wording.duration(question.gap), style, align: :right)
  }
}

fn App.answer(edit self, question: Question, verdict: Verdict) {
  if verdict is :unknown and question.is_unknown {
    // There's nothing new to save, so this only moves on.
    @selected = (@selected + 1) % @desk.findings.queue.size
  } else {
    @last_outcome = @desk.answer(Answer { link: question.link, verdict })
  }
}

fn empty_page(message: Str) {
  ui.spacer()
  ui.text(message, align: :center)
  ui.spacer()
}

// Confirmed journeys are always drawn, under the page's own overlay.
fn map_panel(app: App, overlay: Overlay) {
  findings = app.desk.findings
  ui.panel(if app.is_zoomed { "Map, zoomed" } else { "Map" }, width: :percent(58), () => {
    ui.canvas((edit frame) => {
      lines = findings.journeys.flat_map(journey => legs(journey, journey_style)) + overlay.lines
      map.draw(edit frame, findings.review.sightings, Overlay { ..overlay, lines }, app.is_zoomed)
    })
  })
}

fn legs(journey: [Size], style: Style) -> List<Line> {
  List.filled_by(journey.size - 1, leg => Line {
    link: Link { a: journey[leg], b: journey[leg + 1] },
    style,
  })
}

fn link_overlay(link: Link) -> Overlay {
  Overlay {
    pins: [Pin { report: link.a, style: first_style }, Pin { report: link.b, style: second_style }],
    lines: [Line { link, style: link_style, is_dashed: true }],
  }
}

fn link_cards(review: Review, link: Link) {
  ui.row(height: :fixed(details_height), () => {
    card(review, link.a, first_style)
    card(review, link.b, second_style)
  })
}

fn card(review: Review, report: Size, style: Style) {
  seen = review.sightings[report]
  ui.panel("{seen.id} {seen.place}".trim(), width: :fill, border_style: style, () => {
    ui.label(seen.written_time)
    if not seen.written_markings.is_empty() { ui.text(seen.written_markings) }
    if not seen.notes.is_empty() { ui.text(seen.notes, style: Style { italic: true }) }
    others = review.journey_with(report).filter(other => other != report)
    if not others.is_empty() {
      ui.label("Joined to {others.map(other => review.sightings[other].id).join(", ")}", muted)
    }
  })
}

fn speed_dialog(edit app: App) {
  var typed = app.typed_speed else return
  ui.dialog("speed", "Fastest plausible travel, in km/h", () => {
    current = wording.speed(app.desk.findings.review.speed)
    is_entered = ui.text_input("km/h", edit typed, placeholder: "now {current}")
    app.typed_speed = typed
    if is_entered { app.enter_speed(typed) }
    if ui.is_pressed(:escape) { app.typed_speed = none }
    ui.label("Enter sets it, and Esc cancels.", muted)
  })
}

fn App.enter_speed(edit self, typed: Str) {
  @typed_speed = none
  @last_outcome = if parse_speed(typed) is some(speed) {
    @desk.set_speed(speed)
  } else {
    :refused("Refused: the speed must be a number above 0, with up to three decimals.")
  }
}
