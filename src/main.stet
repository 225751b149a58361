// birds REPORTS REVIEW [--speed KMH] [--accuracy METRES] [--drop-stale] [--edited keep|forget]
import cli
import io
import screen_io { ScreenIo }
import system
import terminal
import extra/term_ui as ui
import ./desk { Desk }
import ./edits { EditedReport }
import ./reports
import ./review { Review }
import ./review_file
import ./saved { SavedAnswer, SavedReview, StaleAnswer }
import ./sighting { Accuracy, Settings, Sighting, Speed }
import ./view { App }

// Links the rare bird reports in a CSV file into journeys, and saves the review as JSON.
data Options {
  reports: cli.File,
  review: cli.File,
  speed: Speed?,        // the fastest plausible travel in km/h, which a new review needs
  accuracy: Accuracy?,  // the margin in metres for reports that don't give one, which starts at 0
  drop_stale: Bool,     // forget saved answers that the reports, speed or accuracy no longer allow
  edited: EditChoice?,  // what to do with saved answers whose reports have been edited
}

type EditChoice = keep | forget

Options is cli.Cli {
  reports as "REPORTS",
  review as "REVIEW",
  speed as "--speed KMH",
  accuracy as "--accuracy METRES",
  edited as "--edited"
}

// Only a desk writes a file, so its claim covers all that's saved.
claim never uses files except [files.read, review_file.ReviewFile.save]
claim never uses review_file.ReviewFile.save except [Desk.open, Desk.save_and_adopt]

// How long the program has to finish after a signal such as SIGTERM.
const time_to_stop = 5s

type Failure { message: Text }

fn read_sightings(file: cli.File) -> List<Sighting> {
  claim if succeeds {
    any io.read_text(_, _) returned text { identical(result, reports.parse(text)) }
  }

  text = io.read_text(file.path()) catch e {
    fail Failure { message: "can't read the reports: {e}" }
  }

  reports.parse(text) catch e { fail Failure { message: "{file.text()}: {e.message}" } }
}

// The saved answers, without any that `--edited forget` asks to forget.
spec fn wanted_answers(
  earlier: SavedReview,
  sightings: [Sighting],
  choice: EditChoice?,
) -> [SavedAnswer] {
  if choice != :forget { return earlier.answers }
  earlier.answers.filter(answer => not edits.names_edited(answer, earlier, sightings))
}

spec fn has_listed_forgotten(
  earlier: SavedReview,
  sightings: [Sighting],
  choice: EditChoice?,
) -> Bool {
  forgotten = earlier.answers.filter(answer => edits.names_edited(answer, earlier, sightings))
  choice != :forget
    or forgotten.is_empty()
    or any list_forgotten(listed) returned _ { listed == forgotten }
}

// Whether the review has each setting that was asked for, or else the saved one, and has all of the
// wanted answers unless some may be dropped.
spec fn is_resumed(review: Review, earlier: SavedReview, options: Options) -> Bool {
  has_speed = if options.speed is some(asked) {
    review.settings.speed == asked
  } else {
    review.settings.speed == earlier.speed_kmh
  }

  has_accuracy = if options.accuracy is some(asked) {
    review.settings.default_accuracy == asked
  } else {
    review.settings.default_accuracy == earlier.default_accuracy_metres
  }

  wanted = wanted_answers(earlier, review.sightings, options.edited)
  has_speed and has_accuracy and (options.drop_stale or saved.are_answers_of(wanted, review))
}

// Unlike `io.print_error`, this fails if it can't write, so that no answer is forgotten unseen.
fn print_list(heading: Str, items: [Text]) {
  lines = items.map(item => "  {system.unquoted_line(item)}\n")
  if Stderr.write("{heading}\n{lines.join("")}") is :failed(_) {
    fail Failure { message: "can't write to standard error" }
  }
}

fn list_edited(edited: [EditedReport]) {
  items = edited.map(report => report.text())
  print_list("These reports have been edited since the review was saved:", items)
}

fn list_forgotten(answers: [SavedAnswer]) {
  items = answers.map(answer => answer.text())
  print_list("These saved answers name an edited report, and are to be forgotten:", items)
}

fn list_stale(answers: [StaleAnswer]) {
  print_list("These saved answers no longer hold:", answers.map(stale => stale.text()))
}

const edited_advice =
  "pass --edited keep if these are corrections, or --edited forget to forget their answers"

// Lists any edited reports, and returns the saved answers to go on with.
fn settle_edits(
  earlier: SavedReview,
  sightings: [Sighting],
  choice: EditChoice?,
) -> List<SavedAnswer> {
  spec needs_choice = choice is none and any id: Text { edits.is_edited(id, earlier, sightings) }
  claim fails == (needs_choice or Stderr.write returned :failed(_))
  claim every id: Text {
    if edits.is_edited(id, earlier, sightings) { list_edited called }
  }

  claim before list_edited(listed) { edits.are_all_edits(listed, earlier, sightings) }
  claim if succeeds { result == wanted_answers(earlier, sightings, choice) }
  claim if succeeds { has_listed_forgotten(earlier, sightings, choice) }
  claim if succeeds and choice != :keep {
    every answer in result {
      earlier.answers.has(answer) and not edits.names_edited(answer, earlier, sightings)
    }
  }

  edited = edits.find(earlier, sightings)
  if edited.is_empty() { return earlier.answers }

  prove edits.is_edited(edited[0].id, earlier, sightings)
  list_edited(edited)
  match choice else fail Failure { message: edited_advice } {
    :keep => earlier.answers
    :forget => {
      list_forgotten(earlier.answers.filter(answer => edits.names_any(answer, edited)))
      earlier.answers.filter(answer => not edits.names_any(answer, edited))
    }
  }
}

fn resume(contents: [u8], take sightings: List<Sighting>, options: Options) -> Review {
  claim if succeeds { identical(result.sightings, old sightings) }
  claim if succeeds { is_resumed(result, saved.decode(contents), options) }

  // An answer never applies to an edited report, unless she has said to keep it.
  claim if succeeds and options.edited != :keep {
    edits.answers_only_unchanged(result, saved.decode(contents))
  }

  // An answer is only forgotten once it has been listed.
  claim if succeeds {
    has_listed_forgotten(saved.decode(contents), result.sightings, options.edited)
  }

  claim if succeeds {
    wanted = wanted_answers(saved.decode(contents), result.sightings, options.edited)
    saved.are_answers_of(wanted, result)
      or any list_stale(listed) returned _ { saved.are_accounted_for(wanted, result, listed) }
  }

  // A list only counts once standard error has taken it.
  claim if succeeds {
    every Stderr.write(_) returned outcome { outcome is :done }
  }

  claim if succeeds and result.answers.size < saved.decode(contents).answers.size {
    Stderr.write returned :done
  }

  earlier = saved.decode(contents) catch e {
    fail Failure { message: "{options.review.text()} isn't a saved review: {e}" }
  }

  answers = settle_edits(earlier, sightings, options.edited)
  settings = Settings {
    speed: options.speed else earlier.speed_kmh,
    default_accuracy: options.accuracy else earlier.default_accuracy_metres,
  }

  restored = saved.restore(answers, sightings, settings)
  if not restored.stale.is_empty() {
    list_stale(restored.stale)
    if not options.drop_stale {
      fail Failure {
        message: "correct the reports or the speed, or pass --drop-stale to forget them",
      }
    }
  }

  restored.review
}

fn open_desk(options: Options) -> Desk {
  claim if succeeds {
    any read_sightings(_) returned sightings {
      identical(result.findings.review.sightings, sightings)
    }
  }

  claim if succeeds { review_file.open returned _ }
  claim if succeeds {
    every review_file.open(_) returned opened {
      if opened.1 is some(contents) {
        is_resumed(result.findings.review, saved.decode(contents), options)
      } else {
        options.speed == result.findings.review.settings.speed
          and (options.accuracy else 0) == result.findings.review.settings.default_accuracy
          and result.findings.review.answers.is_empty()
      }
    }
  }

  // A saved review is only replaced by what `resume` made of it, so a run that stops there leaves
  // it.
  claim if resume failed _ { review_file.ReviewFile.save never called }
  claim before Desk.open(chosen, _) {
    every review_file.open(_) returned opened {
      opened.1 is none or any resume(_, _, _) returned resumed { identical(chosen, resumed) }
    }
  }

  sightings = read_sightings(options.reports)
  (file, contents) = review_file.open(options.review.path()) catch e {
    fail Failure { message: "can't read the review: {e}" }
  }

  review = if contents is some(bytes) {
    resume(bytes, sightings, options)
  } else {
    speed = options.speed else fail Failure { message: "a new review needs --speed KMH" }
    Review.new(sightings, Settings { speed, default_accuracy: options.accuracy else 0 })
  }

  Desk.open(review, file) catch e { fail Failure { message: "can't save the review: {e}" } }
}

// Takes over the terminal, runs the view until it ends, and then puts the terminal back.
fn run(options: Options) -> ui.Ending {
  var app = App { desk: open_desk(options) }
  (ending, received) = terminal.full_screen(time_to_stop, screen => with ScreenIo = screen.io() {
    ui.run(edit app, (edit draft, edit provider) => with ui.View = edit provider {
      view.show(edit draft)
    })
  }) catch e {
    fail Failure { message: "can't use the terminal: {e}" }
  }

  // If a signal stopped the program, it exits by that signal once main has returned.
  if received is some(signal) { Signals.exit_with_signal(signal) }
  ending
}

fn main() -> u8 {
  options = cli.read<Options>("birds") catch e { return cli.report(e) }
  ending = run(options) catch failure {
    io.print_error("birds: {failure.message}")
    return 1
  }

  match ending {
    :quit => 0
    :interrupted => 130  // as a shell reports Ctrl-C
  }
}
