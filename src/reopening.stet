// The rules for carrying on with a saved review, whose reports or settings may have changed since.
import system
import ./command_line { EditChoice, Failure, Options }
import ./edits { EditedReport }
import ./review { Review }
import ./saved { SavedAnswer, SavedReview, StaleAnswer }
import ./sighting { Settings, Sighting }

// The saved answers, without any that `--edited forget` asks to forget.
spec fn wanted_answers(
  earlier: SavedReview,
  sightings: [Sighting],
  choice: EditChoice?,
) -> [SavedAnswer] {
  if choice != :forget { return earlier.answers }
  earlier.answers.filter(answer => not edits.names_edited(answer, earlier, sightings))
}

spec fn has_listed_forgotten(
  earlier: SavedReview,
  sightings: [Sighting],
  choice: EditChoice?,
) -> Bool {
  forgotten = earlier.answers.filter(answer => edits.names_edited(answer, earlier, sightings))
  choice != :forget
    or forgotten.is_empty()
    or any list_forgotten(listed) returned _ { listed == forgotten }
}

// Whether the review has each setting that was asked for, or else the saved one, and has all of the
// wanted answers unless some may be dropped.
pub spec fn is_resumed(review: Review, earlier: SavedReview, options: Options) -> Bool {
  has_speed = if options.speed is some(asked) {
    review.settings.speed == asked
  } else {
    review.settings.speed == earlier.speed_kmh
  }

  has_accuracy = if options.accuracy is some(asked) {
    review.settings.default_accuracy == asked
  } else {
    review.settings.default_accuracy == earlier.default_accuracy_metres
  }

  wanted = wanted_answers(earlier, review.sightings, options.edited)
  has_speed and has_accuracy and (options.drop_stale or saved.are_answers_of(wanted, review))
}

// Unlike `io.print_error`, this fails if it can't write, so that no answer is forgotten unseen.
fn print_list(heading: Str, items: [Text]) {
  lines = items.map(item => "  {system.unquoted_line(item)}\n")
  if Stderr.write("{heading}\n{lines.join("")}") is :failed(_) {
    fail Failure { message: "can't write to standard error" }
  }
}

fn list_edited(edited: [EditedReport]) {
  items = edited.map(report => report.text())
  print_list("These reports have been edited since the review was saved:", items)
}

fn list_forgotten(answers: [SavedAnswer]) {
  items = answers.map(answer => answer.text())
  print_list("These saved answers name an edited report, and are to be forgotten:", items)
}

fn list_stale(answers: [StaleAnswer]) {
  print_list("These saved answers no longer hold:", answers.map(stale => stale.text()))
}

const edited_advice =
  "pass --edited keep if these are corrections, or --edited forget to forget their answers"

// Lists any edited reports, and returns the saved answers to go on with.
fn settle_edits(
  earlier: SavedReview,
  sightings: [Sighting],
  choice: EditChoice?,
) -> List<SavedAnswer> {
  spec needs_choice = choice is none and any id: Text { edits.is_edited(id, earlier, sightings) }
  claim fails == (needs_choice or Stderr.write returned :failed(_))
  claim every id: Text {
    if edits.is_edited(id, earlier, sightings) { list_edited called }
  }

  claim before list_edited(listed) { edits.are_all_edits(listed, earlier, sightings) }
  claim if succeeds { result == wanted_answers(earlier, sightings, choice) }
  claim if succeeds { has_listed_forgotten(earlier, sightings, choice) }
  claim if succeeds and choice != :keep {
    every answer in result {
      earlier.answers.has(answer) and not edits.names_edited(answer, earlier, sightings)
    }
  }

  edited = edits.find(earlier, sightings)
  if edited.is_empty() { return earlier.answers }

  prove edits.is_edited(edited[0].id, earlier, sightings)
  list_edited(edited)
  match choice else fail Failure { message: edited_advice } {
    :keep => earlier.answers
    :forget => {
      list_forgotten(earlier.answers.filter(answer => edits.names_any(answer, edited)))
      earlier.answers.filter(answer => not edits.names_any(answer, edited))
    }
  }
}

pub fn resume(contents: [u8], take sightings: List<Sighting>, options: Options) -> Review {
  claim if succeeds { identical(result.sightings, old sightings) }
  claim if succeeds { is_resumed(result, saved.decode(contents), options) }

  // An answer never applies to an edited report, unless she has said to keep it.
  claim if succeeds and options.edited != :keep {
    edits.answers_only_unchanged(result, saved.decode(contents))
  }

  // An answer is only forgotten once it has been listed.
  claim if succeeds {
    has_listed_forgotten(saved.decode(contents), result.sightings, options.edited)
  }

  claim if succeeds {
    wanted = wanted_answers(saved.decode(contents), result.sightings, options.edited)
    saved.are_answers_of(wanted, result)
      or any list_stale(listed) returned _ { saved.are_accounted_for(wanted, result, listed) }
  }

  // A list only counts once standard error has taken it.
  claim if succeeds {
    every Stderr.write(_) returned outcome { outcome is :done }
  }

  claim if succeeds and result.answers.size < saved.decode(contents).answers.size {
    Stderr.write returned :done
  }

  earlier = saved.decode(contents) catch e {
    fail Failure { message: "{options.review.text()} isn't a saved review: {e}" }
  }

  answers = settle_edits(earlier, sightings, options.edited)
  settings = Settings {
    speed: options.speed else earlier.speed_kmh,
    default_accuracy: options.accuracy else earlier.default_accuracy_metres,
  }

  restored = saved.restore(answers, sightings, settings)
  if not restored.stale.is_empty() {
    list_stale(restored.stale)
    if not options.drop_stale {
      fail Failure {
        message: "correct the reports or the speed, or pass --drop-stale to forget them",
      }
    }
  }

  restored.review
}
