// Loads the reports and the review, and runs the view on the terminal.
import cli
import io
import screen_io { ScreenIo }
import terminal
import extra/term_ui as ui
import ./command_line { Failure, Options }
import ./desk { Desk }
import ./reopening { is_resumed, resume }
import ./reports
import ./review { Review }
import ./review_file
import ./saved
import ./sighting { Settings, Sighting }
import ./view { App }

// Only a desk writes a file, so its claim covers all that's saved.
claim never uses files except [files.read, review_file.ReviewFile.save]
claim never uses review_file.ReviewFile.save except [Desk.open, Desk.save_and_adopt]

// How long the program has to finish after a signal such as SIGTERM.
const time_to_stop = 5s

fn read_sightings(file: cli.File) -> List<Sighting> {
  claim if succeeds {
    any io.read_text(_, _) returned text { identical(result, reports.parse(text)) }
  }

  text = io.read_text(file.path()) catch e {
    fail Failure { message: "can't read the reports: {e}" }
  }

  reports.parse(text) catch e { fail Failure { message: "{file.text()}: {e.message}" } }
}

fn open_desk(options: Options) -> Desk {
  claim if succeeds {
    any read_sightings(_) returned sightings {
      identical(result.findings.review.sightings, sightings)
    }
  }

  claim if succeeds { review_file.open returned _ }
  claim if succeeds {
    every review_file.open(_) returned opened {
      if opened.1 is some(contents) {
        is_resumed(result.findings.review, saved.decode(contents), options)
      } else {
        options.speed == result.findings.review.settings.speed
          and (options.accuracy else 0) == result.findings.review.settings.default_accuracy
          and result.findings.review.answers.is_empty()
      }
    }
  }

  // A saved review is only replaced by what `resume` made of it, so a run that stops there leaves
  // it.
  claim if resume failed _ { review_file.ReviewFile.save never called }
  claim before Desk.open(chosen, _) {
    every review_file.open(_) returned opened {
      opened.1 is none or any resume(_, _, _) returned resumed { identical(chosen, resumed) }
    }
  }

  sightings = read_sightings(options.reports)
  (file, contents) = review_file.open(options.review.path()) catch e {
    fail Failure { message: "can't read the review: {e}" }
  }

  review = if contents is some(bytes) {
    resume(bytes, sightings, options)
  } else {
    speed = options.speed else fail Failure { message: "a new review needs --speed KMH" }
    Review.new(sightings, Settings { speed, default_accuracy: options.accuracy else 0 })
  }

  Desk.open(review, file) catch e { fail Failure { message: "can't save the review: {e}" } }
}

// Takes over the terminal, runs the view until it ends, and then puts the terminal back.
fn run(options: Options) -> ui.Ending {
  var app = App { desk: open_desk(options) }
  (ending, received) = terminal.full_screen(time_to_stop, screen => with ScreenIo = screen.io() {
    ui.run(edit app, (edit draft, edit provider) => with ui.View = edit provider {
      view.show(edit draft)
    })
  }) catch e {
    fail Failure { message: "can't use the terminal: {e}" }
  }

  // If a signal stopped the program, it exits by that signal once main has returned.
  if received is some(signal) { Signals.exit_with_signal(signal) }
  ending
}

fn main() -> u8 {
  options = cli.read<Options>("birds") catch e { return cli.report(e) }
  ending = run(options) catch failure {
    io.print_error("birds: {failure.message}")
    return 1
  }

  match ending {
    :quit => 0
    :interrupted => 130  // as a shell reports Ctrl-C
  }
}
