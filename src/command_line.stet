// birds REPORTS REVIEW [--speed KMH] [--accuracy METRES] [--drop-stale] [--edited keep|forget]
import cli
import ./sighting { Accuracy, Speed }

// Links the rare bird reports in a CSV file into journeys, and saves the review as JSON.
pub data Options {
  reports: cli.File,
  review: cli.File,
  speed: Speed?,        // the fastest plausible travel in km/h, which a new review needs
  accuracy: Accuracy?,  // the margin in metres for reports that don't give one, which starts at 0
  drop_stale: Bool,     // forget saved answers that the reports, speed or accuracy no longer allow
  edited: EditChoice?,  // what to do with saved answers whose reports have been edited
}

pub type EditChoice = keep | forget

Options is cli.Cli {
  reports as "REPORTS",
  review as "REVIEW",
  speed as "--speed KMH",
  accuracy as "--accuracy METRES",
  edited as "--edited"
}

// Why the program stops with an exit code of 1, in words for the recorder.
pub data Failure { message: Text }
