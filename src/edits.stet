// Finds the reports that have been edited since a review was saved. Answers name reports by id, so
// they would otherwise pass to whichever sighting has that id now.
import ./position { Position, is_same_place }
import ./review { Review }
import ./saved { SavedAnswer, SavedReport, SavedReview }
import ./sighting { Accuracy, Sighting }

// Each change is a phrase for the recorder.
pub data EditedReport { id: Text, changes: List<Text> }

pub fn EditedReport.text(self) -> Text { "report {@id}: {@changes.join("; ")}" }

pub spec fn is_unchanged(was: SavedReport, now: Sighting) -> Bool {
  was.time_micros == now.time.start.micros()
    and was.time_micros + was.span_micros == now.time.end.micros()
    and is_same_place(was.position, now.position)
    and was.accuracy_metres == now.accuracy
    and was.definite == now.definite
}

pub spec fn is_edited(id: Text, earlier: SavedReview, sightings: [Sighting]) -> Bool {
  earlier.answers.any(answer => answer.a == id or answer.b == id) and any was in earlier.reports {
    any now in sightings { was.id == id and now.id == id and not is_unchanged(was, now) }
  }
}

pub spec fn names_edited(answer: SavedAnswer, earlier: SavedReview, sightings: [Sighting]) -> Bool {
  is_edited(answer.a, earlier, sightings) or is_edited(answer.b, earlier, sightings)
}

pub spec fn are_all_edits(
  edited: [EditedReport],
  earlier: SavedReview,
  sightings: [Sighting],
) -> Bool {
  every id: Text {
    edited.any(report => report.id == id) == is_edited(id, earlier, sightings)
  }
}

// Whether each report that the review has an answer about is as it was saved.
pub spec fn answers_only_unchanged(review: Review, earlier: SavedReview) -> Bool {
  every answer in review.answers {
    every was in earlier.reports {
      every index, now in review.sightings {
        if (index == answer.link.a or index == answer.link.b) and now.id == was.id {
          is_unchanged(was, now)
        }
      }
    }
  }
}

pub fn find(earlier: SavedReview, sightings: [Sighting]) -> List<EditedReport> {
  claim are_all_edits(result, earlier, sightings)

  var edited = List<EditedReport>()
  for was in earlier.reports {
    if not earlier.answers.any(answer => answer.names(was.id)) { continue }
    for now in sightings {
      if now.id != was.id { continue }
      changes = changes_between(was, now)
      if not changes.is_empty() { edited.push(EditedReport { id: was.id, changes }) }
    }
  }

  edited
}

pub fn names_any(answer: SavedAnswer, edited: [EditedReport]) -> Bool {
  edited.any(report => answer.names(report.id))
}

fn changes_between(was: SavedReport, now: Sighting) -> List<Text> {
  claim result.is_empty() == is_unchanged(was, now)

  var changes = List<Text>()
  if was.time_micros != now.time.start.micros() or was.span_micros != now.time.length().micros() {
    changes.push("the time was {was.written_time} and is {now.written_time}")
  }

  if not is_same_place(was.position, now.position) {
    changes.push("the position was {degrees(was.position)} and is {degrees(now.position)}")
  }

  if was.accuracy_metres != now.accuracy {
    changes.push("the accuracy was {metres(was.accuracy_metres)} and is {metres(now.accuracy)}")
  }

  if was.definite != now.definite {
    changes.push(
      "the definite markings were {markings(was.definite)} and are {markings(now.definite)}"
    )
  }

  changes
}

fn degrees(place: Position) -> Text { "({place.latitude}, {place.longitude})" }

fn metres(accuracy: Accuracy?) -> Text {
  if accuracy is some(given) { "{given} m" } else { "blank" }
}

fn markings(definite: Map<Text, Text>) -> Text {
  if definite.is_empty() { return "blank" }
  "({definite.map((feature, value) => "{feature}={value}").sorted().join("; ")})"
}
