// The saved form of a review. It names reports by id, so that more can be added to the CSV later.
import json { Json }
import ./findings { Findings }
import ./position { Position }
import ./review { Answer, Link, Review, Verdict }
import ./sighting { Accuracy, Settings, Sighting, Speed }
import ./wording

// The bounds and the journeys aren't used when it's read back. They're worked out again.
pub data SavedReview {
  speed_kmh: Speed,
  default_accuracy_metres: Accuracy = 0,
  lower_bound_by_travel: SavedBound,
  lower_bound_overall: SavedBound,
  journeys: List<List<Text>>,
  answers: List<SavedAnswer>,
  // What each id stood for. Reviews from older versions of the program don't say.
  reports: List<SavedReport> = [],
}

pub data SavedBound { birds: Size, witnesses: List<Text> }
pub data SavedAnswer { a: Text, b: Text, verdict: Verdict }

pub data SavedReport {
  id: Text,
  // The start, since 1970. JSON would clamp a Moment to the year 9999, so it might not read back
  // the same.
  time_micros: Int,
  // How much later the end is.
  span_micros: Int = 0,
  // This is only shown to the recorder.
  written_time: Text,
  position: Position,
  accuracy_metres: Accuracy? = none,
  definite: Map<Text, Text>,
}

SavedReview is Json { is_saved = true }

pub fn SavedReview.settings(self) -> Settings {
  Settings { speed: @speed_kmh, default_accuracy: @default_accuracy_metres }
}

pub fn SavedAnswer.text(self) -> Text { "{@a} and {@b} ({@verdict.name})" }
pub fn SavedAnswer.names(self, id: Text) -> Bool { @a == id or @b == id }

// Whether these bytes are a saved review with exactly these findings.
pub spec fn holds(contents: [u8], findings: Findings) -> Bool {
  opaque
  any saved: SavedReview {
    json.means_as_saved(contents, saved) and saved.matches(findings)
  }
}

pub spec fn SavedReview.matches(self, findings: Findings) -> Bool {
  sightings = findings.review.sightings
  @settings() == findings.review.settings
    and @lower_bound_by_travel.birds == findings.travel_witnesses.size
    and are_ids_of(@lower_bound_by_travel.witnesses, sightings, findings.travel_witnesses)
    and @lower_bound_overall.birds == findings.witnesses.size
    and are_ids_of(@lower_bound_overall.witnesses, sightings, findings.witnesses)
    and are_answers_of(@answers, findings.review)
    and are_reports_of(@reports, sightings)
    and @journeys.size == findings.journeys.size
    and every i, journey in @journeys { are_ids_of(journey, sightings, findings.journeys[i]) }
}

pub spec fn is_id_of(id: Text, sightings: [Sighting], report: Int) -> Bool {
  0 <= report < sightings.size and sightings[report].id == id
}

pub spec fn are_ids_of(ids: [Text], sightings: [Sighting], reports: [Size]) -> Bool {
  ids.size == reports.size and every i, id in ids { is_id_of(id, sightings, reports[i]) }
}

pub spec fn SavedAnswer.stands_for(self, answer: Answer, sightings: [Sighting]) -> Bool {
  is_id_of(@a, sightings, answer.link.a)
    and is_id_of(@b, sightings, answer.link.b)
    and @verdict == answer.verdict
}

// Whether these are all of the review's answers, in order.
pub spec fn are_answers_of(answers: [SavedAnswer], review: Review) -> Bool {
  answers.size == review.answers.size
    and every i, answer in answers { answer.stands_for(review.answers[i], review.sightings) }
}

pub spec fn are_reports_of(reports: [SavedReport], sightings: [Sighting]) -> Bool {
  reports.size == sightings.size and every i, report in reports {
    report.id == sightings[i].id
      and report.time_micros == sightings[i].time.start.micros()
      and report.time_micros + report.span_micros == sightings[i].time.end.micros()
      and report.position == sightings[i].position
      and report.accuracy_metres == sightings[i].accuracy
      and report.definite == sightings[i].definite
  }
}

pub fn encode(findings: Findings) -> Text {
  claim holds(result, findings)
  claim decode(result).matches(findings)

  sightings = findings.review.sightings
  saved = SavedReview {
    speed_kmh: findings.review.settings.speed,
    default_accuracy_metres: findings.review.settings.default_accuracy,
    lower_bound_by_travel: saved_bound(sightings, findings.travel_witnesses),
    lower_bound_overall: saved_bound(sightings, findings.witnesses),
    journeys: findings.journeys.map(journey => ids(sightings, journey)),
    answers: findings.review.answers.map(answer => SavedAnswer {
      a: sightings[answer.link.a].id,
      b: sightings[answer.link.b].id,
      verdict: answer.verdict,
    }),
    reports: sightings.map(report => SavedReport {
      id: report.id,
      time_micros: report.time.start.micros(),
      span_micros: report.time.length().micros(),
      written_time: report.written_time,
      position: report.position,
      accuracy_metres: report.accuracy,
      definite: report.definite,
    }),
  }

  json.pretty(json.encode(saved)) + "\n"
}

fn saved_bound(sightings: [Sighting], witnesses: [Size]) -> SavedBound {
  SavedBound { birds: witnesses.size, witnesses: ids(sightings, witnesses) }
}

fn ids(sightings: [Sighting], reports: [Size]) -> List<Text> {
  claim are_ids_of(result, sightings, reports)

  reports.map(report => copy sightings[report].id)
}

pub fn decode(contents: [u8]) -> SavedReview { json.decode_saved<SavedReview>(contents) }

// `stale` has the saved answers that were left out.
pub data Restored { review: Review, stale: List<StaleAnswer> }
pub data StaleAnswer { answer: SavedAnswer, reason: Text }

pub fn StaleAnswer.text(self) -> Text { "{@answer.text()}: {@reason}" }

pub spec fn SavedAnswer.is_kept_in(self, review: Review) -> Bool {
  any answer in review.answers { @stands_for(answer, review.sightings) }
}

// Whether both of its reports are there, and `birds` gives them birds that agree with its verdict.
pub spec fn SavedAnswer.is_true_of(self, birds: [Int], sightings: [Sighting]) -> Bool {
  a = sightings.find_where(report => report.id == @a) else return false
  b = sightings.find_where(report => report.id == @b) else return false
  match @verdict {
    :same => birds.get(a) == birds.get(b)
    :different => birds.get(a) != birds.get(b)
    :unknown => true
  }
}

// Each answer has to pass the rules again, since the reports or the speed may have changed.
pub fn restore(
  answers: [SavedAnswer],
  take sightings: List<Sighting>,
  settings: Settings,
) -> Restored {
  claim identical(result.review.sightings, old sightings) and result.review.settings == settings
  claim are_accounted_for(answers, result.review, result.stale)

  // Nothing is left out if the answers could all still be true.
  claim every birds: List<Int> {
    if Review.new(old sightings, settings).fits(birds)
        and answers.all(answer => answer.is_true_of(birds, old sightings)) {
      result.stale.is_empty()
    }
  }

  var restored = Restored { review: Review.new(sightings, settings), stale: [] }
  for done, answer in answers {
    // Each answer so far has been either kept or listed.
    invariant are_accounted_for(answers[..done], restored.review, restored.stale)
    invariant every birds: List<Int> {
      if Review.new(old sightings, settings).fits(birds)
          and answers.all(other => other.is_true_of(birds, old sightings)) {
        restored.stale.is_empty() and restored.review.fits(birds)
      }
    }

    replay(edit restored.review, answer) catch e {
      restored.stale.push(StaleAnswer { answer, reason: e.reason })
    }
  }

  restored
}

// Whether each of these answers is either kept or listed, and the review has no others.
pub spec fn are_accounted_for(
  answers: [SavedAnswer],
  review: Review,
  stale: [StaleAnswer],
) -> Bool {
  loses_none = every answer in answers {
    answer.is_kept_in(review) or stale.any(listed => listed.answer == answer)
  }

  invents_none = every kept in review.answers {
    any answer in answers { answer.stands_for(kept, review.sightings) }
  }

  loses_none
    and invents_none
    and review.answers.size + stale.size == answers.size
    and if stale.is_empty() { are_answers_of(answers, review) } else { true }
}

// Birds that were saved as different are apart once that answer is kept, wherever their reports now
// come in the list.
pub proof fn kept_answers_bind(answer: SavedAnswer, review: Review, a: Size, b: Size) {
  require review.sightings.all_distinct(report => report.id), answer.is_kept_in(review)
  require is_id_of(answer.a, review.sightings, a), is_id_of(answer.b, review.sightings, b)
  claim if answer.verdict is :different { not review.is_joined(a, b) }
  claim if answer.verdict is :same { review.is_joined(a, b) }
}

type Stale { reason: Text }

fn replay(edit review: Review, answer: SavedAnswer) {
  claim identical(review.sightings, old review.sightings) and review.settings == old review.settings
  claim if succeeds {
    review.answers.last() is some(kept)
      and review.answers == old review.answers + [kept]
      and answer.stands_for(kept, review.sightings)
  } else {
    identical(review, old review)
  }

  claim every birds: List<Int> {
    if (old review).fits(birds) and answer.is_true_of(birds, old review.sightings) {
      succeeds and review.fits(birds)
    }
  }

  link = Link { a: find_report(review, answer.a), b: find_report(review, answer.b) }
  prove every birds: List<Int> {
    if review.fits(birds) and answer.is_true_of(birds, review.sightings) {
      review.allows(Answer { link, verdict: answer.verdict })
    }
  } by {
    // The rules only refuse what no such birds could make true.
    review.allows_what_fits(link, birds)
  }

  review.record(Answer { link, verdict: answer.verdict }) catch refusal {
    fail Stale { reason: wording.refusal(review, refusal) }
  }
}

fn find_report(review: Review, id: Str) -> Size {
  review.sightings.find_where(report => report.id == id)
    else fail Stale { reason: "there's no report {id}" }
}
