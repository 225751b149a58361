// Proofs that allowing for rough places and times does no harm: it never costs the recorder an
// answer, and never counts a bird too many. There's no code here.
import ./findings { Findings }
import ./moments { Tick, reaches_bird }
import ./overall_bound
import ./position { great_circle }
import ./review { Answer, Review }
import ./saved { SavedAnswer }
import ./sighting { Sighting, needs_more_speed, shortest_flight }
import ./travel_bound

part proofs/widening

// Whether `wide` has the same markings, and all of the moments of `narrow`.
spec fn encloses(wide: Sighting, narrow: Sighting) -> Bool {
  identical(wide.definite, narrow.definite)
    and wide.time.start <= narrow.time.start
    and narrow.time.end <= wide.time.end
}

// Whether these have the same reports and speed, except that margins and spans may be wider. A
// margin may have been widened by the report's own accuracy, or by the default.
pub spec fn is_widened(wide: Review, narrow: Review) -> Bool {
  wide.settings.speed == narrow.settings.speed
    and wide.sightings.size == narrow.sightings.size
    and every report, now in wide.sightings {
      was = narrow.sightings[report]
      now.id == was.id
        and now.position == was.position
        and encloses(now, was)
        and now.margin(wide.settings) >= was.margin(narrow.settings)
    }
}

// An answer that could have been given next still can be.
pub proof fn widening_allows_answers(wide: Review, narrow: Review, answer: Answer) {
  require is_widened(wide, narrow), wide.answers == narrow.answers, narrow.allows(answer)
  claim wide.allows(answer)

  if answer.verdict is :same { looser_could_join(wide, narrow, answer.link) }
}

// No answer that was given is stale when the review is reopened.
pub proof fn widening_keeps_answers(wide: Review, narrow: Review, answers: [SavedAnswer]) {
  require is_widened(wide, narrow), saved.are_answers_of(answers, narrow)
  require wide.sightings.all_distinct(report => report.id)
  claim if saved.restore(answers, wide.sightings, wide.settings) returns restored {
    restored.stale.is_empty()
  }

  unanswered = Review.new(wide.sightings, wide.settings)

  // The journeys that were confirmed still fit, and make every answer true.
  looser_fits(unanswered, narrow, narrow.journey_of)
  prove every i, answer in answers { answer.is_true_of(narrow.journey_of, wide.sightings) } by {
    prove answer.stands_for(narrow.answers[i], wide.sightings)
  }
}

// Whether `truth` puts each report somewhere within its margin, at some moment of its span.
pub spec fn could_be_truth(truth: Review, rough: Review) -> Bool {
  truth.settings.speed == rough.settings.speed
    and truth.sightings.size == rough.sightings.size
    and every report, given in rough.sightings {
      real = truth.sightings[report]
      real.time.is_exact()
        and real.margin(truth.settings) == 0
        and encloses(given, real)
        and great_circle(given.position, real.position) <= given.margin(rough.settings)
    }
}

// Whether going by way of two true places is never shorter than going between the reported ones.
// That's so of great circles, but their formula is only tested.
pub spec fn has_no_shortcut(truth: [Sighting], given: [Sighting]) -> Bool {
  truth.size == given.size and every a in 0..given.size {
    every b in 0..given.size {
      great_circle(given[a].position, given[b].position)
        <= great_circle(given[a].position, truth[a].position)
          + great_circle(truth[a].position, truth[b].position)
          + great_circle(given[b].position, truth[b].position)
    }
  }
}

// Neither bound is above the number of birds, wherever and whenever they were really seen.
pub proof fn bounds_hold_for_truth(
  findings: Findings,
  truth: Review,
  birds: List<Int>,
  count: Int,
) {
  require could_be_truth(truth, findings.review)
  require has_no_shortcut(truth.sightings, findings.review.sightings)
  claim if travel_bound.explains_travel(birds, count, truth.sightings, truth.settings) {
    findings.travel_witnesses.size <= count
  }

  claim if truth.answers == findings.review.answers
      and overall_bound.explains(birds, count, truth) {
    findings.witnesses.size <= count
  }

  rough = findings.review

  // Taking off both margins leaves no more than the bird really flew.
  prove is_looser(rough, truth)
  looser_matches(rough, truth)
  if travel_bound.explains_travel(birds, count, truth.sightings, truth.settings) {
    prove travel_bound.explains_travel(birds, count, rough.sightings, rough.settings)
  }

  if truth.answers == rough.answers and overall_bound.explains(birds, count, truth) {
    looser_fits(rough, truth, birds)
    overall_bound.needs_a_bird_each(rough, findings.witnesses, birds, count)
  }
}
