// Joins the reports of birds that stayed put, all at once.
import ./moments
import ./position
import ./questions { Question, is_fair, is_marked, journey_labels }
import ./review { Answer, Link, Review }
import ./sighting { Settings, Sighting, shortest_flight }

part proofs/stays

const longest_gap = 24h
const widest_margin = 1000
const longest_span = 24h

// Such a report is 0 m and no time from birds that are far from each other.
fn is_vague(report: Sighting, settings: Settings) -> Bool {
  report.margin(settings) > widest_margin or report.time.length() > longest_span
}

fn is_stay(review: Review, question: Question) -> Bool {
  question.metres == 0
    and question.gap <= longest_gap
    and not is_vague(review.sightings[question.link.a], review.settings)
    and not is_vague(review.sightings[question.link.b], review.settings)
}

// Whether both reports have a margin of 1,000 m or less, and a span of 24 hours or less.
pub spec fn names_no_vague_report(review: Review, link: Link) -> Bool {
  link.is_within(review.sightings.size)
    and every report in [review.sightings[link.a], review.sightings[link.b]] {
      (report.accuracy else review.settings.default_accuracy) <= 1000
        and report.time.end.micros() - report.time.start.micros() <= 24h.micros()
    }
}

// Whether neither report is vague, and they're 0 m apart, after margins, with a gap of 24 hours or
// less.
pub spec fn stayed_put(review: Review, link: Link) -> Bool {
  opaque
  if not names_no_vague_report(review, link) { return false }
  (a, b) = (review.sightings[link.a], review.sightings[link.b])
  shortest_flight(a, b, review.settings) == 0
    and a.time.start.micros() - b.time.end.micros() <= 24h.micros()
    and b.time.start.micros() - a.time.end.micros() <= 24h.micros()
}

pub spec fn has_open_stay(review: Review, queue: [Question]) -> Bool {
  any question in queue {
    question.metres == 0
      and question.gap <= 24h
      and not question.is_unknown
      and names_no_vague_report(review, question.link)
  }
}

// Whether all that has changed is that some stays were answered "same".
pub spec fn only_adds_stays(now: Review, was: Review) -> Bool {
  now.extends(was) and every answer in now.answers[was.answers.size..] {
    answer.verdict is :same and stayed_put(was, answer.link)
  }
}

// Whether each added answer is a short step, going by the positions as they were written, and by
// the furthest ends of the spans.
pub spec fn only_adds_short_steps(now: Review, was: Review) -> Bool {
  now.extends(was) and every answer in now.answers[was.answers.size..] {
    (a, b) = (now.sightings[answer.link.a], now.sightings[answer.link.b])
    position.great_circle(a.position, b.position) <= 2000
      and a.time.end.micros() - b.time.start.micros() <= 72h.micros()
      and b.time.end.micros() - a.time.start.micros() <= 72h.micros()
  }
}

// Whether no two reports that were marked unknown have been joined since, even through others.
pub spec fn keeps_unknowns(now: Review, was: Review) -> Bool {
  now.sightings.size == was.sightings.size and every answer in was.answers {
    Link { a, b } = answer.link
    if answer.verdict is :unknown and now.is_joined(a, b) { was.is_joined(a, b) }
  }
}

// Answers "same" to each stay in the review's queue that's still open when its turn comes. One pass
// is enough, since a join never opens a link, or brings a new pair of reports into the queue.
pub fn join_all(edit review: Review, queue: [Question]) {
  proved require is_queue_of(review, queue)
  claim only_adds_stays(review, old review) and keeps_unknowns(review, old review)
  claim (review.answers.size > (old review).answers.size) == has_open_stay(old review, queue)
  claim are_all_settled(review, queue)

  spec was = review

  // Two long journeys can have thousands of links, so this saves trying each of them.
  var passed_over = Set<(Int, Int)>()
  for done, question in queue {
    // The cache only skips links that are settled. Without this, the next one is slow to prove.
    invariant are_settled(review, passed_over)

    // Each stay so far has been joined, or can't be, and no later join changes that.
    invariant every earlier in queue[..done] {
      if stayed_put(was, earlier.link) { is_settled(review, earlier.link) }
    }

    invariant if review.answers.size > was.answers.size {
      has_open_stay(was, queue)
    } else {
      identical(review, was)
    }

    proof question_matches_link(was, question)
    link = question.link
    if not is_stay(review, question) or review.is_joined(link.a, link.b) { continue }
    ends = journey_labels(review, link)
    if passed_over.has(ends) { continue }

    spec (untried, passed_earlier) = (review, passed_over)
    if try_join(edit review, link) {
      proof labels_stay_settled(review, untried, link, passed_over)
    } else {
      passed_over.add(ends)
      proof link_settles_labels(review, link, passed_over, passed_earlier)
    }
  }

  proof settling_closes_stays(review, was, queue)
}

// Returns false if the link is unknown or ruled out. Earlier joins may have made it either, so this
// asks the review and not the queue.
fn try_join(edit review: Review, link: Link) -> Bool {
  proved require link.is_within(review.sightings.size) and not review.is_joined(link.a, link.b)
  spec was = old review
  claim result == not is_settled(was, link)
  claim if result {
    review.answers == was.answers + [Answer { link, verdict: :same }]
  } else {
    identical(review, was)
  }

  claim if result { is_merged_by(review, was, link) }
  claim review.extends(was) and keeps_unknowns(review, was)
  claim is_settled(review, link) and keeps_settled(review, was) by {
    links_stay_settled(review, was)
  }

  is_unknown = review.answers.any(answer => {
    answer.verdict is :unknown and review.is_parallel(link, answer.link)
  })

  if is_unknown { return false }
  review.record(Answer { link, verdict: :same }) catch _ { return false }
  true
}
