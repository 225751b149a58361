// The review queue: one question for each two journeys that could still be one bird.
import ./position { Metres }
import ./review { Link, Review, Verdict }
import ./sighting { metres_between }
import ./span

part proofs/questions

// `link` is the closest two reports of the two journeys, in the order of the review's sightings.
pub data Question { link: Link, metres: Metres, gap: Duration, is_unknown: Bool }

// Whether the question is about two journeys that could be joined, and shows their closest reports.
pub spec fn is_fair(review: Review, question: Question) -> Bool {
  opaque
  link = question.link
  link.a < link.b < review.sightings.size
    and not review.is_joined(link.a, link.b)
    and review.could_join(link)
    and question.is_unknown == is_marked(review, link, :unknown)
    and question.measures(review)
    and every a in 0..review.sightings.size {
      every b in 0..review.sightings.size {
        if review.is_joined(link.a, a) and review.is_joined(link.b, b) {
          question.is_as_close_as_pair(review, a, b)
        }
      }
    }
}

// Whether any answer between the same two journeys has this verdict.
pub spec fn is_marked(review: Review, link: Link, verdict: Verdict) -> Bool {
  require link.is_within(review.sightings.size)

  any answer in review.answers {
    answer.verdict == verdict and review.is_parallel(link, answer.link)
  }
}

// Whether its distance and time are those between its two reports.
pub spec fn Question.measures(self, review: Review) -> Bool {
  require @link.is_within(review.sightings.size)

  (a, b) = (review.sightings[@link.a], review.sightings[@link.b])
  @metres == metres_between(a, b, review.settings)
    and @gap.micros()
      == max(max(a.time.start, b.time.start).micros() - min(a.time.end, b.time.end).micros(), 0)
}

// Distance counts first, and then time.
pub spec fn Question.is_as_close_as(self, metres: Int, gap: Duration) -> Bool {
  @metres < metres or (@metres == metres and @gap <= gap)
}

// A tie goes to the pair that comes first in the review's sightings.
pub spec fn Question.is_as_close_as_pair(self, review: Review, a: Int, b: Int) -> Bool {
  require 0 <= a < review.sightings.size, 0 <= b < review.sightings.size

  (from, to) = (review.sightings[a], review.sightings[b])
  (metres, gap) = (metres_between(from, to, review.settings), span.gap(from.time, to.time))
  comes_first = @link.a < min(a, b) or (@link.a == min(a, b) and @link.b <= max(a, b))
  @is_as_close_as(metres, gap) and (@metres != metres or @gap != gap or comes_first)
}

// The closest come first, except that those marked unknown wait behind all the others.
pub spec fn is_in_order(queue: [Question]) -> Bool {
  every i in 1..queue.size {
    if queue[i - 1].is_unknown == queue[i].is_unknown {
      queue[i - 1].is_as_close_as(queue[i].metres, queue[i].gap)
    } else {
      queue[i].is_unknown
    }
  }
}

// Whether every two journeys that could be joined are asked about.
pub spec fn is_complete(review: Review, queue: [Question]) -> Bool {
  opaque
  every a in 0..review.sightings.size {
    every b in 0..review.sightings.size {
      if not review.is_joined(a, b) { covers(review, queue, Link { a, b }) }
    }
  }
}

// Whether the queue asks about the journeys at the ends of this link, if they could be joined.
pub spec fn covers(review: Review, queue: [Question], link: Link) -> Bool {
  if link.is_within(review.sightings.size) and review.could_join(link) {
    any question in queue {
      question.link.is_within(review.sightings.size) and review.is_parallel(link, question.link)
    }
  } else {
    true
  }
}

pub fn open_questions(review: Review) -> List<Question> {
  claim every question in result { is_fair(review, question) }
  claim is_in_order(result)
  claim is_complete(review, result)

  journeys = review.journeys()
  different = journeys_marked(review, :different)
  unknown = journeys_marked(review, :unknown)

  var queue = List<Question>()
  for i, first in journeys {
    invariant every question in queue { is_fair(review, question) }

    for j in i + 1..journeys.size {
      if question_about(review, first, journeys[j], different, unknown) is some(question) {
        queue.push(question)
      }
    }
  }

  proof covers_every_link(review, journeys, queue)
  spec unsorted = queue
  queue.sort_by(question => question.rank())
  proof sorting_keeps_questions(review, unsorted, queue)
  queue
}

fn Question.rank(self) -> (Bool, Int, Duration) { (@is_unknown, @metres, @gap) }

// Ties don't depend on the journeys, so a join never brings a new pair of reports into the queue.
fn Question.closeness(self) -> (Int, Duration, Int, Int) { (@metres, @gap, @link.a, @link.b) }

// Any report of a journey can stand for it.
fn between(first: [Size], second: [Size]) -> Link { Link { a: first[0], b: second[0] } }

// Returns none if the two journeys can't be joined.
fn question_about(
  review: Review,
  first: [Size],
  second: [Size],
  different: Set<(Int, Int)>,
  unknown: Set<(Int, Int)>,
) -> Question? {
  proved require are_two_journeys(review, first, second)
  proved require has_marked(different, review, :different) and has_marked(unknown, review, :unknown)
  claim (result is not none) == review.could_join(between(first, second))
  claim if result is some(question) { is_fair(review, question) }
  claim if result is some(question) {
    question.link.is_within(review.sightings.size)
      and review.is_parallel(between(first, second), question.link)
  }

  ends = journey_labels(review, between(first, second))
  prove different.has(ends) == is_marked(review, between(first, second), :different)
  prove unknown.has(ends) == is_marked(review, between(first, second), :unknown)
  if different.has(ends) { return none }
  if first.any(a => second.any(b => review.clash(Link { a, b }) is not none)) { return none }

  if review.stranded(first, second) is not none { return none }
  question = closest_question(review, first, second, unknown.has(ends))
  proof closest_is_fair(review, first, second, question)
  question
}

fn closest_question(review: Review, first: [Size], second: [Size], is_unknown: Bool) -> Question {
  proved require (first + second).all(report => report < review.sightings.size)
  claim result.is_between(review, first, second) and result.is_unknown == is_unknown
  claim is_closest(review, result, first, second)

  var closest: Question? = none
  for done, a in first {
    invariant if closest is some(best) {
      best.is_between(review, first, second) and best.is_unknown == is_unknown
    }

    invariant is_closest(review, closest, first[..done], second)

    for tried, b in second {
      invariant if closest is some(best) {
        best.is_between(review, first, second) and best.is_unknown == is_unknown
      }

      invariant is_closest(review, closest, first[..done], second)
      invariant is_closest(review, closest, [a], second[..tried])

      question = Question {
        link: Link { a: min(a, b), b: max(a, b) },
        metres: metres_between(review.sightings[a], review.sightings[b], review.settings),
        gap: span.gap(review.sightings[a].time, review.sightings[b].time),
        is_unknown,
      }

      if closest is some(best) and best.closeness() <= question.closeness() { continue }
      closest = question
    }
  }

  closest else panic("a journey has at least one report")
}

fn journeys_marked(review: Review, verdict: Verdict) -> Set<(Int, Int)> {
  claim has_marked(result, review, verdict)

  marked = review.answers.filter(answer => answer.verdict == verdict)
  Set.of(marked.map(answer => journey_labels(review, answer.link)))
}

// The same whichever way round the link is.
pub fn journey_labels(review: Review, link: Link) -> (Int, Int) {
  (a, b) = (review.journey_of[link.a], review.journey_of[link.b])
  (min(a, b), max(a, b))
}
