// The review queue: one question for each two journeys that could still be one bird.
import ./position { Metres, distance }
import ./review { Link, Review, Verdict }
import ./sighting { time_between }

// `link` is the closest two reports of the two journeys, in the order of the review's sightings.
pub data Question { link: Link, metres: Metres, gap: Duration, is_unknown: Bool }

// The closest come first, except that those marked unknown wait behind all the others.
pub fn open_questions(review: Review) -> List<Question> {
  journeys = review.journeys()
  different = journeys_marked(review, :different)
  unknown = journeys_marked(review, :unknown)

  var queue = List<Question>()
  for index, first in journeys {
    for second in journeys[index + 1..] {
      ends = journey_labels(review, Link { a: first[0], b: second[0] })
      if different.has(ends) { continue }
      if first.any(a => second.any(b => review.clash(Link { a, b }) is not none)) { continue }
      queue.push(closest_question(review, first, second, unknown.has(ends)))
    }
  }

  queue.sort_by(question => question.rank())
  queue
}

fn Question.rank(self) -> (Bool, Int, Duration) { (@is_unknown, @metres, @gap) }

fn closest_question(review: Review, first: [Size], second: [Size], is_unknown: Bool) -> Question {
  var closest: Question? = none
  for a in first {
    for b in second {
      question = Question {
        link: Link { a: min(a, b), b: max(a, b) },
        metres: distance(review.sightings[a].position, review.sightings[b].position),
        gap: time_between(review.sightings[a], review.sightings[b]),
        is_unknown,
      }

      if closest is some(best) and best.rank() <= question.rank() { continue }
      closest = question
    }
  }

  closest else panic("a journey has at least one report")
}

fn journeys_marked(review: Review, verdict: Verdict) -> Set<(Int, Int)> {
  marked = review.answers.filter(answer => answer.verdict == verdict)
  Set.of(marked.map(answer => journey_labels(review, answer.link)))
}

// The same whichever way round the link is.
fn journey_labels(review: Review, link: Link) -> (Int, Int) {
  (a, b) = (review.journey_of[link.a], review.journey_of[link.b])
  (min(a, b), max(a, b))
}
