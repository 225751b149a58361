// Terms and lemmas that only the queue's own proofs use.
part of questions

spec fn are_two_journeys(review: Review, first: [Size], second: [Size]) -> Bool {
  review.is_whole_journey(first)
    and review.is_whole_journey(second)
    and not review.is_joined(first[0], second[0])
}

// Whether `ends` has the labels of exactly those two journeys that have this verdict between them.
spec fn has_marked(ends: Set<(Int, Int)>, review: Review, verdict: Verdict) -> Bool {
  opaque
  every a in 0..review.sightings.size {
    every b in 0..review.sightings.size {
      ends.has(journey_labels(review, Link { a, b })) == is_marked(review, Link { a, b }, verdict)
    }
  }
}

spec fn Question.is_between(self, review: Review, first: [Size], second: [Size]) -> Bool {
  (a, b) = (@link.a, @link.b)
  a <= b < review.sightings.size
    and ((first.has(a) and second.has(b)) or (first.has(b) and second.has(a)))
    and @measures(review)
}

// Whether no report of `first` is closer to one of `second`.
spec fn is_closest(review: Review, closest: Question?, first: [Size], second: [Size]) -> Bool {
  every a in first {
    every b in second {
      a < review.sightings.size
        and b < review.sightings.size
        and closest is some(question)
        and question.is_as_close_as_pair(review, a, b)
    }
  }
}

// Whether the queue covers the links from each of the first `count` journeys to those after it.
spec fn covers_journeys(
  review: Review,
  queue: [Question],
  journeys: [List<Size>],
  count: Int,
) -> Bool {
  require count <= journeys.size, every journey in journeys { journey.size > 0 }

  every i in 0..count {
    every j in i + 1..journeys.size { covers(review, queue, between(journeys[i], journeys[j])) }
  }
}

proof fn closest_is_fair(review: Review, first: [Size], second: [Size], question: Question) {
  require are_two_journeys(review, first, second), review.could_join(between(first, second))
  require question.is_between(review, first, second), is_closest(review, question, first, second)
  require question.is_unknown == is_marked(review, between(first, second), :unknown)
  claim is_fair(review, question)

  review.parallel_links_agree(between(first, second), question.link)
  prove every a in first {
    every b in second { question.is_as_close_as_pair(review, b, a) }
  }
}

// Any link runs between the same two journeys as one between their first reports.
proof fn covers_every_link(review: Review, journeys: [List<Size>], queue: [Question]) {
  require every journey in journeys { review.is_whole_journey(journey) }
  require every report in 0..review.sightings.size { journeys.any(journey => journey.has(report)) }
  require covers_journeys(review, queue, journeys, journeys.size)
  claim is_complete(review, queue)

  prove every a in 0..review.sightings.size {
    every b in 0..review.sightings.size {
      if not review.is_joined(a, b) { covers(review, queue, Link { a, b }) }
    }
  } by {
    if journeys.find_where(journey => journey.has(a)) is some(i)
        and journeys.find_where(journey => journey.has(b)) is some(j) {
      link = between(journeys[min(i, j)], journeys[max(i, j)])
      review.parallel_links_agree(Link { a, b }, link)
    }
  }
}

proof fn sorting_keeps_questions(review: Review, queue: [Question], sorted: [Question]) {
  require is_complete(review, queue), is_permutation(sorted, queue)
  require every question in queue { is_fair(review, question) }
  claim is_complete(review, sorted)
  claim every question in sorted { is_fair(review, question) }
}
