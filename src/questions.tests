import ./position { distance }
import ./samples { Sample, different, kmh, same, seen, unknown }

fn asked(review: Review) -> List<(Int, Int)> {
  open_questions(review).map(question => (Int(question.link.a), Int(question.link.b)))
}

fn along_the_coast() -> Review {
  Review.new([seen("a", 0, 0), seen("b", 60, 9), seen("c", 120, 7)], kmh(30))
}

test "the shortest distance comes first, and then the shortest time" {
  expect asked(along_the_coast()) == [(1, 2), (0, 2), (0, 1)]
  one_pond = Review.new([seen("a", 0, 0), seen("b", 50, 0), seen("c", 60, 0)], kmh(30))
  expect asked(one_pond) == [(1, 2), (0, 1), (0, 2)]
}

test "two journeys get one question, about their closest reports" {
  var review = along_the_coast()
  review.record(same(1, 2))
  expect asked(review) == [(0, 2)]
  review.record(different(0, 2))
  expect asked(review).is_empty()
}

test "an unknown link goes to the back" {
  var review = along_the_coast()
  review.record(unknown(1, 2))
  expect asked(review) == [(0, 2), (0, 1), (1, 2)]
  expect open_questions(review).map(question => question.is_unknown) == [false, false, true]
}

test "two journeys are asked about exactly when they could be joined" (sample: Sample) {
  review = sample.review()
  queue = open_questions(review)
  for a in 0..review.sightings.size {
    for b in 0..a {
      link = Link { a, b }
      is_open = not review.is_joined(a, b) and review.obstacle(link) is none
      expect queue.count(question => review.is_parallel(question.link, link))
        == if is_open { 1 } else { 0 }
    }
  }
}

test "the closest reports of two journeys are found, wherever they come in them" {
  // b and d are at one spot, and so are b and e, which are further apart in time.
  var review = Review.new(
    [seen("a", 0, 0), seen("b", 60, 5), seen("c", 70, 6), seen("d", 120, 5), seen("e", 200, 5)],
    kmh(30),
  )
  for (a, b) in [(0, 1), (2, 3), (3, 4)] { review.record(same(a, b)) }

  expect open_questions(review)
    == [Question { link: Link { a: 1, b: 3 }, metres: 0, gap: 1h, is_unknown: false }]
}

test "of two pairs that are equally close, the earlier is shown, however the journeys grow" {
  var review = Review.new(
    [seen("a", 0, 0), seen("b", 60, 9), seen("c", 120, 0), seen("d", 180, 9), seen("e", 240, 0)],
    kmh(30),
  )
  review.record(same(1, 4))
  review.record(same(2, 3))
  expect asked(review).has((1, 3))
  review.record(same(0, 2))
  expect asked(review) == [(1, 3)]
}

// The distance and then the time, which compare as the queue should.
fn separation(review: Review, a: Size, b: Size) -> (Int, Int) {
  (from, to) = (review.sightings[a], review.sightings[b])
  margins = [from.accuracy, to.accuracy].sum(given => given else review.settings.default_accuracy)
  (
    max(distance(from.position, to.position) - margins, 0),
    max(max(from.time.start - to.time.end, to.time.start - from.time.end), 0s).micros(),
  )
}

test "the queue is every open link, closest first, with one kept for each two journeys" (
  sample: Sample,
) {
  review = sample.review()
  var links = List<(Bool, (Int, Int), Link)>()
  for b in 0..review.sightings.size {
    for a in 0..b {
      link = Link { a, b }
      if review.is_joined(a, b) or review.obstacle(link) is not none { continue }
      is_unknown = review.answers.any(answer => {
        answer.verdict is :unknown and review.is_parallel(answer.link, link)
      })

      links.push((is_unknown, separation(review, a, b), link))
    }
  }

  var model = List<(Bool, (Int, Int), Link)>()
  for entry in links.sorted_by(entry => (entry.0, entry.1)) {
    if not model.any(kept => review.is_parallel(kept.2, entry.2)) { model.push(entry) }
  }

  // Links that tie may come in any order, so this compares what they measure.
  queue = open_questions(review)
  expect queue.map(question => (question.is_unknown, (Int(question.metres), question.gap.micros())))
    == model.map(entry => (entry.0, entry.1))
  for question in queue {
    expect separation(review, question.link.a, question.link.b)
      == (question.metres, question.gap.micros())
    expect question.link.a < question.link.b
  }
}
