import ./review { Answer }
import ./samples { Sample, seen }

fn asked(review: Review) -> List<(Int, Int)> {
  open_questions(review).map(question => (Int(question.link.a), Int(question.link.b)))
}

fn along_the_coast() -> Review {
  Review.new([seen("a", 0, 0), seen("b", 60, 9), seen("c", 120, 7)], 30)
}

test "the shortest distance comes first, and then the shortest time" {
  expect asked(along_the_coast()) == [(1, 2), (0, 2), (0, 1)]
  one_pond = Review.new([seen("a", 0, 0), seen("b", 50, 0), seen("c", 60, 0)], 30)
  expect asked(one_pond) == [(1, 2), (0, 1), (0, 2)]
}

test "two journeys get one question, about their closest reports" {
  var review = along_the_coast()
  review.record(Answer { link: Link { a: 1, b: 2 }, verdict: :same })
  expect asked(review) == [(0, 2)]
  review.record(Answer { link: Link { a: 0, b: 2 }, verdict: :different })
  expect asked(review).is_empty()
}

test "an unknown link goes to the back" {
  var review = along_the_coast()
  review.record(Answer { link: Link { a: 1, b: 2 }, verdict: :unknown })
  expect asked(review) == [(0, 2), (0, 1), (1, 2)]
  expect open_questions(review).map(question => question.is_unknown) == [false, false, true]
}

test "two journeys are asked about exactly when they could be joined" (sample: Sample) {
  review = sample.review()
  queue = open_questions(review)
  for a in 0..review.sightings.size {
    for b in 0..a {
      link = Link { a, b }
      is_open = not review.is_joined(a, b) and review.obstacle(link) is none
      expect queue.count(question => review.is_parallel(question.link, link))
        == if is_open { 1 } else { 0 }
    }
  }
}
