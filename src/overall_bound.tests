import random
import ./review { Answer }
import ./samples { Sample, different, fewest_birds, kmh, most_apart, same, seen }
import ./travel_bound

fn bound(review: Review) -> Int {
  by_travel = travel_bound.witnesses(review.sightings, review.settings)
  witnesses(review, questions.open_questions(review), by_travel).size
}

test "markings and answers raise the bound" {
  var review = Review.new(
    [seen("a", 0, 0, "adult"), seen("b", 1, 0, "juvenile"), seen("c", 2, 0, "adult")],
    kmh(30),
  )
  expect bound(review) == 2
  review.record(different(0, 2))
  expect bound(review) == 3
}

test "an answer of same can raise the bound" {
  // Once the unaged bird is the adult, it can't be the juvenile. Neither can be the far one.
  var review = Review.new(
    [
      seen("adult", 0, 0, "adult"),
      seen("unaged", 600, 0),
      seen("far", 600, 90),
      seen("juvenile", 601, 0, "juvenile"),
    ],
    kmh(30),
  )
  expect bound(review) == 2
  review.record(same(0, 1))
  expect bound(review) == 3
}

test "the overall bound is between the travel bound and the true fewest" (sample: Sample) {
  review = sample.review()
  fewest = fewest_birds(review.sightings.size, (a, b) => review.obstacle(Link { a, b }) is none)
  expect travel_bound.witnesses(review.sightings, review.settings).size <= bound(review) <= fewest
}

test "when no question is left, the bound is the number of journeys" (sample: Sample) {
  var review = sample.review()
  while questions.open_questions(review).first() is some(question) {
    review.record(Answer { link: question.link, verdict: :same })
  }

  expect bound(review) == review.journeys().size
}

test "the bound is the most journeys of which no two can be joined" (sample: Sample) {
  review = sample.review()
  expect bound(review)
    == most_apart(review.sightings.size, (a, b) => review.obstacle(Link { a, b }) is none)
}

test "a search that's cut short doesn't fall below the travel bound" (seed: u8) {
  var rng = random.new(seed)
  sightings = List.filled_by(30, index => seen("r{index}", rng.below(240), rng.below(100)))
  review = Review.new(sightings, kmh(40))
  by_travel = travel_bound.witnesses(review.sightings, review.settings)
  queue = questions.open_questions(review)
  expect witnesses(review, queue, by_travel, max_steps: 0).size == by_travel.size
}
