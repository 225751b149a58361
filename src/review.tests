import ./samples { different, kmh, lasting, same, seen, unknown }

fn three_at_one_pond() -> Review {
  Review.new([seen("a", 0, 0), seen("b", 60, 0), seen("c", 120, 0)], kmh(30))
}

test "same joins whole journeys, and unknown joins nothing" {
  var review = three_at_one_pond()
  review.record(same(0, 1))
  review.record(unknown(1, 2))
  expect review.journey_with(0) == [0, 1] and review.journey_with(2) == [2]
  review.record(same(2, 1))
  expect review.journey_with(0) == [0, 1, 2]
  expect review.record(different(0, 2)) fails :already_joined(_)
}

test "birds declared different can't be joined through a third report" {
  var review = three_at_one_pond()
  review.record(different(0, 2))
  review.record(same(0, 1))
  expect review.record(same(1, 2)) fails :declared_different(Link { a: 0, b: 2 })
}

test "conflicting markings can't be joined through a report that has none" {
  var review =
    Review.new([seen("a", 0, 0, "adult"), seen("b", 1, 0), seen("c", 2, 0, "young")], kmh(30))
  review.record(same(0, 1))
  expect review.record(same(1, 2)) fails :markings_conflict(Link { a: 0, b: 2 }, "age")
}

test "a slow link is refused if another leg of the journey would be too fast" {
  var review = Review.new([seen("a", 0, 0), seen("b", 600, 20), seen("c", 601, -20)], kmh(30))
  review.record(same(0, 1))
  expect review.record(same(0, 2)) fails :too_fast(Link { a: 1, b: 2 })
}

test "withdrawing an answer splits only what depended on it" {
  var review = three_at_one_pond()
  review.record(same(0, 1))
  review.record(same(1, 2))
  review.withdraw(0)
  expect review.journeys() == [[0], [1, 2]]
}

test "the speed can't be lowered below a confirmed journey's" {
  var review = Review.new([seen("a", 0, 0), seen("b", 60, 20)], kmh(30))
  review.record(same(0, 1))
  expect review.set_speed(19) fails :too_fast(Link { a: 0, b: 1 })
  review.set_speed(20)
  expect review.settings.speed == 20 and review.journeys() == [[0, 1]]
}

test "no reports make no journeys" { expect Review.new([], kmh(30)).journeys().is_empty() }

test "any answer can be withdrawn, and then given again" (sample: samples.Sample) {
  review = sample.review()
  for index, answer in review.answers {
    var changed = copy review
    changed.withdraw(index)
    changed.record(answer)
    expect changed.journeys() == review.journeys()
  }
}

fn watched_from_afar(speed: Speed) -> Review {
  Review.new([seen("a", 0, 0), seen("b", 60, 0), lasting(seen("c", 0, 30), 60)], kmh(speed))
}

test "a span needs one moment that fits its whole journey, whichever link comes last" {
  var review = watched_from_afar(40)
  (a, b, c) = each((0, 1, 2), (0, 2, 1), (1, 2, 0))
  review.record(same(a, b))
  expect review.record(same(a, c)) fails :no_moment(2)
  expect review.record(same(c, b)) fails :no_moment(2)
  review.withdraw(0)
  review.record(same(a, c))
}

test "a speed gives moments back, and is refused if it would leave none" {
  var review = watched_from_afar(40)
  review.record(same(0, 2))
  review.set_speed(60)
  review.record(same(1, 2))
  expect review.set_speed(59) fails :no_moment(2)
}

test "an answer or a speed is allowed just if its journeys are" (sample: samples.Sample) {
  var review = sample.review()
  sightings = copy review.sightings
  settings = Settings { ..review.settings, speed: each(15, 30, 40, 60) }
  if not review.journeys().all(journey => samples.is_flyable(journey, sightings, settings)) {
    expect review.set_speed(settings.speed) fails :too_fast(_) | :no_moment(_)
    return
  }

  review.set_speed(settings.speed)
  for a in 0..sightings.size {
    for b in 0..a {
      joined = review.journey_with(a) + review.journey_with(b)
      is_flyable = samples.is_flyable(joined, sightings, settings)
      review.record(same(a, b)) catch refusal {
        if refusal is :too_fast(_) { expect not is_flyable }
        if refusal is :no_moment(report) {
          expect joined.has(report) and not samples.has_moment(report, joined, sightings, settings)
        }

        continue
      }

      expect is_flyable
    }
  }
}
