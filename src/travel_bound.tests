import ./samples { Sample, fewest_birds, kmh, most_apart, seen }

test "no reports need no birds, and copies of one report need one" {
  expect witnesses([], kmh(30)).is_empty()
  expect witnesses([seen("a", 0, 0), seen("b", 0, 0), seen("c", 0, 0)], kmh(30)).size == 1
}

test "the witnesses are the reports that are out of each other's reach" {
  sightings = [seen("a", 600, 0), seen("b", 0, 0), seen("c", 30, 20)]
  expect witnesses(sightings, kmh(30)) == [1, 2]
  expect witnesses(sightings, kmh(40)).size == 1
}

test "sending the nearest bird isn't always best" {
  // b is nearer to c, but only b can get to d, so a has to be c.
  sightings = [seen("a", 0, 0), seen("b", 0, 30), seen("c", 60, 20), seen("d", 60, 55)]
  expect witnesses(sightings, kmh(30)).size == 2
}

test "with exact reports, the bound is the fewest birds that travel times allow" (sample: Sample) {
  review = sample.review_with(is_rough: false)
  sightings = review.sightings
  expect witnesses(sightings, review.settings).size == fewest_birds(
    sightings.size,
    (a, b) => not is_too_fast(sightings[a], sightings[b], review.settings),
  )
}

test "a rough report between two birds doesn't make them one" {
  halfway = Sighting { ..seen("b", 5, 15), accuracy: 20_000 }
  expect witnesses([seen("a", 0, 0), halfway, seen("c", 10, 30)], kmh(40)) == [0, 2]
}

test "the bound is the most reports of which no two could make a journey" (sample: Sample) {
  review = sample.review()
  sightings = review.sightings
  expect witnesses(sightings, review.settings).size == most_apart(
    sightings.size,
    (a, b) => not is_too_fast(sightings[a], sightings[b], review.settings),
  )
}
