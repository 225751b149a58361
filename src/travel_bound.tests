import ./samples { Sample, fewest_birds, kmh, seen }

test "no reports need no birds, and copies of one report need one" {
  expect witnesses([], kmh(30)).is_empty()
  expect witnesses([seen("a", 0, 0), seen("b", 0, 0), seen("c", 0, 0)], kmh(30)).size == 1
}

test "the witnesses are the reports that are out of each other's reach" {
  sightings = [seen("a", 600, 0), seen("b", 0, 0), seen("c", 30, 20)]
  expect witnesses(sightings, kmh(30)) == [1, 2]
  expect witnesses(sightings, kmh(40)).size == 1
}

test "sending the nearest bird isn't always best" {
  // b is nearer to c, but only b can get to d, so a has to be c.
  sightings = [seen("a", 0, 0), seen("b", 0, 30), seen("c", 60, 20), seen("d", 60, 55)]
  expect witnesses(sightings, kmh(30)).size == 2
}

test "the bound is exactly the fewest birds that travel times allow" (sample: Sample) {
  review = sample.review()
  sightings = review.sightings
  expect witnesses(sightings, review.settings).size == fewest_birds(
    sightings.size,
    (a, b) => not is_too_fast(sightings[a], sightings[b], review.settings),
  )
}
