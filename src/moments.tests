import ./samples { kmh, lasting, seen }

fn can_reach_all(report: Sighting, others: [Sighting], settings: Settings) -> Bool {
  all: List<Size> = List.filled_by(others.size, other => other)
  not Moments.during(report, settings).reaching(report, all, others, settings).is_empty()
}

test "a moment may be before, between or after the other reports" {
  hourly = [seen("a", 60, 0), seen("b", 120, 0), seen("c", 240, 0)]
  for (start, end) in [(15, 164), (16, 165), (195, 284), (196, 285)] {
    expect can_reach_all(lasting(seen("far", start, 30), end - start), hourly, kmh(40))
  }

  for (start, end) in [(16, 164), (196, 284)] {
    expect not can_reach_all(lasting(seen("far", start, 30), end - start), hourly, kmh(40))
  }
}

test "the only moment may fall between two microseconds" {
  // It's 1 km and then 6 km in an hour, so the bird passes after a seventh of it.
  ends = [seen("a", 0, 0), seen("c", 60, 7)]
  expect can_reach_all(lasting(seen("b", 0, 1), 60), ends, kmh(7))
  expect not can_reach_all(lasting(seen("b", 0, 1), 60), ends, kmh(6.999))
}

test "a huge speed over thousands of years doesn't overflow" {
  ages = lasting(seen("a", -1_000_000_000, 0), 5_000_000_000)
  expect can_reach_all(ages, [seen("b", 4_000_000_000, 9000)], kmh(9_000_000_000_000_000))
}
