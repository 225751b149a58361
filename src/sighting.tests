import ./samples { kmh, lasting, seen }

test "a flight at exactly the speed is allowed, either way round" {
  expect not is_too_fast(seen("a", 0, 0), seen("b", 60, 30), kmh(30))
  expect not is_too_fast(seen("b", 60, 30), seen("a", 0, 0), kmh(30))
  expect is_too_fast(seen("a", 0, 0), seen("b", 60, 30), kmh(29.999))
  expect is_too_fast(seen("a", 0, 0), seen("b", 59, 30), kmh(30))
}

test "a huge speed over thousands of years doesn't overflow" {
  expect not is_too_fast(
    seen("a", 0, 0),
    seen("b", 4_000_000_000, 9000),
    kmh(9_000_000_000_000_000),
  )
}

test "markings conflict only where both reports are definite" {
  adult = seen("a", 0, 0, "adult")
  expect conflicting_feature(adult, seen("b", 0, 0, "juvenile")) == "age"
  expect conflicting_feature(adult, seen("b", 0, 0, "adult")) is none
  expect conflicting_feature(adult, seen("b", 0, 0)) is none
}

test "either end of a span can leave time for the flight" {
  exact = seen("a", 60, 0)
  expect not is_too_fast(exact, lasting(seen("b", 0, 30), 70), kmh(30))
  expect not is_too_fast(exact, lasting(seen("b", 50, 30), 70), kmh(30))
  expect is_too_fast(exact, lasting(seen("b", 1, 30), 118), kmh(30))
}
