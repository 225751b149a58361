import math

fn at(latitude: Latitude, longitude: Longitude) -> Position { Position { latitude, longitude } }

test "known distances" {
  expect distance(at(0, 0), at(1, 0)) == 111_196
  expect distance(at(60, 0), at(60, 1)) == 55_598
  expect distance(at(51.5074, -0.1278), at(48.8566, 2.3522)) / 1000 == 343  // London to Paris
  expect distance(at(0, 0), at(0, 180)) == 20_015_115
}

test "the date line and the poles are no barrier" {
  expect distance(at(0, 179.5), at(0, -179.5)) == 111_196
  expect distance(at(10, 180), at(10, -180)) == 0
  expect distance(at(90, 0), at(90, 120)) == 0
  expect distance(at(-90, 0), at(-90, 120)) == 0
}

fn direction(place: Position) -> (F64, F64, F64) {
  north = F64(place.latitude.units) * math.pi / 180e6
  east = F64(place.longitude.units) * math.pi / 180e6
  (north.cos() * east.cos(), north.cos() * east.sin(), north.sin())
}

// Another formula, by the cross and dot products of the directions from the Earth's centre.
fn metres_by_vectors(a: Position, b: Position) -> F64 {
  ((x, y, z), (u, v, w)) = (direction(a), direction(b))
  cross = ((y * w - z * v).powi(2) + (z * u - x * w).powi(2) + (x * v - y * u).powi(2)).sqrt()
  6_371_008.8 * cross.atan2(x * u + y * v + z * w)
}

test "a distance is the great circle's, rounded up to a metre" (a: Position, b: Position) {
  // The two formulas' own rounding errors are well under a micrometre.
  excess = F64(distance(a, b)) - metres_by_vectors(a, b)
  expect -1e-6 < excess < 1.000001
}

test "a detour is never shorter" (a: Position, b: Position, c: Position) {
  expect distance(a, c) <= distance(a, b) + distance(b, c)
}

test "a detour over the pole, to the far side of the Earth, isn't shorter" {
  (a, b, c) = (at(0.000003, -179.999998), at(89.999999, 0), at(0.000001, 0.000001))
  expect distance(a, c) <= distance(a, b) + distance(b, c)
}

test "a detour made of steps of a few nanometres isn't shorter" {
  (a, b, c) =
    (at(-89.999995, -115.402919), at(-89.999995, -115.402918), at(-89.999995, -115.402917))
  expect distance(a, c) <= distance(a, b) + distance(b, c)
}
