// Places on the Earth, and the distances between them.

// Six places are about 11 cm on the ground.
pub type Degrees = Decimal(6)
pub type Latitude = Degrees where -90 <= it <= 90
pub type Longitude = Degrees where -180 <= it <= 180
pub data Position { latitude: Latitude, longitude: Longitude }

// No two places are further apart than half of the way round the Earth.
const max_metres = 20_100_000
pub type Metres = Int where 0 <= it <= max_metres

pub const earth_radius_metres = 6_371_008.8

pub fn radians(angle: Degrees) -> F64 { (F64(angle.units) / 1e6).to_radians() }

// The great-circle distance. It's rounded up, so that a detour is never shorter than the direct
// way.
pub fn distance(a: Position, b: Position) -> Metres {
  if a == b { return 0 }

  // A fixed order keeps floating-point rounding from making the way back a different length.
  is_in_order = a.latitude < b.latitude or (a.latitude == b.latitude and a.longitude < b.longitude)
  if is_in_order { haversine(a, b) } else { haversine(b, a) }
}

fn haversine(from: Position, to: Position) -> Metres {
  north = (radians(to.latitude - from.latitude) / 2.0).sin()
  east = (radians(to.longitude - from.longitude) / 2.0).sin()
  narrowing = radians(from.latitude).cos() * radians(to.latitude).cos()

  // Rounding can take this just past 1 for places on opposite sides of the Earth.
  half_chord = min((north * north + narrowing * east * east).sqrt(), 1.0)
  metres = 2.0 * earth_radius_metres * half_chord.asin()

  // Rounding also leaves nanometres between two names for one place, such as 180° east and west.
  (metres - 1e-8).ceil().to_int(0, max_metres) else panic("an arc is at most half of a circle")
}
