// Places on the Earth, and the distances between them.

// Six places are about 11 cm on the ground.
pub type Degrees = Decimal(6)
pub type Latitude = Degrees where -90 <= it <= 90
pub type Longitude = Degrees where -180 <= it <= 180
pub data Position { latitude: Latitude, longitude: Longitude }

// No two places are further apart than half of the way round the Earth.
const max_metres = 20_100_000
pub type Metres = Int where 0 <= it <= max_metres

pub const earth_radius_metres = 6_371_008.8

pub fn radians(angle: Degrees) -> F64 { (F64(angle.units) / 1e6).to_radians() }

// The great-circle distance. It's rounded up, so that a detour is never shorter than the direct
// way.
pub fn distance(a: Position, b: Position) -> Metres {
  claim result == great_circle(a, b)

  checked_distance(a, b) else panic("an arc is at most half of a circle")
}

// This is `distance` for claims, which are far easier to prove if what they call can't panic.
pub spec fn great_circle(a: Position, b: Position) -> Int {
  opaque
  checked_distance(a, b) else 0
}

fn checked_distance(a: Position, b: Position) -> Metres? {
  if is_same_place(a, b) { return 0 }

  // A fixed order keeps floating-point rounding from making the way back a different length.
  is_in_order = a.latitude < b.latitude or (a.latitude == b.latitude and a.longitude < b.longitude)
  if is_in_order { arc_length(a, b) } else { arc_length(b, a) }
}

// A pole has every longitude, and the date line has two.
pub fn is_same_place(a: Position, b: Position) -> Bool {
  turn = a.longitude - b.longitude
  is_pole = a.latitude == 90 or a.latitude == -90
  a.latitude == b.latitude and (is_pole or turn == 0 or turn == 360 or turn == -360)
}

fn arc_length(from: Position, to: Position) -> Metres? {
  // Using the chord to the antipode too keeps this precise for places on opposite sides of the
  // Earth, where the usual arcsine is out by centimetres.
  turn = to.longitude - from.longitude
  to_place = half_chord(from.latitude, to.latitude, turn)
  to_antipode = half_chord(from.latitude, -to.latitude, turn + 180)
  metres = 2.0 * earth_radius_metres * to_place.atan2(to_antipode)
  metres.ceil().to_int(0, max_metres)
}

// The haversine formula, on a sphere of radius 1. `turn` is the difference in longitude.
fn half_chord(from: Latitude, to: Latitude, turn: Degrees) -> F64 {
  north = (radians(to - from) / 2.0).sin()
  east = (radians(turn) / 2.0).sin()
  (north * north + radians(from).cos() * radians(to).cos() * east * east).sqrt()
}
