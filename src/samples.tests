// Sightings for the other tests.
import ./position { Degrees, Position }
import ./sighting { Sighting }

// A sighting that's a little under `km` kilometres north of the equator.
pub fn seen(id: Str, minute: Int, km: Int, age: Str = "") -> Sighting {
  var definite = Map<Text, Text>()
  if not age.is_empty() { definite["age"] = age }
  position = Position { latitude: Degrees.units(km * 8993), longitude: 0 }
  Sighting { id, time: Moment.epoch() + 1m * minute, position, definite }
}
