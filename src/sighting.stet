// One report of a bird, and what keeps two reports from being of the same one.
import ./position { Metres, Position, distance }
import ./span { Span }

// With three places, its `units` are metres an hour.
pub type KilometresPerHour = Decimal(3)
pub type Speed = KilometresPerHour where it > 0, "must be above 0"

pub fn parse_speed(text: Str) -> Speed? { Speed.of(try KilometresPerHour.read(text.trim())) }

// How far a bird may have been from its reported position, in metres.
pub type Accuracy = Int where 0 <= it <= 100_000

// What the recorder has chosen for a whole review.
pub data Settings { speed: Speed, default_accuracy: Accuracy = 0 }

pub data Sighting {
  id: Text,
  time: Span,
  position: Position,
  // This is none if the report leaves it blank.
  accuracy: Accuracy? = none,
  // What the observer was sure of, by feature, such as "adult" for "age".
  definite: Map<Text, Text> = Map(),
  // The rest is only shown to the recorder, as it was written.
  written_time: Text = "",
  written_markings: Text = "",
  place: Text = "",
  notes: Text = "",
}

pub fn Sighting.margin(self, settings: Settings) -> Accuracy {
  @accuracy else settings.default_accuracy
}

// The least that a bird could have flown between the two reports.
pub fn metres_between(a: Sighting, b: Sighting, settings: Settings) -> Metres {
  claim result == shortest_flight(a, b, settings)

  max(distance(a.position, b.position) - a.margin(settings) - b.margin(settings), 0)
}

pub spec fn shortest_flight(a: Sighting, b: Sighting, settings: Settings) -> Int {
  opaque

  claim result >= 0

  margins =
    (a.accuracy else settings.default_accuracy) + (b.accuracy else settings.default_accuracy)
  metres = position.great_circle(a.position, b.position)
  if metres > margins { metres - margins } else { 0 }
}

const micros_per_hour = 3_600_000_000

// The microseconds that the flight takes, times the speed in metres an hour.
pub fn flight_ticks(a: Sighting, b: Sighting, settings: Settings) -> i128 {
  i128(metres_between(a, b, settings)) * micros_per_hour
}

// Whether no moments of their spans leave time for the flight. One at exactly the speed is allowed.
pub fn is_too_fast(a: Sighting, b: Sighting, settings: Settings) -> Bool {
  claim result == needs_more_speed(a, b, settings)

  flight_ticks(a, b, settings)
    > i128(settings.speed.units) * span.longest_between(a.time, b.time).micros()
}

pub spec fn needs_more_speed(a: Sighting, b: Sighting, settings: Settings) -> Bool {
  opaque
  (flight, speed) = (shortest_flight(a, b, settings) * 1h.micros(), settings.speed.units)
  flight > speed * (a.time.end.micros() - b.time.start.micros())
    and flight > speed * (b.time.end.micros() - a.time.start.micros())
}

// Returns a feature that both observers were sure of, and described differently.
pub fn conflicting_feature(a: Sighting, b: Sighting) -> Text? {
  claim (result is none) == markings_agree(a, b)
  claim if result is some(feature) { differ_in(a, b, feature) }

  for feature, value in a.definite {
    if b.definite.get(feature) is some(other) and other != value { return feature }
  }

  none
}

pub spec fn differ_in(a: Sighting, b: Sighting, feature: Text) -> Bool {
  a.definite.get(feature) is some(value)
    and b.definite.get(feature) is some(other)
    and value != other
}

pub spec fn markings_agree(a: Sighting, b: Sighting) -> Bool {
  every feature, value in a.definite {
    if b.definite.get(feature) is some(other) { other == value }
  }
}

pub spec fn could_be_one_bird(a: Sighting, b: Sighting, settings: Settings) -> Bool {
  opaque
  not needs_more_speed(a, b, settings) and markings_agree(a, b)
}

// Neither the rule about speed nor the one about markings depends on which report is named first.
pub proof fn order_is_ignored(a: Sighting, b: Sighting, settings: Settings) {
  claim is_too_fast(a, b, settings) == is_too_fast(b, a, settings)
  claim markings_agree(a, b) == markings_agree(b, a)
}

// At any speed, a bird can stay where it is, and can't be in two places at once.
pub proof fn no_speed_is_absurd(a: Sighting, b: Sighting, settings: Settings) {
  claim if a.position == b.position { not is_too_fast(a, b, settings) }
  claim if a.time == b.time and a.time.is_exact() and metres_between(a, b, settings) > 0 {
    is_too_fast(a, b, settings)
  }
}

pub proof fn order_is_ignored_in(sightings: [Sighting], settings: Settings) {
  claim every a in sightings {
    every b in sightings {
      could_be_one_bird(a, b, settings) == could_be_one_bird(b, a, settings)
    }
  }
}

pub spec fn is_faster(fast: Settings, slow: Settings) -> Bool {
  fast.speed >= slow.speed and fast.default_accuracy == slow.default_accuracy
}

pub proof fn faster_is_enough(a: Sighting, b: Sighting, slow: Settings, fast: Settings) {
  claim if is_faster(fast, slow) and needs_more_speed(a, b, fast) {
    needs_more_speed(a, b, slow)
  } by {
    prove shortest_flight(a, b, slow) == shortest_flight(a, b, fast)
  }
}
