// The moments of a report's span from which the rest of its journey is in reach.
import ./sighting { Settings, Sighting, could_be_one_bird, is_faster, shortest_flight }

part proofs/moments

// Microseconds since 1970, times the speed in metres an hour. Every flight takes a whole number of
// these, so a moment that only just fits isn't lost between two microseconds.
pub type Tick = i128

pub spec fn is_during(tick: Int, report: Sighting, settings: Settings) -> Bool {
  opaque
  speed = settings.speed.units
  speed * report.time.start.micros() <= tick <= speed * report.time.end.micros()
}

// Whether a bird that's at `from` at this tick could be at `to`, earlier or later, during its span.
pub spec fn is_in_reach(tick: Int, from: Sighting, to: Sighting, settings: Settings) -> Bool {
  opaque
  (speed, flight) = (settings.speed.units, shortest_flight(from, to, settings) * 1h.micros())
  speed * to.time.start.micros() + flight <= tick or tick + flight <= speed * to.time.end.micros()
}

// The rule for a journey asks for the other report to be in reach at some moment of its span. This
// checks that `is_in_reach`, which only tries the two ends, says the same.
pub proof fn ends_are_enough(tick: Tick, from: Sighting, to: Sighting, settings: Settings) {
  claim is_in_reach(tick, from, to, settings) == any there: Tick {
    is_during(there, to, settings)
      and shortest_flight(from, to, settings) * 1h.micros() <= max(there - tick, tick - there)
  }

  ends = whole_span(to, settings)
  prove is_during(ends.first, to, settings) and is_during(ends.last, to, settings)
}

// Two reports are too fast just if the rule about moments wouldn't let them make a journey.
pub proof fn pairs_follow_the_rule(from: Sighting, to: Sighting, settings: Settings) {
  claim sighting.needs_more_speed(from, to, settings) == not any tick: Tick {
    is_during(tick, from, settings) and is_in_reach(tick, from, to, settings)
  }

  ends = whole_span(from, settings)
  prove is_during(ends.first, from, settings) and is_during(ends.last, from, settings)
}

// Whether a report, at this tick, is in reach of all those that `birds` gives to this bird.
pub spec fn reaches_bird(
  tick: Int,
  from: Sighting,
  bird: Int,
  birds: [Int],
  sightings: [Sighting],
  settings: Settings,
) -> Bool {
  opaque
  every other, to in sightings {
    if birds.get(other) == bird { is_in_reach(tick, from, to, settings) }
  }
}

// Whether a report has one moment in its span from which all the reports of birds a and b are in
// reach.
pub spec fn has_moment_if_joined(
  from: Sighting,
  a: Int,
  b: Int,
  birds: [Int],
  sightings: [Sighting],
  settings: Settings,
) -> Bool {
  opaque
  any tick: Tick {
    is_during(tick, from, settings)
      and reaches_bird(tick, from, a, birds, sightings, settings)
      and reaches_bird(tick, from, b, birds, sightings, settings)
  }
}

// Whether a report has one moment in its span from which all the reports of this bird are in reach.
// That's the rule above with nothing added, since joining a bird to itself changes nothing.
pub spec fn has_moment(
  from: Sighting,
  bird: Int,
  birds: [Int],
  sightings: [Sighting],
  settings: Settings,
) -> Bool {
  has_moment_if_joined(from, bird, bird, birds, sightings, settings)
}

// Whether each report has a moment that fits its own bird.
pub spec fn all_have_moments(birds: [Int], sightings: [Sighting], settings: Settings) -> Bool {
  opaque
  birds.size == sightings.size and every report, from in sightings {
    has_moment(from, birds[report], birds, sightings, settings)
  }
}

// Whether each report of birds a and b would have a moment if those were one bird.
pub spec fn join_leaves_moments(
  a: Int,
  b: Int,
  birds: [Int],
  sightings: [Sighting],
  settings: Settings,
) -> Bool {
  opaque
  birds.size == sightings.size and every report, from in sightings {
    if birds[report] == a or birds[report] == b {
      has_moment_if_joined(from, a, b, birds, sightings, settings)
    }
  }
}

// Both ends are included.
data Window { first: Tick, last: Tick } where first <= last

pub type Moments { windows: List<Window> }

pub spec fn Moments.has(self, tick: Int) -> Bool {
  opaque
  any window in @windows { window.first <= tick <= window.last }
}

pub fn Moments.during(report: Sighting, settings: Settings) -> Moments {
  claim every tick: Tick { result.has(tick) == is_during(tick, report, settings) }

  Moments { windows: [whole_span(report, settings)] }
}

fn whole_span(report: Sighting, settings: Settings) -> Window {
  speed = i128(settings.speed.units)
  Window { first: speed * report.time.start.micros(), last: speed * report.time.end.micros() }
}

pub fn Moments.is_empty(self) -> Bool {
  claim result == every tick: Tick { not @has(tick) }

  prove if @windows.first() is some(window) { @has(window.first) }
  @windows.is_empty()
}

pub spec fn reaches_all(
  tick: Int,
  from: Sighting,
  others: [Size],
  sightings: [Sighting],
  settings: Settings,
) -> Bool {
  opaque
  every other in others {
    other < sightings.size and is_in_reach(tick, from, sightings[other], settings)
  }
}

// Returns those of these moments at which a bird at `from` has all of the `others` in reach.
pub fn Moments.reaching(
  self,
  from: Sighting,
  others: [Size],
  sightings: [Sighting],
  settings: Settings,
) -> Moments {
  proved require every other in others { other < sightings.size }
  claim every tick: Tick {
    result.has(tick) == (@has(tick) and reaches_all(tick, from, others, sightings, settings))
  }

  var left = copy self
  for done, other in others {
    invariant every tick: Tick {
      left.has(tick)
        == (@has(tick) and reaches_all(tick, from, others[..done], sightings, settings))
    }

    flight = sighting.flight_ticks(from, sightings[other], settings)
    there = whole_span(sightings[other], settings)
    left.remove_between(there.last - flight, there.first + flight)
  }

  left
}

// Keeps the moments up to `leave_by`, and those from `back_at` on.
fn Moments.remove_between(edit self, leave_by: Tick, back_at: Tick) {
  claim every tick: Tick {
    @has(tick) == ((old self).has(tick) and (tick <= leave_by or back_at <= tick))
  }

  if back_at <= leave_by { return }
  var kept = List<Window>()
  for window in @windows {
    if window.first <= leave_by {
      kept.push(Window { ..window, last: min(window.last, leave_by) })
    }

    if back_at <= window.last {
      kept.push(Window { ..window, first: max(window.first, back_at) })
    }
  }

  @windows = kept
}
