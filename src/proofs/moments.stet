// Lemmas about which moments fit.
part of moments

// A report that's alone in its journey keeps every moment.
pub proof fn alone_keeps_all(birds: [Int], sightings: [Sighting], settings: Settings) {
  require birds.size == sightings.size, every report, bird in birds { bird == report }
  claim every report, from in sightings {
    every tick: Tick {
      if is_during(tick, from, settings) {
        reaches_bird(tick, from, birds[report], birds, sightings, settings)
      }
    }
  }

  claim all_have_moments(birds, sightings, settings) by {
    prove every report, from in sightings {
      has_moment(from, birds[report], birds, sightings, settings)
    } by {
      start_is_moment(from, birds[report], birds, sightings, settings)
    }
  }
}

// If a report's whole span fits its bird, its start shows that it has a moment.
pub proof fn start_is_moment(
  from: Sighting,
  bird: Int,
  birds: [Int],
  sightings: [Sighting],
  settings: Settings,
) {
  require every tick: Tick {
    if is_during(tick, from, settings) {
      reaches_bird(tick, from, bird, birds, sightings, settings)
    }
  }

  claim has_moment(from, bird, birds, sightings, settings)

  prove is_during(whole_span(from, settings).first, from, settings)
}

// An exact report has only one moment, so it's enough to try the others one at a time.
pub proof fn exact_reaches_bird(
  from: Sighting,
  bird: Int,
  birds: [Int],
  sightings: [Sighting],
  settings: Settings,
) {
  require from.time.is_exact()
  require every other, to in sightings {
    if birds.get(other) == bird { could_be_one_bird(from, to, settings) }
  }

  claim every tick: Tick {
    if is_during(tick, from, settings) {
      reaches_bird(tick, from, bird, birds, sightings, settings)
    }
  }
}

// Whether these are all of the reports that `birds` gives to this bird.
pub spec fn is_whole_bird(reports: [Size], bird: Int, birds: [Int]) -> Bool {
  reports.all(report => report < birds.size)
    and every report in 0..birds.size { reports.has(report) == (birds[report] == bird) }
}

pub proof fn reaches_all_of_bird(
  from: Sighting,
  reports: [Size],
  bird: Int,
  birds: [Int],
  sightings: [Sighting],
  settings: Settings,
) {
  require birds.size == sightings.size, is_whole_bird(reports, bird, birds)
  claim every tick: Tick {
    reaches_all(tick, from, reports, sightings, settings)
      == reaches_bird(tick, from, bird, birds, sightings, settings)
  }
}

// A moment that fits a whole bird fits any two parts of it.
pub proof fn parts_keep_moments(
  a: Int,
  b: Int,
  labels: [Int],
  bird: Int,
  birds: [Int],
  sightings: [Sighting],
  settings: Settings,
) {
  require all_have_moments(birds, sightings, settings),
    labels.size == sightings.size,
    birds.size == sightings.size
  require every report, label in labels {
    if label == a or label == b { birds[report] == bird }
  }

  claim join_leaves_moments(a, b, labels, sightings, settings)
}

// Whether `joined` is `birds`, with all of b's reports given to a.
pub spec fn is_merger(joined: [Int], a: Int, b: Int, birds: [Int]) -> Bool {
  joined.size == birds.size and every report, bird in birds {
    joined[report] == if bird == b { a } else { bird }
  }
}

pub proof fn reaches_merger(
  report: Int,
  joined: [Int],
  a: Int,
  b: Int,
  birds: [Int],
  sightings: [Sighting],
  settings: Settings,
) {
  require birds.size == sightings.size, 0 <= report < birds.size, is_merger(joined, a, b, birds)

  spec from = sightings[report]
  claim every tick: Tick {
    reaches_bird(tick, from, joined[report], joined, sightings, settings)
      == if birds[report] == a or birds[report] == b {
        reaches_bird(tick, from, a, birds, sightings, settings)
          and reaches_bird(tick, from, b, birds, sightings, settings)
      } else {
        reaches_bird(tick, from, birds[report], birds, sightings, settings)
      }
  }
}

pub proof fn merger_has_moments(
  joined: [Int],
  a: Int,
  b: Int,
  birds: [Int],
  sightings: [Sighting],
  settings: Settings,
) {
  require birds.size == sightings.size, is_merger(joined, a, b, birds)
  require all_have_moments(birds, sightings, settings),
    join_leaves_moments(a, b, birds, sightings, settings)
  claim all_have_moments(joined, sightings, settings)
}

// The same moment at another speed, rounded down to a whole tick.
spec fn rescaled(tick: Int, slow: Int, fast: Int) -> Int {
  require slow > 0

  (tick * fast).floor_div(slow)
}

proof fn rescaling_keeps_time(tick: Int, slow: Int, fast: Int, micros: Int, flight: Int) {
  require 0 < slow <= fast, flight >= 0
  claim if slow * micros + flight <= tick {
    fast * micros + flight <= rescaled(tick, slow, fast)
  } by {
    prove (slow * micros + flight) * fast <= tick * fast
  }

  claim if tick + flight <= slow * micros { rescaled(tick, slow, fast) + flight <= fast * micros }
}

proof fn faster_reaches(tick: Tick, from: Sighting, to: Sighting, slow: Settings, fast: Settings) {
  require is_faster(fast, slow)

  spec same_moment = rescaled(tick, slow.speed.units, fast.speed.units)
  claim if is_in_reach(tick, from, to, slow) { is_in_reach(same_moment, from, to, fast) }

  flight = shortest_flight(from, to, slow) * 1h.micros()
  rescaling_keeps_time(tick, slow.speed.units, fast.speed.units, to.time.start.micros(), flight)
  rescaling_keeps_time(tick, slow.speed.units, fast.speed.units, to.time.end.micros(), flight)
}

proof fn faster_is_during(tick: Tick, from: Sighting, slow: Settings, fast: Settings) {
  require is_faster(fast, slow), is_during(tick, from, slow)

  spec same_moment = rescaled(tick, slow.speed.units, fast.speed.units)
  claim is_during(same_moment, from, fast) and i128.min_value() <= same_moment <= i128.max_value()

  rescaling_keeps_time(tick, slow.speed.units, fast.speed.units, from.time.start.micros(), 0)
  rescaling_keeps_time(tick, slow.speed.units, fast.speed.units, from.time.end.micros(), 0)
}

proof fn faster_keeps_moment(
  from: Sighting,
  bird: Int,
  birds: [Int],
  sightings: [Sighting],
  slow: Settings,
  fast: Settings,
) {
  require is_faster(fast, slow), has_moment(from, bird, birds, sightings, slow)
  claim has_moment(from, bird, birds, sightings, fast)

  prove every tick: Tick {
    if is_during(tick, from, slow) and reaches_bird(tick, from, bird, birds, sightings, slow) {
      has_moment(from, bird, birds, sightings, fast)
    }
  } by {
    same_moment = rescaled(tick, slow.speed.units, fast.speed.units)
    faster_is_during(tick, from, slow, fast)
    prove every to in sightings {
      if is_in_reach(tick, from, to, slow) { is_in_reach(same_moment, from, to, fast) }
    } by {
      faster_reaches(tick, from, to, slow, fast)
    }
  }
}

// A higher speed leaves every report a moment.
pub proof fn faster_keeps_moments(
  birds: [Int],
  sightings: [Sighting],
  slow: Settings,
  fast: Settings,
) {
  require birds.size == sightings.size, all_have_moments(birds, sightings, slow)
  claim if is_faster(fast, slow) { all_have_moments(birds, sightings, fast) } by {
    prove every report, from in sightings {
      has_moment(from, birds[report], birds, sightings, fast)
    } by {
      faster_keeps_moment(from, birds[report], birds, sightings, slow, fast)
    }
  }
}
