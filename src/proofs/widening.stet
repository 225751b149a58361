// Whatever fits one review fits a looser one. Widening makes a review looser, and rough reports are
// looser than the truth.
part of widening

spec fn is_looser(wide: Review, narrow: Review) -> Bool {
  wide.settings.speed == narrow.settings.speed
    and wide.sightings.size == narrow.sightings.size
    and every a, from in wide.sightings {
      encloses(from, narrow.sightings[a]) and every b, to in wide.sightings {
        shortest_flight(from, to, wide.settings)
          <= shortest_flight(narrow.sightings[a], narrow.sightings[b], narrow.settings)
      }
    }
}

proof fn looser_matches(wide: Review, narrow: Review) {
  require is_looser(wide, narrow)
  claim every a, from in wide.sightings {
    every b, to in wide.sightings {
      if needs_more_speed(from, to, wide.settings) {
        needs_more_speed(narrow.sightings[a], narrow.sightings[b], narrow.settings)
      }
    }
  }

  claim every a in 0..wide.sightings.size {
    every b in 0..wide.sightings.size {
      if narrow.could_match(a, b) { wide.could_match(a, b) }
    }
  }
}

// The two lists of labels may differ, so long as they group the reports alike.
proof fn looser_keeps_moment(
  wide: Review,
  narrow: Review,
  report: Int,
  a: Int,
  b: Int,
  now: [Int],
  was: [Int],
) {
  require is_looser(wide, narrow), now.size == wide.sightings.size, was.size == now.size
  require 0 <= report < now.size,
    0 <= a < now.size,
    0 <= b < now.size,
    review.is_no_coarser(now, was)
  require moments.has_moment_if_joined(
    narrow.sightings[report],
    was[a],
    was[b],
    was,
    narrow.sightings,
    narrow.settings,
  )
  claim moments.has_moment_if_joined(
    wide.sightings[report],
    now[a],
    now[b],
    now,
    wide.sightings,
    wide.settings,
  )

  looser_reaches(wide, narrow, report, a, now, was)
  looser_reaches(wide, narrow, report, b, now, was)
}

proof fn looser_reaches(wide: Review, narrow: Review, report: Int, a: Int, now: [Int], was: [Int]) {
  require is_looser(wide, narrow), now.size == wide.sightings.size, was.size == now.size
  require 0 <= report < now.size, 0 <= a < now.size, review.is_no_coarser(now, was)
  claim every tick: Tick {
    if reaches_bird(
      tick,
      narrow.sightings[report],
      was[a],
      was,
      narrow.sightings,
      narrow.settings,
    ) {
      reaches_bird(tick, wide.sightings[report], now[a], now, wide.sightings, wide.settings)
    }
  }
}

proof fn looser_fits(wide: Review, narrow: Review, birds: List<Int>) {
  require is_looser(wide, narrow), narrow.fits(birds)
  require wide.answers.is_empty() or wide.answers == narrow.answers
  claim wide.fits(birds)

  looser_matches(wide, narrow)
  prove every report, from in wide.sightings {
    moments.has_moment(from, birds[report], birds, wide.sightings, wide.settings)
  } by {
    looser_keeps_moment(wide, narrow, report, report, report, birds, birds)
  }
}

proof fn same_journeys(wide: Review, narrow: Review) {
  require wide.sightings.size == narrow.sightings.size, wide.answers == narrow.answers
  claim review.is_no_coarser(wide.journey_of, narrow.journey_of)
}

proof fn looser_could_join(wide: Review, narrow: Review, link: review.Link) {
  require is_looser(wide, narrow), wide.answers == narrow.answers
  require link.is_within(wide.sightings.size), narrow.could_join(link)
  claim wide.could_join(link)

  same_journeys(wide, narrow)
  looser_matches(wide, narrow)
  now = wide.journey_of
  prove every report, from in wide.sightings {
    if now[report] == now[link.a] or now[report] == now[link.b] {
      moments.has_moment_if_joined(
        from,
        now[link.a],
        now[link.b],
        now,
        wide.sightings,
        wide.settings,
      )
    }
  } by {
    looser_keeps_moment(wide, narrow, report, link.a, link.b, now, narrow.journey_of)
  }
}
