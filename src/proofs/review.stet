// Terms and lemmas that only the review's own proofs use.
part of review

// Whether each span of `journey` has lost just the moments from which `others` aren't all in reach.
spec fn are_narrowed(
  now: [Moments],
  was: [Moments],
  journey: [Size],
  others: [Size],
  sightings: [Sighting],
  settings: Settings,
) -> Bool {
  opaque
  now.size == sightings.size and was.size == sightings.size and every report, from in sightings {
    from.time.is_exact() or every tick: Tick {
      now[report].has(tick)
        == (was[report].has(tick)
          and (not journey.has(report)
            or moments.reaches_all(tick, from, others, sightings, settings)))
    }
  }
}

proof fn narrowing_fits_merger(
  was: [Moments],
  halfway: [Moments],
  now: [Moments],
  first: [Size],
  second: [Size],
  a: Int,
  b: Int,
  labels: [Int],
  joined: [Int],
  sightings: [Sighting],
  settings: Settings,
) {
  require labels.size == sightings.size, are_moments_left(was, labels, sightings, settings)
  require moments.are_reports_of(first, a, labels), moments.are_reports_of(second, b, labels)
  require moments.is_merger(joined, a, b, labels)
  require are_narrowed(halfway, was, first, second, sightings, settings)
  require are_narrowed(now, halfway, second, first, sightings, settings)
  claim are_moments_left(now, joined, sightings, settings)

  prove every report, from in sightings {
    are_moments_of(now[report], from, joined[report], joined, sightings, settings)
  } by {
    moments.reaches_merger(report, joined, a, b, labels, sightings, settings)
  }
}

proof fn Review.strands_or_leaves(self, a: Int, b: Int) {
  claim @leaves_moments(a, b) == every report in 0..@sightings.size { not @strands(a, b, report) }
  claim every report in 0..@sightings.size { @strands(a, b, report) == @strands(b, a, report) }
}
