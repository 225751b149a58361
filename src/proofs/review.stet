// Terms and lemmas that only the review's own proofs use.
part of review

// Whether each span of `journey` has lost just the moments from which `others` aren't all in reach.
spec fn are_narrowed(
  now: [Moments],
  was: [Moments],
  journey: [Size],
  others: [Size],
  sightings: [Sighting],
  settings: Settings,
) -> Bool {
  opaque
  now.size == sightings.size and was.size == sightings.size and every report, from in sightings {
    from.time.is_exact() or every tick: Tick {
      now[report].has(tick)
        == (was[report].has(tick)
          and (not journey.has(report)
            or moments.reaches_all(tick, from, others, sightings, settings)))
    }
  }
}

// Whether each of two journeys has been narrowed by the other, in turn.
spec fn are_both_narrowed(
  now: [Moments],
  was: [Moments],
  first: [Size],
  second: [Size],
  sightings: [Sighting],
  settings: Settings,
) -> Bool {
  any halfway: List<Moments> {
    are_narrowed(halfway, was, first, second, sightings, settings)
      and are_narrowed(now, halfway, second, first, sightings, settings)
  }
}

// What a Review claims of its journeys and moments is still so after an allowed join.
proof fn join_keeps_rules(
  was: Review,
  link: Link,
  first: [Size],
  second: [Size],
  joined: [Int],
  moments_of: [Moments],
) {
  require link.is_within(was.sightings.size), was.could_join(link)

  spec (sightings, settings, labels) = (was.sightings, was.settings, was.journey_of)
  spec (kept, merged) = (labels[link.a], labels[link.b])

  require moments.is_whole_bird(first, kept, labels), moments.is_whole_bird(second, merged, labels)
  require moments.is_merger(joined, kept, merged, labels)
  require are_both_narrowed(moments_of, was.moments_of, first, second, sightings, settings)

  claim every a, from in sightings {
    every b, to in sightings {
      if joined[a] == joined[b] { could_be_one_bird(from, to, settings) }
    }
  }

  claim moments.all_have_moments(joined, sightings, settings)
  claim are_moments_left(moments_of, joined, sightings, settings)

  sighting.order_is_ignored_in(sightings, settings)
  moments.merger_has_moments(joined, kept, merged, labels, sightings, settings)
  narrowing_fits_merger(
    was.moments_of, moments_of, first, second, kept, merged, labels, joined, sightings, settings,
  )
}

proof fn narrowing_fits_merger(
  was: [Moments],
  now: [Moments],
  first: [Size],
  second: [Size],
  a: Int,
  b: Int,
  labels: [Int],
  joined: [Int],
  sightings: [Sighting],
  settings: Settings,
) {
  require labels.size == sightings.size, are_moments_left(was, labels, sightings, settings)
  require moments.is_whole_bird(first, a, labels), moments.is_whole_bird(second, b, labels)
  require moments.is_merger(joined, a, b, labels)
  require are_both_narrowed(now, was, first, second, sightings, settings)
  claim are_moments_left(now, joined, sightings, settings)

  prove every report, from in sightings {
    are_moments_of(now[report], from, joined[report], joined, sightings, settings)
  } by {
    moments.reaches_merger(report, joined, a, b, labels, sightings, settings)
  }
}

proof fn Review.strands_or_leaves(self, a: Int, b: Int) {
  claim @leaves_moments(a, b) == every report in 0..@sightings.size { not @strands(a, b, report) }
  claim every report in 0..@sightings.size { @strands(a, b, report) == @strands(b, a, report) }
}
