// Keeps a review's `moments_of` up to date, and uses it to tell whether a join would leave some
// span no moment. The rules that this serves are in review.stet.
part of review

// Whether these are exactly the moments of a report's span that fit its journey.
spec fn are_moments_of(
  left: Moments,
  from: Sighting,
  label: Int,
  labels: [Int],
  sightings: [Sighting],
  settings: Settings,
) -> Bool {
  opaque
  from.time.is_exact() or every tick: Tick {
    left.has(tick)
      == (is_during(tick, from, settings)
        and reaches_bird(tick, from, label, labels, sightings, settings))
  }
}

// Whether that's so of every report.
spec fn are_moments_left(
  moments_of: [Moments],
  labels: [Int],
  sightings: [Sighting],
  settings: Settings,
) -> Bool {
  opaque
  moments_of.size == sightings.size
    and labels.size == sightings.size
    and every report, from in sightings {
      are_moments_of(moments_of[report], from, labels[report], labels, sightings, settings)
    }
}

// A report of either journey that would have no moment left if they were joined. This only looks at
// spans, since an exact report keeps its moment unless it clashes with another.
pub fn Review.stranded(self, first: [Size], second: [Size]) -> Size? {
  proved require @is_whole_journey(first) and @is_whole_journey(second)
  proved require every a in first {
    every b in second { @could_match(a, b) }
  }

  spec own = @journey_of[first[0]]
  spec other = @journey_of[second[0]]
  claim (result is none) == @leaves_moments(own, other)
  claim if result is some(report) { report < @sightings.size and @strands(own, other, report) }

  proof sighting.order_is_ignored_in(@sightings, @settings)
  proof @strands_or_leaves(own, other)

  @stranded_by(first, second) else @stranded_by(second, first)
}

fn Review.stranded_by(self, journey: [Size], others: [Size]) -> Size? {
  proved require @is_whole_journey(journey) and @is_whole_journey(others)
  proved require every a in journey {
    every b in others { @could_match(a, b) }
  }

  spec own = @journey_of[journey[0]]
  spec other = @journey_of[others[0]]
  claim if result is some(report) {
    @strands(own, other, report)
  } else {
    every report in journey { not @strands(own, other, report) }
  }

  for report in journey {
    if not @keeps_moment(report, others) { return report }
  }

  none
}

fn Review.keeps_moment(self, report: Size, others: [Size]) -> Bool {
  proved require report < @sightings.size and @is_whole_journey(others)
  proved require every other in others { @could_match(report, other) }
  claim result == moments.has_moment_if_joined(
    @sightings[report],
    @journey_of[report],
    @journey_of[others[0]],
    @journey_of,
    @sightings,
    @settings,
  )

  from = @sightings[report]
  spec (own, other) = (@journey_of[report], @journey_of[others[0]])
  if from.time.is_exact() {
    proof moments.exact_reaches_bird(from, other, @journey_of, @sightings, @settings)
    return true
  }

  prove are_moments_of(@moments_of[report], from, own, @journey_of, @sightings, @settings)
  proof moments.reaches_all_of_bird(from, others, other, @journey_of, @sightings, @settings)
  not @moments_of[report].reaching(from, others, @sightings, @settings).is_empty()
}

// When two journeys are joined, each span has to fit the other journey too.
fn narrow_both(
  edit moments_of: List<Moments>,
  first: [Size],
  second: [Size],
  sightings: [Sighting],
  settings: Settings,
) {
  proved require moments_of.size == sightings.size
  proved require (first + second).all(report => report < sightings.size)
  claim are_both_narrowed(moments_of, old moments_of, first, second, sightings, settings)

  narrow(edit moments_of, first, second, sightings, settings)
  narrow(edit moments_of, second, first, sightings, settings)
}

// Leaves each span of the journey with just those moments from which the others are in reach.
fn narrow(
  edit moments_of: List<Moments>,
  journey: [Size],
  others: [Size],
  sightings: [Sighting],
  settings: Settings,
) {
  proved require moments_of.size == sightings.size
  proved require (journey + others).all(report => report < sightings.size)
  claim are_narrowed(moments_of, old moments_of, journey, others, sightings, settings)

  for report in journey {
    from = sightings[report]
    if from.time.is_exact() { continue }
    moments_of[report] = moments_of[report].reaching(from, others, sightings, settings)
  }
}

// Works out each report's moments afresh, and fails if one has none.
fn Review.moments_with(self, settings: Settings) -> List<Moments> {
  proved require every a, from in @sightings {
    every b, to in @sightings {
      if @journey_of[a] == @journey_of[b] { could_be_one_bird(from, to, settings) }
    }
  }

  claim succeeds == moments.all_have_moments(@journey_of, @sightings, settings)
  claim if succeeds { are_moments_left(result, @journey_of, @sightings, settings) }

  var moments_of = List<Moments>()
  for report in 0..@sightings.size {
    invariant moments_of.size == report
    invariant every earlier, left in moments_of {
      (from, label) = (@sightings[earlier], @journey_of[earlier])
      moments.has_moment(from, label, @journey_of, @sightings, settings)
        and are_moments_of(left, from, label, @journey_of, @sightings, settings)
    }

    moments_of.push(@fitting_moments(report, settings) else fail Refusal.no_moment(report))
  }

  moments_of
}

fn Review.fitting_moments(self, report: Size, settings: Settings) -> Moments? {
  require report < @sightings.size
  spec label = @journey_of[report]
  proved require every other, to in @sightings {
    if @journey_of[other] == label { could_be_one_bird(@sightings[report], to, settings) }
  }

  claim (result is not none)
    == moments.has_moment(@sightings[report], label, @journey_of, @sightings, settings)
  claim if result is some(left) {
    are_moments_of(left, @sightings[report], label, @journey_of, @sightings, settings)
  }

  from = @sightings[report]
  whole_span = Moments.during(from, settings)
  if from.time.is_exact() {
    proof moments.start_is_moment(from, label, @journey_of, @sightings, settings)
    return whole_span
  }

  journey = @journey_with(report)
  proof moments.reaches_all_of_bird(from, journey, label, @journey_of, @sightings, settings)
  left = whole_span.reaching(from, journey, @sightings, settings)
  if left.is_empty() { none } else { left }
}
