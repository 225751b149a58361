// The recorder's answers, and the journeys that follow from them. A report is named by its index in
// `sightings`.
import ./moments { Moments, Tick, is_during, reaches_bird }
import ./sighting { Settings, Sighting, Speed, conflicting_feature, could_be_one_bird, is_too_fast }

part review_moments, proofs/review

pub data Link { a: Size, b: Size }
pub type Verdict = same | different | unknown
pub data Answer { link: Link, verdict: Verdict }

// Each case has the reports that are in the way, which needn't be the two that were asked
// about.
pub type Refusal =
  | too_fast(Link)
  | no_moment(report: Size)
  | markings_conflict(Link, feature: Text)
  | declared_different(Link)
  | already_joined(Link)

pub type Review {
  pub readonly sightings: List<Sighting>,
  pub readonly settings: Settings,
  // The oldest comes first.
  pub readonly answers: List<Answer>,
  // A label for each report. Reports with the same label are one journey.
  pub readonly journey_of: List<Int>,
  // For each report with a span, the moments that fit its journey. Keeping them means that a join
  // only has to look across the two journeys, and not within them.
  moments_of: List<Moments>,
}
  claim @journey_of.size == @sightings.size and @moments_of.size == @sightings.size
  claim every answer in @answers { answer.link.is_within(@sightings.size) }
  // No journey has two reports that are too far apart for the time, or whose markings conflict.
  claim every a in 0..@sightings.size {
    every b in 0..@sightings.size {
      if @journey_of[a] == @journey_of[b] {
        could_be_one_bird(@sightings[a], @sightings[b], @settings)
      }
    }
  }
  // Each report has one moment from which the rest of its journey is in reach.
  claim moments.all_have_moments(@journey_of, @sightings, @settings)
  claim are_moments_left(@moments_of, @journey_of, @sightings, @settings)
  claim keeps_together(@journey_of, @answers)
  claim keeps_apart(@journey_of, @answers)
  // Two reports share a journey only if the answers of "same" leave no other way.
  claim every birds: List<Int> {
    if birds.size == @sightings.size and keeps_together(birds, @answers) {
      is_no_coarser(@journey_of, birds)
    }
  }

pub spec fn keeps_together(labels: [Int], answers: [Answer]) -> Bool {
  every answer in answers {
    if answer.verdict is :same { labels.get(answer.link.a) == labels.get(answer.link.b) }
  }
}

pub spec fn keeps_apart(labels: [Int], answers: [Answer]) -> Bool {
  every answer in answers {
    if answer.verdict is :different { labels.get(answer.link.a) != labels.get(answer.link.b) }
  }
}

// Whether reports that share one of `labels` always share one of `others`.
pub spec fn is_no_coarser(labels: [Int], others: [Int]) -> Bool {
  every a in 0..labels.size {
    every b in 0..labels.size {
      if labels[a] == labels[b] { others.get(a) == others.get(b) }
    }
  }
}

pub fn Link.is_within(self, count: Size) -> Bool { @a < count and @b < count }

// Each report starts as a journey by itself.
pub fn Review.new(take sightings: List<Sighting>, settings: Settings) -> Review {
  claim identical(result.sightings, old sightings) and result.settings == settings
  claim result.answers.is_empty()

  journey_of = List.filled_by(sightings.size, report => Int(report))
  moments_of = sightings.map(report => Moments.during(report, settings))
  proof moments.alone_keeps_all(journey_of, sightings, settings)

  Review { sightings, settings, answers: [], journey_of, moments_of }
}

// Whether this is `was` with any number of further answers, and nothing else changed.
pub spec fn Review.extends(self, was: Review) -> Bool {
  identical(@sightings, was.sightings)
    and @settings == was.settings
    and @answers.size >= was.answers.size
    and @answers[..was.answers.size] == was.answers
}

pub fn Review.is_joined(self, a: Size, b: Size) -> Bool { @journey_of[a] == @journey_of[b] }

// The reports that are in the same journey as this one, including itself.
pub fn Review.journey_with(self, report: Size) -> List<Size> {
  require report < @sightings.size
  claim every other in result { other < @sightings.size and @is_joined(report, other) }
  claim result.all_distinct(other => other) and result.is_sorted()
  claim every other in 0..@sightings.size {
    if @is_joined(report, other) { result.has(other) }
  }

  var journey = List<Size>()
  for other in 0..@sightings.size {
    if @is_joined(report, other) { journey.push(other) }
  }

  journey
}

// Whether the two links run between the same two journeys.
pub fn Review.is_parallel(self, link: Link, other: Link) -> Bool {
  (@is_joined(link.a, other.a) and @is_joined(link.b, other.b))
    or (@is_joined(link.a, other.b) and @is_joined(link.b, other.a))
}

pub spec fn Review.could_match(self, a: Int, b: Int) -> Bool {
  0 <= a < @sightings.size
    and 0 <= b < @sightings.size
    and could_be_one_bird(@sightings[a], @sightings[b], @settings)
}

// Whether every report would still have a moment, if the journeys with these labels were joined.
pub spec fn Review.leaves_moments(self, a: Int, b: Int) -> Bool {
  moments.join_leaves_moments(a, b, @journey_of, @sightings, @settings)
}

// Whether this report is in one of those journeys, and would have none.
pub spec fn Review.strands(self, a: Int, b: Int, report: Int) -> Bool {
  opaque
  0 <= report < @sightings.size
    and (@journey_of.get(report) == a or @journey_of.get(report) == b)
    and not moments.has_moment_if_joined(
      @sightings[report],
      a,
      b,
      @journey_of,
      @sightings,
      @settings,
    )
}

// Whether no report of one journey clashes with one of the other.
pub spec fn Review.all_match(self, link: Link) -> Bool {
  link.is_within(@sightings.size) and every a in 0..@sightings.size {
    every b in 0..@sightings.size {
      if @is_joined(link.a, a) and @is_joined(link.b, b) { @could_match(a, b) }
    }
  }
}

pub spec fn Review.could_join(self, link: Link) -> Bool {
  require link.is_within(@sightings.size)

  @all_match(link)
    and @leaves_moments(@journey_of[link.a], @journey_of[link.b])
    and every answer in @answers {
      not (answer.verdict is :different and @is_parallel(link, answer.link))
    }
}

// Whether two journeys can be joined doesn't depend on which of their reports are asked about.
pub proof fn Review.parallel_links_agree(self, link: Link, other: Link) {
  require link.is_within(@sightings.size), other.is_within(@sightings.size)
  claim if @is_parallel(link, other) { @could_join(link) == @could_join(other) }

  sighting.order_is_ignored_in(@sightings, @settings)
}

// Whether the reason is true, and names a report from the journey at each end of this link, or
// one from either that would have no moment.
pub spec fn Review.justifies(self, refusal: Refusal, link: Link) -> Bool {
  require link.is_within(@sightings.size)

  named = match refusal {
    :too_fast(pair) | :markings_conflict(pair, _) => pair
    :declared_different(pair) | :already_joined(pair) => pair
    :no_moment(report) => return @strands(@journey_of[link.a], @journey_of[link.b], report)
  }

  if not named.is_within(@sightings.size) { return false }
  (a, b) = (@sightings[named.a], @sightings[named.b])
  @is_parallel(link, named) and match refusal {
    :no_moment(_) => false
    :too_fast(_) => is_too_fast(a, b, @settings)
    :markings_conflict(_, feature) => sighting.differ_in(a, b, feature)
    :declared_different(_) => @answers.has(Answer { link: named, verdict: :different })
    :already_joined(_) => @is_joined(named.a, named.b)
  }
}

// Why these two reports can't be one bird, going by nothing but themselves.
pub fn Review.clash(self, link: Link) -> Refusal? {
  require link.is_within(@sightings.size)
  claim (result is none) == @could_match(link.a, link.b)
  claim if result is some(refusal) { @justifies(refusal, link) }

  a = @sightings[link.a]
  b = @sightings[link.b]
  if is_too_fast(a, b, @settings) { return :too_fast(link) }
  :markings_conflict(link, try conflicting_feature(a, b))
}

// Why the journeys at the two ends of this link can't be one bird, or none if they can.
pub fn Review.obstacle(self, link: Link) -> Refusal? {
  require link.is_within(@sightings.size)
  claim (result is none) == @could_join(link)
  claim if result is some(refusal) { @justifies(refusal, link) }

  // The two reports themselves give the plainest reason, and the quickest.
  if @clash(link) is some(refusal) { return refusal }

  (first, second) = (@journey_with(link.a), @journey_with(link.b))
  for a in first {
    for b in second {
      if @clash(Link { a, b }) is some(refusal) { return refusal }
    }
  }

  for answer in @answers {
    if answer.verdict is :different and @is_parallel(link, answer.link) {
      return :declared_different(answer.link)
    }
  }

  :no_moment(try @stranded(first, second))
}

pub spec fn Review.allows(self, answer: Answer) -> Bool {
  answer.link.is_within(@sightings.size) and match answer.verdict {
    :same => @could_join(answer.link)
    :different => not @is_joined(answer.link.a, answer.link.b)
    :unknown => true
  }
}

// Whether `birds` gives each report a bird, in a way that fits all that's known.
pub spec fn Review.fits(self, birds: List<Int>) -> Bool {
  birds.size == @sightings.size
    and keeps_together(birds, @answers)
    and keeps_apart(birds, @answers)
    and moments.all_have_moments(birds, @sightings, @settings)
    and every a in 0..birds.size {
      every b in 0..birds.size {
        if birds[a] == birds[b] { @could_match(a, b) }
      }
    }
}

// An answer is never refused if it's true of some birds that fit all that's known.
pub proof fn Review.allows_what_fits(self, link: Link, birds: List<Int>) {
  require link.is_within(@sightings.size), @fits(birds)
  claim if birds[link.a] == birds[link.b] {
    @could_join(link)
  } else {
    not @is_joined(link.a, link.b)
  }

  if birds[link.a] == birds[link.b] {
    (a, b) = (@journey_of[link.a], @journey_of[link.b])
    moments.parts_keep_moments(a, b, @journey_of, birds[link.a], birds, @sightings, @settings)
  }
}

pub fn Review.record(edit self, answer: Answer) {
  require answer.link.is_within(@sightings.size)
  claim succeeds == (old self).allows(answer)
  claim if succeeds { @answers == old @answers + [answer] } else { identical(self, old self) }
  claim identical(@sightings, old @sightings) and @settings == old @settings

  link = answer.link
  match answer.verdict {
    :same => {
      if @obstacle(link) is some(refusal) { fail refusal }
      (first, second) = (@journey_with(link.a), @journey_with(link.b))
      (kept, merged) = (@journey_of[link.a], @journey_of[link.b])
      @journey_of = @journey_of.map(label => if label == merged { kept } else { label })
      narrow_both(edit @moments_of, first, second, @sightings, @settings)
      proof join_keeps_rules(old self, link, first, second, @journey_of, @moments_of)
    }
    :different => if @is_joined(link.a, link.b) { fail Refusal.already_joined(link) }
    :unknown => {}
  }

  @answers.push(answer)
}

// Takes back one answer, and works out the journeys again from the rest.
pub fn Review.withdraw(edit self, index: Size) {
  require index < @answers.size
  claim @answers == (old @answers)[..index] + (old @answers)[index + 1..]
  claim identical(@sightings, old @sightings) and @settings == old @settings

  var remaining = copy @answers
  _ = remaining.remove(index)
  @rebuild(remaining)
}

pub fn Review.withdraw_latest(edit self, count: Size) {
  require count <= @answers.size
  claim @answers == (old @answers)[..(old @answers).size - count]
  claim identical(@sightings, old @sightings) and @settings == old @settings

  @rebuild(copy @answers[..@answers.size - count])
}

// Reverses `withdraw`, if the review is as that left it.
pub fn Review.put_back(edit self, index: Size, answer: Answer) {
  require index <= @answers.size
  claim @answers == (old @answers)[..index] + [answer] + (old @answers)[index..]
  claim identical(@sightings, old @sightings) and @settings == old @settings

  var answers = copy @answers
  answers.insert(index, answer)
  @rebuild(answers)
}

fn Review.rebuild(edit self, answers: [Answer]) {
  claim @answers == answers
  claim identical(@sightings, old @sightings) and @settings == old @settings

  var rebuilt = Review.new(@sightings, @settings)
  for answer in answers {
    rebuilt.record(answer) catch _ { panic("these answers have held together before") }
  }

  self = rebuilt
}

pub spec fn Review.allows_speed(self, speed: Speed) -> Bool {
  settings = Settings { ..@settings, speed }
  moments.all_have_moments(@journey_of, @sightings, settings) and every a in 0..@sightings.size {
    every b in 0..@sightings.size {
      if @is_joined(a, b) { not is_too_fast(@sightings[a], @sightings[b], settings) }
    }
  }
}

// A speed that a confirmed journey would exceed is refused, so that no answer is silently undone.
pub fn Review.set_speed(edit self, speed: Speed) {
  claim if succeeds {
    @settings == Settings { ..old @settings, speed }
  } else {
    @settings == old @settings
  }

  claim succeeds == (old self).allows_speed(speed)
  claim if speed >= old @settings.speed { succeeds }
  claim @answers == old @answers and identical(@sightings, old @sightings)

  settings = Settings { ..@settings, speed }
  for a in 0..@sightings.size {
    for b in 0..@sightings.size {
      if @is_joined(a, b) and is_too_fast(@sightings[a], @sightings[b], settings) {
        proof sighting.faster_is_enough(@sightings[a], @sightings[b], @settings, settings)
        fail Refusal.too_fast(Link { a, b })
      }
    }
  }

  proof moments.faster_keeps_moments(@journey_of, @sightings, @settings, settings)
  moments_of = @moments_with(settings)
  (@settings, @moments_of) = (settings, moments_of)
}

// Lists the reports of each journey. Journeys and their reports are both in the order of
// `sightings`.
pub fn Review.journeys(self) -> List<List<Size>> {
  claim every report in 0..@sightings.size { result.count(journey => journey.has(report)) == 1 }
  claim every journey in result { @is_whole_journey(journey) and journey.is_sorted() }
  claim every j in 0..result.size {
    every i in 0..j { not @is_joined(result[i][0], result[j][0]) }
  }

  var journeys = List<List<Size>>()
  for report in 0..@sightings.size {
    invariant every journey in journeys { @is_whole_journey(journey) and journey.is_sorted() }
    invariant every other in 0..@sightings.size {
      journeys.count(journey => journey.has(other)) <= 1
    }

    invariant every other in 0..report { journeys.any(journey => journey.has(other)) }
    invariant every j in 0..journeys.size {
      every i in 0..j { not @is_joined(journeys[i][0], journeys[j][0]) }
    }

    if not journeys.any(journey => journey.has(report)) { journeys.push(@journey_with(report)) }
  }

  journeys
}

// Whether these are all the reports of one journey, each listed once.
pub spec fn Review.is_whole_journey(self, reports: [Size]) -> Bool {
  reports.size > 0
    and reports.all_distinct(report => report)
    and reports.all(report => report < @sightings.size)
    and every other in 0..@sightings.size { reports.has(other) == @is_joined(reports[0], other) }
}
