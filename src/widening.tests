import random
import ./position { Degrees, distance }
import ./samples { Sample }
import ./span { Span }

// Moves a report and stretches its span, with a margin that just covers where it could have been.
fn blurred(report: Sighting, settings: sighting.Settings, edit rng: random.Rng) -> Sighting {
  var rough = copy report
  rough.position.latitude += Degrees.units(rng.below(3) * (rng.below(40_000) - 20_000))
  rough.position.longitude += Degrees.units(rng.below(3) * (rng.below(40_000) - 20_000))
  rough.accuracy = report.margin(settings) + distance(report.position, rough.position)
  rough.time = Span {
    start: report.time.start - 10m * rng.below(3),
    end: report.time.end + 10m * rng.below(3),
  }

  rough
}

test "blurring the reports loses no answer, and raises neither bound" (sample: Sample, seed: u8) {
  var rng = random.new(seed)
  sharp = Findings.new(sample.review())
  settings = sharp.review.settings
  sightings = sharp.review.sightings.map(report => blurred(report, settings, edit rng))
  restored = saved.restore(saved.decode(saved.encode(sharp)).answers, sightings, settings)
  expect restored.stale.is_empty()

  rough = Findings.new(restored.review)
  expect rough.journeys == sharp.journeys and rough.queue.size >= sharp.queue.size
  expect rough.travel_witnesses.size <= sharp.travel_witnesses.size
  expect rough.witnesses.size <= sharp.witnesses.size
}
