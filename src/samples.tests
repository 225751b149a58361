// Sightings, answers and reviews for the other tests.
import ./position { Degrees, Position }
import ./review { Answer, Link, Review, Verdict }
import ./sighting { Accuracy, Settings, Sighting, Speed }
import ./span { Span }

pub fn kmh(speed: Speed) -> Settings { Settings { speed } }

pub fn exactly(moment: Moment) -> Span { Span { start: moment, end: moment } }

// A sighting that's a little under `km` kilometres north of the equator.
pub fn seen(id: Str, minute: Int, km: Int, age: Str = "") -> Sighting {
  var definite = Map<Text, Text>()
  if not age.is_empty() { definite["age"] = age }
  position = Position { latitude: Degrees.units(km * 8993), longitude: 0 }
  Sighting { id, time: exactly(Moment.epoch() + 1m * minute), position, definite }
}

pub fn lasting(take report: Sighting, minutes: Int) -> Sighting {
  Sighting { ..report, time: Span { ..report.time, end: report.time.start + 1m * minutes } }
}

pub fn answered(a: Size, b: Size, verdict: Verdict) -> Answer {
  Answer { link: Link { a, b }, verdict }
}

pub fn same(a: Size, b: Size) -> Answer { answered(a, b, :same) }
pub fn different(a: Size, b: Size) -> Answer { answered(a, b, :different) }
pub fn unknown(a: Size, b: Size) -> Answer { answered(a, b, :unknown) }

pub table Age | text: Str {
  unseen      | ""
  adult       | "adult"
  juvenile    | "juvenile"
}

// A small review to generate. Its reports are on a coarse grid, so that ties and refusals are
// common.
pub data Sample {
  reports: List<(u8, u8, u8, Age, Roughness)>,
  answers: List<(u8, u8, Verdict)>,
  default_margin: Margin,
}

pub data Roughness { margin: Margin, watch: Watch }

pub table Watch | minutes: Int {
  glimpse       | 0
  short         | 15
  hour          | 60
  long          | 100
}

pub table Margin | accuracy: Accuracy? {
  blank          | none
  exact          | 0
  parish         | 3_000
  district       | 12_000
}

// A test that calls this runs once with exact reports, and once with rough ones.
pub fn Sample.review(self) -> Review { @review_with(is_rough: each(false, true)) }

pub fn Sample.review_with(self, is_rough: Bool) -> Review {
  var sightings = List<Sighting>()
  for index, (time, north, east, age, roughness) in @reports.first_items(8) {
    var report = seen("r{index}", Int(time % 8) * 15, Int(north % 5) * 10, age.text)
    report.position.longitude = Degrees.units(Int(east % 3) * 100_000)
    if is_rough {
      report = lasting(report, roughness.watch.minutes)
      report.accuracy = roughness.margin.accuracy
    }

    sightings.push(report)
  }

  count = sightings.size
  default_accuracy = if is_rough { @default_margin.accuracy else 0 } else { 0 }
  var made = Review.new(sightings, Settings { speed: 40, default_accuracy })
  if count == 0 { return made }
  for (a, b, verdict) in @answers.first_items(12) {
    // A refused answer changes nothing.
    made.record(answered(a % count, b % count, verdict)) catch _ {}
  }

  made
}

// A slow model, which tries every way of sharing the reports among birds.
pub fn fewest_birds(report_count: Size, can_share: fn(Size, Size) -> Bool) -> Int {
  fewest_birds_after([], 0, report_count, can_share)
}

fn fewest_birds_after(
  birds: [Int],
  used: Int,
  report_count: Size,
  can_share: fn(Size, Size) -> Bool,
) -> Int {
  if birds.size == report_count { return used }
  var fewest = Int(report_count)
  for bird in 0..=used {
    var fits = true
    for earlier, its_bird in birds {
      if its_bird == bird and not can_share(earlier, birds.size) { fits = false }
    }

    if fits {
      fewest = min(
        fewest,
        fewest_birds_after(birds + [bird], max(used, bird + 1), report_count, can_share),
      )
    }
  }

  fewest
}

// A slow model, which tries every set of reports for the largest of which no two can share a bird.
pub fn most_apart(count: Size, can_share: fn(Size, Size) -> Bool) -> Int {
  var most = 0
  for set in 0..(1 << count) {
    chosen = List.filled_by(count, report => report).filter(report => ((set >> report) & 1) == 1)
    if chosen.all(a => chosen.all(b => a >= b or not can_share(a, b))) {
      most = max(most, chosen.size)
    }
  }

  most
}

// A slow model of the rule for a journey.
pub fn is_flyable(journey: [Size], sightings: [Sighting], settings: Settings) -> Bool {
  journey.all(report => has_moment(report, journey, sightings, settings))
}

// If any moment fits, the first that does is the report's start, or an arrival from another's
// start. Times are in seconds, multiplied by the speed.
pub fn has_moment(
  report: Size,
  journey: [Size],
  sightings: [Sighting],
  settings: Settings,
) -> Bool {
  (here, speed) = (sightings[report], settings.speed.units)
  stops = journey.map(other => {
    there = sightings[other]
    flight = 3600 * sighting.metres_between(here, there, settings)
    (speed * there.time.start.seconds(), speed * there.time.end.seconds(), flight)
  })

  stops.map(((start, _, flight)) => start + flight).any(moment => {
    speed * here.time.start.seconds() <= moment <= speed * here.time.end.seconds()
      and stops.all(((start, end, flight)) => {
        max((moment - start).abs(), (moment - end).abs()) >= flight
      })
  })
}
