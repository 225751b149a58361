// Sightings and reviews for the other tests.
import ./position { Degrees, Position }
import ./review { Answer, Link, Review, Verdict }
import ./sighting { Settings, Sighting, Speed }

pub fn kmh(speed: Speed) -> Settings { Settings { speed } }

// A sighting that's a little under `km` kilometres north of the equator.
pub fn seen(id: Str, minute: Int, km: Int, age: Str = "") -> Sighting {
  var definite = Map<Text, Text>()
  if not age.is_empty() { definite["age"] = age }
  position = Position { latitude: Degrees.units(km * 8993), longitude: 0 }
  Sighting { id, time: Moment.epoch() + 1m * minute, position, definite }
}

pub table Age | text: Str {
  unseen      | ""
  adult       | "adult"
  juvenile    | "juvenile"
}

// A small review to generate. Its reports are on a coarse grid, so that ties and refusals are
// common.
pub data Sample { reports: List<(u8, u8, u8, Age)>, answers: List<(u8, u8, Verdict)> }

pub fn Sample.review(self) -> Review {
  var sightings = List<Sighting>()
  for index, (time, north, east, age) in @reports.first_items(8) {
    var report = seen("r{index}", Int(time % 8) * 15, Int(north % 5) * 10, age.text)
    report.position.longitude = Degrees.units(Int(east % 3) * 100_000)
    sightings.push(report)
  }

  count = sightings.size
  var made = Review.new(sightings, kmh(40))
  if count == 0 { return made }
  for (a, b, verdict) in @answers.first_items(12) {
    // A refused answer changes nothing.
    made.record(Answer { link: Link { a: a % count, b: b % count }, verdict }) catch _ {}
  }

  made
}

// A slow model, which tries every way of sharing the reports among birds.
pub fn fewest_birds(report_count: Size, can_share: fn(Size, Size) -> Bool) -> Int {
  fewest_birds_after([], 0, report_count, can_share)
}

fn fewest_birds_after(
  birds: [Int],
  used: Int,
  report_count: Size,
  can_share: fn(Size, Size) -> Bool,
) -> Int {
  if birds.size == report_count { return used }
  var fewest = Int(report_count)
  for bird in 0..=used {
    var fits = true
    for earlier, its_bird in birds {
      if its_bird == bird and not can_share(earlier, birds.size) { fits = false }
    }

    if fits {
      fewest = min(
        fewest,
        fewest_birds_after(birds + [bird], max(used, bird + 1), report_count, can_share),
      )
    }
  }

  fewest
}
