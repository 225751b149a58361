// How things are put to the recorder.
import ./history { Change }
import ./position { Metres }
import ./review { Answer, Link, Refusal, Review }
import ./sighting { Accuracy, Speed }

pub fn speed(value: Speed) -> Text { "{value.text().without_trailing_zeros()} km/h" }

pub fn margin(metres: Accuracy) -> Text { "±{metres} m" }

pub fn report(review: Review, index: Size) -> Text {
  "{review.sightings[index].id} {review.sightings[index].place}".trim()
}

pub fn pair(review: Review, link: Link) -> Text {
  "{review.sightings[link.a].id} and {review.sightings[link.b].id}"
}

pub fn refusal(review: Review, reason: Refusal) -> Text {
  match reason {
    :too_fast(link) => "the flight between {pair(review, link)} would be too fast"
    :no_moment(index) => "{review.sightings[index].id} has no moment that fits the journey"
    :markings_conflict(link, feature) => "{pair(review, link)} differ in {feature}"
    :declared_different(link) => "{pair(review, link)} are marked as different birds"
    :already_joined(link) => "{pair(review, link)} are already one journey"
  }
}

pub fn answer(review: Review, given: Answer) -> Text {
  reports = pair(review, given.link)
  match given.verdict {
    :same => "{reports} are the same bird"
    :different => "{reports} are different birds"
    :unknown => "{reports} may or may not be one bird"
  }
}

// The status line after a change, which `review` already has.
pub fn made(review: Review, change: Change) -> Text {
  match change {
    :answered(given) => "Saved: {answer(review, given)}."
    :joined(count) => "Saved: joined {count.with_noun("link", "links")}."
    :withdrew(_, given) => withdrawn(answer(review, given))
    :replaced_speed(_) => "Saved: the speed is {speed(review.settings.speed)}."
  }
}

// The status line after that change has been undone.
pub fn undone(review: Review, change: Change) -> Text {
  match change {
    :answered(given) => withdrawn(answer(review, given))
    :joined(count) => withdrawn(count.with_noun("answer", "answers"))
    :withdrew(_, given) => "Restored: {answer(review, given)}."
    :replaced_speed(earlier) => "Restored: the speed is {speed(earlier)}."
  }
}

fn withdrawn(what: Str) -> Text { "Withdrawn: {what}." }

pub fn refused_answer(review: Review, reason: Refusal) -> Text {
  "Refused: {refusal(review, reason)}."
}

pub fn refused_speed(review: Review, reason: Refusal) -> Text {
  "Refused: {refusal(review, reason)}. Split that journey first."
}

pub fn not_saved(reason: Str) -> Text { "Not saved: {reason}." }

pub const not_a_speed = "Refused: the speed must be a number above 0, with up to three decimals."
pub const nothing_to_join = "There's nothing to join."
pub const nothing_to_undo = "There's no answer to undo."

pub fn distance(metres: Metres) -> Text {
  claim if metres < 1000 { result == "{metres} m" }

  // From 1 km, it's to the nearest 100 m.
  claim every km in 0..=metres, tenths in 0..10 {
    if metres >= 1000 and -50 <= metres - (1000 * km + 100 * tenths) < 50 {
      if tenths == 0 { result == "{km} km" } else { result == "{km}.{tenths} km" }
    }
  }

  if metres < 1000 { return "{metres} m" }
  rounded = (metres + 50) / 100
  if rounded % 10 == 0 { "{rounded / 10} km" } else { "{rounded / 10}.{rounded % 10} km" }
}

pub fn duration(time: Duration) -> Text {
  claim if time < 1m { result == "{whole(time, 1s)} s" }
  claim if 1m <= time < 1h { result == "{whole(time, 1m)} min" }
  claim if 1h <= time < 48h {
    result == "{whole(time, 1h)} h {(whole(time, 1m) - 60 * whole(time, 1h)).zero_pad(2)}"
  }

  claim if time >= 48h { result == "{whole(time, 24h)} days" }

  minutes = time.seconds() / 60
  if time < 1m { return "{time.seconds()} s" }
  if time < 1h { return "{minutes} min" }
  if time < 48h { return "{minutes / 60} h {(minutes % 60).zero_pad(2)}" }
  "{minutes / (24 * 60)} days"
}

// How many whole units fit in the time.
spec fn whole(time: Duration, unit: Duration) -> Int {
  require unit.micros() > 0

  time.micros().floor_div(unit.micros())
}
