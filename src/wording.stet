// How things are put to the recorder.
import ./position { Metres }
import ./review { Answer, Link, Refusal, Review }
import ./sighting { Speed }

pub fn speed(value: Speed) -> Text { "{value.text().without_trailing_zeros()} km/h" }

pub fn report(review: Review, index: Size) -> Text {
  "{review.sightings[index].id} {review.sightings[index].place}".trim()
}

pub fn pair(review: Review, link: Link) -> Text {
  "{review.sightings[link.a].id} and {review.sightings[link.b].id}"
}

pub fn refusal(review: Review, reason: Refusal) -> Text {
  match reason {
    :too_fast(link) => "the flight between {pair(review, link)} would be too fast"
    :markings_conflict(link, feature) => "{pair(review, link)} differ in {feature}"
    :declared_different(link) => "{pair(review, link)} are marked as different birds"
    :already_joined(link) => "{pair(review, link)} are already one journey"
  }
}

pub fn answer(review: Review, given: Answer) -> Text {
  reports = pair(review, given.link)
  match given.verdict {
    :same => "{reports} are the same bird"
    :different => "{reports} are different birds"
    :unknown => "{reports} may or may not be one bird"
  }
}

pub fn distance(metres: Metres) -> Text {
  if metres < 1000 { return "{metres} m" }
  "{(F64(metres) / 1000.0).to_fixed(1).without_trailing_zeros()} km"
}

pub fn duration(time: Duration) -> Text {
  minutes = time.seconds() / 60
  if time < 1m { return "{time.seconds()} s" }
  if time < 1h { return "{minutes} min" }
  if time < 48h { return "{minutes / 60} h {(minutes % 60).zero_pad(2)}" }
  "{minutes / (24 * 60)} days"
}
