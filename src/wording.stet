// How things are put to the recorder.
import ./review { Answer, Link, Refusal, Review }
import ./sighting { Speed }

pub fn speed(value: Speed) -> Text { "{value.text().without_trailing_zeros()} km/h" }

pub fn pair(review: Review, link: Link) -> Text {
  "{review.sightings[link.a].id} and {review.sightings[link.b].id}"
}

pub fn refusal(review: Review, reason: Refusal) -> Text {
  match reason {
    :too_fast(link) => "the flight between {pair(review, link)} would be too fast"
    :markings_conflict(link, feature) => "{pair(review, link)} differ in {feature}"
    :declared_different(link) => "{pair(review, link)} are marked as different birds"
    :already_joined(link) => "{pair(review, link)} are already one journey"
  }
}

pub fn answer(review: Review, given: Answer) -> Text {
  reports = pair(review, given.link)
  match given.verdict {
    :same => "{reports} are the same bird"
    :different => "{reports} are different birds"
    :unknown => "{reports} may or may not be one bird"
  }
}
