// All that follows from a review. It's worked out once for each change, and not for each frame.
import ./overall_bound
import ./questions { Question, open_questions }
import ./review { Review }
import ./travel_bound

pub type Findings {
  pub readonly review: Review,
  pub readonly journeys: List<List<Size>>,
  pub readonly queue: List<Question>,
  // There are at least as many birds as either list has reports.
  pub readonly travel_witnesses: List<Size>,
  pub readonly witnesses: List<Size>,
}

pub fn Findings.new(take review: Review) -> Findings {
  queue = open_questions(review)
  travel_witnesses = travel_bound.witnesses(review.sightings, review.speed)
  witnesses = overall_bound.witnesses(review, queue, travel_witnesses)
  Findings { journeys: review.journeys(), review, queue, travel_witnesses, witnesses }
}
