// All that follows from a review. It's worked out once for each change, and not for each frame.
import ./overall_bound
import ./questions { Question, open_questions }
import ./review { Review }
import ./travel_bound

pub type Findings {
  pub readonly review: Review,
  pub readonly journeys: List<List<Size>>,
  pub readonly queue: List<Question>,
  // There are at least as many birds as either list has reports.
  pub readonly travel_witnesses: List<Size>,
  pub readonly witnesses: List<Size>,
}
  // Each report is in exactly one journey, and the journeys are the review's.
  claim every report in 0..@review.sightings.size {
    @journeys.count(journey => journey.has(report)) == 1
  }
  claim every journey in @journeys { @review.is_whole_journey(journey) and journey.is_sorted() }
  claim every question in @queue { questions.is_fair(@review, question) }
  claim questions.is_in_order(@queue) and questions.is_complete(@review, @queue)
  // No two witnesses can be one bird, so neither bound claims more birds than there must have been.
  claim travel_bound.are_out_of_reach(@review.sightings, @review.settings, @travel_witnesses)
  claim overall_bound.are_apart(@review, @witnesses)
  claim every birds: List<Int>, count: Int {
    if travel_bound.explains_travel(birds, count, @review.sightings, @review.settings) {
      @travel_witnesses.size <= count
    }
  }
  claim every birds: List<Int>, count: Int {
    if overall_bound.explains(birds, count, @review) { @witnesses.size <= count }
  }

pub fn Findings.new(take review: Review) -> Findings {
  claim identical(result.review, old review)

  queue = open_questions(review)
  travel_witnesses = travel_bound.witnesses(review.sightings, review.settings)
  witnesses = overall_bound.witnesses(review, queue, travel_witnesses)
  Findings { journeys: review.journeys(), review, queue, travel_witnesses, witnesses }
}
