// Joins the reports of birds that stayed put, all at once.
import ./questions { Question, journey_labels }
import ./review { Answer, Link, Review }

const longest_gap = 24h

fn is_stay(question: Question) -> Bool { question.metres == 0 and question.gap <= longest_gap }

// Answers "same" to each stay in the review's queue that's still open when its turn comes. One pass
// is enough, since a join never opens a link.
pub fn join_all(edit review: Review, queue: [Question]) {
  // Two long journeys can have thousands of links, so this saves trying each of them.
  var passed_over = Set<(Int, Int)>()
  for question in queue {
    link = question.link
    if not is_stay(question) or review.is_joined(link.a, link.b) { continue }
    ends = journey_labels(review, link)
    if not passed_over.has(ends) and not try_join(edit review, link) { passed_over.add(ends) }
  }
}

// Returns false if the link is unknown or ruled out. Earlier joins may have made it either, so this
// asks the review and not the queue.
fn try_join(edit review: Review, link: Link) -> Bool {
  is_unknown = review.answers.any(answer => {
    answer.verdict is :unknown and review.is_parallel(link, answer.link)
  })

  if is_unknown { return false }
  review.record(Answer { link, verdict: :same }) catch _ { return false }
  true
}
