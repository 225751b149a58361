// A lower bound on the number of birds that counts markings and answers as well as travel times.
import bitset { BitSet }
import ./clique
import ./questions { Question }
import ./review { Link, Review }

// Whether `birds` gives each report one of `count` birds, in a way that fits all that's known.
pub spec fn explains(birds: List<Int>, count: Int, review: Review) -> Bool {
  review.fits(birds) and count >= 0 and birds.all(bird => 0 <= bird < count)
}

// Returns a report from each of several journeys, no two of which can be joined. Passing the travel
// bound's witnesses keeps this from falling below that bound if the search is cut short.
pub fn witnesses(
  review: Review,
  queue: [Question],
  by_travel: [Size],
  max_steps: Size = clique.max_search_steps,
) -> List<Size> {
  claim are_apart(review, result)
  claim every birds: List<Int>, count: Int {
    if explains(birds, count, review) { result.size <= count }
  } by {
    needs_a_bird_each(review, result, birds, count)
  }

  found = journeys_apart(review, queue, max_steps)
  candidates = if found.size > by_travel.size { found[..] } else { by_travel }

  // Checking the candidates means that the bound doesn't rest on the queue or on the search.
  var kept = List<Size>()
  for report in candidates {
    // Each candidate is checked against all of those before it.
    invariant are_apart(review, kept)

    if report >= review.sightings.size { panic("a witness is one of this review's reports") }
    if kept.any(other => review.obstacle(Link { a: other, b: report }) is none) {
      panic("no two witnesses can be joined")
    }

    kept.push(report)
  }

  kept
}

// Two journeys that have no question between them can't be joined.
fn journeys_apart(review: Review, queue: [Question], max_steps: Size) -> List<Size> {
  journeys = review.journeys()
  var node_of = Map<Size, Size>(), neighbours = List<BitSet>()
  for node, journey in journeys {
    for report in journey { node_of[report] = node }
    neighbours.push(BitSet.of([node]).complement(journeys.size))
  }

  for question in queue {
    (a, b) = (node_of[question.link.a], node_of[question.link.b])
    neighbours[a].remove(b)
    neighbours[b].remove(a)
  }

  clique.largest(neighbours, max_steps).sorted().map(node => journeys[node][0])
}

// Whether no two of these reports' journeys can be joined.
pub spec fn are_apart(review: Review, reports: [Size]) -> Bool {
  reports.all(report => report < review.sightings.size) and every i in 0..reports.size {
    every j in 0..i { not review.could_join(Link { a: reports[j], b: reports[i] }) }
  }
}

pub proof fn needs_a_bird_each(review: Review, reports: [Size], birds: List<Int>, count: Int) {
  require are_apart(review, reports), explains(birds, count, review)
  claim reports.size <= count

  // No explanation gives two witnesses the same bird.
  prove every i in 0..reports.size {
    every j in 0..i { birds[reports[j]] != birds[reports[i]] }
  } by {
    // If one did, their journeys could be joined.
    review.allows_what_fits(Link { a: reports[j], b: reports[i] }, birds)
  }

  pigeonhole_in_range(reports, report => birds[report], 0, count)
}
