// A lower bound on the number of birds by travel alone: the most reports of which no two are in
// reach of each other. Those are the witnesses, and are evidence that the recorder can check by
// hand.
//
// Among exact reports, "a bird could get from this one to that later one" is a partial order. So by
// Dilworth's theorem a matching finds them, and they're exactly the fewest birds. A rough report
// can be in reach of two that aren't in reach of each other, and then it takes a search.
import bitset { BitSet }
import graph
import ./clique
import ./sighting { Settings, Sighting, is_too_fast }

// Whether `birds` gives each report one of `count` birds, none of which has to fly too fast.
pub spec fn explains_travel(
  birds: [Int],
  count: Int,
  sightings: [Sighting],
  settings: Settings,
) -> Bool {
  birds.size == sightings.size
    and count >= 0
    and birds.all(bird => 0 <= bird < count)
    and every a in 0..birds.size {
      every b in 0..birds.size {
        if birds[a] == birds[b] { not is_too_fast(sightings[a], sightings[b], settings) }
      }
    }
}

// Whether no bird could have flown between any two of these reports.
pub spec fn are_out_of_reach(sightings: [Sighting], settings: Settings, reports: [Size]) -> Bool {
  reports.all(report => report < sightings.size) and every i in 0..reports.size {
    every j in 0..i {
      is_too_fast(sightings[reports[j]], sightings[reports[i]], settings)
    }
  }
}

pub fn witnesses(sightings: [Sighting], settings: Settings) -> List<Size> {
  claim are_out_of_reach(sightings, settings, result)
  claim every birds: List<Int>, count: Int {
    if explains_travel(birds, count, sightings, settings) { result.size <= count }
  } by {
    pigeonhole_in_range(result, report => birds[report], 0, count)
  }

  are_exact = sightings.all(report => report.margin(settings) == 0 and report.time.is_exact())
  candidates = if are_exact {
    largest_antichain(sightings, settings)
  } else {
    clique.largest(impossible_flights(sightings, settings), clique.max_search_steps).sorted()
  }

  // Every candidate should pass. Checking them means that the bound doesn't rest on how they were
  // found, or on how distances are rounded.
  var kept = List<Size>()
  for report in candidates {
    invariant are_out_of_reach(sightings, settings, kept)

    if report >= sightings.size { panic("a witness is one of these reports") }
    if kept.all(other => is_too_fast(sightings[other], sightings[report], settings)) {
      kept.push(report)
    }
  }

  kept
}

// Report r is two nodes: r for leaving it, and count + r for arriving at it. A maximum matching
// strings the reports into the fewest flights, and König's construction finds a witness in each.
fn largest_antichain(sightings: [Sighting], settings: Settings) -> List<Size> {
  claim every report in result { report < sightings.size }

  count = sightings.size
  var edges = possible_flights(sightings, settings)
  network = graph.Network.from_edges(2 * count, edges) else panic("the flights fit in a graph")
  partners = network.maximum_matching()

  var unmatched = List<Int>()
  for report in 0..count {
    if partners[report] is some(arrival) {
      edges.push((arrival, report))
    } else {
      unmatched.push(report)
    }
  }

  alternating = graph.Graph.from_edges(2 * count, edges) else panic("the flights fit in a graph")
  is_reached = alternating.reached(unmatched)

  var antichain = List<Size>()
  for report in 0..count {
    if is_reached[report] and not is_reached[count + report] { antichain.push(report) }
  }

  antichain
}

fn possible_flights(sightings: [Sighting], settings: Settings) -> List<(Int, Int)> {
  var flights = List<(Int, Int)>()
  for a, from in sightings {
    for b, to in sightings {
      // The index breaks ties, or two reports of one time and place would make a loop.
      is_later = (from.time.start, a) < (to.time.start, b)
      if is_later and not is_too_fast(from, to, settings) { flights.push((a, sightings.size + b)) }
    }
  }

  flights
}

// For each report, those that are out of its reach.
fn impossible_flights(sightings: [Sighting], settings: Settings) -> List<BitSet> {
  var out_of_reach = List.filled(sightings.size, BitSet.new())
  for a, from in sightings {
    for b, to in sightings[..a] {
      if is_too_fast(from, to, settings) {
        out_of_reach[a].add(b)
        out_of_reach[b].add(a)
      }
    }
  }

  out_of_reach
}
