// Searches a graph for the most nodes that are all neighbours of each other.
import bitset { BitSet }

// This keeps the screen responsive. Dozens of reports need a small part of it.
pub const max_search_steps = 1_000_000

type Search {
  neighbours: [BitSet],
  steps_left: Int,
  chosen: List<Size> = [],
  best: List<Size> = [],
}

// The problem is NP-hard, so after `max_steps` this settles for the largest that it has found.
pub fn largest(neighbours: [BitSet], max_steps: Size) -> List<Size> {
  var search = Search { neighbours, steps_left: max_steps }
  search.extend(BitSet.new().complement(neighbours.size))
  search.best
}

// Each of the candidates is a neighbour of every chosen node.
fn Search.extend(edit self, take candidates: BitSet) {
  if candidates.is_empty() and @chosen.size > @best.size { @best = @chosen }

  @steps_left -= candidates.count()
  for (node, colour) in reverse colour_greedily(@neighbours, copy candidates) {
    // A clique has at most one node of each colour.
    if @chosen.size + colour <= @best.size { return }
    if @steps_left < 0 and not @best.is_empty() { return }

    candidates.remove(node)
    var shared = copy candidates
    shared.retain_all(@neighbours[node])
    @chosen.push(node)
    @extend(shared)
    _ = @chosen.pop()
  }
}

// Gives each node a colour, from 1 up, that none of its neighbours has. They're listed by colour.
fn colour_greedily(neighbours: [BitSet], take nodes: BitSet) -> List<(Size, Int)> {
  var coloured = List<(Size, Int)>(), colour = 0
  while not nodes.is_empty() {
    colour += 1
    var free = copy nodes
    while free.first_from(0) is some(node) {
      coloured.push((node, colour))
      nodes.remove(node)
      free.remove(node)
      free.remove_all(neighbours[node])
    }
  }

  coloured
}
