// The terms that the proofs about the search use. A direction is 1 for the search that follows the
// edges, and -1 for the one that goes against them.
part of reachability

spec fn is_ahead(ranking: Ranking, direction: Int, from: Int, to: Int) -> Bool {
  if direction > 0 {
    ranking.of(from) <= ranking.of(to)
  } else {
    ranking.of(to) <= ranking.of(from)
  }
}

spec fn lead_ahead(neighbors: [List<Size>], ranking: Ranking, direction: Int) -> Bool {
  every node, list in neighbors {
    every neighbor in list { is_ahead(ranking, direction, node, neighbor) }
  }
}

// Whether no edge leads down to a lower rank.
spec fn Graph.agrees_with(self, ranking: Ranking) -> Bool {
  lead_ahead(@forward.neighbors, ranking, 1) and lead_ahead(@backward.neighbors, ranking, -1)
}

// The search has only found nodes that every ranking of its edges puts ahead of its start.
spec fn Search.stays_ahead(self, direction: Int, start: Int) -> Bool {
  every ranking: Ranking {
    if lead_ahead(@neighbors, ranking, direction) {
      every node in @queue { is_ahead(ranking, direction, start, node) }
    }
  }
}
