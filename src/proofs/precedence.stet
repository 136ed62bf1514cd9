// The terms and lemmas that show `ranks` to respect every edge, and to take the lowest free node.
part of precedence

spec fn has_rank(placed: [Size?], node: Int) -> Bool {
  0 <= node < placed.size and placed[node] is not none
}

spec fn edges_between(edges: [Edge], earlier: Int, later: Int) -> Int {
  edges.count(edge => edge.earlier == earlier and edge.later == later)
}

// The number of edges that lead to a node from nodes that haven't been placed.
spec fn blockers(edges: [Edge], placed: [Size?], node: Int) -> Int {
  edges.count(edge => edge.later == node and not has_rank(placed, edge.earlier))
}

// The followers and the counts are those of exactly these edges.
spec fn are_tallied(edges: [Edge], followers: [List<Size>], counts: [Int]) -> Bool {
  size = counts.size
  followers.size == size
    and (every edge in edges { edge.earlier < size and edge.later < size })
    and (every node in 0..size { counts[node] == edges.count(edge => edge.later == node) })
    and every node in 0..size {
      every other in 0..size {
        followers[node].count_of(other) == edges_between(edges, node, other)
      }
    }
}

// The counts are right, apart from the followers that are still to be told of the latest placing.
spec fn are_counted(edges: [Edge], placed: [Size?], counts: [Int], untold: [Size]) -> Bool {
  every node in 0..counts.size {
    counts[node] == blockers(edges, placed, node) + untold.count_of(node)
  }
}

// A node is only free or placed if nothing blocks it, and then only once.
spec fn are_released_once(free: [Size], placed: [Size?], counts: [Int]) -> Bool {
  every node in 0..counts.size {
    free.count_of(node) + (if has_rank(placed, node) { 1 } else { 0 })
      <= if counts[node] == 0 { 1 } else { 0 }
  }
}

// Each placed node has a rank below `next_rank`, and above those of the nodes that lead to it.
spec fn are_in_order(edges: [Edge], placed: [Size?], next_rank: Int) -> Bool {
  (every node in 0..placed.size {
    if placed[node] is some(rank) { rank < next_rank }
  })
    and every edge in edges {
      edge.earlier < placed.size
        and edge.later < placed.size
        and if placed[edge.later] is some(later) {
          placed[edge.earlier] is some(earlier) and earlier < later
        }
    }
}

proof fn placing_unblocks(edges: [Edge], before: [Size?], after: [Size?], node: Int, other: Int) {
  require before.size == after.size, has_rank(after, node), not has_rank(before, node)
  require every at in 0..before.size { at == node or before[at] == after[at] }
  claim blockers(edges, before, other)
    == blockers(edges, after, other) + edges_between(edges, node, other)
}

// A node that nothing blocks is free, or has been placed.
spec fn none_are_forgotten(free: [Size], placed: [Size?], counts: [Int]) -> Bool {
  every node in 0..counts.size {
    counts[node] != 0 or has_rank(placed, node) or free.count_of(node) > 0
  }
}

spec fn was_waiting(placed: [Size?], node: Int, rank: Int) -> Bool {
  not (has_rank(placed, node) and placed[node] is some(own) and own < rank)
}

// When a node was placed, each lower one that was still waiting was blocked by another that was.
spec fn lowest_went_first(edges: [Edge], placed: [Size?]) -> Bool {
  opaque

  every high in 0..placed.size {
    every low in 0..high {
      if placed[high] is some(rank) and was_waiting(placed, low, rank) {
        any edge in edges {
          edge.later == low and was_waiting(placed, edge.earlier, rank)
        }
      }
    }
  }
}

proof fn placing_the_lowest(edges: [Edge], placed: [Size?], node: Size, rank: Size) {
  require node < placed.size, placed[node] is none, are_in_order(edges, placed, rank)
  require every low in 0..node { has_rank(placed, low) or blockers(edges, placed, low) != 0 }
  require lowest_went_first(edges, placed)
  claim lowest_went_first(edges, placed.with_item_at(node, rank))
}
