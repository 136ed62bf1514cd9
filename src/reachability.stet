// A directed graph that grows an edge at a time, and says whether one node leads to another.
part proofs/reachability

import ./ranking { Ranking }

// It searches from both ends in turn, and stops when either has nowhere left to go. So extending a
// long chain at either end takes constant time.
pub type Reachability { forward: Search, backward: Search }

// Whether no edge leads down to a lower rank.
pub spec fn Reachability.agrees_with(self, ranking: Ranking) -> Bool {
  lead_ahead(@forward.neighbors, ranking, 1) and lead_ahead(@backward.neighbors, ranking, -1)
}

pub fn Reachability.new(node_count: Size) -> Reachability {
  claim every ranking: Ranking { result.agrees_with(ranking) }

  Reachability { forward: Search(node_count), backward: Search(node_count) }
}

pub fn Reachability.add(edit self, source: Size, target: Size) {
  claim every ranking: Ranking {
    if (old self).agrees_with(ranking) and ranking.of(source) <= ranking.of(target) {
      @agrees_with(ranking)
    }
  }

  @forward.neighbors[source].push(target)
  @backward.neighbors[target].push(source)
}

// Every node has a path to itself.
pub fn Reachability.has_path(edit self, source: Size, target: Size) -> Bool {
  claim @forward.neighbors == old @forward.neighbors, @backward.neighbors == old @backward.neighbors

  // A path that it finds is really there: no ranking of the edges can put the target first.
  claim every ranking: Ranking {
    if result and @agrees_with(ranking) { ranking.of(source) <= ranking.of(target) }
  }

  if source == target { return true }
  @forward.restart(source)
  @backward.restart(target)
  for turn in 0..@forward.neighbors.size {
    invariant @forward.stays_ahead(1, source), @backward.stays_ahead(-1, target)

    if turn == @forward.queue.size or turn == @backward.queue.size { break }
    if @forward.meets(@backward, turn) or @backward.meets(@forward, turn) { return true }
  }

  false
}

// A breadth-first search. Its queue keeps the nodes that it has finished with, so that a restart
// only has to clear those that were seen.
type Search { neighbors: List<List<Size>>, is_seen: List<Bool>, queue: List<Size> }
  claim every node, is_seen in @is_seen {
    if is_seen { @queue.has(node) }
  }

fn Search.new(node_count: Size) -> Search {
  Search {
    neighbors: List.filled(node_count, List<Size>()),
    is_seen: List.filled(node_count, false),
    queue: [],
  }
}

fn Search.restart(edit self, start: Size) {
  claim @neighbors == old @neighbors and @queue == [start]

  for node in @queue { @is_seen[node] = false }
  @queue.clear()
  @queue.push(start)
  @is_seen[start] = true
}

// Follows the edges of the queued node whose turn it is, until one leads to a node that the other
// search has seen.
fn Search.meets(edit self, other: Search, turn: Size) -> Bool {
  spec next = old @neighbors[@queue[turn]]

  claim @neighbors == old @neighbors
  claim every node in @queue { (old @queue).has(node) or next.has(node) }
  claim if result {
    any node in next { other.queue.has(node) }
  }

  node = @queue[turn]
  for neighbor in @neighbors[node] {
    if other.is_seen[neighbor] { return true }
    if not @is_seen[neighbor] {
      @is_seen[neighbor] = true
      @queue.push(neighbor)
    }
  }

  false
}
