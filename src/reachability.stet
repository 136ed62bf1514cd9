// Chooses which soft edges to keep: each in turn, unless it would close a loop.
part proofs/reachability

import ./precedence { Components, Edge, are_kept_by, disputed, network_of, wins_first_dispute }
import ./ranking { Ranking }

// A plan takes a pass over the whole graph, and may only spare the searches up to the next edge
// that's left out. So searches first get to waste this many steps for each node and edge. With much
// less, plans slow down a tangle in which many edges are left out.
const patience = 24

// Returns the firm edges, followed by each soft edge in turn that makes no loop with those that
// were kept before it.
pub fn with_compatible(node_count: Size, firm: [Edge], soft: [Edge]) -> List<Edge> {
  claim firm.is_prefix_of(result)
  claim every edge in result { firm.has(edge) or soft.has(edge) }
  claim every ours: Ranking {
    every rival: Ranking {
      if are_kept_by(result, ours) and are_kept_by(firm, rival) {
        wins_first_dispute(soft, ours, rival)
      }
    }
  }

  // Only an edge that would be on a loop if all of them were kept needs a search.
  components = Components(network_of(node_count, firm + soft))
  var contested = Reachability(node_count, firm.filter(edge => components.have_loop_through(edge)))
  allowed_waste = patience * (node_count + firm.size + soft.size)

  var kept = copy firm
  for at, edge in soft {
    invariant every rival: Ranking {
      if are_kept_by(kept, rival) { contested.agrees_with(rival) }
    }

    invariant every ours: Ranking {
      every rival: Ranking {
        if are_kept_by(kept, ours) and are_kept_by(firm, rival) {
          wins_first_dispute(soft[..at], ours, rival)
            and (disputed(soft[..at], ours, rival).size > 0 or are_kept_by(kept, rival))
        }
      }
    }

    if components.have_loop_through(edge) {
      if contested.wasted_steps > allowed_waste { contested.plan_for(soft[at..]) }
      if not contested.try_add(edge) { continue }
    }

    kept.push(edge)
  }

  kept
}

// A directed graph that grows an edge at a time, and turns away each one that would close a loop.
//
// Each node has a level, and no edge leads to a lower one. So an edge that climbs can't close a
// loop, and only the others take a search. It searches from both ends in turn, and stops when
// either has nowhere left to go. So extending a long chain at either end takes constant time.
type Reachability {
  forward: Search,
  backward: Search,
  levels: List<Size>,
  // The edges that were followed since the last plan, in searches that found no loop.
  wasted_steps: Int = 0,
}

// Whether no edge leads down to a lower rank.
spec fn Reachability.agrees_with(self, ranking: Ranking) -> Bool {
  lead_ahead(@forward.neighbors, ranking, 1) and lead_ahead(@backward.neighbors, ranking, -1)
}

// Starts with these edges, and with all of the nodes on one level.
fn Reachability.new(node_count: Size, edges: [Edge]) -> Reachability {
  claim every ranking: Ranking {
    if are_kept_by(edges, ranking) { result.agrees_with(ranking) }
  }

  levels = List<Size>.filled(node_count, 0)
  var paths = Reachability { forward: Search(node_count), backward: Search(node_count), levels }
  for edge in edges { paths.add(edge.earlier, edge.later) }
  paths
}

// Adds an edge unless it would close a loop, and returns whether it did.
fn Reachability.try_add(edit self, edge: Edge) -> Bool {
  claim every ranking: Ranking {
    if (old self).agrees_with(ranking) and edge.is_kept_by(ranking) { result }
  }

  claim every ranking: Ranking {
    if (old self).agrees_with(ranking) and (edge.is_kept_by(ranking) or not result) {
      @agrees_with(ranking)
    }
  }

  high = @levels[edge.earlier]
  low = @levels[edge.later]
  if low <= high {
    if @has_path(edge.later, edge.earlier) { return false }
    turns = min(@forward.queue.size, @backward.queue.size)
    @wasted_steps += @forward.steps_in(turns) + @backward.steps_in(turns)

    // One search has seen all that it can, so no other node has to change its level.
    if @forward.queue.size == turns {
      for node in @forward.queue { @levels[node] = max(high, @levels[node]) }
    } else {
      for node in @backward.queue { @levels[node] = min(low, @levels[node]) }
    }
  }

  @add(edge.earlier, edge.later)
  true
}

// Sets the levels so that each of the coming edges climbs, up to the first that closes a loop. It
// takes one pass over all of the edges, and there must be no loop among those that were added.
fn Reachability.plan_for(edit self, coming: [Edge]) {
  claim @forward.neighbors == old @forward.neighbors, @backward.neighbors == old @backward.neighbors

  var followers = copy @forward.neighbors
  var blocker_counts = @backward.neighbors.map(blockers => Int(blockers.size))
  for edge in coming {
    followers[edge.earlier].push(edge.later)
    blocker_counts[edge.later] += 1
  }

  var free = List<Size>.filled_by(@levels.size, node => node), planned = coming
  free.retain(node => blocker_counts[node] == 0)
  for level in 0..@levels.size {
    // While a loop blocks every node that's left, the plan gives up its last edge. That's the last
    // of its node's followers, unless the node has its level and so has none left.
    while free.is_empty() {
      decreases planned.size

      last = planned.last() else panic("the edges that were added have no loop")
      planned = planned[..planned.size - 1]
      if followers[last.earlier].pop() is some(later) {
        unblock(later, edit blocker_counts, edit free)
      }
    }

    node = free.pop() else panic("a node is free")
    @levels[node] = level
    for later in followers[node] { unblock(later, edit blocker_counts, edit free) }
    followers[node].clear()
  }

  @wasted_steps = 0
}

fn unblock(node: Size, edit blocker_counts: List<Int>, edit free: List<Size>) {
  blocker_counts[node] -= 1
  if blocker_counts[node] == 0 { free.push(node) }
}

fn Reachability.add(edit self, source: Size, target: Size) {
  claim every ranking: Ranking {
    if (old self).agrees_with(ranking) and ranking.of(source) <= ranking.of(target) {
      @agrees_with(ranking)
    }
  }

  @forward.neighbors[source].push(target)
  @backward.neighbors[target].push(source)
}

// Every node has a path to itself.
fn Reachability.has_path(edit self, source: Size, target: Size) -> Bool {
  claim @forward.neighbors == old @forward.neighbors, @backward.neighbors == old @backward.neighbors

  // A path that it finds is really there: no ranking of the edges can put the target first.
  claim every ranking: Ranking {
    if result and @agrees_with(ranking) { ranking.of(source) <= ranking.of(target) }
  }

  if source == target { return true }
  @forward.restart(source)
  @backward.restart(target)
  for turn in 0..@forward.neighbors.size {
    invariant @forward.stays_ahead(1, source), @backward.stays_ahead(-1, target)

    if turn == @forward.queue.size or turn == @backward.queue.size { break }
    if @forward.meets(@backward, turn) or @backward.meets(@forward, turn) { return true }
  }

  false
}

// A breadth-first search. Its queue keeps the nodes that it has finished with, so that a restart
// only has to clear those that were seen.
type Search { neighbors: List<List<Size>>, is_seen: List<Bool>, queue: List<Size> }
  claim every node, is_seen in @is_seen {
    if is_seen { @queue.has(node) }
  }

fn Search.new(node_count: Size) -> Search {
  Search {
    neighbors: List.filled(node_count, List<Size>()),
    is_seen: List.filled(node_count, false),
    queue: [],
  }
}

fn Search.restart(edit self, start: Size) {
  claim @neighbors == old @neighbors and @queue == [start]

  for node in @queue { @is_seen[node] = false }
  @queue.clear()
  @queue.push(start)
  @is_seen[start] = true
}

// Follows the edges of the queued node whose turn it is, until one leads to a node that the other
// search has seen.
fn Search.meets(edit self, other: Search, turn: Size) -> Bool {
  spec next = old @neighbors[@queue[turn]]

  claim @neighbors == old @neighbors
  claim every node in @queue { (old @queue).has(node) or next.has(node) }
  claim if result {
    any node in next { other.queue.has(node) }
  }

  node = @queue[turn]
  for neighbor in @neighbors[node] {
    if other.is_seen[neighbor] { return true }
    if not @is_seen[neighbor] {
      @is_seen[neighbor] = true
      @queue.push(neighbor)
    }
  }

  false
}

// Returns the number of edges that it followed in its first turns.
fn Search.steps_in(self, turns: Size) -> Int { @queue[..turns].sum(node => @neighbors[node].size) }
