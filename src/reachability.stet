// Chooses which soft edges to keep: each in turn, unless it would close a loop.
//
// Searching for a loop is slow, so each node has a level, and an edge that climbs to a higher one
// needs no search. When searches have wasted enough steps on edges that closed no loop, a plan sets
// all of the levels anew to suit the edges that are coming.
part proofs/reachability

import ./precedence { Components, Edge, are_kept_by, disputed, network_of, wins_first_dispute }
import ./ranking { Ranking }

// A plan takes a pass over the whole graph, and may only spare the searches up to the next edge
// that's left out. So searches first get to waste this many steps for each node and edge. With much
// less, plans slow down a graph from which many edges are left out.
const patience = 24

// Returns the firm edges, followed by each soft edge in turn that makes no loop with those that
// were kept before it.
pub fn with_compatible(node_count: Size, firm: [Edge], soft: [Edge]) -> List<Edge> {
  claim firm.is_prefix_of(result)
  claim every edge in result { firm.has(edge) or soft.has(edge) }
  claim every ours: Ranking {
    every rival: Ranking {
      if are_kept_by(result, ours) and are_kept_by(firm, rival) {
        wins_first_dispute(soft, ours, rival)
      }
    }
  }

  // Only an edge that would be on a loop if all of them were kept needs a search.
  components = Components(network_of(node_count, firm + soft))
  var contested = Reachability(node_count, firm.filter(edge => components.have_loop_through(edge)))
  allowed_waste = patience * (node_count + firm.size + soft.size)

  var kept = copy firm
  for at, edge in soft {
    invariant every rival: Ranking {
      if are_kept_by(kept, rival) { contested.added.agrees_with(rival) }
    }

    invariant every ours: Ranking {
      every rival: Ranking {
        if are_kept_by(kept, ours) and are_kept_by(firm, rival) {
          wins_first_dispute(soft[..at], ours, rival)
            and (disputed(soft[..at], ours, rival).size > 0 or are_kept_by(kept, rival))
        }
      }
    }

    if components.have_loop_through(edge) {
      if contested.wasted_steps > allowed_waste { contested.plan_for(soft[at..]) }
      if not contested.try_add(edge) { continue }
    }

    kept.push(edge)
  }

  kept
}

// The kept edges that a loop could pass through. Each node has a level, and no edge leads to a
// lower one.
type Reachability {
  added: Graph,
  levels: List<Size>,
  // How many edges were followed since the last plan, in searches that found no loop.
  wasted_steps: Int = 0,
}

// Starts with these edges, and with all of the nodes on one level.
fn Reachability.new(node_count: Size, edges: [Edge]) -> Reachability {
  claim every ranking: Ranking {
    if are_kept_by(edges, ranking) { result.added.agrees_with(ranking) }
  }

  var added = Graph { forward: Search(node_count), backward: Search(node_count) }
  for edge in edges { added.add(edge) }
  Reachability { added, levels: List.filled(node_count, 0) }
}

// Adds an edge unless it would close a loop, and returns whether it did.
fn Reachability.try_add(edit self, edge: Edge) -> Bool {
  claim every ranking: Ranking {
    if (old self).added.agrees_with(ranking) and edge.is_kept_by(ranking) { result }
  }

  claim every ranking: Ranking {
    if (old self).added.agrees_with(ranking) and (edge.is_kept_by(ranking) or not result) {
      @added.agrees_with(ranking)
    }
  }

  earlier_level = @levels[edge.earlier]
  later_level = @levels[edge.later]
  if earlier_level >= later_level {
    // Raising all that's after the edge, or lowering all that's before it, leaves none leading
    // down.
    match @added.search_for_loop(edge) {
      :closes_loop => return false
      :all_after(nodes, steps) => {
        for node in nodes { @levels[node] = max(earlier_level, @levels[node]) }
        @wasted_steps += steps
      }
      :all_before(nodes, steps) => {
        for node in nodes { @levels[node] = min(later_level, @levels[node]) }
        @wasted_steps += steps
      }
    }
  }

  @added.add(edge)
  true
}

// Sets the levels so that each of the coming edges climbs, up to the first that closes a loop.
fn Reachability.plan_for(edit self, coming: [Edge]) {
  claim identical(@added, old @added)

  @levels = planned_levels(@added, coming)
  @wasted_steps = 0
}

// Gives each node the next level once all that lead to it have theirs, which takes one pass over
// the edges. There must be no loop among those that were added.
fn planned_levels(added: Graph, coming: [Edge]) -> List<Size> {
  node_count = added.forward.neighbors.size
  var blocker_counts = added.backward.neighbors.map(blockers => Int(blockers.size))
  var outgoing_indexes = List.filled(node_count, List<Size>())
  for index, edge in coming {
    outgoing_indexes[edge.earlier].push(index)
    blocker_counts[edge.later] += 1
  }

  var free = List<Size>.filled_by(node_count, node => node)
  free.retain(node => blocker_counts[node] == 0)

  // The plan is for the first `planned_count` of the coming edges.
  var levels = List<Size?>.filled(node_count, none), planned_count = coming.size
  for level in 0..node_count {
    // While a loop blocks every node that's left, the plan gives up its last edge.
    while free.is_empty() {
      decreases planned_count

      if planned_count == 0 { panic("the edges that were added have no loop") }
      planned_count -= 1
      given_up = coming[planned_count]
      if levels[given_up.earlier] is none {
        unblock(given_up.later, edit blocker_counts, edit free)
      }
    }

    node = free.pop() else panic("a node is free")
    levels[node] = level
    for later in added.forward.neighbors[node] { unblock(later, edit blocker_counts, edit free) }
    for index in outgoing_indexes[node] {
      if index < planned_count { unblock(coming[index].later, edit blocker_counts, edit free) }
    }
  }

  levels.map(level => level else panic("every node has a level"))
}

fn unblock(node: Size, edit blocker_counts: List<Int>, edit free: List<Size>) {
  blocker_counts[node] -= 1
  if blocker_counts[node] == 0 { free.push(node) }
}

// A directed graph, held by a search that follows its edges and by one that goes against them.
type Graph { forward: Search, backward: Search }

fn Graph.add(edit self, edge: Edge) {
  claim every ranking: Ranking {
    if (old self).agrees_with(ranking) and ranking.of(edge.earlier) <= ranking.of(edge.later) {
      @agrees_with(ranking)
    }
  }

  @forward.neighbors[edge.earlier].push(edge.later)
  @backward.neighbors[edge.later].push(edge.earlier)
}

// What a search finds out about a new edge. If there's no loop, it has one whole set of nodes, and
// the number of steps that it took.
type Finding =
  | closes_loop
  // The later end, and every node that it leads to.
  | all_after(List<Size>, Int)
  // The earlier end, and every node that leads to it.
  | all_before(List<Size>, Int)

// Searches from both of a new edge's ends in turn, and stops when either search has nowhere left to
// go. So extending a long chain at either end takes constant time.
fn Graph.search_for_loop(edit self, edge: Edge) -> Finding {
  claim @forward.neighbors == old @forward.neighbors, @backward.neighbors == old @backward.neighbors

  // A loop that it finds is really there: no ranking of the other edges keeps the new one.
  claim every ranking: Ranking {
    if result is :closes_loop and @agrees_with(ranking) { not edge.is_kept_by(ranking) }
  }

  if edge.earlier == edge.later { return :closes_loop }
  @forward.restart(edge.later)
  @backward.restart(edge.earlier)
  for turn in 0..@forward.neighbors.size {
    invariant @forward.stays_ahead(1, edge.later), @backward.stays_ahead(-1, edge.earlier)

    if turn == @forward.queue.size or turn == @backward.queue.size { break }
    if @forward.meets(@backward, turn) or @backward.meets(@forward, turn) { return :closes_loop }
  }

  turns = min(@forward.queue.size, @backward.queue.size)
  steps = @forward.steps_in(turns) + @backward.steps_in(turns)
  if @forward.queue.size == turns {
    :all_after(@forward.queue, steps)
  } else {
    :all_before(@backward.queue, steps)
  }
}

// A breadth-first search. Its queue keeps the nodes that it has finished with, so that a restart
// only has to clear those that were seen.
type Search { neighbors: List<List<Size>>, is_seen: List<Bool>, queue: List<Size> }
  claim every node, is_seen in @is_seen {
    if is_seen { @queue.has(node) }
  }

fn Search.new(node_count: Size) -> Search {
  Search {
    neighbors: List.filled(node_count, List<Size>()),
    is_seen: List.filled(node_count, false),
    queue: [],
  }
}

fn Search.restart(edit self, start: Size) {
  claim @neighbors == old @neighbors and @queue == [start]

  for node in @queue { @is_seen[node] = false }
  @queue.clear()
  @queue.push(start)
  @is_seen[start] = true
}

// Follows the edges of the queued node whose turn it is, until one leads to a node that the other
// search has seen.
fn Search.meets(edit self, other: Search, turn: Size) -> Bool {
  spec next = old @neighbors[@queue[turn]]

  claim @neighbors == old @neighbors
  claim every node in @queue { (old @queue).has(node) or next.has(node) }
  claim if result {
    any node in next { other.queue.has(node) }
  }

  node = @queue[turn]
  for neighbor in @neighbors[node] {
    if other.is_seen[neighbor] { return true }
    if not @is_seen[neighbor] {
      @is_seen[neighbor] = true
      @queue.push(neighbor)
    }
  }

  false
}

// Returns the number of edges that it followed in its first turns.
fn Search.steps_in(self, turns: Size) -> Int { @queue[..turns].sum(node => @neighbors[node].size) }
