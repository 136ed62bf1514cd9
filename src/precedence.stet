// Orders numbered nodes by edges that say which has to come first. It knows nothing of keys, phases
// or wishes.
part proofs/precedence

import graph
import ./ranking { Ranking }

pub data Edge { earlier: Size, later: Size }

pub spec fn Edge.holds_in(self, positions: [Size]) -> Bool {
  @earlier < positions.size and @later < positions.size and positions[@earlier] < positions[@later]
}

pub spec fn Edge.is_kept_by(self, ranking: Ranking) -> Bool {
  ranking.of(@earlier) < ranking.of(@later)
}

pub spec fn are_kept_by(edges: [Edge], ranking: Ranking) -> Bool {
  every edge in edges { edge.is_kept_by(ranking) }
}

// The edges that one of two rankings keeps and the other doesn't.
pub spec fn disputed(edges: [Edge], ours: Ranking, rival: Ranking) -> [Edge] {
  edges.filter(edge => edge.is_kept_by(ours) != edge.is_kept_by(rival))
}

pub spec fn wins_first_dispute(edges: [Edge], ours: Ranking, rival: Ranking) -> Bool {
  if disputed(edges, ours, rival).first() is some(edge) { edge.is_kept_by(ours) } else { true }
}

// Returns each node's position in the order that respects every edge, and otherwise always takes
// the lowest node that's free to go next. The edges must have no loop.
pub fn ranks(node_count: Size, edges: [Edge]) -> List<Size> {
  claim result.size == node_count
  claim every edge in edges { edge.holds_in(result) }
  claim result.all_distinct(rank => rank)
  claim every high in 0..node_count {
    every low in 0..high {
      if result[high] < result[low] {
        any edge in edges { edge.later == low and result[edge.earlier] >= result[high] }
      }
    }
  }

  var followers = List.filled(node_count, List<Size>())
  var blocker_counts = List.filled(node_count, 0)
  for at, edge in edges {
    invariant are_tallied(edges[..at], followers, blocker_counts)

    followers[edge.earlier].push(edge.later)
    blocker_counts[edge.later] += 1
  }

  var free = Heap<Size>(), placed = List<Size?>.filled(node_count, none)
  for node in 0..node_count {
    invariant every other in free.items() { other < node }
    invariant is_heap(free.items(), is_lower)
    invariant every other in 0..node { blocker_counts[other] != 0 or free.items().has(other) }

    if blocker_counts[node] == 0 { free.push(node, is_lower) }
  }

  for rank in 0..node_count {
    invariant are_counted(edges, placed, blocker_counts, [])
    invariant are_in_order(edges, placed, rank)
    invariant is_heap(free.items(), is_lower),
      none_are_forgotten(free.items(), placed, blocker_counts)

    // This is why ties go to the lowest node: the heap has every free one, and gives its lowest.
    invariant lowest_went_first(edges, placed)

    // This is why no node is placed twice, which would overwrite its rank.
    invariant are_released_once(free.items(), placed, blocker_counts)

    node = free.pop(is_lower) else panic("the edges have no loop")
    spec before = placed
    placed[node] = rank
    prove before[node] is none and blocker_counts[node] == 0
    proof placing_the_lowest(edges, before, node, rank)
    prove every other in 0..node_count {
      blocker_counts[other] == blockers(edges, placed, other) + followers[node].count_of(other)
    } by {
      placing_unblocks(edges, before, placed, node, other)
    }

    for at, follower in followers[node] {
      invariant are_counted(edges, placed, blocker_counts, followers[node][at..])

      // Each follower joins the heap as soon as nothing blocks it.
      invariant is_heap(free.items(), is_lower),
        none_are_forgotten(free.items(), placed, blocker_counts)
      invariant are_released_once(free.items(), placed, blocker_counts)

      blocker_counts[follower] -= 1
      if blocker_counts[follower] == 0 { free.push(follower, is_lower) }
    }
  }

  placed.map(rank => rank else panic("every node was placed"))
}

fn is_lower(a: Size, b: Size) -> Bool { a < b }

// Returns a loop that no other edge cuts short, as indexes into `edges`.
pub fn find_loop(node_count: Size, edges: [Edge]) -> List<Int>? {
  claim if result is some(indexes) { is_loop(edges, indexes) }

  network = network_of(node_count, edges)
  components = Components(network)
  first = try edges.find_where(edge => components.have_loop_through(edge))
  costs = List.filled(edges.size, u32(1))
  way_back = network.shortest_path(edges[first].later, edges[first].earlier, costs)
    else panic("the nodes of a component all reach each other")
  indexes = tightest_loop(edges, way_back)

  // The graph package doesn't claim that its paths join up, so this checks that one does.
  if not edges_join_up(edges, indexes) { panic("the way back leads to the first edge") }
  indexes
}

// Finds the edge that leads back over the fewest steps of a shortest path, and returns it followed
// by those steps. No edge can skip ahead among them, since the path would have taken it.
fn tightest_loop(edges: [Edge], path: graph.ShortestPath) -> List<Int> {
  var steps_to = Map<Int, Int>()
  for step, node in path.nodes { steps_to[Int(node)] = step }

  var back_edges = List<BackEdge>()
  for index, edge in edges {
    start = steps_to.get(edge.later) else continue
    end = steps_to.get(edge.earlier) else continue
    if start <= end { back_edges.push(BackEdge { index, start, end }) }
  }

  tightest = back_edges.min_by(each => each.end - each.start) else panic("an edge closes the path")
  [tightest.index] + path.edges[tightest.start..tightest.end].map(index => Int(index))
}

// An edge that leads from the end of a stretch of a path back to its start.
data BackEdge { index: Int, start: Int, end: Int }

pub spec fn is_loop(edges: [Edge], indexes: [Int]) -> Bool {
  indexes.size > 0
    and (every index in indexes { 0 <= index < edges.size })
    and (every at in 1..indexes.size { edges[indexes[at - 1]].later == edges[indexes[at]].earlier })
    and edges[indexes[indexes.size - 1]].later == edges[indexes[0]].earlier
}

fn edges_join_up(edges: [Edge], indexes: [Int]) -> Bool {
  claim result == is_loop(edges, indexes)

  var node = edges[indexes[indexes.size - 1]].later
  for at, index in indexes {
    invariant at == 0 or edges[indexes[0]].earlier == edges[indexes[indexes.size - 1]].later

    if edges[index].earlier != node { return false }
    node = edges[index].later
  }

  true
}

// The strongly connected components of some edges: the sets of nodes that all lead to each other.
pub type Components { labels: List<u32> }

pub fn Components.new(network: graph.Network) -> Components {
  Components { labels: network.graph.strongly_connected_components().labels }
}

// One of those edges is on a loop exactly if its ends are in one component.
pub fn Components.have_loop_through(self, edge: Edge) -> Bool {
  @labels[edge.earlier] == @labels[edge.later]
}

pub fn network_of(node_count: Size, edges: [Edge]) -> graph.Network {
  pairs = edges.map(edge => (Int(edge.earlier), Int(edge.later)))
  graph.Network.from_edges(node_count, pairs)
    else panic("at most 2^30 nodes and edges, all in range")
}
