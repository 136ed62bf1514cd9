import graph
import random

const node_count = 12

type Node = Int where 0 <= it < node_count

fn graph_of(edges: [Edge]) -> graph.Graph {
  graph.Graph.from_edges(node_count, edges.map(edge => (Int(edge.earlier), Int(edge.later))))
    else panic("the nodes are in range")
}

fn closes_loop(edge: Edge, added: [Edge]) -> Bool {
  graph_of(added).reached([edge.later])[edge.earlier]
}

test "it finds the paths that a search from one end does" (pairs: List<(Node, Node)>) {
  edges = pairs.map(((earlier, later)) => Edge { earlier, later })
  var paths = Reachability(node_count, edges)
  plain = graph_of(edges)
  for source in 0..node_count {
    for target, is_reached in plain.reached([source]) {
      expect paths.has_path(source, target) == is_reached
    }
  }
}

test "just the edges that close a loop are turned away, and a plan spares searches up to the first" {
  var rng = random.new(u64(each(0..500)))
  edges =
    List.filled_by(40, _ => Edge { earlier: rng.below(node_count), later: rng.below(node_count) })

  var paths = Reachability(node_count, []), added = List<Edge>(), is_planned = false
  for at, edge in edges {
    if rng.below(8) == 0 {
      paths.plan_for(edges[at..])
      is_planned = true
    }

    fits = not closes_loop(edge, added)
    expect paths.try_add(edge) == fits
    if fits { added.push(edge) } else { is_planned = false }

    expect added.all(known => paths.levels[known.earlier] <= paths.levels[known.later])
    if is_planned {
      expect added.all(known => paths.levels[known.earlier] < paths.levels[known.later])
      expect paths.wasted_steps == 0
    }
  }
}
