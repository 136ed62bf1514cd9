import graph
import random

const node_count = 12

type Node = Int where 0 <= it < node_count

fn graph_of(edges: [Edge]) -> graph.Graph {
  graph.Graph.from_edges(node_count, edges.map(edge => (Int(edge.earlier), Int(edge.later))))
    else panic("the nodes are in range")
}

fn closes_loop(edge: Edge, added: [Edge]) -> Bool {
  graph_of(added).reached([edge.later])[edge.earlier]
}

fn reached_from(start: Size, edges: [Edge]) -> List<Size> {
  is_reached = graph_of(edges).reached([start])
  List<Size>.filled_by(node_count, node => node).filter(node => is_reached[node])
}

test "it finds the paths that a search from one end does, or else all of the nodes at one end" (
  pairs: List<(Node, Node)>,
) {
  edges = pairs.map(((earlier, later)) => Edge { earlier, later })
  var paths = Reachability(node_count, edges)
  reversed = pairs.map(((later, earlier)) => Edge { earlier, later })
  plain = graph_of(edges)
  for source in 0..node_count {
    for target, is_reached in plain.reached([source]) {
      match paths.added.search_for_loop(Edge { earlier: target, later: source }) {
        :closes_loop => expect is_reached
        :all_after(nodes, _) =>
          expect not is_reached and nodes.sorted() == reached_from(source, edges)
        :all_before(nodes, _) =>
          expect not is_reached and nodes.sorted() == reached_from(target, reversed)
      }
    }
  }
}

test "just the edges that close a loop are turned away, and a plan spares searches up to the first" {
  var rng = random.new(u64(each(0..500)))
  edges =
    List.filled_by(40, _ => Edge { earlier: rng.below(node_count), later: rng.below(node_count) })

  var paths = Reachability(node_count, []), added = List<Edge>(), is_planned = false
  for at, edge in edges {
    if rng.below(8) == 0 {
      paths.plan_for(edges[at..])
      is_planned = true
    }

    fits = not closes_loop(edge, added)
    expect paths.try_add(edge) == fits
    if fits { added.push(edge) } else { is_planned = false }

    expect added.all(known => paths.levels[known.earlier] <= paths.levels[known.later])
    if is_planned {
      expect added.all(known => paths.levels[known.earlier] < paths.levels[known.later])
      expect paths.wasted_steps == 0
    }
  }
}
