import graph

const node_count = 12

type Node = Int where 0 <= it < node_count

test "it finds the paths that a search from one end does" (edges: List<(Node, Node)>) {
  var paths = Reachability(node_count)
  for (source, target) in edges { paths.add(source, target) }

  plain = try graph.Graph.from_edges(node_count, edges.map(edge => (Int(edge.0), Int(edge.1))))
  for source in 0..node_count {
    for target, is_reached in plain.reached([source]) {
      expect paths.has_path(source, target) == is_reached
    }
  }
}
