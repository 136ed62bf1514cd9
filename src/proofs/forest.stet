// The terms and lemmas that the proofs about a forest use.
part of forest

proof fn top_is_no_deeper(nodes: [Node], node: Int, top: Int) {
  require are_well_formed(nodes), 0 <= node < nodes.size, is_in_group(nodes, node, top)
  claim 0 <= top < nodes.size and (node == top or nodes[top].depth < nodes[node].depth)
  decreases nodes[node].depth

  if node != top and nodes[node].seat.anchor() is some(anchor) {
    top_is_no_deeper(nodes, anchor, top)
  }
}

proof fn groups_nest(nodes: [Node], node: Int, middle: Int, top: Int) {
  require are_well_formed(nodes), 0 <= node < nodes.size
  require is_in_group(nodes, node, middle), is_in_group(nodes, middle, top)
  claim is_in_group(nodes, node, top)
  decreases nodes[node].depth

  if node != middle and nodes[node].seat.anchor() is some(anchor) {
    groups_nest(nodes, anchor, middle, top)
  }
}

proof fn deeper_group_is_inside(nodes: [Node], node: Int, inner: Int, outer: Int) {
  require are_well_formed(nodes), 0 <= node < nodes.size
  require 0 <= inner < nodes.size, 0 <= outer < nodes.size
  require is_in_group(nodes, node, inner), is_in_group(nodes, node, outer)
  require nodes[outer].depth <= nodes[inner].depth
  claim is_in_group(nodes, inner, outer)
  claim inner == outer or nodes[outer].depth < nodes[inner].depth
  decreases nodes[node].depth

  top_is_no_deeper(nodes, node, inner)
  if node != inner and nodes[node].seat.anchor() is some(anchor) {
    deeper_group_is_inside(nodes, anchor, inner, outer)
  }
}

spec fn is_shortcut(nodes: [Node], node: Int, shortcut: Int) -> Bool {
  0 <= node < nodes.size
    and 0 <= shortcut < nodes.size
    and is_in_group(nodes, node, shortcut)
    and (nodes[node].depth == 0 or nodes[shortcut].depth < nodes[node].depth)
}

spec fn has_both(nodes: [Node], top: Int, edge: Edge) -> Bool {
  is_in_group(nodes, edge.earlier, top) and is_in_group(nodes, edge.later, top)
}

spec fn share_group_at(nodes: [Node], edge: Edge, depth: Int) -> Bool {
  any top, node in nodes { node.depth == depth and has_both(nodes, top, edge) }
}

spec fn is_ancestor(nodes: [Node], node: Int, depth: Int, top: Int) -> Bool {
  0 <= node < nodes.size
    and 0 <= top < nodes.size
    and is_in_group(nodes, node, top)
    and nodes[top].depth == min(depth, nodes[node].depth)
}

proof fn ancestors_meet_in_shared_group(nodes: [Node], edge: Edge, depth: Int, a: Int, b: Int) {
  require are_well_formed(nodes)
  require is_ancestor(nodes, edge.earlier, depth, a), is_ancestor(nodes, edge.later, depth, b)
  require depth <= nodes[edge.earlier].depth, depth <= nodes[edge.later].depth
  claim share_group_at(nodes, edge, depth) == (a == b)

  prove every top, node in nodes {
    if node.depth == depth and has_both(nodes, top, edge) { a == b }
  } by {
    deeper_group_is_inside(nodes, edge.earlier, a, top)
    deeper_group_is_inside(nodes, edge.later, b, top)
  }
}

// Whatever is between a node and its anchor leads to that anchor, since it can't lead anywhere
// else.
pub proof fn between_is_in_group(
  nodes: [Node],
  ranking: Ranking,
  node: Int,
  anchor: Int,
  other: Int,
) {
  require are_well_formed(nodes), keeps_groups(nodes, ranking)
  require 0 <= node < nodes.size, 0 <= other < nodes.size, nodes[node].seat.anchor() == anchor
  require ranking.is_between(other, node, anchor)
  claim is_in_group(nodes, other, anchor)
  decreases nodes[other].depth

  if other != anchor and nodes[other].seat.anchor() is some(next) {
    between_is_in_group(nodes, ranking, node, anchor, next)
  }
}

pub proof fn group_moves_as_one(
  nodes: [Node],
  ranking: Ranking,
  node: Int,
  top: Int,
  outsider: Int,
) {
  require are_well_formed(nodes), keeps_groups(nodes, ranking)
  require 0 <= node < nodes.size, 0 <= outsider < nodes.size
  require is_in_group(nodes, node, top), not is_in_group(nodes, outsider, top)
  claim (ranking.of(node) < ranking.of(outsider)) == (ranking.of(top) < ranking.of(outsider))
  claim (ranking.of(outsider) < ranking.of(node)) == (ranking.of(outsider) < ranking.of(top))
  decreases nodes[node].depth

  if node != top and nodes[node].seat.anchor() is some(anchor) {
    group_moves_as_one(nodes, ranking, anchor, top, outsider)
    if ranking.is_between(outsider, node, anchor) {
      between_is_in_group(nodes, ranking, node, anchor, outsider)
      groups_nest(nodes, outsider, anchor, top)
    }
  }
}

pub proof fn members_follow_tops(nodes: [Node], ranking: Ranking, x: Int, a: Int, y: Int, b: Int) {
  require are_well_formed(nodes), keeps_groups(nodes, ranking)
  require 0 <= x < nodes.size, 0 <= y < nodes.size, 0 <= a < nodes.size, 0 <= b < nodes.size
  require is_in_group(nodes, x, a), is_in_group(nodes, y, b)
  require nodes[a].depth == nodes[b].depth, ranking.of(a) < ranking.of(b)
  claim ranking.of(x) < ranking.of(y)

  if is_in_group(nodes, y, a) { deeper_group_is_inside(nodes, y, a, b) }
  if is_in_group(nodes, a, b) { top_is_no_deeper(nodes, a, b) }
  group_moves_as_one(nodes, ranking, x, a, y)
  group_moves_as_one(nodes, ranking, y, b, a)
}

// The depth is the first at which an edge's ends have no group in common.
spec fn is_fork(nodes: [Node], edge: Edge, depth: Int) -> Bool {
  edge.earlier < nodes.size
    and edge.later < nodes.size
    and 0 <= depth
    and depth <= min(nodes[edge.earlier].depth, nodes[edge.later].depth) + 1
    and (depth == 0 or share_group_at(nodes, edge, depth - 1))
    and (depth > min(nodes[edge.earlier].depth, nodes[edge.later].depth)
      or not share_group_at(nodes, edge, depth))
}

spec fn is_lifted_to(nodes: [Node], edge: Edge, depth: Int, lifted: Edge) -> Bool {
  is_fork(nodes, edge, depth)
    and is_ancestor(nodes, edge.earlier, depth, lifted.earlier)
    and is_ancestor(nodes, edge.later, depth, lifted.later)
}

proof fn lifted_ends_are_close(nodes: [Node], edge: Edge, depth: Int, lifted: Edge) {
  require are_well_formed(nodes), is_lifted_to(nodes, edge, depth, lifted)
  claim are_close(nodes, lifted)

  prove every top, node in nodes {
    if node.depth == depth - 1 and has_both(nodes, top, edge) { are_close(nodes, lifted) }
  } by {
    is_top_or_attached_to_it(nodes, edge.earlier, lifted.earlier, top)
  }
}

proof fn is_top_or_attached_to_it(nodes: [Node], node: Int, ancestor: Int, top: Int) {
  require are_well_formed(nodes), 0 <= top < nodes.size, is_in_group(nodes, node, top)
  require is_ancestor(nodes, node, nodes[top].depth + 1, ancestor)
  claim ancestor == top or nodes[ancestor].seat.anchor() == top

  top_is_no_deeper(nodes, node, top)
  deeper_group_is_inside(nodes, node, ancestor, top)
}

proof fn lifting_changes_nothing(
  nodes: [Node],
  edge: Edge,
  depth: Int,
  lifted: Edge,
  ranking: Ranking,
) {
  require are_well_formed(nodes), is_lifted_to(nodes, edge, depth, lifted)
  require keeps_groups(nodes, ranking)
  claim edge.is_kept_by(ranking) == lifted.is_kept_by(ranking)

  top_is_no_deeper(nodes, edge.earlier, lifted.earlier)
  if lifted.later != edge.later {
    group_moves_as_one(nodes, ranking, edge.later, lifted.later, edge.earlier)
  }

  if lifted.earlier != edge.earlier {
    group_moves_as_one(nodes, ranking, edge.earlier, lifted.earlier, lifted.later)
  }
}

// Every node is listed once, and none comes after its anchor.
spec fn is_deepest_first(nodes: [Node], order: [Size]) -> Bool {
  lists_each_once(order, nodes.size) and every j in 0..order.size {
    every i in 0..j { nodes[order[i]].depth >= nodes[order[j]].depth }
  }
}

spec fn Extent.end(self) -> Int { @offset + @before + 1 + @after }

// The number of nodes in the groups that have a seat, out of `total` that are in phases.
spec fn room(extents: [Extent], seat: Seat, total: Int) -> Int {
  match seat {
    :phase(_) => total
    :before(anchor) => extents.get(anchor)?.before else 0
    :after(anchor) => extents.get(anchor)?.after else 0
  }
}

// Whether two nodes are laid out one after the other: they're siblings, or both are in phases.
spec fn share_row(a: Node, b: Node) -> Bool {
  a.seat == b.seat or (a.seat is :phase(_) and b.seat is :phase(_))
}

// Each listed node's group fits in its seat, behind those of the nodes that are listed before it.
spec fn are_measured(nodes: [Node], order: [Size], extents: [Extent], total: Int) -> Bool {
  extents.size == nodes.size
    and (every node in order {
      node < nodes.size and extents[node].end() <= room(extents, nodes[node].seat, total)
    })
    and every j in 0..order.size {
      every i in 0..j {
        if share_row(nodes[order[i]], nodes[order[j]]) {
          extents[order[i]].end() <= extents[order[j]].offset
        }
      }
    }
}

spec fn is_placed(nodes: [Node], extents: [Extent], positions: [Int], node: Int) -> Bool {
  0 <= node < nodes.size
    and extents.size == nodes.size
    and positions.size == nodes.size
    and positions[node]
      == extents[node].offset + extents[node].before + match nodes[node].seat {
        :phase(_) => 0
        :before(anchor) => (positions.get(anchor) else 0) - (extents.get(anchor)?.before else 0)
        :after(anchor) => (positions.get(anchor) else 0) + 1
      }
}

// The first and last positions of a node's group, and its own.
spec data Span { first: Int, own: Int, last: Int }

spec fn spans_of(extents: [Extent], positions: [Int]) -> [Span] {
  claim result.size == extents.size

  range_list(0, extents.size).map(node => {
    own = positions.get(node) else 0
    Span {
      first: own - (extents.get(node)?.before else 0),
      own,
      last: own + (extents.get(node)?.after else 0),
    }
  })
}

spec fn Span.overlaps(self, other: Span) -> Bool { @first <= other.last and other.first <= @last }

// Each span is on the right side of its anchor, inside the anchor's span, and clear of its row's.
spec fn are_nested(nodes: [Node], spans: [Span]) -> Bool {
  are_well_formed(nodes)
    and spans.size == nodes.size
    and (every node, span in spans {
      span.first <= span.own <= span.last and match nodes[node].seat {
        :phase(_) => true
        :before(anchor) => spans[anchor].first <= span.first and span.last < spans[anchor].own
        :after(anchor) => spans[anchor].own < span.first and span.last <= spans[anchor].last
      }
    })
    and every a in 0..nodes.size {
      every b in 0..nodes.size {
        if a != b and share_row(nodes[a], nodes[b]) { not spans[a].overlaps(spans[b]) }
      }
    }
}

proof fn level_spans_are_apart(nodes: [Node], spans: [Span], a: Int, b: Int) {
  require are_nested(nodes, spans), 0 <= a < nodes.size, 0 <= b < nodes.size
  require a != b, nodes[a].depth == nodes[b].depth
  claim not spans[a].overlaps(spans[b])
  decreases nodes[a].depth

  if nodes[a].seat.anchor() is some(x) and nodes[b].seat.anchor() is some(y) and x != y {
    level_spans_are_apart(nodes, spans, x, y)
  }
}

// A span has no other node that's as shallow as its own.
proof fn span_has_only_deeper(nodes: [Node], spans: [Span], top: Int, node: Int) {
  require are_nested(nodes, spans), 0 <= top < nodes.size, 0 <= node < nodes.size
  require node != top, nodes[node].depth <= nodes[top].depth
  claim not (spans[top].first <= spans[node].own <= spans[top].last)
  decreases nodes[top].depth

  if nodes[node].depth == nodes[top].depth {
    level_spans_are_apart(nodes, spans, top, node)
  } else if nodes[top].seat.anchor() is some(anchor) and anchor != node {
    span_has_only_deeper(nodes, spans, anchor, node)
  }
}

proof fn nothing_strays_between(nodes: [Node], spans: [Span], node: Int, anchor: Int, other: Int) {
  spec low = min(spans[node].own, spans[anchor].own)
  spec high = max(spans[node].own, spans[anchor].own)

  require are_nested(nodes, spans), 0 <= node < nodes.size, 0 <= other < nodes.size
  require 0 <= anchor < nodes.size, nodes[node].seat.anchor() == anchor
  require other != anchor, low <= spans[other].own <= high

  claim nodes[other].seat.anchor() is some(next) and low <= spans[next].own <= high

  if nodes[other].depth <= nodes[anchor].depth { span_has_only_deeper(nodes, spans, anchor, other) }
  if nodes[other].seat.anchor() is some(next) and next != anchor and next != node {
    if nodes[next].depth == nodes[anchor].depth {
      level_spans_are_apart(nodes, spans, next, anchor)
    }
  }
}

// The ranking puts the nodes in the order of their own positions.
spec fn follows_spans(ranking: Ranking, spans: [Span]) -> Bool {
  every a in 0..spans.size {
    every b in 0..spans.size {
      (ranking.of(a) < ranking.of(b)) == (spans[a].own < spans[b].own)
    }
  }
}

proof fn nested_spans_keep_groups(nodes: [Node], spans: [Span], ranking: Ranking) {
  require are_nested(nodes, spans), follows_spans(ranking, spans)
  claim keeps_groups(nodes, ranking)

  prove every node in 0..nodes.size {
    every other in 0..nodes.size {
      if nodes[node].seat.anchor() is some(anchor)
          and other != anchor
          and ranking.is_between(other, node, anchor) {
        nodes[other].seat.anchor() is some(next) and ranking.is_between(next, node, anchor)
      }
    }
  } by {
    nothing_strays_between(nodes, spans, node, nodes[node].seat.anchor() else 0, other)
  }
}

// Earlier phases come first, and siblings are in order of rank.
spec fn rows_are_in_order(nodes: [Node], ranks: [Size], ranking: Ranking) -> Bool {
  keeps_phases(nodes, ranking) and keeps_ranks(nodes, ranks, ranking)
}

spec fn is_sorted_for_rows(nodes: [Node], ranks: [Size], order: [Size]) -> Bool {
  ranks.size == nodes.size and is_deepest_first(nodes, order) and every j in 0..order.size {
    every i in 0..j {
      if nodes[order[i]].depth == nodes[order[j]].depth {
        nodes[order[i]].own_phase() < nodes[order[j]].own_phase()
          or (nodes[order[i]].own_phase() == nodes[order[j]].own_phase()
            and ranks[order[i]] <= ranks[order[j]])
      }
    }
  }
}

// Within each row, the ranking agrees with the list.
spec fn follows_rows(nodes: [Node], order: [Size], ranking: Ranking) -> Bool {
  every j in 0..order.size {
    every i in 0..j {
      if nodes.get(order[i]) is some(a) and nodes.get(order[j]) is some(b) and share_row(a, b) {
        ranking.of(order[i]) < ranking.of(order[j])
      }
    }
  }
}

proof fn sorted_rows_are_in_order(nodes: [Node], ranks: [Size], order: [Size], ranking: Ranking) {
  require are_well_formed(nodes), is_sorted_for_rows(nodes, ranks, order)
  require follows_rows(nodes, order, ranking)
  claim rows_are_in_order(nodes, ranks, ranking)
}

spec fn are_laid_out(nodes: [Node], order: [Size], extents: [Extent], positions: [Int]) -> Bool {
  are_well_formed(nodes)
    and is_deepest_first(nodes, order)
    and positions.size == nodes.size
    and (any total: Int { are_measured(nodes, order, extents, total) })
    and every node in order { is_placed(nodes, extents, positions, node) }
}

proof fn measured_spans_nest(nodes: [Node], order: [Size], extents: [Extent], positions: [Int]) {
  spec spans = spans_of(extents, positions)

  require are_laid_out(nodes, order, extents, positions)

  claim are_nested(nodes, spans)
  claim every node, span in spans { span.own == positions[node] }
  claim follows_rows(nodes, order, Ranking { ranks: positions })
}

proof fn sorting_keeps_seats(
  nodes: [Node],
  ranks: [Size],
  rows: [Size],
  extents: [Extent],
  positions: [Int],
  order: [Size],
  ranking: Ranking,
) {
  spec spans = spans_of(extents, positions)

  require are_laid_out(nodes, rows, extents, positions), is_sorted_for_rows(nodes, ranks, rows)
  require lists_each_once(order, nodes.size), ranking.is_given_by(order)
  require every j in 0..order.size {
    every i in 0..j { positions[order[i]] <= positions[order[j]] }
  }

  claim keeps_groups(nodes, ranking), rows_are_in_order(nodes, ranks, ranking)

  measured_spans_nest(nodes, rows, extents, positions)

  nested_spans_keep_groups(nodes, spans, ranking)
  sorted_rows_are_in_order(nodes, ranks, rows, ranking)
}
