// Numbered nodes that are attached to each other, and so form groups that are never broken up. It
// knows nothing of keys or wishes.
part proofs/forest

import ./precedence { Edge }
import ./ranking { Ranking, lists_each_once }

// Where a node sits: in a phase, or on one side of its anchor. Siblings are nodes that share a
// seat.
pub type Seat = phase(Int) | before(Size) | after(Size)

pub fn Seat.anchor(self) -> Size? {
  match self {
    :phase(_) => none
    :before(anchor) | :after(anchor) => anchor
  }
}

// The depth is the number of attachments that lead from the node to one that's in a phase.
pub data Node { seat: Seat, depth: Size }

pub spec fn are_well_formed(nodes: [Node]) -> Bool {
  every node in nodes {
    if node.seat.anchor() is some(anchor) {
      anchor < nodes.size and node.depth == nodes[anchor].depth + 1
    } else {
      node.depth == 0
    }
  }
}

// Whether a node is `top`, or is attached to it directly or through others.
pub spec fn is_in_group(nodes: [Node], node: Int, top: Int) -> Bool {
  decreases nodes.get(node)?.depth else 0

  if node == top { return true }
  own = nodes.get(node) else return false
  anchor = own.seat.anchor() else return false
  anchor < nodes.size and nodes[anchor].depth < own.depth and is_in_group(nodes, anchor, top)
}

pub spec fn keeps_phases(nodes: [Node], ranking: Ranking) -> Bool {
  every a, first in nodes {
    every b, second in nodes {
      if first.seat is :phase(low) and second.seat is :phase(high) and low < high {
        ranking.of(a) < ranking.of(b)
      }
    }
  }
}

// Each node is on its side of its anchor, and whatever else is in the stretch from one to the other
// is attached to something in that stretch.
pub spec fn keeps_groups(nodes: [Node], ranking: Ranking) -> Bool {
  (every at, node in nodes {
    match node.seat {
      :phase(_) => true
      :before(anchor) => ranking.of(at) < ranking.of(anchor)
      :after(anchor) => ranking.of(anchor) < ranking.of(at)
    }
  })
    and every at, node in nodes {
      every other_at, other in nodes {
        if node.seat.anchor() is some(anchor)
            and other_at != anchor
            and ranking.is_between(other_at, at, anchor) {
          other.seat.anchor() is some(next) and ranking.is_between(next, at, anchor)
        }
      }
    }
}

pub spec fn keeps_seats(nodes: [Node], ranking: Ranking) -> Bool {
  keeps_phases(nodes, ranking) and keeps_groups(nodes, ranking)
}

// Whether siblings are in order of these ranks.
pub spec fn keeps_ranks(nodes: [Node], ranks: [Size], ranking: Ranking) -> Bool {
  ranks.size == nodes.size and every a, first in nodes {
    every b, second in nodes {
      if first.seat == second.seat and ranks[a] < ranks[b] { ranking.of(a) < ranking.of(b) }
    }
  }
}

// Whether an edge's ends have the same anchor or none, or one is the other's anchor.
pub spec fn are_close(nodes: [Node], edge: Edge) -> Bool {
  first = nodes.get(edge.earlier) else return false
  second = nodes.get(edge.later) else return false
  first.seat.anchor() == second.seat.anchor()
    or first.seat.anchor() == edge.later
    or second.seat.anchor() == edge.earlier
}

pub spec fn stands_for(nodes: [Node], lifted: Edge, edge: Edge) -> Bool {
  are_close(nodes, lifted)
    and is_in_group(nodes, edge.earlier, lifted.earlier)
    and is_in_group(nodes, edge.later, lifted.later)
    and every ranking: Ranking {
      if keeps_groups(nodes, ranking) { edge.is_kept_by(ranking) == lifted.is_kept_by(ranking) }
    }
}

// Each node has a shortcut to one of the nodes above it.
pub type Forest { pub readonly nodes: List<Node>, shortcuts: List<Size> }
  claim are_well_formed(@nodes), @shortcuts.size == @nodes.size
  claim every node, shortcut in @shortcuts { is_shortcut(@nodes, node, shortcut) }

// Where two shortcuts in a row are equally long, the next one spans both. So any depth can be
// reached in a logarithmic number of steps.
pub fn Forest.new(take nodes: List<Node>) -> Forest {
  proved require are_well_formed(nodes)
  claim result.nodes == old nodes

  var shortcuts = List<Size>.filled_by(nodes.size, node => node)
  var attached = shortcuts.filter(node => nodes[node].depth > 0)
  attached.sort_by(node => nodes[node].depth)
  for done, node in attached {
    invariant every other, shortcut in shortcuts {
      shortcut < nodes.size
        and is_in_group(nodes, other, shortcut)
        and nodes[shortcut].depth <= nodes[other].depth
    }

    invariant every other in attached[..done] { nodes[shortcuts[other]].depth < nodes[other].depth }

    anchor = nodes[node].seat.anchor() else panic("only an attached node has a depth")
    near = shortcuts[anchor]
    far = shortcuts[near]
    proof groups_nest(nodes, anchor, near, far)
    is_even = nodes[anchor].depth - nodes[near].depth == nodes[near].depth - nodes[far].depth
    shortcuts[node] = if is_even { far } else { anchor }
  }

  Forest { nodes, shortcuts }
}

// Returns the node at this depth whose group has `node`, or `node` itself if it's no deeper.
fn Forest.ancestor(self, node: Size, depth: Size) -> Size {
  proved require node < @nodes.size
  claim is_ancestor(@nodes, node, depth, result)

  var at = node
  while @nodes[at].depth > depth and @nodes[at].seat.anchor() is some(anchor) {
    decreases @nodes[at].depth
    invariant min(depth, @nodes[node].depth) <= @nodes[at].depth <= @nodes[node].depth

    proof groups_nest(@nodes, node, at, anchor)
    at = if @nodes[@shortcuts[at]].depth >= depth { @shortcuts[at] } else { anchor }
  }

  at
}

// Returns the number of groups that have both of an edge's ends.
fn Forest.shared_groups(self, edge: Edge) -> Size {
  proved require edge.earlier < @nodes.size, edge.later < @nodes.size
  claim is_fork(@nodes, edge, result)

  var low: Size = 0, high: Size = min(@nodes[edge.earlier].depth, @nodes[edge.later].depth) + 1
  while low < high {
    decreases high - low
    invariant low <= high <= min(@nodes[edge.earlier].depth, @nodes[edge.later].depth) + 1

    // The ends share a group at each depth below `low`, and none from `high` on.
    invariant low == 0 or share_group_at(@nodes, edge, low - 1)
    invariant high > min(@nodes[edge.earlier].depth, @nodes[edge.later].depth)
      or not share_group_at(@nodes, edge, high)

    middle = (low + high) / 2
    first = @ancestor(edge.earlier, middle)
    second = @ancestor(edge.later, middle)
    proof ancestors_meet_in_shared_group(@nodes, edge, middle, first, second)
    if first == second { low = middle + 1 } else { high = middle }
  }

  low
}

// Groups move as a whole, so an edge between two nodes is one between the largest groups that keep
// them apart. Returns that edge. Its ends have the same anchor or none, or one is the other's
// anchor.
pub fn Forest.lift(self, edge: Edge) -> Edge {
  proved require edge.earlier < @nodes.size, edge.later < @nodes.size
  claim stands_for(@nodes, result, edge)

  if @nodes[edge.earlier].depth == 0 and @nodes[edge.later].depth == 0 { return edge }
  depth = @shared_groups(edge)
  lifted = Edge { earlier: @ancestor(edge.earlier, depth), later: @ancestor(edge.later, depth) }
  proof lifted_ends_are_close(@nodes, edge, depth, lifted)
  prove every ranking: Ranking {
    if keeps_groups(@nodes, ranking) { edge.is_kept_by(ranking) == lifted.is_kept_by(ranking) }
  } by {
    lifting_changes_nothing(@nodes, edge, depth, lifted, ranking)
  }

  lifted
}

// Returns the number of edges in the route between an edge's ends, plus one if no group has both.
pub fn Forest.distance(self, edge: Edge) -> Int {
  proved require edge.earlier < @nodes.size, edge.later < @nodes.size

  @nodes[edge.earlier].depth + @nodes[edge.later].depth + 2 - 2 * @shared_groups(edge)
}

// The seats alone decide any other lifted edge.
pub fn Forest.joins_siblings(self, lifted: Edge) -> Bool {
  @nodes[lifted.earlier].seat == @nodes[lifted.later].seat
}

// Whether a lifted edge goes against the phases, or against the side that a node is attached on.
pub fn Forest.forbids(self, lifted: Edge) -> Bool {
  match (@nodes[lifted.earlier].seat, @nodes[lifted.later].seat) {
    (:phase(first), :phase(second)) => first > second
    (:after(first), :before(second)) if first == second => true
    (first, second) => first == :after(lifted.later) or second == :before(lifted.earlier)
  }
}

pub proof fn seats_decide(forest: Forest, lifted: Edge, ranking: Ranking) {
  require are_close(forest.nodes, lifted), keeps_seats(forest.nodes, ranking)
  claim if forest.joins_siblings(lifted) {
    not forest.forbids(lifted)
  } else {
    lifted.is_kept_by(ranking) == not forest.forbids(lifted)
  }
}

// Returns the edges that lead from one node to another along attachments, in either direction. If
// no group has both, one more edge leads from the top of the first one's to the top of the
// second's.
pub fn Forest.route(self, start: Size, end: Size) -> List<Edge> {
  proved require start < @nodes.size, end < @nodes.size
  claim every edge in result { is_step(@nodes, edge) }

  var up = List<Edge>(), down = List<Edge>(), earlier = start, later = end
  while earlier != later {
    decreases @nodes[earlier].depth + @nodes[later].depth

    is_deeper = @nodes[earlier].depth > @nodes[later].depth
    if is_deeper and @nodes[earlier].seat.anchor() is some(anchor) {
      up.push(Edge { earlier, later: anchor })
      earlier = anchor
    } else if @nodes[later].seat.anchor() is some(anchor) {
      down.push(Edge { earlier: anchor, later })
      later = anchor
    } else {
      up.push(Edge { earlier, later })
      break
    }
  }

  up + down.reversed()
}

// Whether an edge follows an attachment, or joins two nodes that are in phases.
pub spec fn is_step(nodes: [Node], edge: Edge) -> Bool {
  first = nodes.get(edge.earlier) else return false
  second = nodes.get(edge.later) else return false
  (first.seat is :phase(_) and second.seat is :phase(_))
    or first.seat.anchor() == edge.later
    or second.seat.anchor() == edge.earlier
}

// Whether one of an edge's ends is the other's anchor.
pub fn Forest.is_attachment(self, edge: Edge) -> Bool {
  @nodes[edge.earlier].seat.anchor() == edge.later
    or @nodes[edge.later].seat.anchor() == edge.earlier
}

// Returns all of the nodes in order, with each group in one piece and siblings in order of rank.
pub fn Forest.flatten(self, ranks: [Size]) -> List<Size> {
  proved require ranks.size == @nodes.size
  claim lists_each_once(result, @nodes.size)
  claim every ranking: Ranking {
    if ranking.is_given_by(result) {
      keeps_seats(@nodes, ranking) and keeps_ranks(@nodes, ranks, ranking)
    }
  }

  var order = @rows(ranks)
  spec rows = order
  if @nodes.all(node => node.depth == 0) {
    prove every ranking: Ranking {
      if ranking.is_given_by(order) { rows_are_in_order(@nodes, ranks, ranking) }
    } by {
      sorted_rows_are_in_order(@nodes, ranks, order, ranking)
    }

    return order
  }

  extents = @measure(order)
  positions = @place(order, extents)
  order.sort_by(node => positions[node])
  prove every ranking: Ranking {
    if ranking.is_given_by(order) {
      keeps_groups(@nodes, ranking) and rows_are_in_order(@nodes, ranks, ranking)
    }
  } by {
    sorting_keeps_seats(@nodes, ranks, rows, extents, positions, order, ranking)
  }

  order
}

// Returns the nodes from the deepest up, and at each depth by phase and then by rank.
fn Forest.rows(self, ranks: [Size]) -> List<Size> {
  proved require ranks.size == @nodes.size
  claim is_sorted_for_rows(@nodes, ranks, result)

  var order = List<Size>.filled_by(@nodes.size, node => node)
  order.sort_by(node => (-@nodes[node].depth, @nodes[node].own_phase(), ranks[node]))
  order
}

// Attached siblings all tie on this, so their ranks alone put them in order.
fn Node.own_phase(self) -> Int {
  if @seat is :phase(phase) { phase } else { 0 }
}

// How many nodes of a group come before and after its top, and how many its earlier siblings' have.
data Extent { before: Size = 0, after: Size = 0, offset: Size = 0 }

fn Forest.measure(self, deepest_first: [Size]) -> List<Extent> {
  proved require is_deepest_first(@nodes, deepest_first)
  claim any total: Int { are_measured(@nodes, deepest_first, result, total) }

  var extents = List.filled(@nodes.size, Extent {}), total: Size = 0
  for done, node in deepest_first {
    invariant are_measured(@nodes, deepest_first[..done], extents, total)

    size = extents[node].before + 1 + extents[node].after
    match @nodes[node].seat {
      :phase(_) => {
        extents[node].offset = total
        total += size
      }
      :before(anchor) => {
        extents[node].offset = extents[anchor].before
        extents[anchor].before += size
      }
      :after(anchor) => {
        extents[node].offset = extents[anchor].after
        extents[anchor].after += size
      }
    }
  }

  extents
}

fn Forest.place(self, deepest_first: [Size], extents: [Extent]) -> List<Int> {
  proved require is_deepest_first(@nodes, deepest_first), extents.size == @nodes.size
  claim result.size == @nodes.size
  claim every node in deepest_first { is_placed(@nodes, extents, result, node) }

  var positions = List.filled(@nodes.size, 0)
  for node in reverse deepest_first {
    seat_start = match @nodes[node].seat {
      :phase(_) => 0
      :before(anchor) => positions[anchor] - extents[anchor].before
      :after(anchor) => positions[anchor] + 1
    }

    positions[node] = seat_start + extents[node].offset + extents[node].before
  }

  positions
}
