// Numbered nodes that are attached to each other, and so form groups that are never broken up. It
// knows nothing of keys or wishes.
import ./precedence { Edge }

// Where a node sits: in a phase, or on one side of its anchor. Siblings are nodes that share a
// seat.
pub type Seat = phase(Int) | before(Size) | after(Size)

pub fn Seat.anchor(self) -> Size? {
  match self {
    :phase(_) => none
    :before(anchor) | :after(anchor) => anchor
  }
}

// The depth is the number of attachments that lead from the node to one that's in a phase.
pub data Node { seat: Seat, depth: Size }

// Each node has a shortcut to one of the nodes above it.
pub type Forest { pub readonly nodes: List<Node>, shortcuts: List<Size> }

// Where two shortcuts in a row are equally long, the next one spans both. So any depth can be
// reached in a logarithmic number of steps.
pub fn Forest.new(take nodes: List<Node>) -> Forest {
  var shortcuts = List<Size>.filled_by(nodes.size, node => node)
  var attached = shortcuts.filter(node => nodes[node].depth > 0)
  attached.sort_by(node => nodes[node].depth)
  for node in attached {
    anchor = nodes[node].seat.anchor() else panic("only an attached node has a depth")
    near = shortcuts[anchor]
    far = shortcuts[near]
    is_even = nodes[anchor].depth - nodes[near].depth == nodes[near].depth - nodes[far].depth
    shortcuts[node] = if is_even { far } else { anchor }
  }

  Forest { nodes, shortcuts }
}

// Returns the node at this depth whose group has `node`, or `node` itself if it's no deeper.
fn Forest.ancestor(self, node: Size, depth: Size) -> Size {
  var at = node
  while @nodes[at].depth > depth and @nodes[at].seat.anchor() is some(anchor) {
    at = if @nodes[@shortcuts[at]].depth >= depth { @shortcuts[at] } else { anchor }
  }

  at
}

// Returns the number of groups that have both of an edge's ends.
fn Forest.shared_groups(self, edge: Edge) -> Size {
  var low: Size = 0, high: Size = min(@nodes[edge.earlier].depth, @nodes[edge.later].depth) + 1
  while low < high {
    middle = (low + high) / 2
    if @ancestor(edge.earlier, middle) == @ancestor(edge.later, middle) {
      low = middle + 1
    } else {
      high = middle
    }
  }

  low
}

// Groups move as a whole, so an edge between two nodes is one between the largest groups that keep
// them apart. Returns that edge. Its ends have the same anchor or none, or one is the other's
// anchor.
pub fn Forest.lift(self, edge: Edge) -> Edge {
  if @nodes[edge.earlier].depth == 0 and @nodes[edge.later].depth == 0 { return edge }
  depth = @shared_groups(edge)
  Edge { earlier: @ancestor(edge.earlier, depth), later: @ancestor(edge.later, depth) }
}

// Returns the number of edges in the route between an edge's ends, plus one if no group has both.
pub fn Forest.distance(self, edge: Edge) -> Int {
  @nodes[edge.earlier].depth + @nodes[edge.later].depth + 2 - 2 * @shared_groups(edge)
}

// The seats alone decide any other lifted edge.
pub fn Forest.joins_siblings(self, lifted: Edge) -> Bool {
  @nodes[lifted.earlier].seat == @nodes[lifted.later].seat
}

// Whether a lifted edge goes against the phases, or against the side that a node is attached on.
pub fn Forest.forbids(self, lifted: Edge) -> Bool {
  match (@nodes[lifted.earlier].seat, @nodes[lifted.later].seat) {
    (:phase(first), :phase(second)) => first > second
    (:after(first), :before(second)) if first == second => true
    (first, second) => first == :after(lifted.later) or second == :before(lifted.earlier)
  }
}

// Returns the edges that lead from one node to another along attachments, in either direction. If
// no group has both, one more edge leads from the top of the first one's to the top of the
// second's.
pub fn Forest.route(self, start: Size, end: Size) -> List<Edge> {
  var up = List<Edge>(), down = List<Edge>(), earlier = start, later = end
  while earlier != later {
    is_deeper = @nodes[earlier].depth > @nodes[later].depth
    if is_deeper and @nodes[earlier].seat.anchor() is some(anchor) {
      up.push(Edge { earlier, later: anchor })
      earlier = anchor
    } else if @nodes[later].seat.anchor() is some(anchor) {
      down.push(Edge { earlier: anchor, later })
      later = anchor
    } else {
      up.push(Edge { earlier, later })
      break
    }
  }

  up + down.reversed()
}

// Whether one of an edge's ends is the other's anchor.
pub fn Forest.is_attachment(self, edge: Edge) -> Bool {
  @nodes[edge.earlier].seat.anchor() == edge.later
    or @nodes[edge.later].seat.anchor() == edge.earlier
}

// Returns all of the nodes in order, with each group in one piece and siblings in order of rank.
pub fn Forest.flatten(self, ranks: [Size]) -> List<Size> {
  var order = List<Size>.filled_by(@nodes.size, node => node)
  order.sort_by(node => (-@nodes[node].depth, @nodes[node].own_phase(), ranks[node]))
  if @nodes.all(node => node.depth == 0) { return order }

  positions = @place(order, @measure(order))
  order.sort_by(node => positions[node])
  order
}

// Attached siblings all tie on this, so their ranks alone put them in order.
fn Node.own_phase(self) -> Int {
  if @seat is :phase(phase) { phase } else { 0 }
}

// How many nodes of a group come before and after its top, and how many its earlier siblings' have.
data Extent { before: Size = 0, after: Size = 0, offset: Size = 0 }

fn Forest.measure(self, deepest_first: [Size]) -> List<Extent> {
  var extents = List.filled(@nodes.size, Extent {}), total: Size = 0
  for node in deepest_first {
    size = extents[node].before + 1 + extents[node].after
    match @nodes[node].seat {
      :phase(_) => {
        extents[node].offset = total
        total += size
      }
      :before(anchor) => {
        extents[node].offset = extents[anchor].before
        extents[anchor].before += size
      }
      :after(anchor) => {
        extents[node].offset = extents[anchor].after
        extents[anchor].after += size
      }
    }
  }

  extents
}

fn Forest.place(self, deepest_first: [Size], extents: [Extent]) -> List<Int> {
  var positions = List.filled(@nodes.size, 0)
  for node in reverse deepest_first {
    seat_start = match @nodes[node].seat {
      :phase(_) => 0
      :before(anchor) => positions[anchor] - extents[anchor].before
      :after(anchor) => positions[anchor] + 1
    }

    positions[node] = seat_start + extents[node].offset + extents[node].before
  }

  positions
}
