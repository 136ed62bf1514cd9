// A directed graph that grows an edge at a time, and says whether one node leads to another.

// It searches from both ends in turn, and stops when either has nowhere left to go. So extending a
// long chain at either end takes constant time.
pub type Reachability { forward: Search, backward: Search }

pub fn Reachability.new(node_count: Size) -> Reachability {
  Reachability { forward: Search(node_count), backward: Search(node_count) }
}

pub fn Reachability.add(edit self, source: Size, target: Size) {
  @forward.neighbors[source].push(target)
  @backward.neighbors[target].push(source)
}

// Every node has a path to itself.
pub fn Reachability.has_path(edit self, source: Size, target: Size) -> Bool {
  if source == target { return true }
  @forward.restart(source)
  @backward.restart(target)
  for turn in 0..@forward.neighbors.size {
    if turn == @forward.queue.size or turn == @backward.queue.size { break }
    if @forward.meets(@backward, turn) or @backward.meets(@forward, turn) { return true }
  }

  false
}

// A breadth-first search. Its queue keeps the nodes that it has finished with, so that a restart
// only has to clear those that were seen.
type Search { neighbors: List<List<Size>>, is_seen: List<Bool>, queue: List<Size> }

fn Search.new(node_count: Size) -> Search {
  Search {
    neighbors: List.filled(node_count, List<Size>()),
    is_seen: List.filled(node_count, false),
    queue: [],
  }
}

fn Search.restart(edit self, start: Size) {
  for node in @queue { @is_seen[node] = false }
  @queue.clear()
  @queue.push(start)
  @is_seen[start] = true
}

// Follows the edges of the queued node whose turn it is, until one leads to a node that the other
// search has seen.
fn Search.meets(edit self, other: Search, turn: Size) -> Bool {
  node = @queue[turn]
  for neighbor in @neighbors[node] {
    if other.is_seen[neighbor] { return true }
    if not @is_seen[neighbor] {
      @is_seen[neighbor] = true
      @queue.push(neighbor)
    }
  }

  false
}
