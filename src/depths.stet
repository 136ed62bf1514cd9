// Follows attachments and replacements, to find which entries lead to one that's in a phase.
import ./precedence { Edge }
import ./refusals { Placement, Refusal }
import ./requests { Place, Request, anchor_of, base_of }

// Maps the key of each present entry to the number of attachments on its way to a phase.
pub type Depths = Map<Text, Size>

// The caller has ruled out loops of replacements alone. Only attachments need depths, so if there
// are none, this does no work and returns no depths.
pub fn depths_of(requests: [Request]) -> Depths fails Refusal {
  var depths = Depths()
  if requests.all(request => anchor_of(request.place) is none) { return depths }

  edges = edges_to_bases(requests)
  if precedence.find_loop(requests.size, edges) is some(indexes) {
    circle = indexes.map(index => edges[index].earlier)
    fail :attachment_loop(circle.map(at => Placement {
      key: requests[at].key,
      place: requests[at].place,
    }))
  }

  ranks = precedence.ranks(requests.size, edges)
  var bases_first = List<Size>.filled_by(requests.size, at => at)
  bases_first.sort_by(at => -ranks[at])
  for at in bases_first {
    if depth_of(requests[at].place, depths) is some(depth) { depths[requests[at].key] = depth }
  }

  depths
}

// Returns an entry's depth, given that of the key which it names, or none if it has to wait.
fn depth_of(place: Place, depths: Depths) -> Size? {
  match place {
    :phase(_) => 0
    :instead_of(target) => depths.get(target)
    :right_before(anchor) | :right_after(anchor) => (try depths.get(anchor)) + 1
  }
}

// An edge leads from each request to the one that it replaces or is attached to, if that's here.
fn edges_to_bases(requests: [Request]) -> List<Edge> {
  var indexes = Map<Text, Size>()
  for at, request in requests { indexes[request.key] = at }

  var edges = List<Edge>()
  for at, request in requests {
    if base_of(request.place) is some(base) and indexes.get(base) is some(base_at) {
      edges.push(Edge { earlier: at, later: base_at })
    }
  }

  edges
}
