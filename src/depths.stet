// Follows attachments and replacements, to find which entries lead to one that's in a phase.
part proofs/depths

import ./conflicts
import ./precedence { Edge }
import ./ranking { lists_each_once }
import ./refusals { Placement, Refusal }
import ./requests { Place, Request, anchor_of, base_of, have_different_keys, replaces }

// An entry's depth is the number of attachments on its way to a phase.
pub type Depths =
  // Nothing is attached, so there was no need to work them out.
  | all_zero
  | by_key(Map<Text, Size>)

// Returns the depth of an entry that's present, and none for an attached entry that waits.
pub fn Depths.of(self, key: Str) -> Size? {
  match self {
    :all_zero => 0
    :by_key(depths) => depths.get(key)
  }
}

pub spec fn are_depths_of(requests: [Request], depths: Depths) -> Bool {
  every request in requests { has_depth(request, depths) }
}

pub spec fn has_depth(request: Request, depths: Depths) -> Bool {
  match request.place {
    :phase(_) => depths.of(request.key) == 0
    :instead_of(target) => depths.of(request.key) == depths.of(target)
    :right_before(anchor) | :right_after(anchor) => if depths.of(anchor) is some(above) {
      depths.of(request.key) is some(depth) and depth == above + 1
    } else {
      depths.of(request.key) is none
    }
  }
}

// The caller has ruled out loops of replacements alone.
pub fn depths_of(requests: [Request]) -> Depths fails Refusal {
  proved require have_different_keys(requests)
  proved require conflicts.replacements_agree(requests)
  claim if fails refusal { conflicts.is_real(requests, refusal) }
  claim if succeeds { conflicts.attachments_agree(requests) }
  claim if succeeds { are_depths_of(requests, result) }

  if requests.all(request => anchor_of(request.place) is none) { return :all_zero }

  edges = edges_to_bases(requests)
  if precedence.find_loop(requests.size, edges) is some(indexes) {
    fail :attachment_loop(placements(requests, edges, indexes))
  }

  order = bases_first(requests, edges)
  prove every steps: List<Placement> { not conflicts.is_attachment_loop(requests, steps) } by {
    if conflicts.is_attachment_loop(requests, steps) {
      order_rules_out_loop(requests, order, steps)
    }
  }

  var depths = Map<Text, Size>()
  for done, at in order {
    invariant every key, _ in depths {
      any turn in 0..done { requests[order[turn]].key == key }
    }

    invariant every turn in 0..done { has_depth(requests[order[turn]], :by_key(depths)) }

    if depth_of(requests[at].place, depths) is some(depth) { depths[requests[at].key] = depth }
  }

  :by_key(depths)
}

fn placements(requests: [Request], edges: [Edge], indexes: [Int]) -> List<Placement> {
  proved require conflicts.replacements_agree(requests), are_edges_to_bases(requests, edges)
  proved require precedence.is_loop(edges, indexes)
  claim conflicts.is_attachment_loop(requests, result)

  steps = indexes.map(index => {
    request = requests[edges[index].earlier]
    Placement { key: request.key, place: request.place }
  })

  proof circle_has_attachment(requests, steps)
  steps
}

// Returns the indexes of the requests, each after that of the one which it names.
fn bases_first(requests: [Request], edges: [Edge]) -> List<Size> {
  proved require are_edges_to_bases(requests, edges)
  claim has_bases_first(requests, result)

  ranks = precedence.ranks(requests.size, edges)
  var order = List<Size>.filled_by(requests.size, at => at)
  order.sort_by(at => -ranks[at])
  order
}

// Returns an entry's depth, given that of the key which it names, or none if it has to wait.
fn depth_of(place: Place, depths: Map<Text, Size>) -> Size? {
  match place {
    :phase(_) => 0
    :instead_of(target) => depths.get(target)
    :right_before(anchor) | :right_after(anchor) => (try depths.get(anchor)) + 1
  }
}

// An edge leads from each request to the one that it replaces or is attached to, if that's here.
fn edges_to_bases(requests: [Request]) -> List<Edge> {
  proved require have_different_keys(requests)
  claim are_edges_to_bases(requests, result)

  var indexes = Map<Text, Size>()
  for at, request in requests {
    invariant every key, index in indexes { index < at and requests[index].key == key }
    invariant every index in 0..at { indexes.get(requests[index].key) == index }

    indexes[request.key] = at
  }

  var edges = List<Edge>()
  for at, request in requests {
    invariant every edge in edges { has_base(requests, edge.earlier, edge.later) }

    if base_of(request.place) is some(base) and indexes.get(base) is some(base_at) {
      edges.push(Edge { earlier: at, later: base_at })
    }
  }

  edges
}
