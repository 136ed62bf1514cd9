// Works out the order from the requests alone.
import ./precedence { Edge }
import ./refusals { Link, Refusal }
import ./requests { EntryWish, Request, Wish }
import ./slots { Slots }

pub data Layout { order: List<Text>, positions: Map<Text, Size> }

// A wish that isn't dormant, and the slots that it puts in order.
data Constraint { owner: Str, wish: read Wish, edge: Edge }

// Ties are settled by the order of the requests, so the caller keeps them sorted by key.
pub fn settle(requests: [Request]) -> Layout fails Refusal {
  slots = Slots.of(requests)
  firm = constraints(slots, requests)
  if find_loop(slots, firm) is some(links) { fail :firm_loop(links) }

  order = arrange(slots, edges_of(firm)).map(slot => slots.all[slot].holder)
  var positions = Map<Text, Size>()
  for position, key in order { positions[key] = position }
  Layout { order, positions }
}

fn constraints(slots: Slots, requests: [Request]) -> List<Constraint> {
  from requests

  var found = List<Constraint>()
  for request in requests {
    for wish in request.wishes {
      if slots.edge_for(request.key, wish) is some(edge) {
        found.push(Constraint { owner: request.key, wish, edge })
      }
    }
  }

  found
}

fn edges_of(constraints: [Constraint]) -> List<Edge> { constraints.map(each => each.edge) }

// Returns the slots in their final order. No edge may go against the phases.
fn arrange(slots: Slots, edges: [Edge]) -> List<Size> {
  // An edge between phases holds already, and would only hold its later slot back within its phase.
  ranks = precedence.ranks(slots.all.size, edges.filter(edge => slots.is_within_phase(edge)))
  var order = List<Size>.filled_by(slots.all.size, slot => slot)
  order.sort_by(slot => (slots.all[slot].phase, ranks[slot]))
  order
}

// A loop that spans phases has to have a wish that goes against them, and that wish makes a loop of
// two links by itself. Any other loop is made only of wishes.
fn find_loop(slots: Slots, firm: [Constraint]) -> List<Link>? {
  if firm.first_where(each => slots.is_against_phases(each.edge)) is some(backward) {
    return [
      wish_link(slots, backward),
      phase_link(slots, backward.edge.later, backward.edge.earlier),
    ]
  }

  indexes = try precedence.find_loop(slots.all.size, edges_of(firm))
  indexes.map(index => wish_link(slots, firm[index]))
}

fn wish_link(slots: Slots, constraint: Constraint) -> Link {
  Link {
    earlier: slots.all[constraint.edge.earlier].holder,
    later: slots.all[constraint.edge.later].holder,
    reason: :wish(EntryWish { owner: constraint.owner, wish: constraint.wish }),
  }
}

fn phase_link(slots: Slots, earlier: Size, later: Size) -> Link {
  Link {
    earlier: slots.all[earlier].holder,
    later: slots.all[later].holder,
    reason: :phases(slots.all[earlier].phase, slots.all[later].phase),
  }
}
