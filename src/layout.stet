// Works out the order from the requests alone.
import ./precedence { Edge }
import ./refusals { Link, Refusal }
import ./requests { EntryWish, Request, Strength, Wish }
import ./slots { Slots }

pub type Layout {
  pub readonly order: List<Text>,
  pub readonly dropped: List<EntryWish>,
  slots: Slots,
  slot_positions: List<Size>,
}

pub fn Layout.holder(self, key: Str) -> Str? {
  from self

  @order[try @position(key)]
}

pub fn Layout.position(self, key: Str) -> Size? { @slot_positions[try @slots.by_key.get(key)] }

// A wish that isn't dormant, and the slots that it puts in order.
data Constraint { owner: Str, wish: read Wish, edge: Edge }

fn Constraint.entry_wish(self) -> EntryWish { EntryWish { owner: @owner, wish: @wish } }

// Ties are settled by the order of the requests, so the caller keeps them sorted by key.
pub fn settle(requests: [Request]) -> Layout fails Refusal {
  slots = Slots.of(requests)
  firm = constraints(slots, requests, :firm)
  if find_loop(slots, firm) is some(links) { fail :firm_loop(links) }

  soft = constraints(slots, requests, :soft)
  order = arrange(slots, edges_of(firm), edges_of(soft))
  var slot_positions = List<Size>.filled(order.size, 0)
  for position, slot in order { slot_positions[slot] = position }

  broken = soft.filter(each => slot_positions[each.edge.earlier] >= slot_positions[each.edge.later])
  Layout {
    order: order.map(slot => slots.all[slot].holder),
    dropped: broken.map(each => each.entry_wish()),
    slots,
    slot_positions,
  }
}

fn constraints(slots: Slots, requests: [Request], strength: Strength) -> List<Constraint> {
  from requests

  var found = List<Constraint>()
  for request in requests {
    for wish in request.wishes {
      if wish.strength == strength and slots.edge_for(request.key, wish) is some(edge) {
        found.push(Constraint { owner: request.key, wish, edge })
      }
    }
  }

  found
}

fn edges_of(constraints: [Constraint]) -> List<Edge> { constraints.map(each => each.edge) }

// Returns the slots in their final order. No firm edge may go against the phases.
fn arrange(slots: Slots, firm: [Edge], soft: [Edge]) -> List<Size> {
  // The phases alone decide an edge between two of them, so it mustn't sway the order within one.
  kept = precedence.with_compatible(
    slots.all.size,
    firm.filter(edge => slots.is_within_phase(edge)),
    soft.filter(edge => slots.is_within_phase(edge)),
  )

  ranks = precedence.ranks(slots.all.size, kept)
  var order = List<Size>.filled_by(slots.all.size, slot => slot)
  order.sort_by(slot => (slots.all[slot].phase, ranks[slot]))
  order
}

// A loop that spans phases has to have a wish that goes against them, and that wish makes a loop of
// two links by itself. Any other loop is made only of wishes.
fn find_loop(slots: Slots, firm: [Constraint]) -> List<Link>? {
  if firm.first_where(each => slots.is_against_phases(each.edge)) is some(backward) {
    return [
      wish_link(slots, backward),
      phase_link(slots, backward.edge.later, backward.edge.earlier),
    ]
  }

  indexes = try precedence.find_loop(slots.all.size, edges_of(firm))
  indexes.map(index => wish_link(slots, firm[index]))
}

fn wish_link(slots: Slots, constraint: Constraint) -> Link {
  Link {
    earlier: slots.all[constraint.edge.earlier].holder,
    later: slots.all[constraint.edge.later].holder,
    reason: :wish(constraint.entry_wish()),
  }
}

fn phase_link(slots: Slots, earlier: Size, later: Size) -> Link {
  Link {
    earlier: slots.all[earlier].holder,
    later: slots.all[later].holder,
    reason: :phases(slots.all[earlier].phase, slots.all[later].phase),
  }
}
