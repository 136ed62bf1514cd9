// Works out the order from the requests alone.
part proofs/layout

import ./conflicts
import ./precedence { Edge, are_kept_by, wins_first_dispute }
import ./ranking { Ranking }
import ./refusals { Link, Refusal }
import ./requests { EntryWish, Request, Strength, Wish, are_sorted_by_key, made_by, wishes_of }
import ./rules
import ./slots { Slots }

pub type Layout {
  pub readonly order: List<Text>,
  pub readonly dropped: List<EntryWish>,
  slots: Slots,
  slot_positions: List<Size>,
}
  claim @slot_positions.size == @slots.all.size
  claim every position in @slot_positions { position < @order.size }

pub fn Layout.holder(self, key: Str) -> Str? {
  from self

  @order[try @position(key)]
}

pub fn Layout.position(self, key: Str) -> Size? { @slot_positions[try @slots.by_key.get(key)] }

// A wish that isn't dormant, and the slots that it puts in order.
data Constraint { owner: Str, wish: read Wish, edge: Edge }

fn Constraint.entry_wish(self) -> EntryWish { EntryWish { owner: @owner, wish: @wish } }

// Ties are settled by the order of the requests, so the caller keeps them sorted by key.
pub fn settle(requests: [Request]) -> Layout fails Refusal {
  proved require are_sorted_by_key(requests)
  claim terminates
  claim if fails refusal { conflicts.is_real(requests, refusal) }
  claim if succeeds { conflicts.replacements_agree(requests) }
  claim if succeeds { rules.firm_wishes_hold(requests, result) }
  claim if succeeds { rules.broken_wishes_are_listed(requests, result) }
  claim if succeeds { rules.listed_wishes_are_broken(result) }
  claim if succeeds { rules.dropped_list_is_exact(requests, result) }
  claim if succeeds { rules.no_wish_is_dropped_needlessly(requests, result) }
  claim if succeeds { rules.places_are_given(requests, result) }
  claim if succeeds { rules.absent_keys_have_no_place(requests, result) }
  claim if succeeds { rules.phases_are_in_order(requests, result) }
  claim if succeeds { rules.keys_settle_ties(requests, result) }
  claim if succeeds { rules.order_has_no_extras(requests, result) }
  claim if succeeds { rules.order_loses_nothing(requests, result) }

  slots = Slots.of(requests)
  firm = constraints(slots, requests, :firm)
  if find_loop(slots, firm, proof_only(requests)) is some(links) { fail :firm_loop(links) }

  soft = constraints(slots, requests, :soft)
  kept = edges_to_keep(slots, edges_of(firm), edges_of(soft))
  order = arrange(slots, kept)
  slot_positions = positions_in(order)
  prove every slot in 0..order.size { order.get(slot_positions[slot]) == slot }

  layout = Layout {
    order: order.map(slot => slots.all[slot].holder),
    dropped: broken_wishes(soft, slot_positions),
    slots,
    slot_positions,
  }

  proof broken_edges_are_broken_wishes(layout, wishes_of(requests, :soft), soft)
  spec ours = Ranking { ranks: layout.slot_positions }
  prove are_kept_by(kept, ours)
  proof drops_are_needed(requests, layout, firm, soft)
  proof ties_go_by_key(requests, layout, kept)
  layout
}

fn constraints(slots: Slots, requests: [Request], strength: Strength) -> List<Constraint> {
  from requests
  claim every request in requests {
    every wish in request.wishes {
      if wish.strength == strength { is_covered(slots, request.key, wish, result) }
    }
  }

  claim every each in result { slots.edge_for(each.owner, each.wish) == each.edge }
  claim every each in result {
    each.wish.strength == strength
      and any request in requests { request.key == each.owner and request.wishes.has(each.wish) }
  }

  claim as_written(result) == awake(slots, wishes_of(requests, strength))

  var found = List<Constraint>()
  for done, request in requests {
    invariant as_written(found) == awake(slots, wishes_of(requests[..done], strength))

    for at, wish in request.wishes {
      invariant as_written(found)
        == awake(slots, wishes_of(requests[..done], strength))
          + awake(slots, made_by(request.key, request.wishes[..at], strength))

      if wish.strength == strength and slots.edge_for(request.key, wish) is some(edge) {
        found.push(Constraint { owner: request.key, wish, edge })
      }
    }
  }

  found
}

spec fn is_covered(slots: Slots, owner: Text, wish: Wish, found: [Constraint]) -> Bool {
  slots.edge_for(owner, wish) is none
    or any each in found { each.owner == owner and each.wish == wish }
}

fn broken_wishes(constraints: [Constraint], positions: [Size]) -> List<EntryWish> {
  claim every each in constraints {
    each.edge.holds_in(positions)
      or any listed in result { listed.owner == each.owner and listed.wish == each.wish }
  }

  claim every listed in result {
    any each in constraints {
      listed.owner == each.owner and listed.wish == each.wish and not each.edge.holds_in(positions)
    }
  }

  claim result == as_written(constraints.filter(each => not each.edge.holds_in(positions)))

  constraints
    .filter(each => positions[each.edge.earlier] >= positions[each.edge.later])
    .map(each => each.entry_wish())
}

fn edges_of(constraints: [Constraint]) -> List<Edge> { constraints.map(each => each.edge) }

// The phases alone decide an edge between two of them, so it mustn't sway the order within one.
fn edges_to_keep(slots: Slots, firm: [Edge], soft: [Edge]) -> List<Edge> {
  claim every edge in firm {
    if slots.is_within_phase(edge) { result.has(edge) }
  }

  claim every edge in result {
    slots.is_within_phase(edge) and (firm.has(edge) or soft.has(edge))
  }

  claim every ours: Ranking {
    if are_kept_by(result, ours) and keeps_phases(slots, ours) {
      beats_every_rival(slots, firm, soft, ours)
    }
  }

  firm_within = firm.filter(edge => slots.is_within_phase(edge))
  soft_within = soft.filter(edge => slots.is_within_phase(edge))

  prove every ours: Ranking {
    every rival: Ranking {
      if keeps_phases(slots, ours) and keeps_phases(slots, rival) {
        precedence.disputed(soft_within, ours, rival) == precedence.disputed(soft, ours, rival)
      }
    }
  } by {
    disputes_are_within_phases(slots, soft, ours, rival)
  }

  precedence.with_compatible(slots.all.size, firm_within, soft_within)
}

// Returns the slots in their final order. The edges have no loop, and each is within a phase.
fn arrange(slots: Slots, edges: [Edge]) -> List<Size> {
  proved require every edge in edges {
    edge.earlier < slots.all.size and edge.later < slots.all.size and slots.is_within_phase(edge)
  }

  claim result.size == slots.all.size
  claim every slot in result { slot < slots.all.size }
  claim result.all_distinct(slot => slot)
  claim every slot in 0..slots.all.size { result.has(slot) }
  claim every i, a in result {
    every j, b in result {
      if slots.all[a].phase < slots.all[b].phase { i < j }
    }
  }

  claim every edge in edges {
    every i, a in result {
      every j, b in result {
        if a == edge.earlier and b == edge.later and slots.is_within_phase(edge) { i < j }
      }
    }
  }

  claim every j, low in result {
    every i, high in result {
      if i < j and low < high and slots.all[low].phase == slots.all[high].phase {
        any edge in edges { edge.later == low and not result[..i].has(edge.earlier) }
      }
    }
  }

  ranks = precedence.ranks(slots.all.size, edges)
  var order = List<Size>.filled_by(slots.all.size, slot => slot)
  order.sort_by(slot => (slots.all[slot].phase, ranks[slot]))
  order
}

fn positions_in(order: [Size]) -> List<Size> {
  claim result.size == order.size
  claim every slot in order { slot < result.size and order.get(result[slot]) == slot }

  var positions = List<Size>.filled(order.size, 0)
  for position, slot in order { positions[slot] = position }
  positions
}

// A loop that spans phases has to have a wish that goes against them, and that wish makes a loop of
// two links by itself. Any other loop is made only of wishes.
fn find_loop(slots: Slots, firm: [Constraint], requests: ProofOnly<[Request]>) -> List<Link>? {
  proved require every slot in slots.all { slot.line.is_in(requests) }
  proved require every each in firm { each.is_firm_in(slots, requests) }
  claim if result is some(links) { conflicts.is_firm_loop(requests, links) }
  claim if result is none {
    every each in firm { not slots.is_against_phases(each.edge) }
  }

  if firm.first_where(each => slots.is_against_phases(each.edge)) is some(backward) {
    return [
      wish_link(slots, backward),
      phase_link(slots, backward.edge.later, backward.edge.earlier),
    ]
  }

  indexes = try precedence.find_loop(slots.all.size, edges_of(firm))
  indexes.map(index => wish_link(slots, firm[index]))
}

fn wish_link(slots: Slots, constraint: Constraint) -> Link {
  Link {
    earlier: slots.all[constraint.edge.earlier].holder,
    later: slots.all[constraint.edge.later].holder,
    reason: :wish(constraint.entry_wish()),
  }
}

fn phase_link(slots: Slots, earlier: Size, later: Size) -> Link {
  Link {
    earlier: slots.all[earlier].holder,
    later: slots.all[later].holder,
    reason: :phases(slots.all[earlier].phase, slots.all[later].phase),
  }
}
