// Works out the order from the requests alone.
part loops, proofs/layout, proofs/groups, proofs/loops

import ./conflicts
import ./forest as forests {
  Forest, Node, are_close, is_in_group, keeps_groups, keeps_phases, keeps_ranks, keeps_seats,
  stands_for,
}
import ./lines { Line }
import ./precedence { Edge, are_kept_by, wins_first_dispute }
import ./ranking { Ranking }
import ./reachability
import ./refusals { Link, Reason, Refusal }
import ./requests { EntryWish, Request, Strength, Wish, are_sorted_by_key, made_by, wishes_of }
import ./rules
import ./slots { Slots }

pub type Layout {
  pub readonly order: List<Text>,
  pub readonly dropped: List<EntryWish>,
  slots: Slots,
  slot_positions: List<Size>,
}
  claim @slot_positions.size == @slots.all.size
  claim every position in @slot_positions { position < @order.size }

pub fn Layout.holder(self, key: Str) -> Str? {
  from self

  @order[try @position(key)]
}

pub fn Layout.position(self, key: Str) -> Size? { @slot_positions[try @slots.by_key.get(key)] }

// A wish between present entries, the slots that it puts in order, and the groups that this moves.
data Constraint { owner: Str, wish: read Wish, edge: Edge, lifted: Edge }

fn Constraint.entry_wish(self) -> EntryWish { EntryWish { owner: @owner, wish: @wish } }

// Ties are settled by the order of the requests, so the caller keeps them sorted by key.
pub fn settle(requests: [Request]) -> Layout fails Refusal {
  proved require are_sorted_by_key(requests)
  claim terminates
  claim if fails refusal { conflicts.is_real(requests, refusal) }

  // The entries don't conflict.
  claim if succeeds { conflicts.replacements_agree(requests) }
  claim if succeeds { conflicts.attachments_agree(requests) }

  // The order has just the entries that it should.
  claim if succeeds { rules.absent_keys_have_no_place(requests, result) }
  claim if succeeds { rules.order_has_no_extras(requests, result) }
  claim if succeeds { rules.order_loses_nothing(requests, result) }

  // Each entry has the place that it asked for.
  claim if succeeds { rules.keeps_places(requests, result) }
  claim if succeeds { rules.attached_entries_stay_close(requests, result) }
  claim if succeeds { rules.groups_keep_phases(requests, result) }

  // Firm wishes, then soft ones and then keys decide the rest.
  claim if succeeds { rules.firm_wishes_hold(requests, result) }
  claim if succeeds { rules.dropped_list_is_exact(requests, result) }
  claim if succeeds { rules.no_wish_is_dropped_needlessly(requests, result) }
  claim if succeeds { rules.keys_settle_ties(requests, result) }

  slots = Slots.of(requests)
  forest = slots.forest(requests)
  firm = constraints(slots, forest, requests, :firm)
  if find_firm_loop(slots, forest, firm, requests) is some(links) { fail :firm_loop(links) }

  soft = constraints(slots, forest, requests, :soft)
  kept = edges_to_keep(forest, edges_of(firm), edges_of(soft))
  (order, slot_positions) = arrange(forest, kept)

  layout = Layout {
    order: order.map(slot => slots.all[slot].holder),
    dropped: broken_wishes(soft, slot_positions),
    slots,
    slot_positions,
  }

  proof broken_edges_are_broken_wishes(layout, wishes_of(requests, :soft), soft)
  spec ours = Ranking { ranks: layout.slot_positions }
  proof firm_edges_hold(forest, firm, kept, ours)
  proof places_are_kept(requests, layout, forest.nodes)
  proof attached_slots_stay_close(requests, layout, forest.nodes)
  proof attached_slots_keep_phases(requests, layout, forest.nodes)
  proof drops_are_needed(requests, layout, forest, firm, soft)
  proof ties_go_by_key(requests, layout, forest.nodes, kept)
  layout
}

fn constraints(
  slots: Slots,
  forest: Forest,
  requests: [Request],
  strength: Strength,
) -> List<Constraint> {
  from requests
  proved require forest.nodes.size == slots.all.size
  claim as_written(result) == awake(slots, wishes_of(requests, strength))
  claim every each in result { slots.edge_for(each.owner, each.wish) == each.edge }
  claim every each in result { each.is_lifted_in(forest.nodes) }

  // These two follow from the first claim, but the proof of `settle` needs them wish by wish.
  claim every request in requests {
    every wish in request.wishes {
      if wish.strength == strength { is_covered(slots, request.key, wish, result) }
    }
  }

  claim every each in result {
    each.wish.strength == strength
      and any request in requests { request.key == each.owner and request.wishes.has(each.wish) }
  }

  var found = List<Constraint>()
  for done, request in requests {
    invariant as_written(found) == awake(slots, wishes_of(requests[..done], strength))

    for at, wish in request.wishes {
      invariant as_written(found)
        == awake(slots, wishes_of(requests[..done], strength))
          + awake(slots, made_by(request.key, request.wishes[..at], strength))

      if wish.strength == strength and slots.edge_for(request.key, wish) is some(edge) {
        found.push(Constraint { owner: request.key, wish, edge, lifted: forest.lift(edge) })
      }
    }
  }

  found
}

spec fn is_covered(slots: Slots, owner: Text, wish: Wish, found: [Constraint]) -> Bool {
  slots.edge_for(owner, wish) is none
    or any each in found { each.owner == owner and each.wish == wish }
}

fn broken_wishes(constraints: [Constraint], positions: [Size]) -> List<EntryWish> {
  claim result == as_written(constraints.filter(each => not each.edge.holds_in(positions)))

  constraints
    .filter(each => positions[each.edge.earlier] >= positions[each.edge.later])
    .map(each => each.entry_wish())
}

fn edges_of(constraints: [Constraint]) -> List<Edge> { constraints.map(each => each.lifted) }

// The seats alone decide an edge that isn't between siblings, so it mustn't sway their order.
fn edges_to_keep(forest: Forest, firm: [Edge], soft: [Edge]) -> List<Edge> {
  proved require every edge in soft { are_close(forest.nodes, edge) }
  claim every edge in firm {
    if forest.joins_siblings(edge) { result.has(edge) }
  }

  claim every edge in result {
    forest.joins_siblings(edge) and (firm.has(edge) or soft.has(edge))
  }

  claim every ours: Ranking {
    if are_kept_by(result, ours) and keeps_seats(forest.nodes, ours) {
      beats_every_rival(forest, firm, soft, ours)
    }
  }

  firm_within = firm.filter(edge => forest.joins_siblings(edge))
  soft_within = soft.filter(edge => forest.joins_siblings(edge))

  prove every ours: Ranking {
    every rival: Ranking {
      if keeps_seats(forest.nodes, ours) and keeps_seats(forest.nodes, rival) {
        precedence.disputed(soft_within, ours, rival) == precedence.disputed(soft, ours, rival)
      }
    }
  } by {
    disputes_are_among_siblings(forest, soft, ours, rival)
  }

  reachability.with_compatible(forest.nodes.size, firm_within, soft_within)
}

// Returns the slots in their final order, and each one's position there. The edges have no loop.
fn arrange(forest: Forest, edges: [Edge]) -> (List<Size>, List<Size>) {
  proved require every edge in edges { are_siblings(forest.nodes, edge) }
  claim are_inverses(result.0, result.1), result.1.size == forest.nodes.size
  claim keeps_seats(forest.nodes, Ranking { ranks: result.1 })
  claim are_kept_by(edges, Ranking { ranks: result.1 })
  claim lowest_slots_go_first(forest.nodes, result.1, edges)

  ranks = precedence.ranks(forest.nodes.size, edges)
  order = forest.flatten(ranks)
  positions = positions_in(order)
  (order, positions)
}

fn positions_in(order: [Size]) -> List<Size> {
  claim result.size == order.size
  claim every slot in order { slot < result.size and order.get(result[slot]) == slot }

  var positions = List<Size>.filled(order.size, 0)
  for position, slot in order { positions[slot] = position }
  positions
}
