// The terms and lemmas that the proof of `settle` uses.
part of layout

spec fn as_written(constraints: [Constraint]) -> [EntryWish] {
  constraints.map(each => EntryWish { owner: each.owner, wish: each.wish })
}

spec fn awake(slots: Slots, wishes: [EntryWish]) -> [EntryWish] {
  wishes.filter(made => slots.edge_for(made.owner, made.wish) is not none)
}

proof fn broken_edges_are_broken_wishes(layout: Layout, wishes: [EntryWish], found: [Constraint]) {
  require as_written(found) == awake(layout.slots, wishes)
  require every each in found {
    each.edge.holds_in(layout.slot_positions) == rules.is_respected(layout, each.owner, each.wish)
  }

  claim as_written(found.filter(each => not each.edge.holds_in(layout.slot_positions)))
    == wishes.filter(made => not rules.is_respected(layout, made.owner, made.wish))

  prove as_written(found.filter(each => not each.edge.holds_in(layout.slot_positions)))
    == as_written(found).filter(made => not rules.is_respected(layout, made.owner, made.wish))

  only_awake_wishes_break(layout, wishes)
}

proof fn only_awake_wishes_break(layout: Layout, wishes: [EntryWish]) {
  claim awake(layout.slots, wishes)
      .filter(made => not rules.is_respected(layout, made.owner, made.wish))
    == wishes.filter(made => not rules.is_respected(layout, made.owner, made.wish))

  if wishes.last() is some(last) { only_awake_wishes_break(layout, wishes[..wishes.size - 1]) }
}

spec fn Constraint.is_firm_in(self, slots: Slots, requests: [Request]) -> Bool {
  slots.edge_for(@owner, @wish) == @edge
    and conflicts.is_firm_wish(requests, EntryWish { owner: @owner, wish: @wish })
}

spec fn keeps_seats(forest: Forest, ranking: Ranking) -> Bool {
  every a, first in forest.nodes {
    every b, second in forest.nodes {
      if first.seat is :phase(low) and second.seat is :phase(high) and low < high {
        ranking.of(a) < ranking.of(b)
      }
    }
  }
}

spec fn beats_every_rival(forest: Forest, firm: [Edge], soft: [Edge], ours: Ranking) -> Bool {
  every rival: Ranking {
    if keeps_seats(forest, rival) and are_kept_by(firm, rival) {
      wins_first_dispute(soft, ours, rival)
    }
  }
}

spec fn among_siblings(forest: Forest, edges: [Edge]) -> [Edge] {
  edges.filter(edge => forest.nodes.get(edge.earlier)?.seat == forest.nodes.get(edge.later)?.seat)
}

proof fn disputes_are_among_siblings(forest: Forest, edges: [Edge], ours: Ranking, rival: Ranking) {
  require keeps_seats(forest, ours), keeps_seats(forest, rival)
  require every edge in edges {
    edge.earlier < forest.nodes.size and edge.later < forest.nodes.size
  }

  claim precedence.disputed(among_siblings(forest, edges), ours, rival)
    == precedence.disputed(edges, ours, rival)

  if edges.last() is some(last) {
    disputes_are_among_siblings(forest, edges[..edges.size - 1], ours, rival)
  }
}

// The rival's rank for each slot, and not for each position.
spec fn by_slot(layout: Layout, rival: Ranking) -> Ranking {
  Ranking { ranks: layout.slot_positions.map(position => rival.of(position)) }
}

// All that `settle` knows by the time that it has a layout, and that `drops_are_needed` relies on.
spec fn Layout.comes_from(
  self,
  requests: [Request],
  firm: [Constraint],
  soft: [Constraint],
) -> Bool {
  @slot_positions.all_distinct(position => position)
    and (every slot in @slots.all { slot.line.is_in(requests) })
    and (every each in firm { each.is_firm_in(@slots, requests) })
    and (every each in soft { @slots.edge_for(each.owner, each.wish) == each.edge })
    and as_written(soft) == awake(@slots, wishes_of(requests, :soft))
}

proof fn drops_are_needed(
  requests: [Request],
  layout: Layout,
  firm: [Constraint],
  soft: [Constraint],
) {
  spec ours = Ranking { ranks: layout.slot_positions }

  require layout.comes_from(requests, firm, soft)
  require beats_every_rival(
    layout.slots.forest(requests),
    firm.map(each => each.edge),
    soft.map(each => each.edge),
    ours,
  )

  claim rules.no_wish_is_dropped_needlessly(requests, layout)

  prove every rival: Ranking {
    if rules.is_allowed(requests, layout, rival)
        and rules.disputed(wishes_of(requests, :soft), layout, rival).first() is some(made) {
      rules.is_respected(layout, made.owner, made.wish)
    }
  } by {
    allowed_rival_keeps_edges(requests, layout, firm, soft, rival)
    only_awake_wishes_are_disputed(layout, wishes_of(requests, :soft), rival)
    disputes_agree(layout, soft, rival)
  }
}

proof fn allowed_rival_keeps_edges(
  requests: [Request],
  layout: Layout,
  firm: [Constraint],
  soft: [Constraint],
  rival: Ranking,
) {
  require layout.comes_from(requests, firm, soft), rules.is_allowed(requests, layout, rival)
  claim keeps_seats(layout.slots.forest(requests), by_slot(layout, rival))
  claim are_kept_by(firm.map(each => each.edge), by_slot(layout, rival))

  prove every each in firm { each.edge.is_kept_by(by_slot(layout, rival)) }
}

proof fn edge_stands_for_wish(layout: Layout, each: Constraint, rival: Ranking) {
  require layout.slot_positions.all_distinct(position => position)
  require layout.slots.edge_for(each.owner, each.wish) == each.edge
  claim each.edge.is_kept_by(Ranking { ranks: layout.slot_positions })
    == rules.is_respected(layout, each.owner, each.wish)
  claim each.edge.is_kept_by(by_slot(layout, rival))
    == rules.would_be_respected(layout, rival, each.owner, each.wish)
}

proof fn only_awake_wishes_are_disputed(layout: Layout, wishes: [EntryWish], rival: Ranking) {
  claim rules.disputed(awake(layout.slots, wishes), layout, rival)
    == rules.disputed(wishes, layout, rival)

  if wishes.last() is some(last) {
    only_awake_wishes_are_disputed(layout, wishes[..wishes.size - 1], rival)
  }
}

proof fn disputes_agree(layout: Layout, soft: [Constraint], rival: Ranking) {
  spec ours = Ranking { ranks: layout.slot_positions }
  spec edges = precedence.disputed(soft.map(each => each.edge), ours, by_slot(layout, rival))
  spec wishes = rules.disputed(as_written(soft), layout, rival)

  require layout.slot_positions.all_distinct(position => position)
  require every each in soft { layout.slots.edge_for(each.owner, each.wish) == each.edge }

  claim edges.size == wishes.size
  claim if edges.size > 0 {
    edges[0].is_kept_by(ours) == rules.is_respected(layout, wishes[0].owner, wishes[0].wish)
  }

  if soft.last() is some(last) {
    edge_stands_for_wish(layout, last, rival)
    disputes_agree(layout, soft[..soft.size - 1], rival)
  }
}

// A slot only comes after a higher one of its phase if an edge holds it back.
spec fn lowest_slots_go_first(slots: Slots, positions: [Size], edges: [Edge]) -> Bool {
  positions.size == slots.all.size and every high in 0..positions.size {
    every low in 0..high {
      if slots.all[low].line.place == slots.all[high].line.place
          and positions[high] < positions[low] {
        any edge in edges {
          edge.later == low
            and edge.holds_in(positions)
            and positions[edge.earlier] >= positions[high]
        }
      }
    }
  }
}

spec fn is_wished_for(slots: Slots, requests: [Request], edge: Edge) -> Bool {
  any request in requests {
    any wish in request.wishes { slots.edge_for(request.key, wish) == edge }
  }
}

proof fn ties_go_by_key(requests: [Request], layout: Layout, kept: [Edge]) {
  require are_sorted_by_key(requests), layout.slots.are_in_order_of(requests)
  require every request in requests { layout.slots.gives_place(request) }
  require every edge in kept { is_wished_for(layout.slots, requests, edge) }
  require lowest_slots_go_first(layout.slots, layout.slot_positions, kept)
  claim rules.keys_settle_ties(requests, layout)
}
