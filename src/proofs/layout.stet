// The terms and lemmas that the proof of `settle` uses.
part of layout

spec fn as_written(constraints: [Constraint]) -> [EntryWish] {
  constraints.map(each => EntryWish { owner: each.owner, wish: each.wish })
}

spec fn awake(slots: Slots, wishes: [EntryWish]) -> [EntryWish] {
  wishes.filter(made => slots.edge_for(made.owner, made.wish) is not none)
}

proof fn broken_edges_are_broken_wishes(layout: Layout, wishes: [EntryWish], found: [Constraint]) {
  require as_written(found) == awake(layout.slots, wishes)
  require every each in found {
    each.edge.holds_in(layout.slot_positions) == rules.is_respected(layout, each.owner, each.wish)
  }

  claim as_written(found.filter(each => not each.edge.holds_in(layout.slot_positions)))
    == wishes.filter(made => not rules.is_respected(layout, made.owner, made.wish))

  prove as_written(found.filter(each => not each.edge.holds_in(layout.slot_positions)))
    == as_written(found).filter(made => not rules.is_respected(layout, made.owner, made.wish))

  only_awake_wishes_break(layout, wishes)
}

proof fn only_awake_wishes_break(layout: Layout, wishes: [EntryWish]) {
  claim awake(layout.slots, wishes)
      .filter(made => not rules.is_respected(layout, made.owner, made.wish))
    == wishes.filter(made => not rules.is_respected(layout, made.owner, made.wish))

  if wishes.last() is some(last) { only_awake_wishes_break(layout, wishes[..wishes.size - 1]) }
}

spec fn Constraint.is_firm_in(self, slots: Slots, requests: [Request]) -> Bool {
  slots.edge_for(@owner, @wish) == @edge
    and conflicts.is_firm_wish(requests, EntryWish { owner: @owner, wish: @wish })
}

spec fn Constraint.is_lifted_in(self, nodes: [Node]) -> Bool {
  @edge.earlier < nodes.size and @edge.later < nodes.size and stands_for(nodes, @lifted, @edge)
}

spec fn are_siblings(nodes: [Node], edge: Edge) -> Bool {
  edge.earlier < nodes.size
    and edge.later < nodes.size
    and nodes[edge.earlier].seat == nodes[edge.later].seat
}

spec fn are_inverses(order: [Size], positions: [Size]) -> Bool {
  order.size == positions.size
    and (every at, slot in order { positions.get(slot) is some(position) and position == at })
    and every slot, position in positions { order.get(position) is some(found) and found == slot }
}

proof fn firm_edges_hold(forest: Forest, firm: [Constraint], kept: [Edge], ours: Ranking) {
  require keeps_seats(forest.nodes, ours), are_kept_by(kept, ours)
  require every each in firm { each.is_lifted_in(forest.nodes) }
  require every each in firm { not forest.forbids(each.lifted) }
  require every each in firm {
    if are_siblings(forest.nodes, each.lifted) { kept.has(each.lifted) }
  }

  claim every each in firm { each.edge.is_kept_by(ours) }
}

spec fn beats_every_rival(forest: Forest, firm: [Edge], soft: [Edge], ours: Ranking) -> Bool {
  every rival: Ranking {
    if keeps_seats(forest.nodes, rival) and are_kept_by(firm, rival) {
      wins_first_dispute(soft, ours, rival)
    }
  }
}

spec fn among_siblings(forest: Forest, edges: [Edge]) -> [Edge] {
  edges.filter(edge => forest.nodes.get(edge.earlier)?.seat == forest.nodes.get(edge.later)?.seat)
}

proof fn disputes_are_among_siblings(forest: Forest, edges: [Edge], ours: Ranking, rival: Ranking) {
  require keeps_seats(forest.nodes, ours), keeps_seats(forest.nodes, rival)
  require every edge in edges { are_close(forest.nodes, edge) }

  claim precedence.disputed(among_siblings(forest, edges), ours, rival)
    == precedence.disputed(edges, ours, rival)

  if edges.last() is some(last) {
    disputes_are_among_siblings(forest, edges[..edges.size - 1], ours, rival)
  }
}

// The rival's rank for each slot, and not for each position.
spec fn by_slot(layout: Layout, rival: Ranking) -> Ranking {
  Ranking { ranks: layout.slot_positions.map(position => rival.of(position)) }
}

// All that `settle` knows by the time that it has a layout, and that `drops_are_needed` relies on.
spec fn Layout.comes_from(
  self,
  requests: [Request],
  nodes: [Node],
  firm: [Constraint],
  soft: [Constraint],
) -> Bool {
  @lays_out(requests, nodes)
    and (every each in firm {
      each.is_firm_in(@slots, requests) and each.is_lifted_in(nodes)
    })
    and (every each in soft {
      @slots.edge_for(each.owner, each.wish) == each.edge and each.is_lifted_in(nodes)
    })
    and as_written(soft) == awake(@slots, wishes_of(requests, :soft))
}

proof fn drops_are_needed(
  requests: [Request],
  layout: Layout,
  forest: Forest,
  firm: [Constraint],
  soft: [Constraint],
) {
  spec ours = Ranking { ranks: layout.slot_positions }

  require layout.comes_from(requests, forest.nodes, firm, soft)
  require beats_every_rival(
    forest,
    firm.map(each => each.lifted),
    soft.map(each => each.lifted),
    ours,
  )

  claim rules.no_wish_is_dropped_needlessly(requests, layout)

  prove every rival: Ranking {
    if rules.is_allowed(requests, layout, rival)
        and rules.disputed(wishes_of(requests, :soft), layout, rival).first() is some(made) {
      rules.is_respected(layout, made.owner, made.wish)
    }
  } by {
    allowed_rival_keeps_edges(requests, layout, forest.nodes, firm, soft, rival)
    only_awake_wishes_are_disputed(layout, wishes_of(requests, :soft), rival)
    disputes_agree(layout, forest.nodes, soft, rival)
  }
}

proof fn allowed_rival_keeps_edges(
  requests: [Request],
  layout: Layout,
  nodes: [Node],
  firm: [Constraint],
  soft: [Constraint],
  rival: Ranking,
) {
  require layout.comes_from(requests, nodes, firm, soft), rules.is_allowed(requests, layout, rival)
  claim keeps_seats(nodes, by_slot(layout, rival))
  claim are_kept_by(firm.map(each => each.lifted), by_slot(layout, rival))

  rival_keeps_groups(
    requests,
    layout.slots,
    nodes,
    layout,
    layout.slot_positions,
    rival,
    by_slot(layout, rival),
  )
  prove keeps_phases(nodes, by_slot(layout, rival))
  prove every each in firm { each.edge.is_kept_by(by_slot(layout, rival)) }
  prove every each in firm { each.lifted.is_kept_by(by_slot(layout, rival)) }
}

proof fn edge_stands_for_wish(layout: Layout, each: Constraint, rival: Ranking) {
  require layout.slot_positions.all_distinct(position => position)
  require layout.slots.edge_for(each.owner, each.wish) == each.edge
  claim each.edge.is_kept_by(Ranking { ranks: layout.slot_positions })
    == rules.is_respected(layout, each.owner, each.wish)
  claim each.edge.is_kept_by(by_slot(layout, rival))
    == rules.would_be_respected(layout, rival, each.owner, each.wish)
}

proof fn only_awake_wishes_are_disputed(layout: Layout, wishes: [EntryWish], rival: Ranking) {
  claim rules.disputed(awake(layout.slots, wishes), layout, rival)
    == rules.disputed(wishes, layout, rival)

  if wishes.last() is some(last) {
    only_awake_wishes_are_disputed(layout, wishes[..wishes.size - 1], rival)
  }
}

proof fn disputes_agree(layout: Layout, nodes: [Node], soft: [Constraint], rival: Ranking) {
  spec ours = Ranking { ranks: layout.slot_positions }
  spec edges = precedence.disputed(soft.map(each => each.lifted), ours, by_slot(layout, rival))
  spec wishes = rules.disputed(as_written(soft), layout, rival)

  require layout.slot_positions.all_distinct(position => position)
  require every each in soft { layout.slots.edge_for(each.owner, each.wish) == each.edge }
  require every each in soft { each.is_lifted_in(nodes) }
  require keeps_groups(nodes, ours), keeps_groups(nodes, by_slot(layout, rival))

  claim edges.size == wishes.size
  claim if edges.size > 0 {
    edges[0].is_kept_by(ours) == rules.is_respected(layout, wishes[0].owner, wishes[0].wish)
  }

  if soft.last() is some(last) {
    edge_stands_for_wish(layout, last, rival)
    prove last.lifted.is_kept_by(ours) == last.edge.is_kept_by(ours)
    disputes_agree(layout, nodes, soft[..soft.size - 1], rival)
  }
}

// A slot only comes after a higher sibling if an edge holds it back.
spec fn lowest_slots_go_first(nodes: [Node], positions: [Size], edges: [Edge]) -> Bool {
  positions.size == nodes.size and every high in 0..positions.size {
    every low in 0..high {
      if nodes[low].seat == nodes[high].seat and positions[high] < positions[low] {
        any edge in edges {
          edge.later == low
            and edge.holds_in(positions)
            and positions[edge.earlier] >= positions[high]
        }
      }
    }
  }
}

// Whether a wish puts an entry of one end's group before an entry of the other's.
spec fn is_wished_for(slots: Slots, nodes: [Node], requests: [Request], lifted: Edge) -> Bool {
  any request in requests {
    any wish in request.wishes {
      slots.edge_for(request.key, wish) is some(edge)
        and is_in_group(nodes, edge.earlier, lifted.earlier)
        and is_in_group(nodes, edge.later, lifted.later)
    }
  }
}

proof fn wish_orders_groups(requests: [Request], layout: Layout, nodes: [Node], lifted: Edge) {
  require layout.lays_out(requests, nodes), are_siblings(nodes, lifted)
  require is_wished_for(layout.slots, nodes, requests, lifted)
  claim any request in requests {
    any wish in request.wishes {
      rules.orders_groups(
        requests,
        layout,
        request.key,
        wish,
        layout.slot_positions[lifted.earlier],
        layout.slot_positions[lifted.later],
      )
    }
  }

  prove every request in requests {
    every wish in request.wishes {
      if layout.slots.edge_for(request.key, wish) is some(edge)
          and is_in_group(nodes, edge.earlier, lifted.earlier)
          and is_in_group(nodes, edge.later, lifted.later) {
        rules.orders_groups(
          requests,
          layout,
          request.key,
          wish,
          layout.slot_positions[lifted.earlier],
          layout.slot_positions[lifted.later],
        )
      }
    }
  } by {
    if layout.slots.edge_for(request.key, wish) is some(edge) {
      group_has_chain(requests, layout, nodes, edge.earlier, lifted.earlier)
    }
  }
}

proof fn edge_holds_back(
  requests: [Request],
  layout: Layout,
  nodes: [Node],
  edge: Edge,
  turn: Int,
) {
  require layout.lays_out(requests, nodes), are_siblings(nodes, edge)
  require is_wished_for(layout.slots, nodes, requests, edge)
  require turn <= layout.slot_positions[edge.earlier] < layout.slot_positions[edge.later]
  claim rules.is_held_back(
    requests,
    layout,
    layout.slots.all[edge.later].line.place,
    turn,
    layout.slot_positions[edge.later],
  )

  wish_orders_groups(requests, layout, nodes, edge)
  sibling = requests[layout.slots.all[edge.earlier].origin]
  prove layout.position(sibling.key) == layout.slot_positions[edge.earlier]
  prove rules.are_siblings(layout, layout.slots.all[edge.later].line.place, sibling.place)
}

proof fn ties_go_by_key(requests: [Request], layout: Layout, nodes: [Node], kept: [Edge]) {
  require are_sorted_by_key(requests), layout.lays_out(requests, nodes)
  require every edge in kept {
    are_siblings(nodes, edge) and is_wished_for(layout.slots, nodes, requests, edge)
  }

  require lowest_slots_go_first(nodes, layout.slot_positions, kept)
  claim rules.keys_settle_ties(requests, layout)

  prove every i, low in requests {
    every j, high in requests {
      if low.key < high.key
          and rules.are_siblings(layout, low.place, high.place)
          and layout.slots.by_key.get(low.key) is some(a)
          and layout.slots.by_key.get(high.key) is some(b)
          and layout.slot_positions[b] < layout.slot_positions[a] {
        rules.is_held_back(
          requests,
          layout,
          low.place,
          layout.slot_positions[b],
          layout.slot_positions[a],
        )
      }
    }
  } by {
    if layout.slots.by_key.get(low.key) is some(a)
        and layout.slots.by_key.get(high.key) is some(b) {
      prove layout.slots.all[a].origin == i and layout.slots.all[b].origin == j
      prove a < b
      prove every edge in kept {
        if edge.later == a
            and edge.holds_in(layout.slot_positions)
            and layout.slot_positions[edge.earlier] >= layout.slot_positions[b] {
          rules.is_held_back(
            requests,
            layout,
            low.place,
            layout.slot_positions[b],
            layout.slot_positions[a],
          )
        }
      } by {
        edge_holds_back(requests, layout, nodes, edge, layout.slot_positions[b])
      }
    }
  }
}
