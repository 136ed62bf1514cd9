// The terms and lemmas that show a firm loop to be a real conflict.
part of layout

// No order that keeps the phases and the groups grants all of these wishes.
spec fn are_in_conflict(nodes: [Node], wishes: [Constraint]) -> Bool {
  every ranking: Ranking {
    if keeps_seats(nodes, ranking) {
      any each in wishes { not each.edge.is_kept_by(ranking) }
    }
  }
}

spec fn show_conflict(nodes: [Node], steps: [Step]) -> Bool {
  every ranking: Ranking {
    if keeps_seats(nodes, ranking) {
      any step in steps { step is :wish(each) and not each.edge.is_kept_by(ranking) }
    }
  }
}

spec fn Step.is_from(self, nodes: [Node], firm: [Constraint]) -> Bool {
  match self {
    :wish(each) => firm.has(each)
    :seats(edge) => forests.is_step(nodes, edge)
  }
}

spec fn Step.is_true_of(self, slots: Slots, nodes: [Node], requests: [Request]) -> Bool {
  match self {
    :wish(each) => each.is_firm_in(slots, requests)
    :seats(edge) => forests.is_step(nodes, edge)
  }
}

proof fn loop_is_conflict(nodes: [Node], wishes: [Constraint]) {
  require wishes.size > 0, every each in wishes { each.is_lifted_in(nodes) }
  require every at in 1..wishes.size { wishes[at - 1].lifted.later == wishes[at].lifted.earlier }
  require wishes[wishes.size - 1].lifted.later == wishes[0].lifted.earlier
  claim are_in_conflict(nodes, wishes)

  prove every ranking: Ranking {
    if keeps_seats(nodes, ranking) {
      any each in wishes { not each.edge.is_kept_by(ranking) }
    }
  } by {
    if every each in wishes { each.edge.is_kept_by(ranking) } {
      chain_goes_forward(wishes, ranking, wishes.size - 1)
    }
  }
}

proof fn chain_goes_forward(wishes: [Constraint], ranking: Ranking, last: Int) {
  require 0 <= last < wishes.size, every each in wishes { each.lifted.is_kept_by(ranking) }
  require every at in 1..wishes.size { wishes[at - 1].lifted.later == wishes[at].lifted.earlier }
  claim ranking.of(wishes[0].lifted.earlier) < ranking.of(wishes[last].lifted.later)

  if last > 0 { chain_goes_forward(wishes, ranking, last - 1) }
}

proof fn line_shares_position(requests: [Request], layout: Layout, line: Line) {
  require rules.places_are_given(requests, layout), line.is_in(requests)
  claim every key in line.keys { layout.position(key) == layout.position(line.keys[0]) }
}

proof fn slot_is_present(
  requests: [Request],
  slots: Slots,
  nodes: [Node],
  layout: Layout,
  slot: Int,
) {
  require are_in_step(requests, slots, nodes), rules.places_are_given(requests, layout)
  require 0 <= slot < nodes.size
  claim layout.position(slots.all[slot].line.keys[0]) is not none
  decreases nodes[slot].depth

  if nodes[slot].seat.anchor() is some(anchor) {
    slot_is_present(requests, slots, nodes, layout, anchor)
    line_shares_position(requests, layout, slots.all[anchor].line)
  }
}

// Where any layout has each slot.
spec fn positions_of(slots: Slots, layout: Layout) -> [Size] {
  slots.all.map(slot => layout.position(slot.line.keys.first() else "") else 0)
}

proof fn any_layout_has_slots(requests: [Request], slots: Slots, nodes: [Node], layout: Layout) {
  spec positions = positions_of(slots, layout)

  require are_in_step(requests, slots, nodes)
  require rules.places_are_given(requests, layout), rules.originals_are_apart(requests, layout)

  claim has_slots_at(layout, slots, positions)

  prove every key, slot in slots.by_key { layout.position(key) == positions[slot] } by {
    slot_is_present(requests, slots, nodes, layout, slot)
    line_shares_position(requests, layout, slots.all[slot].line)
  }
}

proof fn any_layout_keeps_seats(requests: [Request], slots: Slots, nodes: [Node], layout: Layout) {
  spec positions = positions_of(slots, layout)
  spec ranking = Ranking { ranks: positions }

  require are_in_step(requests, slots, nodes), rules.keeps_places(requests, layout)

  claim has_slots_at(layout, slots, positions), keeps_seats(nodes, ranking)

  any_layout_has_slots(requests, slots, nodes, layout)

  rival_keeps_groups(requests, slots, nodes, layout, positions, rules.unmoved(layout), ranking)
}

spec fn Step.is_shown_as(self, slots: Slots, link: Link) -> Bool {
  slots.all.get(@edge().earlier)?.holder == link.earlier
    and slots.all.get(@edge().later)?.holder == link.later
    and if self is :wish(each) {
      link.reason is :wish(made) and slots.edge_for(made.owner, made.wish) == each.edge
    }
}

spec fn form_loop(steps: [Step]) -> Bool {
  steps.size > 0
    and (every at in 1..steps.size { steps[at - 1].edge().later == steps[at].edge().earlier })
    and steps[steps.size - 1].edge().later == steps[0].edge().earlier
}

proof fn links_join_up(slots: Slots, steps: [Step], links: [Link]) {
  require form_loop(steps), links.size == steps.size
  require every at, step in steps { step.is_shown_as(slots, links[at]) }
  claim every at in 1..links.size { links[at - 1].later == links[at].earlier }
  claim links[links.size - 1].later == links[0].earlier
}

proof fn no_layout_grants_all(
  requests: [Request],
  slots: Slots,
  nodes: [Node],
  steps: [Step],
  links: [Link],
  layout: Layout,
) {
  require are_in_step(requests, slots, nodes), rules.keeps_places(requests, layout)
  require show_conflict(nodes, steps), links.size == steps.size
  require every at, step in steps { step.is_shown_as(slots, links[at]) }

  claim conflicts.has_all_but_breaks_one(layout, links)

  any_layout_keeps_seats(requests, slots, nodes, layout)
}
