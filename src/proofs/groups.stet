// Carries facts about groups between the forest's numbered nodes and the rules' keys and positions.
part of layout

// The slots are those of the requests, and the nodes are those of the slots.
spec fn are_in_step(requests: [Request], slots: Slots, nodes: [Node]) -> Bool {
  slots.are_made_by(requests)
    and slots.are_seated_in(nodes)
    and forests.are_well_formed(nodes)
    and every slot in slots.all { slot.line.is_in(requests) }
}

spec fn Layout.lays_out(self, requests: [Request], nodes: [Node]) -> Bool {
  are_in_step(requests, @slots, nodes)
    and @slot_positions.all_distinct(position => position)
    and keeps_seats(nodes, Ranking { ranks: @slot_positions })
}

// A layout, which needn't be the one that was settled, has each slot's keys at one position.
spec fn has_slots_at(layout: Layout, slots: Slots, positions: [Size]) -> Bool {
  positions.size == slots.all.size
    and positions.all_distinct(position => position)
    and every key, slot in slots.by_key { layout.position(key) == positions[slot] }
}

proof fn slot_has_request(
  requests: [Request],
  slots: Slots,
  nodes: [Node],
  layout: Layout,
  positions: [Size],
  slot: Int,
) {
  spec request = requests[slots.all[slot].origin]

  require are_in_step(requests, slots, nodes), has_slots_at(layout, slots, positions)
  require 0 <= slot < nodes.size

  claim slots.all[slot].origin < requests.size
  claim request.place is not :instead_of(_) and layout.position(request.key) == positions[slot]
  claim match nodes[slot].seat {
    :phase(phase) => request.place == :phase(phase)
    :before(anchor) => request.place is :right_before(_)
      and rules.anchor_position(layout, request.place) == positions[anchor]
    :after(anchor) => request.place is :right_after(_)
      and rules.anchor_position(layout, request.place) == positions[anchor]
  }
}

proof fn rival_keeps_groups(
  requests: [Request],
  slots: Slots,
  nodes: [Node],
  layout: Layout,
  positions: [Size],
  rival: Ranking,
  ranking: Ranking,
) {
  require are_in_step(requests, slots, nodes), has_slots_at(layout, slots, positions)
  require every slot, position in positions { ranking.of(slot) == rival.of(position) }
  require rules.would_keep_groups(requests, layout, rival)
  claim keeps_groups(nodes, ranking)

  prove every at, node in nodes {
    match node.seat {
      :phase(_) => true
      :before(anchor) => ranking.of(at) < ranking.of(anchor)
      :after(anchor) => ranking.of(anchor) < ranking.of(at)
    }
  }

  prove every at, node in nodes {
    every other_at, other in nodes {
      if node.seat.anchor() is some(anchor)
          and other_at != anchor
          and ranking.is_between(other_at, at, anchor) {
        other.seat.anchor() is some(next) and ranking.is_between(next, at, anchor)
      }
    }
  } by {
    slot_has_request(requests, slots, nodes, layout, positions, at)
    slot_has_request(requests, slots, nodes, layout, positions, other_at)
  }
}

// A present entry that replaces nothing has the seat that it asked for.
spec fn Layout.seats(self, nodes: [Node], request: Request) -> Bool {
  if request.place is not :instead_of(_) and @slots.by_key.get(request.key) is some(slot) {
    slot < nodes.size and @slots.seat_for(request.place) == nodes[slot].seat
  }
}

proof fn requests_are_seated(requests: [Request], layout: Layout, nodes: [Node]) {
  require are_in_step(requests, layout.slots, nodes)
  claim every request in requests { layout.seats(nodes, request) }
}

proof fn places_are_kept(requests: [Request], layout: Layout, nodes: [Node]) {
  require layout.lays_out(requests, nodes)
  require every request in requests { layout.slots.gives_place(request) }
  claim rules.keeps_places(requests, layout)

  groups_are_kept(requests, layout, nodes)
}

proof fn groups_are_kept(requests: [Request], layout: Layout, nodes: [Node]) {
  spec ours = Ranking { ranks: layout.slot_positions }

  require every request in requests { layout.seats(nodes, request) }
  require nodes.size == layout.slot_positions.size,
    forests.are_well_formed(nodes),
    keeps_groups(nodes, ours)

  claim rules.would_keep_groups(requests, layout, rules.unmoved(layout))
}

proof fn group_has_chain(requests: [Request], layout: Layout, nodes: [Node], slot: Int, top: Int) {
  spec positions = layout.slot_positions

  require layout.lays_out(requests, nodes), 0 <= slot < nodes.size, 0 <= top < nodes.size
  require is_in_group(nodes, slot, top)

  claim rules.is_in_group(requests, layout, positions[slot], positions[top])

  decreases nodes[slot].depth

  if slot == top {
    prove rules.Chain { positions: [positions[top]] }.leads(
      requests,
      layout,
      positions[top],
      positions[slot],
    )
  } else if nodes[slot].seat.anchor() is some(anchor) {
    group_has_chain(requests, layout, nodes, anchor, top)
    slot_has_request(requests, layout.slots, nodes, layout, positions, slot)
    chain_grows(requests, layout, positions[top], positions[anchor], positions[slot])
  }
}

proof fn chain_grows(requests: [Request], layout: Layout, top: Int, anchor: Int, at: Int) {
  require rules.is_in_group(requests, layout, anchor, top),
    rules.is_attached(requests, layout, at, anchor)
  claim rules.is_in_group(requests, layout, at, top)

  prove every chain: rules.Chain {
    if chain.leads(requests, layout, top, anchor) { rules.is_in_group(requests, layout, at, top) }
  } by {
    prove rules.Chain { positions: chain.positions + [at] }.leads(requests, layout, top, at)
  }
}

proof fn attached_slots_stay_close(requests: [Request], layout: Layout, nodes: [Node]) {
  spec positions = layout.slot_positions
  spec ours = Ranking { ranks: layout.slot_positions }

  require layout.lays_out(requests, nodes)
  require every at in 0..layout.order.size { positions.has(at) }

  claim rules.attached_entries_stay_close(requests, layout)

  requests_are_seated(requests, layout, nodes)
  prove every slot, node in nodes {
    every other in 0..nodes.size {
      if node.seat.anchor() is some(anchor) and ours.is_between(other, slot, anchor) {
        rules.is_in_group(requests, layout, positions[other], positions[anchor])
      }
    }
  } by {
    if node.seat.anchor() is some(anchor) {
      forests.between_is_in_group(nodes, ours, slot, anchor, other)
      group_has_chain(requests, layout, nodes, other, anchor)
    }
  }
}

// Whether the slot at a position is in another slot's group.
spec fn holds_member(positions: [Size], nodes: [Node], at: Int, top: Int) -> Bool {
  any slot, position in positions { position == at and is_in_group(nodes, slot, top) }
}

proof fn chain_stays_in_group(
  requests: [Request],
  layout: Layout,
  nodes: [Node],
  top: Int,
  chain: rules.Chain,
  end: Int,
  step: Int,
) {
  require layout.lays_out(requests, nodes), 0 <= top < nodes.size
  require chain.leads(requests, layout, layout.slot_positions[top], end),
    0 <= step < chain.positions.size
  claim holds_member(layout.slot_positions, nodes, chain.positions[step], top)
  decreases step

  if step > 0 {
    chain_stays_in_group(requests, layout, nodes, top, chain, end, step - 1)
    attached_joins_group(
      requests,
      layout,
      nodes,
      top,
      chain.positions[step - 1],
      chain.positions[step],
    )
  }
}

proof fn attached_joins_group(
  requests: [Request],
  layout: Layout,
  nodes: [Node],
  top: Int,
  anchor_at: Int,
  at: Int,
) {
  require layout.lays_out(requests, nodes), rules.is_attached(requests, layout, at, anchor_at)
  require holds_member(layout.slot_positions, nodes, anchor_at, top)
  claim holds_member(layout.slot_positions, nodes, at, top)
}

proof fn member_is_in_group(requests: [Request], layout: Layout, nodes: [Node], top: Int, at: Int) {
  require layout.lays_out(requests, nodes), 0 <= top < nodes.size
  require rules.is_in_group(requests, layout, at, layout.slot_positions[top])
  claim holds_member(layout.slot_positions, nodes, at, top)

  prove every chain: rules.Chain {
    if chain.leads(requests, layout, layout.slot_positions[top], at) {
      holds_member(layout.slot_positions, nodes, at, top)
    }
  } by {
    chain_stays_in_group(requests, layout, nodes, top, chain, at, chain.positions.size - 1)
  }
}

proof fn attached_slots_keep_phases(requests: [Request], layout: Layout, nodes: [Node]) {
  spec positions = layout.slot_positions
  spec ours = Ranking { ranks: layout.slot_positions }

  require layout.lays_out(requests, nodes)

  claim rules.groups_keep_phases(requests, layout)

  requests_are_seated(requests, layout, nodes)
  prove every a in 0..nodes.size {
    every b in 0..nodes.size {
      every first in 0..layout.order.size {
        every second in 0..layout.order.size {
          if nodes[a].seat is :phase(low)
              and nodes[b].seat is :phase(high)
              and low < high
              and rules.is_in_group(requests, layout, first, positions[a])
              and rules.is_in_group(requests, layout, second, positions[b]) {
            first < second
          }
        }
      }
    }
  } by {
    member_is_in_group(requests, layout, nodes, a, first)
    member_is_in_group(requests, layout, nodes, b, second)
    prove every x in 0..nodes.size {
      every y in 0..nodes.size {
        if is_in_group(nodes, x, a) and is_in_group(nodes, y, b) { positions[x] < positions[y] }
      }
    } by {
      forests.members_follow_tops(nodes, ours, x, a, y, b)
    }
  }
}
