// The terms and lemmas that the proof of `settle` uses.
part of layout

spec fn as_written(constraints: [Constraint]) -> [EntryWish] {
  constraints.map(each => EntryWish { owner: each.owner, wish: each.wish })
}

spec fn awake(slots: Slots, wishes: [EntryWish]) -> [EntryWish] {
  wishes.filter(made => slots.edge_for(made.owner, made.wish) is not none)
}

proof fn broken_edges_are_broken_wishes(layout: Layout, wishes: [EntryWish], found: [Constraint]) {
  require as_written(found) == awake(layout.slots, wishes)
  require every each in found {
    each.edge.holds_in(layout.slot_positions) == rules.is_respected(layout, each.owner, each.wish)
  }

  claim as_written(found.filter(each => not each.edge.holds_in(layout.slot_positions)))
    == wishes.filter(made => not rules.is_respected(layout, made.owner, made.wish))

  prove as_written(found.filter(each => not each.edge.holds_in(layout.slot_positions)))
    == as_written(found).filter(made => not rules.is_respected(layout, made.owner, made.wish))

  only_awake_wishes_break(layout, wishes)
}

proof fn only_awake_wishes_break(layout: Layout, wishes: [EntryWish]) {
  claim awake(layout.slots, wishes)
      .filter(made => not rules.is_respected(layout, made.owner, made.wish))
    == wishes.filter(made => not rules.is_respected(layout, made.owner, made.wish))

  if wishes.last() is some(last) {
    prove layout.slots.edge_for(last.owner, last.wish) is not none
      or rules.is_respected(layout, last.owner, last.wish)
    prove wishes == wishes[..wishes.size - 1] + [last]
    only_awake_wishes_break(layout, wishes[..wishes.size - 1])
  }
}

spec fn Constraint.is_firm_in(self, slots: Slots, requests: [Request]) -> Bool {
  slots.edge_for(@owner, @wish) == @edge
    and conflicts.is_firm_wish(requests, EntryWish { owner: @owner, wish: @wish })
}
