// Finds firm wishes that can't all hold, and shows them as a loop.
part of layout

// One link of a loop: a wish, or an attachment or two phases that the seats give.
type Step = wish(Constraint) | seats(Edge)

fn Step.edge(self) -> Edge {
  match self {
    :wish(constraint) => constraint.edge
    :seats(edge) => edge
  }
}

fn find_firm_loop(
  slots: Slots,
  forest: Forest,
  firm: [Constraint],
  requests: [Request],
) -> List<Link>? {
  proved require are_in_step(requests, slots, forest.nodes)
  proved require every each in firm {
    each.is_firm_in(slots, requests) and each.is_lifted_in(forest.nodes)
  }

  claim if result is some(links) { conflicts.is_firm_loop(requests, links) }
  claim if result is none {
    every each in firm { not forest.forbids(each.lifted) }
  }

  steps = steps_through(forest, try find_conflict(forest, firm))
  if steps.any(step => step is :seats(edge) and forest.is_attachment(edge)) {
    links_for(slots, forest, without_detours(forest, steps, firm), requests)
  } else {
    links_for(slots, forest, steps, requests)
  }
}

// A wish that goes against the phases or a side is a conflict by itself. Any other conflict is a
// loop of wishes among the groups of siblings. This takes the nearest of the first kind or the
// deepest of the second, so that no smaller conflict lies along the attachments that are shown.
fn find_conflict(forest: Forest, firm: [Constraint]) -> List<Constraint>? {
  proved require every each in firm { each.is_lifted_in(forest.nodes) }
  claim if result is some(wishes) {
    are_in_conflict(forest.nodes, wishes) and every each in wishes { firm.has(each) }
  }

  claim if result is none {
    every each in firm { not forest.forbids(each.lifted) }
  }

  backward = firm.filter(each => forest.forbids(each.lifted))
  if backward.min_by(each => forest.distance(each.edge)) is some(nearest) {
    prove every ranking: Ranking {
      if keeps_seats(forest.nodes, ranking) { not nearest.edge.is_kept_by(ranking) }
    } by {
      forests.seats_decide(forest, nearest.lifted, ranking)
    }

    return [nearest]
  }

  var deepest_first = List<Size>.filled_by(firm.size, at => at)
  deepest_first.sort_by(at => -forest.nodes[firm[at].lifted.earlier].depth)
  indexes = try precedence.find_loop(forest.nodes.size, deepest_first.map(at => firm[at].lifted))
  wishes = indexes.map(index => firm[deepest_first[index]])
  proof loop_is_conflict(forest.nodes, wishes)
  wishes
}

// Attachments and phases lead from the end of each wish to the start of the next.
fn steps_through(forest: Forest, wishes: [Constraint]) -> List<Step> {
  proved require every each in wishes { each.is_lifted_in(forest.nodes) }
  claim every step in result { step.is_from(forest.nodes, wishes) }
  claim every each in wishes {
    any step in result { step is :wish(shown) and shown.edge == each.edge }
  }

  var steps = List<Step>()
  for at, wish in wishes {
    next = wishes[if at + 1 < wishes.size { at + 1 } else { 0 }]
    steps.push(:wish(wish))
    for edge in forest.route(wish.edge.later, next.edge.earlier) { steps.push(:seats(edge)) }
  }

  steps
}

// Takes any firm wish that skips part of a loop, or that does the work of one of its attachments.
// The loop begins with a wish, and each of its wishes begins a stretch. A wish that leads back
// within a stretch is no shortcut, since it only agrees with the attachments there.
fn without_detours(forest: Forest, steps: [Step], firm: [Constraint]) -> List<Step> {
  proved require every each in firm { each.is_lifted_in(forest.nodes) }
  proved require every step in steps { step.is_from(forest.nodes, firm) }
  claim every step in result { step.is_from(forest.nodes, firm) }
  claim show_conflict(forest.nodes, result)

  var stops = Map<Size, Stop>(), choices = Map<Edge, Step>(), stretch = 0
  for at, step in steps {
    if step is :wish(_) { stretch += 1 }
    stops[step.edge().later] = Stop { at, stretch }
    choices[step.edge()] = step
  }

  for each in firm {
    invariant every _, choice in choices { choice.is_from(forest.nodes, firm) }

    start = stops.get(each.edge.earlier) else continue
    end = stops.get(each.edge.later) else continue
    leads_back = start.stretch == end.stretch and end.at <= start.at
    if not leads_back and choices.get(each.edge) is not some(:wish(_)) {
      choices[each.edge] = :wish(each)
    }
  }

  all = choices.values()
  prove every step in all { step.is_from(forest.nodes, firm) }
  indexes = precedence.find_loop(forest.nodes.size, all.map(step => step.edge()))
    else panic("the steps form a loop")
  tightest = indexes.map(index => all[index])
  prove every step in tightest { step.is_from(forest.nodes, firm) }
  wishes = wishes_in(tightest)
  if find_conflict(forest, wishes) is none { panic("a shortcut leaves a conflict") }
  tightest
}

fn wishes_in(steps: [Step]) -> List<Constraint> {
  claim every each in result {
    any step in steps { step is :wish(shown) and shown == each }
  }

  steps.filter_map(step => if step is :wish(wish) { wish } else { none })
}

// Where a slot is on a loop.
data Stop { at: Int, stretch: Int }

fn links_for(slots: Slots, forest: Forest, steps: [Step], requests: [Request]) -> List<Link> {
  proved require are_in_step(requests, slots, forest.nodes), show_conflict(forest.nodes, steps)
  proved require every step in steps { step.is_true_of(slots, forest.nodes, requests) }
  claim conflicts.is_firm_loop(requests, result)

  if not steps_join_up(steps) { panic("each route ends where the next wish starts") }
  links = steps.map(step => link_for(slots, forest, step, requests))

  // The links join up because the steps that they show do.
  proof links_join_up(slots, steps, links)
  prove every layout: Layout {
    if rules.keeps_places(requests, layout) { conflicts.has_all_but_breaks_one(layout, links) }
  } by {
    no_layout_grants_all(requests, slots, forest.nodes, steps, links, layout)
  }

  links
}

fn steps_join_up(steps: [Step]) -> Bool {
  claim result == form_loop(steps)

  steps[steps.size - 1].edge().later == steps[0].edge().earlier
    and every at in 1..steps.size { steps[at - 1].edge().later == steps[at].edge().earlier }
}

fn link_for(slots: Slots, forest: Forest, step: Step, requests: [Request]) -> Link {
  proved require are_in_step(requests, slots, forest.nodes)
  proved require step.is_true_of(slots, forest.nodes, requests)
  claim step.is_shown_as(slots, result), conflicts.is_forced(requests, result)

  link = Link {
    earlier: slots.all[step.edge().earlier].holder,
    later: slots.all[step.edge().later].holder,
    reason: match step {
      :wish(constraint) => :wish(constraint.entry_wish())
      :seats(edge) => reason_for(slots, forest, edge, requests)
    },
  }

  prove conflicts.is_forced_between(
    requests,
    link,
    slots.all[step.edge().earlier].line,
    slots.all[step.edge().later].line,
  )
  link
}

// Returns the attachment or the phases that one edge of a route follows.
fn reason_for(slots: Slots, forest: Forest, edge: Edge, requests: [Request]) -> Reason {
  first = forest.nodes[edge.earlier].seat
  second = forest.nodes[edge.later].seat
  if first is :phase(low) and second is :phase(high) and low < high { return :phases(low, high) }

  attached = if first.anchor() == edge.later { edge.earlier } else { edge.later }
  attachment = requests[slots.all[attached].origin].attachment()
  :attachment(attachment else panic("a route only leaves a group for a later phase"))
}
