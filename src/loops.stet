// Finds firm wishes that can't all hold, and shows them as a loop.
part of layout

// One link of a loop, between two slots.
data Step { edge: Edge, reason: Reason }

fn find_loop(slots: Slots, forest: Forest, firm: [Constraint], requests: [Request]) -> List<Link>? {
  culprits = try find_conflict(forest, firm)

  // Attachments and phases lead from the end of each wish to the start of the next.
  var steps = List<Step>()
  for at, culprit in culprits {
    next = culprits[(at + 1) % culprits.size]
    steps.push(culprit.step())
    for edge in forest.route(culprit.edge.later, next.edge.earlier) {
      steps.push(Step { edge, reason: reason_for(slots, forest, edge, requests) })
    }
  }

  without_detours(slots.all.size, steps, firm).map(step => Link {
    earlier: slots.all[step.edge.earlier].holder,
    later: slots.all[step.edge.later].holder,
    reason: step.reason,
  })
}

// A wish that goes against the phases or a side is a conflict by itself. Any other conflict is a
// loop of wishes among the groups of siblings. This takes the nearest of the first kind or the
// deepest of the second, so that no smaller conflict lies along the attachments that are shown.
fn find_conflict(forest: Forest, firm: [Constraint]) -> List<Constraint>? {
  backward = firm.filter(each => forest.forbids(each.lifted))
  if backward.min_by(each => forest.distance(each.edge)) is some(nearest) { return [nearest] }

  deepest_first = firm.sorted_by(each => -forest.nodes[each.lifted.earlier].depth)
  indexes = try precedence.find_loop(forest.nodes.size, edges_of(deepest_first))
  indexes.map(index => deepest_first[index])
}

// Takes any firm wish that skips part of a loop, or that does the work of one of its attachments.
// The loop begins with a wish, and each of its wishes begins a stretch. A wish that leads back
// within a stretch is no shortcut, since it only agrees with the attachments there.
fn without_detours(slot_count: Size, steps: [Step], firm: [Constraint]) -> List<Step> {
  var stops = Map<Size, Stop>(), stretch = 0
  var choices = Map<Edge, Step>()
  for at, step in steps {
    if step.reason is :wish(_) { stretch += 1 }
    stops[step.edge.later] = Stop { at, stretch }
    choices[step.edge] = step
  }

  for each in firm {
    start = stops.get(each.edge.earlier) else continue
    end = stops.get(each.edge.later) else continue
    if start.stretch == end.stretch and end.at <= start.at { continue }
    if choices.get(each.edge) is some(taken) and taken.reason is not :attachment(_) { continue }
    choices[each.edge] = each.step()
  }

  all = choices.values()
  indexes =
    precedence.find_loop(slot_count, all.map(step => step.edge)) else panic("the steps form a loop")
  indexes.map(index => all[index])
}

// Where a slot is on a loop.
data Stop { at: Int, stretch: Int }

fn Constraint.step(self) -> Step { Step { edge: @edge, reason: :wish(@entry_wish()) } }

// Returns the attachment or the phases that one edge of a route follows.
fn reason_for(slots: Slots, forest: Forest, edge: Edge, requests: [Request]) -> Reason {
  first = forest.nodes[edge.earlier].seat
  second = forest.nodes[edge.later].seat
  if first is :phase(low) and second is :phase(high) and low < high { return :phases(low, high) }

  attached = if first.anchor() == edge.later { edge.earlier } else { edge.later }
  attachment = requests[slots.all[attached].origin].attachment()
  :attachment(attachment else panic("a route only leaves a group for a later phase"))
}
