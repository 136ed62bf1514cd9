// Finds firm wishes that can't all hold, and shows them as a loop.
part of layout

// One link of a loop, between two slots.
data Step { edge: Edge, reason: Reason }

fn find_loop(slots: Slots, forest: Forest, firm: [Constraint], requests: [Request]) -> List<Link>? {
  culprits = try find_conflict(forest, firm)

  // Attachments and phases lead from the end of each wish to the start of the next.
  var steps = List<Step>()
  for at, culprit in culprits {
    next = culprits[(at + 1) % culprits.size]
    steps.push(culprit.step())
    for edge in forest.route(culprit.edge.later, next.edge.earlier) {
      steps.push(Step { edge, reason: reason_for(slots, forest, edge, requests) })
    }
  }

  steps.map(step => Link {
    earlier: slots.all[step.edge.earlier].holder,
    later: slots.all[step.edge.later].holder,
    reason: step.reason,
  })
}

// A wish that goes against the phases or a side is a conflict by itself. Any other conflict is a
// loop of wishes among the groups of siblings.
fn find_conflict(forest: Forest, firm: [Constraint]) -> List<Constraint>? {
  if firm.first_where(each => forest.forbids(each.lifted)) is some(backward) { return [backward] }

  indexes = try precedence.find_loop(forest.nodes.size, edges_of(firm))
  indexes.map(index => firm[index])
}

fn Constraint.step(self) -> Step { Step { edge: @edge, reason: :wish(@entry_wish()) } }

// Returns the attachment or the phases that one edge of a route follows.
fn reason_for(slots: Slots, forest: Forest, edge: Edge, requests: [Request]) -> Reason {
  first = forest.nodes[edge.earlier].seat
  second = forest.nodes[edge.later].seat
  if first is :phase(low) and second is :phase(high) and low < high { return :phases(low, high) }

  attached = if first.anchor() == edge.later { edge.earlier } else { edge.later }
  attachment = requests[slots.all[attached].origin].attachment()
  :attachment(attachment else panic("a route only leaves a group for a later phase"))
}
