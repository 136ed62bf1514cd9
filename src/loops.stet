// Finds firm wishes that can't all hold, and shows them as a loop.
part of layout

// One link of a loop: a wish, or an attachment or two phases that the seats give.
type Step = wish(Constraint) | seats(Edge)

fn Step.edge(self) -> Edge {
  match self {
    :wish(constraint) => constraint.edge
    :seats(edge) => edge
  }
}

fn find_loop(slots: Slots, forest: Forest, firm: [Constraint], requests: [Request]) -> List<Link>? {
  steps = steps_through(forest, try find_conflict(forest, firm))
  if steps.any(step => step is :seats(edge) and forest.is_attachment(edge)) {
    links_for(slots, forest, without_detours(forest, steps, firm), requests)
  } else {
    links_for(slots, forest, steps, requests)
  }
}

// A wish that goes against the phases or a side is a conflict by itself. Any other conflict is a
// loop of wishes among the groups of siblings. This takes the nearest of the first kind or the
// deepest of the second, so that no smaller conflict lies along the attachments that are shown.
fn find_conflict(forest: Forest, firm: [Constraint]) -> List<Constraint>? {
  backward = firm.filter(each => forest.forbids(each.lifted))
  if backward.min_by(each => forest.distance(each.edge)) is some(nearest) { return [nearest] }

  var deepest_first = List<Size>.filled_by(firm.size, at => at)
  deepest_first.sort_by(at => -forest.nodes[firm[at].lifted.earlier].depth)
  indexes = try precedence.find_loop(forest.nodes.size, deepest_first.map(at => firm[at].lifted))
  indexes.map(index => firm[deepest_first[index]])
}

// Attachments and phases lead from the end of each wish to the start of the next.
fn steps_through(forest: Forest, wishes: [Constraint]) -> List<Step> {
  var steps = List<Step>()
  for at, wish in wishes {
    next = wishes[if at + 1 < wishes.size { at + 1 } else { 0 }]
    steps.push(:wish(wish))
    for edge in forest.route(wish.edge.later, next.edge.earlier) { steps.push(:seats(edge)) }
  }

  steps
}

// Takes any firm wish that skips part of a loop, or that does the work of one of its attachments.
// The loop begins with a wish, and each of its wishes begins a stretch. A wish that leads back
// within a stretch is no shortcut, since it only agrees with the attachments there.
fn without_detours(forest: Forest, steps: [Step], firm: [Constraint]) -> List<Step> {
  var stops = Map<Size, Stop>(), choices = Map<Edge, Step>(), stretch = 0
  for at, step in steps {
    if step is :wish(_) { stretch += 1 }
    stops[step.edge().later] = Stop { at, stretch }
    choices[step.edge()] = step
  }

  for each in firm {
    start = stops.get(each.edge.earlier) else continue
    end = stops.get(each.edge.later) else continue
    leads_back = start.stretch == end.stretch and end.at <= start.at
    if not leads_back and choices.get(each.edge) is not some(:wish(_)) {
      choices[each.edge] = :wish(each)
    }
  }

  all = choices.values()
  indexes = precedence.find_loop(forest.nodes.size, all.map(step => step.edge()))
    else panic("the steps form a loop")
  tightest = indexes.map(index => all[index])
  wishes = tightest.filter_map(step => if step is :wish(wish) { wish } else { none })
  if find_conflict(forest, wishes) is none { panic("a shortcut leaves a conflict") }
  tightest
}

// Where a slot is on a loop.
data Stop { at: Int, stretch: Int }

fn links_for(slots: Slots, forest: Forest, steps: [Step], requests: [Request]) -> List<Link> {
  if not joins_up(steps) { panic("each route ends where the next wish starts") }
  steps.map(step => link_for(slots, forest, step, requests))
}

fn joins_up(steps: [Step]) -> Bool {
  steps[steps.size - 1].edge().later == steps[0].edge().earlier
    and every at in 1..steps.size { steps[at - 1].edge().later == steps[at].edge().earlier }
}

fn link_for(slots: Slots, forest: Forest, step: Step, requests: [Request]) -> Link {
  Link {
    earlier: slots.all[step.edge().earlier].holder,
    later: slots.all[step.edge().later].holder,
    reason: match step {
      :wish(constraint) => :wish(constraint.entry_wish())
      :seats(edge) => reason_for(slots, forest, edge, requests)
    },
  }
}

// Returns the attachment or the phases that one edge of a route follows.
fn reason_for(slots: Slots, forest: Forest, edge: Edge, requests: [Request]) -> Reason {
  first = forest.nodes[edge.earlier].seat
  second = forest.nodes[edge.later].seat
  if first is :phase(low) and second is :phase(high) and low < high { return :phases(low, high) }

  attached = if first.anchor() == edge.later { edge.earlier } else { edge.later }
  attachment = requests[slots.all[attached].origin].attachment()
  :attachment(attachment else panic("a route only leaves a group for a later phase"))
}
