// The terms and lemmas that the proof of `depths_of` uses.
part of depths

// Whether the request at one index replaces or is attached to the one at another.
spec fn has_base(requests: [Request], at: Int, base_at: Int) -> Bool {
  0 <= at < requests.size
    and 0 <= base_at < requests.size
    and base_of(requests[at].place) == requests[base_at].key
}

spec fn are_edges_to_bases(requests: [Request], edges: [Edge]) -> Bool {
  (every edge in edges { has_base(requests, edge.earlier, edge.later) })
    and every a in 0..requests.size {
      every b in 0..requests.size {
        if has_base(requests, a, b) {
          any edge in edges { edge.earlier == a and edge.later == b }
        }
      }
    }
}

spec fn has_bases_first(requests: [Request], order: [Size]) -> Bool {
  lists_each_once(order, requests.size) and every i, at in order {
    every j, base_at in order {
      if has_base(requests, at, base_at) { j < i }
    }
  }
}

proof fn circle_has_attachment(requests: [Request], steps: List<Placement>) {
  spec keys = steps.map(step => step.key).reversed()

  require conflicts.replacements_agree(requests), conflicts.is_circle(requests, steps)

  claim any step in steps { anchor_of(step.place) is not none }

  // Read backward, a circle with no attachment is a loop of replacements.
  if every step in steps { anchor_of(step.place) is none } {
    prove every at in 0..keys.size { keys[at] == steps[steps.size - 1 - at].key }
    prove every at in 1..keys.size { replaces(requests, keys[at], keys[at - 1]) } by {
      prove steps[steps.size - 1 - at].place == :instead_of(steps[steps.size - at].key)
    }

    prove steps[steps.size - 1].place == :instead_of(steps[0].key)
    prove conflicts.is_replacement_loop(requests, conflicts.Ring { keys }.keys)
  }
}

spec fn is_turn_of(requests: [Request], order: [Size], turn: Int, step: Placement) -> Bool {
  at = order.get(turn) else return false
  at < requests.size and requests[at].key == step.key and requests[at].place == step.place
}

proof fn order_rules_out_loop(requests: [Request], order: [Size], steps: [Placement]) {
  require has_bases_first(requests, order), conflicts.is_circle(requests, steps)
  claim false

  prove every turn in 0..order.size { not is_turn_of(requests, order, turn, steps[0]) } by {
    no_step_has_turn(requests, order, steps, turn, 0)
  }

  // Yet the first step has a turn, which is the contradiction.
  step_has_turn(requests, order, steps, 0)
}

proof fn step_has_turn(requests: [Request], order: [Size], steps: [Placement], at: Int) {
  require lists_each_once(order, requests.size), conflicts.is_circle(requests, steps)
  require 0 <= at < steps.size
  claim any turn in 0..order.size { is_turn_of(requests, order, turn, steps[at]) }
}

// The next step of a circle would always have had an earlier turn.
proof fn no_step_has_turn(
  requests: [Request],
  order: [Size],
  steps: [Placement],
  turn: Int,
  at: Int,
) {
  spec next = if at + 1 < steps.size { at + 1 } else { 0 }

  require has_bases_first(requests, order), conflicts.is_circle(requests, steps)
  require 0 <= turn < order.size, 0 <= at < steps.size

  claim not is_turn_of(requests, order, turn, steps[at])

  decreases turn

  prove every earlier in 0..turn { not is_turn_of(requests, order, earlier, steps[next]) } by {
    no_step_has_turn(requests, order, steps, earlier, next)
  }

  step_has_turn(requests, order, steps, next)
}
