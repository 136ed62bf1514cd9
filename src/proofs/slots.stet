// The terms and lemmas that show each line of replacements to share one slot and one depth, and
// `find_replacement_loop` to miss no loop.
part of slots

spec fn is_successor(successors: Successors, key: Text) -> Bool {
  any _, successor in successors { successor == key }
}

spec fn never_merge(successors: Successors) -> Bool {
  every target, successor in successors {
    every other_target, other in successors {
      if successor == other { target == other_target }
    }
  }
}

// Each line of replacements has one slot or none, apart from the step that follows `unfinished`.
spec fn lines_share_slots(
  by_key: Map<Text, Size>,
  successors: Successors,
  unfinished: Text?,
) -> Bool {
  every target, successor in successors {
    if unfinished == target {
      not by_key.has(successor)
    } else {
      by_key.get(successor) == by_key.get(target)
    }
  }
}

// A key holds its slot exactly if it's the last of its line.
spec fn Slots.are_held_by_last(self, successors: Successors) -> Bool {
  every key, slot in @by_key { (@all[slot].holder == key) == not successors.has(key) }
}

// No key has lost or changed its slot, and the only new ones are the original and replacements.
spec fn only_line_was_added(
  before: Slots,
  by_key: Map<Text, Size>,
  original: Text,
  successors: Successors,
) -> Bool {
  by_key.get(original) == before.all.size
    and (every key, slot in before.by_key { by_key.get(key) == slot })
    and every key, slot in by_key {
      before.by_key.has(key)
        or (slot == before.all.size and (key == original or is_successor(successors, key)))
    }
}

spec fn are_successors_of(requests: [Request], successors: Successors) -> Bool {
  (every request in requests {
    if request.place is :instead_of(target) { successors.get(target) == request.key }
  })
    and every target, successor in successors {
      any request in requests {
        request.key == successor and request.place is :instead_of(named) and named == target
      }
    }
}

spec fn follow_each_other(successors: Successors, keys: [Text]) -> Bool {
  keys.size > 0 and every at in 1..keys.size { successors.get(keys[at - 1]) == keys[at] }
}

spec fn is_loop_of(successors: Successors, keys: [Text]) -> Bool {
  follow_each_other(successors, keys) and successors.get(keys[keys.size - 1]) == keys[0]
}

spec fn is_line_from(successors: Successors, original: Text, keys: [Text]) -> Bool {
  follow_each_other(successors, keys)
    and keys[0] == original
    and not successors.has(keys[keys.size - 1])
}

// Each of the keys has its successor and its predecessor among them, as the keys of a loop do.
spec fn is_closed(successors: Successors, keys: [Text]) -> Bool {
  (every key in keys {
    successors.get(key) is some(successor) and keys.has(successor)
  })
    and every target, successor in successors {
      if keys.has(successor) { keys.has(target) }
    }
}

// A walk stays inside or outside of a loop, and inside it only runs into its own start.
spec fn walk_will_find(keys: [Text], unvisited: Successors, start: Text, latest: Text) -> Bool {
  if keys.has(start) {
    keys.has(latest) and unvisited.has(latest) and every target, successor in unvisited {
      if keys.has(target) and successor != start {
        successor != latest and unvisited.has(successor)
      }
    }
  } else {
    not keys.has(latest) and every key in keys { unvisited.has(key) }
  }
}

proof fn loop_is_closed(successors: Successors, keys: [Text]) {
  require never_merge(successors), is_loop_of(successors, keys)
  claim is_closed(successors, keys)
}

spec fn Slot.has_depth_from(self, depths: Depths) -> Bool {
  if @line.place is :phase(_) {
    @depth == 0
  } else {
    @line.keys.size > 0 and depths.of(@line.keys[0]) == @depth
  }
}

proof fn line_shares_depth(requests: [Request], depths: Depths, line: Line) {
  require are_depths_of(requests, depths), line.is_in(requests)
  claim every key in line.keys { depths.of(key) == depths.of(line.keys[0]) }
}

proof fn depths_are_kept(slots: Slots, requests: [Request], depths: Depths) {
  require are_depths_of(requests, depths)
  require every slot in slots.all { slot.line.is_in(requests) and slot.has_depth_from(depths) }
  claim slots.have_depths()
  claim every key, _ in slots.by_key { depths.of(key) is not none }

  prove every key, slot in slots.by_key { depths.of(key) == slots.all[slot].depth } by {
    line_shares_depth(requests, depths, slots.all[slot].line)
  }
}
