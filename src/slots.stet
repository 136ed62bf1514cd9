// Decides which entries are present, and gives each a numbered slot for the ordering to work on.
part proofs/slots

import ./conflicts
import ./depths { Depths, are_depths_of, depths_of }
import ./forest { Forest, Node, Seat }
import ./lines { Line }
import ./precedence { Edge }
import ./refusals { Refusal, Rivals }
import ./requests {
  Place, Request, Wish, anchor_of, have_different_keys, is_registered, is_replaced,
}

// A place in the order, the index of the request that made it, and the key of the entry that holds
// it.
pub data Slot { origin: Size, depth: Size, holder: Text, line: ProofOnly<Line> }

// An entry shares its slot with its replacement, and with that one's, and the last of them holds
// it. An entry that waits for its target or its anchor has no slot.
pub type Slots { pub readonly all: List<Slot> = [], pub readonly by_key: Map<Text, Size> = Map() }
  claim every _, slot in @by_key { slot < @all.size }
  claim every index, slot in @all { @by_key.get(slot.holder) == index }
  claim every slot in @all { slot.line.keys.last() == slot.holder }
  claim every index, slot in @all { @by_key.get(slot.line.keys[0]) == index }
  claim every key, slot in @by_key { @all[slot].line.keys.has(key) }

// Maps each key that's to be replaced to the key of its replacement.
type Successors = Map<Text, Text>

pub fn Slots.of(requests: [Request]) -> Slots fails Refusal {
  proved require have_different_keys(requests)
  claim if fails refusal { conflicts.is_real(requests, refusal) }
  claim if succeeds {
    every request in requests { result.gives_place(request) }
  }

  claim if succeeds {
    every slot in result.all { slot.line.is_in(requests) }
  }

  claim if succeeds { conflicts.replacements_agree(requests) }
  claim if succeeds { conflicts.attachments_agree(requests) }
  claim if succeeds { result.are_made_by(requests) and result.have_depths() }
  claim if succeeds {
    every key, slot in result.by_key {
      is_registered(requests, key)
        and (result.all[slot].holder == key) == not is_replaced(requests, key)
    }
  }

  successors = successors_of(requests)
  if find_replacement_loop(successors) is some(keys) { fail :replacement_loop(keys) }
  depths = depths_of(requests)

  var slots = Slots {}
  for at, request in requests {
    invariant lines_share_slots(slots.by_key, successors, none), slots.are_held_by_last(successors)
    invariant every key, _ in slots.by_key {
      is_registered(requests[..at], key) or is_successor(successors, key)
    }

    invariant every done in requests[..at] {
      if done.place is :phase(_)
          or (anchor_of(done.place) is not none and depths.of(done.key) is not none) {
        slots.by_key.has(done.key)
      }
    }

    invariant every slot in slots.all { slot.line.is_in(requests) }

    // Each original gets a new slot, and `add` leaves the earlier ones alone.
    invariant slots.are_made_by(requests[..at])

    match request.place {
      :phase(_) => slots.add(request, at, 0, successors)
      :instead_of(_) => {}
      :right_before(_) | :right_after(_) => if depths.of(request.key) is some(depth) {
        slots.add(request, at, depth, successors)
      }
    }
  }

  proof depths_are_kept(slots, requests, depths)
  slots
}

// Adds a slot for an entry that replaces nothing, and for the line of replacements that follows it.
fn Slots.add(edit self, request: Request, origin: Size, depth: Size, successors: Successors) {
  spec original = request.key

  proved require never_merge(successors)
  proved require not @by_key.has(original), not is_successor(successors, original)
  proved require lines_share_slots(@by_key, successors, none), @are_held_by_last(successors)
  claim lines_share_slots(@by_key, successors, none), @are_held_by_last(successors)
  claim only_line_was_added(old self, @by_key, original, successors)
  claim (old @all).is_prefix_of(@all)
  claim @all.size == old @all.size + 1
  claim @all[old @all.size].origin == origin and @all[old @all.size].depth == depth
  claim @all[old @all.size].line.place == request.place
  claim is_line_from(successors, original, @all[old @all.size].line.keys)

  var holder = request.key[..]
  spec var keys: [Text] = [original]
  @by_key[holder] = @all.size
  while successors.get(holder) is some(successor) {
    decreases successors.values().count(key => not @by_key.has(key))
    invariant @by_key.get(holder) == @all.size
    invariant follow_each_other(successors, keys), keys[0] == original, keys.last() == holder
    invariant every key, slot in @by_key { slot < @all.size or keys.has(key) }
    invariant lines_share_slots(@by_key, successors, holder)
    invariant only_line_was_added(old self, @by_key, original, successors)
    invariant every key, slot in @by_key {
      slot < @all.size or key == holder or successors.has(key)
    }

    holder = successor
    spec keys = keys + [successor]
    @by_key[holder] = @all.size
  }

  @all.push(Slot { origin, depth, holder, line: proof_only(Line { keys, place: request.place }) })
}

fn successors_of(requests: [Request]) -> Successors fails Refusal {
  proved require have_different_keys(requests)
  claim if fails refusal { conflicts.is_real(requests, refusal) }
  claim if succeeds { are_successors_of(requests, result) }

  var successors = Successors()
  for request in requests {
    :instead_of(target) = request.place else continue
    if successors.get(target) is some(first) {
      fail :rival_replacements(Rivals { target, first, second: request.key })
    }

    successors[target] = request.key
  }

  successors
}

// Lines of replacements never fork or merge, so a walk can only loop by coming back to its start.
fn find_replacement_loop(successors: Successors) -> List<Text>? {
  proved require never_merge(successors)
  claim if result is some(keys) { is_loop_of(successors, keys) }
  claim if result is none {
    every ring: conflicts.Ring { not is_loop_of(successors, ring.keys) }
  }

  prove every ring: conflicts.Ring {
    if is_loop_of(successors, ring.keys) { is_closed(successors, ring.keys) }
  } by {
    loop_is_closed(successors, ring.keys)
  }

  var unvisited = copy successors
  for start, _ in successors {
    invariant every ring: conflicts.Ring {
      if is_loop_of(successors, ring.keys) {
        every key in ring.keys { unvisited.has(key) and _rest.has(key) }
      }
    }

    var line: List<Text> = [start]
    while unvisited.swap_remove(line[line.size - 1]) is some(successor) {
      decreases unvisited.size
      invariant every key, next in unvisited { successors.get(key) == next }
      invariant every ring: conflicts.Ring {
        if is_loop_of(successors, ring.keys) {
          walk_will_find(ring.keys, unvisited, start, line[line.size - 1])
        }
      }

      if successor == start { return line }
      line.push(successor)
    }
  }

  none
}

// Returns the two slots that a wish puts in order, or none unless both ends are present. A wish
// between an entry and its own replacement has none either, since only one of them is in the order.
pub fn Slots.edge_for(self, owner: Str, wish: Wish) -> Edge? {
  own = try @by_key.get(owner)
  other = try @by_key.get(wish.target)
  if own == other and owner != wish.target { return none }
  match wish.side {
    :before => Edge { earlier: own, later: other }
    :after => Edge { earlier: other, later: own }
  }
}

// Returns the forest that has a node for each slot.
pub fn Slots.forest(self, requests: [Request]) -> Forest {
  proved require @are_made_by(requests), @have_depths()
  claim @are_seated_in(result.nodes)

  Forest(@all.map(slot => Node {
    seat: @seat_for(requests[slot.origin].place) else panic("a present entry's anchor is present"),
    depth: slot.depth,
  }))
}

// A replacement has no seat of its own, and nor has an entry whose anchor is absent.
pub fn Slots.seat_for(self, place: Place) -> Seat? {
  match place {
    :phase(phase) => :phase(phase)
    :instead_of(_) => none
    :right_before(anchor) => :before(try @by_key.get(anchor))
    :right_after(anchor) => :after(try @by_key.get(anchor))
  }
}

pub spec fn Slots.gives_place(self, request: Request) -> Bool {
  match request.place {
    :phase(_) => @by_key.has(request.key)
    :instead_of(target) => @by_key.get(request.key) == @by_key.get(target)
    :right_before(anchor) | :right_after(anchor) =>
      @by_key.has(request.key) or not @by_key.has(anchor)
  }
}

// Each slot begins with a request of its own, and they're in the order of those requests.
pub spec fn Slots.are_made_by(self, requests: [Request]) -> Bool {
  (every slot in @all {
    slot.origin < requests.size
      and requests[slot.origin].key == slot.line.keys[0]
      and requests[slot.origin].place == slot.line.place
  })
    and (every j in 0..@all.size {
      every i in 0..j { @all[i].origin < @all[j].origin }
    })
    and every at, request in requests {
      if request.place is not :instead_of(_) and @by_key.get(request.key) is some(slot) {
        @all[slot].origin == at
      }
    }
}

pub spec fn Slots.have_depths(self) -> Bool {
  every slot in @all {
    if anchor_of(slot.line.place) is some(anchor) {
      if @by_key.get(anchor) is some(above) { slot.depth == @all[above].depth + 1 }
    } else {
      slot.depth == 0
    }
  }
}

pub spec fn Slots.are_seated_in(self, nodes: [Node]) -> Bool {
  nodes.size == @all.size
    and every at, slot in @all { @seat_for(slot.line.place) == nodes[at].seat }
}
