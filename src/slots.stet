// Decides which entries are present, and gives each a numbered slot for the ordering to work on.
import ./precedence { Edge }
import ./refusals { Refusal, Rivals }
import ./requests { Request, Wish }

// A place in the order, and the key of the entry that holds it.
pub data Slot { phase: Int, holder: Text }

// An entry shares its slot with its replacement, and with that one's, and the last of them holds
// it. A replacement that waits for its target has no slot.
pub type Slots { pub readonly all: List<Slot> = [], pub readonly by_key: Map<Text, Size> = Map() }
  claim every _, slot in @by_key { slot < @all.size }

// Maps each key that's to be replaced to the key of its replacement.
type Successors = Map<Text, Text>

// The requests must have different keys.
pub fn Slots.of(requests: [Request]) -> Slots fails Refusal {
  successors = successors_of(requests)
  if find_replacement_loop(successors) is some(keys) { fail :replacement_loop(keys) }

  var slots = Slots {}
  for request in requests {
    if request.place is :phase(phase) { slots.add(request.key, phase, successors) }
  }

  slots
}

// Adds a slot for an entry that replaces nothing, and for the line of replacements that follows it.
fn Slots.add(edit self, original: Str, phase: Int, successors: Successors) {
  var holder = original
  @by_key[holder] = @all.size
  while successors.get(holder) is some(successor) {
    holder = successor
    @by_key[holder] = @all.size
  }

  @all.push(Slot { phase, holder })
}

fn successors_of(requests: [Request]) -> Successors fails Refusal {
  var successors = Successors()
  for request in requests {
    :instead_of(target) = request.place else continue
    if successors.get(target) is some(first) {
      fail :rival_replacements(Rivals { target, first, second: request.key })
    }

    successors[target] = request.key
  }

  successors
}

// Lines of replacements never fork or merge, so a walk can only loop by coming back to its start.
fn find_replacement_loop(successors: Successors) -> List<Text>? {
  var unvisited = copy successors
  for start, _ in successors {
    var line: List<Text> = [start]
    while unvisited.swap_remove(line[line.size - 1]) is some(successor) {
      decreases unvisited.size

      if successor == start { return line }
      line.push(successor)
    }
  }

  none
}

// Returns the two slots that a wish puts in order, or none while it's dormant. A wish between an
// entry and its own replacement has no edge either, since only one of the two is in the order.
pub fn Slots.edge_for(self, owner: Str, wish: Wish) -> Edge? {
  own = try @by_key.get(owner)
  other = try @by_key.get(wish.target)
  if own == other and owner != wish.target { return none }
  match wish.side {
    :before => Edge { earlier: own, later: other }
    :after => Edge { earlier: other, later: own }
  }
}

pub fn Slots.is_against_phases(self, edge: Edge) -> Bool {
  @all[edge.earlier].phase > @all[edge.later].phase
}

pub fn Slots.is_within_phase(self, edge: Edge) -> Bool {
  @all[edge.earlier].phase == @all[edge.later].phase
}
