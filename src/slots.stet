// Decides which entries are present, and gives each a numbered slot for the ordering to work on.
import ./precedence { Edge }
import ./requests { Request, Wish }

// A place in the order, and the key of the entry that holds it.
pub data Slot { phase: Int, holder: Text }

pub data Slots { all: List<Slot>, by_key: Map<Text, Size> }

pub fn Slots.of(requests: [Request]) -> Slots {
  var slots = Slots { all: [], by_key: Map() }
  for request in requests {
    slots.by_key[request.key] = slots.all.size
    slots.all.push(Slot { phase: request.phase, holder: request.key })
  }

  slots
}

// Returns the two slots that a wish puts in order, or none while it's dormant.
pub fn Slots.edge_for(self, owner: Str, wish: Wish) -> Edge? {
  own = try @by_key.get(owner)
  other = try @by_key.get(wish.target)
  match wish.side {
    :before => Edge { earlier: own, later: other }
    :after => Edge { earlier: other, later: own }
  }
}

pub fn Slots.is_against_phases(self, edge: Edge) -> Bool {
  @all[edge.earlier].phase > @all[edge.later].phase
}

pub fn Slots.is_within_phase(self, edge: Edge) -> Bool {
  @all[edge.earlier].phase == @all[edge.later].phase
}
