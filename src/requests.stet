// What an entry asks of the registry.

pub type Side = before | after

// A firm wish that can't hold has its insertion refused, while a soft one is dropped.
pub type Strength = firm | soft

// A wish to come anywhere on one side of the target, and not necessarily next to it.
pub data Wish { strength: Strength, side: Side, target: Text }

pub fn Wish.before(target: Str) -> Wish { Wish { strength: :firm, side: :before, target } }
pub fn Wish.after(target: Str) -> Wish { Wish { strength: :firm, side: :after, target } }

// Returns the same wish as a soft one, as in `Wish.before("quit").if_possible()`.
pub fn Wish.if_possible(self) -> Wish { Wish { ..self, strength: :soft } }

// A wish, with the key of the entry that made it.
pub data EntryWish { owner: Text, wish: Wish }

EntryWish is Shown {
  fn text(self) -> Text {
    verb = match @wish.strength {
      :firm => "must"
      :soft => "would like to"
    }

    "\"{@owner}\" {verb} come {@wish.side.name} \"{@wish.target}\""
  }
}

// An entry either has a place of its own, in a phase, or takes over the place of another entry. A
// lower phase comes first.
pub type Place = phase(Int) | instead_of(Text)

// An entry without its value, which has no say in the order.
pub data Request { key: Text, place: Place, wishes: List<Wish> }

pub spec fn have_different_keys(requests: [Request]) -> Bool {
  every j in 0..requests.size {
    every i in 0..j { requests[i].key != requests[j].key }
  }
}

pub spec fn are_sorted_by_key(requests: [Request]) -> Bool {
  every j in 0..requests.size {
    every i in 0..j { requests[i].key < requests[j].key }
  }
}

pub spec fn is_registered(requests: [Request], key: Text) -> Bool {
  any request in requests { request.key == key }
}

pub spec fn is_replaced(requests: [Request], key: Text) -> Bool {
  any request in requests { request.place is :instead_of(target) and target == key }
}

pub spec fn replaces(requests: [Request], key: Text, target: Text) -> Bool {
  any request in requests {
    request.key == key and request.place is :instead_of(named) and named == target
  }
}

// The wishes of one strength, in the order of their owners and then as each lists them.
pub spec fn wishes_of(requests: [Request], strength: Strength) -> [EntryWish] {
  requests.flat_map(request => made_by(request.key, request.wishes, strength))
}

pub spec fn made_by(owner: Text, wishes: [Wish], strength: Strength) -> [EntryWish] {
  wishes.filter(wish => wish.strength == strength).map(wish => EntryWish { owner, wish })
}
