// What an entry asks of the registry.

pub type Side = before | after

// A firm wish that can't hold has its insertion refused, while a soft one is dropped.
pub type Strength = firm | soft

// A wish to come anywhere on one side of the target, and not necessarily next to it.
pub data Wish { strength: Strength, side: Side, target: Text }

pub fn Wish.before(target: Str) -> Wish { Wish { strength: :firm, side: :before, target } }
pub fn Wish.after(target: Str) -> Wish { Wish { strength: :firm, side: :after, target } }

// Returns the same wish as a soft one, as in `Wish.before("quit").if_possible()`.
pub fn Wish.if_possible(self) -> Wish { Wish { ..self, strength: :soft } }

// A wish, with the key of the entry that made it.
pub data EntryWish { owner: Text, wish: Wish }

EntryWish is Shown {
  fn text(self) -> Text {
    verb = match @wish.strength {
      :firm => "must"
      :soft => "would like to"
    }

    "\"{@owner}\" {verb} come {@wish.side.name} \"{@wish.target}\""
  }
}

// An entry has a place of its own in a phase, takes over the place of another entry, or is attached
// to another, its anchor. A lower phase comes first.
pub type Place = phase(Int) | instead_of(Text) | right_before(Text) | right_after(Text)

pub fn anchor_of(place: Place) -> Str? {
  match place {
    :phase(_) | :instead_of(_) => none
    :right_before(anchor) | :right_after(anchor) => anchor
  }
}

// Returns the key that has to be present for an entry with this place to be.
pub fn base_of(place: Place) -> Str? {
  if place is :instead_of(target) { target } else { anchor_of(place) }
}

// An attached entry's key, and the side and the anchor that it named.
pub data Attachment { key: Text, side: Side, anchor: Text }

Attachment is Shown {
  fn text(self) -> Text { "\"{@key}\" is attached right {@side.name} \"{@anchor}\"" }
}

// An entry without its value, which has no say in the order.
pub data Request { key: Text, place: Place, wishes: List<Wish> }

pub fn Request.attachment(self) -> Attachment? {
  match @place {
    :phase(_) | :instead_of(_) => none
    :right_before(anchor) => Attachment { key: @key, side: :before, anchor }
    :right_after(anchor) => Attachment { key: @key, side: :after, anchor }
  }
}

pub spec fn describes(attachment: Attachment, request: Request) -> Bool {
  attachment.key == request.key and match attachment.side {
    :before => request.place == :right_before(attachment.anchor)
    :after => request.place == :right_after(attachment.anchor)
  }
}

pub spec fn have_different_keys(requests: [Request]) -> Bool {
  every j in 0..requests.size {
    every i in 0..j { requests[i].key != requests[j].key }
  }
}

pub spec fn are_sorted_by_key(requests: [Request]) -> Bool {
  every j in 0..requests.size {
    every i in 0..j { requests[i].key < requests[j].key }
  }
}

pub spec fn is_registered(requests: [Request], key: Text) -> Bool {
  any request in requests { request.key == key }
}

pub spec fn is_replaced(requests: [Request], key: Text) -> Bool {
  any request in requests { request.place is :instead_of(target) and target == key }
}

pub spec fn replaces(requests: [Request], key: Text, target: Text) -> Bool {
  any request in requests {
    request.key == key and request.place is :instead_of(named) and named == target
  }
}

// Every wish, in the order of their owners and then as each lists them.
pub spec fn all_wishes(requests: [Request]) -> [EntryWish] {
  requests.flat_map(request => request.wishes.map(wish => EntryWish { owner: request.key, wish }))
}

// The wishes of one strength, in the order of their owners and then as each lists them.
pub spec fn wishes_of(requests: [Request], strength: Strength) -> [EntryWish] {
  requests.flat_map(request => made_by(request.key, request.wishes, strength))
}

pub spec fn made_by(owner: Text, wishes: [Wish], strength: Strength) -> [EntryWish] {
  wishes.filter(wish => wish.strength == strength).map(wish => EntryWish { owner, wish })
}
