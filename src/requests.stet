// What an entry asks of the registry.

pub type Side = before | after

// A wish to come anywhere on one side of the target, and not necessarily next to it.
pub data Wish { side: Side, target: Text }

pub fn Wish.before(target: Str) -> Wish { Wish { side: :before, target } }
pub fn Wish.after(target: Str) -> Wish { Wish { side: :after, target } }

// A wish, with the key of the entry that made it.
pub data EntryWish { owner: Text, wish: Wish }

EntryWish is Shown {
  fn text(self) -> Text {
    "\"{@owner}\" must come {@wish.side.name} \"{@wish.target}\""
  }
}

// An entry without its value, which has no say in the order.
pub data Request { key: Text, phase: Int, wishes: List<Wish> }
