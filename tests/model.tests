// A slow model of the rules, which tries every possible order. It shares no logic with the package.
import registry { Entry, EntryWish, Link, Strength }

pub data Model { entries: List<Entry<Text>> }
pub data Outcome { order: List<Text>, dropped: List<EntryWish> }

// Returns none if the entries can't all be registered.
pub fn Model.outcome(self) -> Outcome? {
  if @entries.any(entry => @clashes(entry)) { return none }

  originals = @entries.filter(entry => entry.place is :phase(_)).map(entry => entry.key).sorted()
  var orders = permutations(originals.filter_map(key => @holder(key)))
  orders.retain(order => order.filter_map(key => @phase(key)).is_sorted())
  for wish in @wishes(:firm) { orders.retain(order => @allows(wish, order)) }

  var dropped = List<EntryWish>()
  for wish in @wishes(:soft) {
    granting = orders.filter(order => @allows(wish, order))
    if granting.is_empty() { dropped.push(wish) } else { orders = granting }
  }

  Outcome { order: try orders.first(), dropped }
}

fn Model.clashes(self, entry: Entry<Text>) -> Bool {
  is_duplicate = @entries.count(other => other.key == entry.key) > 1
  has_rival =
    entry.place is :instead_of(_) and @entries.count(other => other.place == entry.place) > 1
  is_duplicate or has_rival or @replaces_itself(entry.key)
}

fn Model.replaces_itself(self, key: Str) -> Bool {
  var current: Text = key
  for _ in @entries {
    current = @replacement(current) else return false
    if current == key { return true }
  }

  false
}

pub fn Model.replacement(self, key: Str) -> Text? {
  @entries.first_where(entry => entry.place == :instead_of(key))?.key
}

// Returns the key that an entry replaces or is attached to.
pub fn Model.named_by(self, key: Str) -> Text? {
  match (try @entries.first_where(entry => entry.key == key)).place {
    :phase(_) => none
    :instead_of(other) | :right_before(other) | :right_after(other) => other
  }
}

// Returns none unless the key leads to a present entry.
pub fn Model.phase(self, key: Str) -> Int? {
  match (try @entries.first_where(entry => entry.key == key)).place {
    :phase(phase) => phase
    :instead_of(other) | :right_before(other) | :right_after(other) => @phase(other)
  }
}

pub fn Model.holder(self, key: Str) -> Text? {
  if @phase(key) is none { return none }
  if @replacement(key) is some(next) { @holder(next) } else { key }
}

pub fn Model.value(self, key: Str) -> Text? {
  holder = try @holder(key)
  @entries.first_where(entry => entry.key == holder)?.value
}

// In order of priority.
pub fn Model.wishes(self, strength: Strength) -> List<EntryWish> {
  @entries
    .sorted_by(entry => entry.key)
    .flat_map(entry => entry.wishes.map(wish => EntryWish { owner: entry.key, wish }))
    .filter(made => made.wish.strength == strength)
}

// Returns the present entries that a wish wants first and second.
pub fn Model.ends(self, made: EntryWish) -> (Text, Text)? {
  own = try @holder(made.owner)
  other = try @holder(made.wish.target)
  if own == other and made.owner != made.wish.target { return none }
  if made.wish.side is :before { (own, other) } else { (other, own) }
}

// Returns the firm wishes that lead from one entry of a loop to another, but not to the next. Each
// of them makes a smaller loop, so the entries that it skips are a detour.
pub fn Model.shortcuts(self, links: [Link]) -> List<EntryWish> {
  next = Map.of(links, link => (link.earlier, link.later))
  @wishes(:firm).filter(made => {
    (first, second) = @ends(made) else return false
    first != second and next.has(first) and next.has(second) and next[first] != second
  })
}

fn Model.allows(self, wish: EntryWish, order: [Text]) -> Bool {
  (first, second) = @ends(wish) else return true
  order.find(first) is some(at) and order[at + 1..].has(second)
}

// In lexicographic order of the keys' indexes.
fn permutations(keys: [Text]) -> List<List<Text>> {
  if keys.is_empty() { return [[]] }
  keys.flat_map(first => permutations(keys.filter(key => key != first)).map(rest => [first] + rest))
}
