// A slow model of the rules, which tries every possible order. It shares no logic with the package.
import registry { Entry, EntryWish, Link, Place, Side, Strength }

pub data Model { entries: List<Entry<Text>> }
pub data Outcome { order: List<Text>, dropped: List<EntryWish> }

// Returns none if the entries can't all be registered.
pub fn Model.outcome(self) -> Outcome? {
  if @entries.any(entry => @clashes(entry)) { return none }

  var orders = @possible_orders()
  for wish in @wishes(:firm) { orders.retain(order => @allows(wish, order)) }

  var dropped = List<EntryWish>()
  for wish in @wishes(:soft) {
    granting = orders.filter(order => @allows(wish, order))
    if granting.is_empty() { dropped.push(wish) } else { orders = granting }
  }

  Outcome { order: try @lowest_keys_first(orders), dropped }
}

// The key means the entry that was registered under it, whoever holds its place.
pub fn Model.remove(edit self, key: Str) -> Text? {
  at = try @entries.find_where(entry => entry.key == key)
  @entries.remove(at).value
}

// The present entries that replace nothing.
fn Model.originals(self) -> List<Entry<Text>> {
  @entries.filter(entry => entry.place is not :instead_of(_) and @phase(entry.key) is not none)
}

// Every order that keeps the phases and the groups, whatever the wishes are.
fn Model.possible_orders(self) -> List<List<Text>> {
  holders = @originals().filter_map(entry => @holder(entry.key))
  var orders = permutations(holders)
  orders.retain(order => order.filter_map(key => @phase(key)).is_sorted())
  for holder in holders {
    before = @attached_groups(holder, :before)
    after = @attached_groups(holder, :after)
    if before.is_empty() and after.is_empty() { continue }
    orders.retain(order => {
      at = order.find(holder) else panic("an order has every holder")
      order[..at].last_items(before.size).sorted() == before
        and order[at + 1..].first_items(after.size).sorted() == after
    })
  }

  orders
}

// The entries of the groups that are attached on one side of an entry, sorted.
fn Model.attached_groups(self, holder: Text, side: Side) -> List<Text> {
  wanted: Place = if side is :before { :right_before(holder) } else { :right_after(holder) }
  @originals()
    .filter(entry => @resolved(entry.place) == wanted)
    .filter_map(entry => @holder(entry.key))
    .flat_map(key => [key] + @attached_groups(key, :before) + @attached_groups(key, :after))
    .sorted()
}

// The same place, but naming the anchor by the key that holds it now.
fn Model.resolved(self, place: Place) -> Place? {
  match place {
    :right_before(anchor) => :right_before(try @holder(anchor))
    :right_after(anchor) => :right_after(try @holder(anchor))
    :phase(_) | :instead_of(_) => place
  }
}

// Among the entries that share a phase, or an anchor and a side, the lowest key that can go next
// does.
fn Model.lowest_keys_first(self, take orders: List<List<Text>>) -> List<Text>? {
  originals = @originals()
  for entry in originals {
    peers = originals.filter(other => @resolved(other.place) == @resolved(entry.place))
    turns = Map.of(peers, peer => (@holder(peer.key) else panic("it's present"), peer.key))
    lowest = try orders.map(order => order.filter_map(key => turns.get(key))).min()
    orders.retain(order => order.filter_map(key => turns.get(key)) == lowest)
  }

  if orders.size > 1 { panic("the ties leave only one order") }
  orders.first()
}

fn Model.clashes(self, entry: Entry<Text>) -> Bool {
  is_duplicate = @entries.count(other => other.key == entry.key) > 1
  has_rival =
    entry.place is :instead_of(_) and @entries.count(other => other.place == entry.place) > 1
  is_duplicate or has_rival or @leads_to_itself(entry.key)
}

fn Model.leads_to_itself(self, key: Str) -> Bool {
  var current: Text = key
  for _ in @entries {
    current = @named_by(current) else return false
    if current == key { return true }
  }

  false
}

pub fn Model.replacement(self, key: Str) -> Text? {
  @entries.first_where(entry => entry.place == :instead_of(key))?.key
}

// Returns the key that an entry replaces or is attached to.
pub fn Model.named_by(self, key: Str) -> Text? {
  match (try @entries.first_where(entry => entry.key == key)).place {
    :phase(_) => none
    :instead_of(other) | :right_before(other) | :right_after(other) => other
  }
}

// Returns none unless the key leads to a present entry.
pub fn Model.phase(self, key: Str) -> Int? {
  match (try @entries.first_where(entry => entry.key == key)).place {
    :phase(phase) => phase
    :instead_of(other) | :right_before(other) | :right_after(other) => @phase(other)
  }
}

pub fn Model.holder(self, key: Str) -> Text? {
  if @phase(key) is none { return none }
  if @replacement(key) is some(next) { @holder(next) } else { key }
}

pub fn Model.value(self, key: Str) -> Text? {
  holder = try @holder(key)
  @entries.first_where(entry => entry.key == holder)?.value
}

// In order of priority.
fn Model.all_wishes(self) -> List<EntryWish> {
  @entries
    .sorted_by(entry => entry.key)
    .flat_map(entry => entry.wishes.map(wish => EntryWish { owner: entry.key, wish }))
}

pub fn Model.wishes(self, strength: Strength) -> List<EntryWish> {
  @all_wishes().filter(made => made.wish.strength == strength)
}

pub fn Model.dormant(self) -> List<EntryWish> {
  @all_wishes().filter(made => @value(made.owner) is not none and @value(made.wish.target) is none)
}

// Returns the present entries that a wish wants first and second.
pub fn Model.ends(self, made: EntryWish) -> (Text, Text)? {
  own = try @holder(made.owner)
  other = try @holder(made.wish.target)
  if own == other and made.owner != made.wish.target { return none }
  if made.wish.side is :before { (own, other) } else { (other, own) }
}

// Returns the firm wishes that lead from one entry of a loop to another, but not to the next. Each
// of them makes a smaller loop, so the entries that it skips are a detour. Where the loop has
// attachments, that smaller one may be no conflict, and then the wish doesn't count.
pub fn Model.shortcuts(self, links: [Link]) -> List<EntryWish> {
  next = Map.of(links, link => (link.earlier, link))
  has_attachments = links.any(link => link.reason is :attachment(_))
  @wishes(:firm).filter(made => {
    (first, second) = @ends(made) else return false
    if first == second or not next.has(first) or not next.has(second) { return false }
    if next[first].later == second { return next[first].reason is :attachment(_) }

    var smaller: List<EntryWish> = [made], at = second
    while at != first {
      if next[at].reason is :wish(wish) { smaller.push(wish) }
      at = next[at].later
    }

    not has_attachments or not @can_grant(smaller)
  })
}

// Whether some order grants all of these wishes. It works out all that follows from them, the
// phases and the groups, so it copes with more entries than trying every order would.
pub fn Model.can_grant(self, wishes: [EntryWish]) -> Bool {
  holders = @originals().filter_map(entry => @holder(entry.key))
  var pairs = Set.of(wishes.filter_map(made => @ends(made))), groups = List<List<Text>>()
  for key in holders {
    before = @attached_groups(key, :before)
    after = @attached_groups(key, :after)
    groups.push(before + [key] + after)
    for other in holders {
      if before.has(other) { pairs.add((other, key)) }
      if after.has(other) { pairs.add((key, other)) }
      if @phase(key) is some(low) and @phase(other) is some(high) and low < high {
        pairs.add((key, other))
      }
    }
  }

  loop {
    known = pairs.keys()
    for (first, second) in known {
      if first == second { return false }
      for third in holders {
        if pairs.has((second, third)) { pairs.add((first, third)) }
      }

      for group in groups.filter(group => group.has(first) != group.has(second)) {
        for member in group {
          pairs.add(if group.has(first) { (member, second) } else { (first, member) })
        }
      }
    }

    if pairs.size == known.size { return true }
  }
}

fn Model.allows(self, wish: EntryWish, order: [Text]) -> Bool {
  (first, second) = @ends(wish) else return true
  order.find(first) is some(at) and order[at + 1..].has(second)
}

fn permutations(keys: [Text]) -> List<List<Text>> {
  if keys.is_empty() { return [[]] }
  keys.flat_map(first => permutations(keys.filter(key => key != first)).map(rest => [first] + rest))
}
