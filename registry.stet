// A keyed registry whose entries ask to come before, after or in place of others, including ones
// that haven't been registered yet. It always iterates in a settled order, which depends only on
// the entries and not on when they arrived.

pub module

import ./src/layout { Layout, settle }
import ./src/refusals
import ./src/requests { Request }

pub type Wish = requests.Wish
pub type Side = requests.Side
pub type Strength = requests.Strength
pub type EntryWish = requests.EntryWish
pub type Refusal = refusals.Refusal
pub type Link = refusals.Link
pub type Reason = refusals.Reason

// A lower phase comes first.
pub data Entry<Value: Owned> { key: Text, value: Value, phase: Int = 0, wishes: List<Wish> = [] }

pub type Registry<Value: Owned> {
  values: Map<Text, Value>,
  // Sorted by key, which leaves no trace of the order of arrival.
  requests: List<Request>,
  layout: Layout,
}

pub fn Registry.new() -> Registry<Value> {
  Registry { values: Map(), requests: [], layout: Layout.empty() }
}

// Adds an entry and settles the order again. If it's refused, nothing changes.
pub fn Registry.insert(edit self, take entry: Entry<Value>) fails Refusal {
  Entry { key, value, phase, wishes } = take entry
  if @values.has(key) { fail :duplicate_key(key) }
  all = (@requests + [Request { key, phase, wishes }]).sorted_by(request => request.key[..])
  @layout = settle(all)
  @requests = all
  @values[key] = value
}

// Returns the value of the entry with this key, which may be edited in place.
pub fn Registry.get(self, key: Str) -> edit Value? { @values.get(key) }

// Returns where the entry with this key is in `order`.
pub fn Registry.position(self, key: Str) -> Size? { @layout.position(key) }

// Returns the keys of the present entries, in their settled order.
pub fn Registry.order(self) -> [Text] { @layout.order }

// Returns the soft wishes that the order breaks, by their owners' keys and then as they were
// listed.
// That's also their priority: a soft wish only gives way to phases, firm wishes and earlier soft
// ones.
pub fn Registry.dropped_wishes(self) -> [EntryWish] { @layout.dropped }

// Visits the present entries in their settled order, as in `for (key, value) in menu.iter()`.
pub fn Registry.iter(self) -> Iter<Value> { Iter { keys: @layout.order, values: @values } }

pub type Iter<Value: Owned> { keys: [Text], values: read Map<Text, Value> }

pub Iter<Value> is Iterator {
  fn next(edit self) -> (Str, read Value)? {
    key = try @keys.first()
    @keys = @keys[1..]
    (key, @values[key])
  }
}
