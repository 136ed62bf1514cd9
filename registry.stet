// A keyed registry whose entries ask to come before, after, right beside or in place of others,
// including ones that haven't been registered yet. It always iterates in a settled order, which
// depends only on the entries and not on when they arrived.

pub module

part laws

import ./src/conflicts
import ./src/layout { Layout, settle }
import ./src/proofs/acceptance { is_among, is_sound, subset_has_no_conflict }
import ./src/refusals
import ./src/requests {
  Request, all_wishes, are_sorted_by_key, describes, have_different_keys, is_registered, wishes_of,
}
import ./src/rules

pub type Place = requests.Place
pub type Wish = requests.Wish
pub type Side = requests.Side
pub type Strength = requests.Strength
pub type EntryWish = requests.EntryWish
pub type Attachment = requests.Attachment
pub type Refusal = refusals.Refusal
pub type Link = refusals.Link
pub type Reason = refusals.Reason
pub type Placement = refusals.Placement
pub type Rivals = refusals.Rivals

// With `place: :instead_of(key)`, an entry takes over that key's place: its phase, or its anchor
// and side. It also inherits that key's wishes, those aimed at it and whatever is attached to it,
// and adds any wishes of its own. Until that key is present, the replacement isn't either.
//
// With `:right_before(key)` or `:right_after(key)`, it's attached to that anchor, and waits for it
// in the same way. Only what's attached to the anchor, directly or through others, comes between
// them.
pub data Entry<Value: Owned> {
  key: Text,
  value: Value,
  place: Place = :phase(0),
  wishes: List<Wish> = [],
}

fn Entry.request(self) -> Request {
  claim result.key == @key and result.place == @place and result.wishes == @wishes

  Request { key: @key, place: @place, wishes: @wishes }
}

pub type Registry<Value: Owned> {
  values: Map<Text, Value>,
  requests: List<Request>,
  layout: Layout,
}
  // The requests keep no trace of the order of arrival, and the layout comes from them alone.
  claim are_sorted_by_key(@requests)
  claim identical(@layout, settle(@requests))
  claim every key: Text { @values.has(key) == is_registered(@requests, key) }

  // The entries don't conflict.
  claim conflicts.replacements_agree(@requests)
  claim conflicts.attachments_agree(@requests)

  // The order has just the entries that it should.
  claim rules.absent_keys_have_no_place(@requests, @layout)
  claim rules.order_has_no_extras(@requests, @layout)
  claim rules.order_loses_nothing(@requests, @layout)

  // Each entry has the place that it asked for.
  claim rules.keeps_places(@requests, @layout)
  claim rules.attached_entries_stay_close(@requests, @layout)
  claim rules.groups_keep_phases(@requests, @layout)

  // Firm wishes, then soft ones and then keys decide the rest.
  claim rules.firm_wishes_hold(@requests, @layout)
  claim rules.dropped_list_is_exact(@requests, @layout)
  claim rules.no_wish_is_dropped_needlessly(@requests, @layout)
  claim rules.keys_settle_ties(@requests, @layout)

pub fn Registry.new() -> Registry<Value> {
  claim result.requests.is_empty()

  empty = settle([]) catch _ { panic("it takes an entry to make a conflict") }
  Registry { values: Map(), requests: [], layout: empty }
}

// Adds an entry. If it's refused, nothing changes. Each call settles the whole order again, so use
// `insert_all` for thousands of entries.
pub fn Registry.insert(edit self, take entry: Entry<Value>) fails Refusal {
  spec proposed = old @requests + [(old entry).request()]

  claim if fails { identical(self, old self) }
  claim if fails refusal { conflicts.is_real(proposed, refusal) }
  claim if succeeds { is_permutation(@requests, proposed) }
  claim if succeeds { stores_values(old @values, [old entry], @values) }

  @insert_all([entry])
}

// Adds all of the entries, or none of them if they conflict with each other or with the registry.
pub fn Registry.insert_all(edit self, take entries: List<Entry<Value>>) fails Refusal {
  spec proposed = old @requests + (old entries).map(entry => entry.request())

  claim if fails { identical(self, old self) }
  claim if fails refusal { conflicts.is_real(proposed, refusal) }
  claim if succeeds { is_permutation(@requests, proposed) }
  claim if succeeds { stores_values(old @values, old entries, @values) }

  all = merge(@requests, entries.map(entry => entry.request()))
  prove every refusal: Refusal {
    if conflicts.is_real(all, refusal) { conflicts.is_real(proposed, refusal) }
  } by {
    conflicts.stays_real_in_any_order(all, proposed, refusal)
  }

  @layout = settle(all)
  prove every key: Text {
    is_registered(all, key) == (@values.has(key) or entries.any(entry => entry.key == key))
  }

  @requests = all
  store(edit @values, entries)
}

fn store<Value: Owned>(edit values: Map<Text, Value>, take entries: List<Entry<Value>>) {
  proved require entries.all_distinct(entry => entry.key)
  proved require every entry in entries { not values.has(entry.key) }
  claim stores_values(old values, old entries, values)
  claim every key: Text {
    values.has(key) == ((old values).has(key) or (old entries).any(entry => entry.key == key))
  }

  for entry in take entries { values[entry.key] = take entry.value }
}

// Each new key has the value that came with it, and each old key still has its own.
spec fn stores_values<Value: Owned>(
  before: Map<Text, Value>,
  entries: [Entry<Value>],
  after: Map<Text, Value>,
) -> Bool {
  (every entry in entries { identical(after.get(entry.key), some(entry.value)) })
    and every key, value in before { identical(after.get(key), some(value)) }
}

fn merge(registered: [Request], arrivals: [Request]) -> List<Request> fails Refusal {
  claim if fails refusal { conflicts.is_real(registered + arrivals, refusal) }
  claim if succeeds { are_sorted_by_key(result) }
  claim if succeeds { is_permutation(result, registered + arrivals) }
  claim if succeeds { have_different_keys(registered + arrivals) }

  var all = registered + arrivals
  all.sort_with((a, b) => a.key < b.key)
  for at in 1..all.size {
    if all[at - 1].key == all[at].key { fail :duplicate_key(all[at].key) }
  }

  all
}

// Takes out the entry that was registered under this very key, even if it's waiting or has been
// replaced, and returns its value. Entries that replace it or are attached to it go back to
// waiting. The order is settled again, so entries that its wishes held in place may move.
// Use `remove_all` for many keys.
pub fn Registry.remove(edit self, key: Str) -> ignorable Value? {
  claim identical(result, (old @values).get(key))
  claim if not is_registered(old @requests, key) { identical(self, old self) }
  claim @requests == (old @requests).filter(request => request.key != key)
  claim every other: Text {
    other == key or identical(@values.get(other), (old @values).get(other))
  }

  // An unloaded plug-in can't be reached, and is blamed for nothing.
  claim @position(key) is none and not @order().has(key)
  claim every made in @dropped_wishes() { made.owner != key and made.wish.target != key }

  value = try @values.swap_remove(key)
  keep_only(edit @requests, edit @layout, request => request.key != key)
  value
}

// Takes out each of these keys' entries, as `remove` would in turn, but settles the order just
// once. Returns an answer for each key: its value, or none if it isn't registered or came earlier
// in the list.
pub fn Registry.remove_all(edit self, keys: [Text]) -> ignorable List<Value?> {
  claim result.size == keys.size
  claim every at, key in keys {
    identical(result[at], if keys[..at].has(key) { none } else { (old @values).get(key) })
  }

  claim if keys.all(key => not is_registered(old @requests, key)) { identical(self, old self) }
  claim @requests == (old @requests).filter(request => not keys.has(request.key))
  claim every other: Text {
    keys.has(other) or identical(@values.get(other), (old @values).get(other))
  }

  var removed = List<Value?>()
  for at, key in keys {
    invariant every other: Text {
      identical(
        @values.get(other),
        if keys[..at].has(other) { none } else { (old @values).get(other) },
      )
    }

    removed.push(@values.swap_remove(key))
  }

  if removed.all(value => value is none) { return removed }

  // Asking the map is faster than searching the keys, and gives the same answers.
  proof filter_same(
    @requests,
    request => @values.has(request.key),
    request => not keys.has(request.key),
  )
  keep_only(edit @requests, edit @layout, request => @values.has(request.key))
  removed
}

// Takes out the requests that don't stay, and settles the order of the rest.
fn keep_only(edit requests: List<Request>, edit layout: Layout, stays: pure fn(Request) -> Bool) {
  proved require are_sorted_by_key(requests), is_sound(requests, layout)
  claim requests == (old requests).filter(stays)
  claim are_sorted_by_key(requests)
  claim identical(layout, settle(requests))

  requests.retain(stays)
  proof subset_has_no_conflict(old requests, layout, requests)
  layout = settle_compatible(requests)
}

// Its callers have to prove that there's no conflict, which is why a removal is never refused.
fn settle_compatible(compatible: [Request]) -> Layout {
  proved require are_sorted_by_key(compatible)
  proved require every refusal: Refusal { not conflicts.is_real(compatible, refusal) }

  settle(compatible) catch _ { panic("only a real conflict is refused") }
}

// Returns the key of the present entry that answers to this one: the same key, or its last
// replacement's.
pub fn Registry.resolve(self, key: Str) -> Str? {
  from self
  claim if @position(key) is some(at) { result == @order()[at] } else { result is none }

  @layout.holder(key)
}

// Returns the value of the entry that answers to this key, which may be edited in place.
pub fn Registry.get(self, key: Str) -> edit Value? { @values[try @resolve(key)] }

// Returns where the entry that answers to this key is in `order`.
pub fn Registry.position(self, key: Str) -> Size? {
  claim result == @layout.position(key)

  @layout.position(key)
}

// Returns the keys of the present entries, in their settled order.
pub fn Registry.order(self) -> [Text] {
  claim result == @layout.order

  @layout.order
}

// Returns the soft wishes that the order breaks, by their owners' keys and then as they were
// listed. That's also their priority: a soft wish only gives way to phases, groups, firm wishes and
// earlier soft ones.
pub fn Registry.dropped_wishes(self) -> [EntryWish] {
  claim result == @layout.dropped

  @layout.dropped
}

// Returns the wishes, firm or soft, whose owners a lookup finds and whose targets it doesn't, by
// their owners' keys and then as they were listed.
pub fn Registry.dormant_wishes(self) -> List<EntryWish> {
  claim result == all_wishes(@requests)
    .filter(made => @position(made.owner) is not none and @position(made.wish.target) is none)

  @requests
    .flat_map(request => request.wishes.map(wish => EntryWish { owner: request.key, wish }))
    .filter(made => @position(made.owner) is not none and @position(made.wish.target) is none)
}

// Returns the keys of the replacements whose targets aren't present yet, in sorted order.
pub fn Registry.waiting_replacements(self) -> List<Text> {
  claim every key: Text {
    result.has(key)
      == (@position(key) is none
        and any request in @requests { request.key == key and request.place is :instead_of(_) })
  }

  claim result.strictly_sorted((a, b) => a < b)

  @requests
    .filter(request => request.place is :instead_of(_) and @position(request.key) is none)
    .map(request => request.key)
}

// Returns the attached entries whose anchors aren't present yet, sorted by their own keys.
pub fn Registry.waiting_attachments(self) -> List<Attachment> {
  claim every listed in result {
    @position(listed.key) is none and any request in @requests { describes(listed, request) }
  }

  claim every request in @requests {
    if request.place is :right_before(_) | :right_after(_) and @position(request.key) is none {
      any listed in result { describes(listed, request) }
    }
  }

  claim result.strictly_sorted((a, b) => a.key < b.key)

  var waiting = List<Attachment>()
  for at, request in @requests {
    invariant every listed in waiting {
      any done in @requests[..at] { done.key == listed.key }
    }

    if @position(request.key) is none and request.attachment() is some(attachment) {
      waiting.push(attachment)
    }
  }

  waiting
}

// Visits the present entries in their settled order, as in `for (key, value) in menu.iter()`.
pub fn Registry.iter(self) -> Iter<Value> { Iter { keys: @layout.order, values: @values } }

pub type Iter<Value: Owned> { keys: [Text], values: read Map<Text, Value> }
  claim every key in @keys { @values.has(key) }

pub Iter<Value> is Iterator {
  fn next(edit self) -> (Str, read Value)? {
    key = try @keys.first()
    @keys = @keys[1..]
    (key, @values[key])
  }
}
