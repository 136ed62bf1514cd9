// What's proved about several calls together.
part of registry

// Two registries with the same entries agree, however those arrived and whatever their values are.
pub proof fn arrival_order_is_ignored(a: Registry<Int>, b: Registry<Int>) {
  require is_permutation(a.requests, b.requests)
  claim a.order() == b.order() and a.dropped_wishes() == b.dropped_wishes()

  only_one_order_is_sorted(a.requests, b.requests)
}

proof fn only_one_order_is_sorted(first: [Request], second: [Request]) {
  require is_permutation(first, second), are_sorted_by_key(first), are_sorted_by_key(second)
  claim identical(first, second)

  permutation_sorted(first, second, (a, b) => a.key < b.key)
}

// Entries that one registry has accepted are never refused by another that holds only some of the
// rest, so they're accepted in any order and in any batches.
fn insert_again(whole: Registry<Int>, edit other: Registry<Int>, take entries: List<Entry<Int>>)
    fails Refusal {
  spec proposed = old other.requests + (old entries).map(entry => entry.request())

  proved require have_different_keys(proposed), is_among(proposed, whole.requests)
  claim succeeds

  proof subset_has_no_conflict(whole.requests, whole.layout, proposed)
  other.insert_all(entries)
}

// An entry that was just removed can always be put back, with any value, and all that rested on it
// returns to where it was.
fn reload(edit registry: Registry<Int>, take entry: Entry<Int>) fails Refusal {
  proved require registry.requests.has(entry.request())
  claim succeeds
  claim identical(registry.layout, old registry.layout)

  spec whole = registry
  registry.remove(entry.key)
  spec proposed = registry.requests + [entry.request()]
  proof subset_has_no_conflict(whole.requests, whole.layout, proposed)
  proof moving_last_permutes(whole.requests, entry.request())
  registry.insert(entry)
  proof only_one_order_is_sorted(registry.requests, whole.requests)
}

proof fn moving_last_permutes(all: [Request], moved: Request) {
  require have_different_keys(all), all.has(moved)
  claim is_permutation(all.filter(request => request.key != moved.key) + [moved], all)

  if all.last() is some(last) and last != moved { moving_last_permutes(all[..all.size - 1], moved) }
}

// Removing keys together hands back the same values, and leaves the same registry, as removing them
// one by one.
fn remove_both_ways(
  edit together: Registry<Int>,
  edit singly: Registry<Int>,
  keys: [Text],
) -> (List<Int?>, List<Int?>) {
  proved require identical(together, singly)
  claim result.0 == result.1
  claim together.values == singly.values and together.requests == singly.requests
  claim identical(together.layout, singly.layout)

  var one_by_one = List<Int?>()
  for at, key in keys {
    invariant singly.requests
      == together.requests.filter(request => not keys[..at].has(request.key))
    invariant every other: Text {
      singly.values.get(other)
        == if keys[..at].has(other) { none } else { together.values.get(other) }
    }

    invariant every done, value in one_by_one {
      value == if keys[..done].has(keys[done]) { none } else { together.values.get(keys[done]) }
    }

    proof one_more_key_leaves(together.requests, keys, at)
    one_by_one.push(singly.remove(key))
  }

  (together.remove_all(keys), one_by_one)
}

proof fn one_more_key_leaves(all: [Request], keys: [Text], at: Size) {
  spec left = all.filter(request => not keys[..at].has(request.key))

  require at < keys.size

  claim left.filter(request => request.key != keys[at])
    == all.filter(request => not keys[..at + 1].has(request.key))

  if all.size > 0 { one_more_key_leaves(all[..all.size - 1], keys, at) }
}

// No wish lapses in silence. If a lookup finds its owner, then it's listed as dormant or dropped,
// or else a lookup finds its target too and the order respects it.
pub proof fn no_wish_lapses_in_silence(registry: Registry<Int>, made: EntryWish) {
  require any request in registry.requests {
    request.key == made.owner and request.wishes.has(made.wish)
  }

  require registry.get(made.owner) is not none
  claim registry.dormant_wishes().has(made)
    or registry.dropped_wishes().has(made)
    or (registry.get(made.wish.target) is not none
      and rules.is_respected(registry.layout, made.owner, made.wish))

  made_wish_is_in_lists(registry.requests, made)
}

proof fn made_wish_is_in_lists(all: [Request], made: EntryWish) {
  require any request in all { request.key == made.owner and request.wishes.has(made.wish) }
  claim all_wishes(all).has(made), wishes_of(all, made.wish.strength).has(made)

  if all.last() is some(last) and not (last.key == made.owner and last.wishes.has(made.wish)) {
    made_wish_is_in_lists(all[..all.size - 1], made)
  }
}

// A key finds a value exactly if it has a position, and that's the value of the entry that's there.
pub proof fn get_finds_the_holders_value(registry: Registry<Int>, key: Str) {
  claim if registry.position(key) is some(at) {
    registry.get(key) == registry.values[registry.order()[at]]
  } else {
    registry.get(key) is none
  }
}

// Iteration visits exactly the keys of the order, each with the value that `get` finds for it.
fn visit_all(registry: Registry<Int>) -> List<(Text, Int)> {
  claim result.size == registry.order().size
  claim every at, (key, value) in result {
    key == registry.order()[at] and registry.get(key) == value
  }

  var visited = List<(Text, Int)>()
  for (key, value) in registry.iter() {
    invariant _rest.keys == registry.order()[visited.size..]

    visited.push((key, value))
  }

  visited
}
