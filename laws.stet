// What's proved about several calls together.
part of registry

// Two registries with the same entries agree, however those arrived and whatever their values are.
pub proof fn arrival_order_is_ignored(a: Registry<Int>, b: Registry<Int>) {
  require is_permutation(a.requests, b.requests)
  claim a.order() == b.order() and a.dropped_wishes() == b.dropped_wishes()

  permutation_sorted(a.requests, b.requests, has_lower_key)
}

// A key finds a value exactly if it has a position, and that's the value of the entry that's there.
pub proof fn get_finds_the_holders_value(registry: Registry<Int>, key: Str) {
  claim if registry.position(key) is some(at) {
    registry.get(key) == registry.values[registry.order()[at]]
  } else {
    registry.get(key) is none
  }
}

// Iteration visits exactly the keys of the order, each with the value that `get` finds for it.
fn visit_all(registry: Registry<Int>) -> List<(Text, Int)> {
  claim result.size == registry.order().size
  claim every at, (key, value) in result {
    key == registry.order()[at] and registry.get(key) == value
  }

  var visited = List<(Text, Int)>()
  for (key, value) in registry.iter() {
    invariant _rest.keys == registry.order()[visited.size..]

    visited.push((key, value))
  }

  visited
}
