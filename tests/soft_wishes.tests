import registry { Wish }
import ./helpers { dropped_in, entry, order_of, registry_of }

test "a soft wish holds when nothing opposes it" {
  entries = [entry("a", [Wish.after("b").if_possible()]), entry("b")]
  expect order_of(entries) == "b a" and dropped_in(registry_of(entries)).is_empty()
}

test "a soft wish about an absent key isn't dropped" {
  expect dropped_in(registry_of([entry("a", [Wish.after("b").if_possible()])])).is_empty()
}

test "a soft wish gives way to the phases" {
  entries = [entry("a", [Wish.after("b").if_possible()]), entry("b", phase: 1)]
  expect order_of(entries) == "a b"
  expect dropped_in(registry_of(entries)) == [`"a" would like to come after "b"`]
}

test "a soft wish that the phases rule out doesn't displace another" {
  entries = [
    entry("a", [Wish.after("b"), Wish.before("c").if_possible()], 1),
    entry("b"),
    entry("c", [Wish.before("b").if_possible()]),
  ]

  expect order_of(entries) == "c b a"
  expect dropped_in(registry_of(entries)) == [`"a" would like to come before "c"`]
}

test "a soft wish gives way to firm ones that arrive later" {
  var menu = registry_of([entry("a", [Wish.before("c").if_possible()]), entry("c")])
  menu.insert(entry("b", [Wish.after("c"), Wish.before("a")]))
  expect menu.order() == ["c", "b", "a"]
  expect dropped_in(menu) == [`"a" would like to come before "c"`]
}

test "between soft wishes, the lower key wins, whichever came first" {
  a = entry("a", [Wish.after("b").if_possible()])
  b = entry("b", [Wish.after("a").if_possible()])
  entries = each([a, b], [b, a])
  expect order_of(entries) == "b a"
  expect dropped_in(registry_of(entries)) == [`"b" would like to come after "a"`]
}

test "between one entry's soft wishes, the first wins" {
  entries = [
    entry("a", [Wish.after("b").if_possible(), Wish.before("b").if_possible()]),
    entry("b"),
  ]
  expect order_of(entries) == "b a"
  expect dropped_in(registry_of(entries)) == [`"a" would like to come before "b"`]
}

test "a soft wish to come before oneself is dropped" {
  expect dropped_in(registry_of([entry("a", [Wish.before("a").if_possible()])])).size == 1
}
