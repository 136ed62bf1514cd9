import registry { Wish }
import ./helpers { dormant_in, dropped_in, entry, order_of, refusal_of, registry_of, replacement }

test "a replacement takes the place of its target, and answers to both keys" {
  menu = registry_of([entry("a"), entry("b"), entry("c"), replacement("z", "b")])
  expect menu.iter().map(((key, value)) => "{key}={value}") == ["a=A", "z=Z", "c=C"]
  key = each("b", "z")
  expect menu.get(key) == "Z" and menu.resolve(key) == "z" and menu.position(key) == 1
}

test "a replacement inherits the wishes aimed at its target" {
  wish = each(Wish.after("m"), Wish.after("m").if_possible())
  expect order_of([entry("a", [wish]), entry("m"), replacement("z", "m")]) == "z a"
}

test "a replacement keeps its target's phase and wishes" {
  expect order_of([entry("b", phase: 1), entry("c"), replacement("a", "b")]) == "c a"
  expect order_of([entry("b", [Wish.after("c")]), entry("c"), replacement("a", "b")]) == "c a"
}

test "a replacement can make wishes, and be the target of them" {
  expect order_of([entry("a"), entry("b"), replacement("z", "a", [Wish.after("b")])]) == "b z"
  expect order_of([entry("a"), entry("b", [Wish.before("z")]), replacement("z", "a")]) == "b z"
}

test "a line of replacements waits for its original" {
  var menu =
    registry_of([replacement("c", "b"), replacement("b", "z"), entry("m", [Wish.after("b")])])
  expect menu.order() == ["m"] and menu.get("c") is none and menu.get("z") is none
  expect menu.waiting_replacements() == ["b", "c"]
  menu.insert(entry("z"))
  expect menu.order() == ["c", "m"] and menu.get("z") == "C" and menu.get("b") == "C"
  expect menu.waiting_replacements().is_empty()
}

test "a replacement is refused if it contradicts a wish that it inherits" {
  entries = [entry("a", [Wish.before("b")]), entry("b"), replacement("z", "b", [Wish.before("a")])]
  expect refusal_of(entries)
    == `firm wishes form a loop: a -> z ("a" must come before "b"), z -> a ("z" must come before "a")`
}

test "a wish between an entry and its own replacement has no effect" {
  wish = each(Wish.after("a"), Wish.after("a").if_possible())
  entries = [entry("a", [Wish.after("z")]), replacement("z", "a", [wish])]
  expect order_of(entries) == "z" and dropped_in(registry_of(entries)).is_empty()
}

test "between a replacement's own soft wish and one that it inherits, the lower key wins" {
  others = [entry("x"), entry("m", [Wish.after("x").if_possible()])]
  wishes = [Wish.before("x").if_possible()]

  lower = registry_of(others + [replacement("a", "m", wishes)])
  expect lower.order() == ["a", "x"]
  expect dropped_in(lower) == [`"m" would like to come after "x"`]

  higher = registry_of(others + [replacement("z", "m", wishes)])
  expect higher.order() == ["x", "z"]
  expect dropped_in(higher) == [`"z" would like to come before "x"`]
}

test "a replaced entry's wishes about itself are dropped, but not its replacement's about it" {
  before_a = Wish.before("a").if_possible()
  menu = registry_of([
    entry("a", [before_a, before_a]),
    replacement("b", "a", [Wish.after("a").if_possible()]),
  ])

  expect menu.order() == ["b"] and dormant_in(menu).is_empty()
  expect dropped_in(menu)
    == [`"a" would like to come before "a"`, `"a" would like to come before "a"`]
}

test "two entries can't replace the same key, even an absent one" {
  expect refusal_of([replacement("y", "a"), replacement("x", "a")])
    == `"x" and "y" both replace "a"`
}

test "replacements can't form a loop" {
  expect refusal_of([replacement("a", "a")]) == `replacements form a loop: "a" replaced by "a"`
  expect refusal_of([replacement("a", "c"), replacement("b", "a"), replacement("c", "b")])
    == `replacements form a loop: "c" replaced by "a" replaced by "b" replaced by "c"`
}

test "the key of a replaced or waiting entry is still taken" {
  var menu = registry_of([entry("a"), replacement("b", "a"), replacement("c", "absent")])
  expect menu.insert(entry("a")) fails :duplicate_key("a")
  expect menu.insert(entry("c")) fails :duplicate_key("c")
}
