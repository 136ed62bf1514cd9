import registry { Wish }
import ./helpers { dormant_in, dropped_in, entry, registry_of, replacement, right_after }

test "a firm wish about a removed replacement is listed until that key returns" {
  zpass = replacement("zpass", "zauth")
  var steps = registry_of([entry("zauth"), zpass, entry("handler", [Wish.after("zpass")])])
  expect steps.order() == ["zpass", "handler"] and dormant_in(steps).is_empty()

  steps.remove("zpass")
  expect steps.order() == ["handler", "zauth"]
  expect dormant_in(steps) == [`"handler" must come after "zpass"`]

  steps.insert(zpass)
  expect dormant_in(steps).is_empty()
}

test "a waiting target counts as absent, and a waiting entry's own wishes aren't listed" {
  var steps = registry_of([
    entry("log"),
    right_after("zauth", "log", [Wish.before("metrics").if_possible()]),
    entry("handler", [Wish.after("zauth")]),
  ])

  expect dormant_in(steps) == [`"zauth" would like to come before "metrics"`]

  steps.remove("log")
  expect steps.order() == ["handler"]
  expect dormant_in(steps) == [`"handler" must come after "zauth"`]
}

test "once a replacement stops waiting, its own wishes are listed and not those about it" {
  var menu = registry_of([
    replacement("sync", "save", [Wish.before("quit")]),
    entry("help", [Wish.after("sync")]),
  ])

  expect menu.order() == ["help"] and dormant_in(menu) == [`"help" must come after "sync"`]

  menu.insert(entry("save"))
  expect menu.order() == ["sync", "help"] and dormant_in(menu) == [`"sync" must come before "quit"`]
}

test "dormant wishes are listed as written, by owner, even if repeated or if the owner is replaced" {
  after_y = Wish.after("y").if_possible()
  steps = registry_of([
    entry("b", [after_y, Wish.before("x"), after_y]),
    entry("a", [Wish.after("z")]),
    replacement("c", "a", [Wish.after("a"), Wish.before("w")]),
    entry("d", [Wish.before("b").if_possible()], phase: 1),
  ])

  expect steps.order() == ["c", "b", "d"]
  expect dropped_in(steps) == [`"d" would like to come before "b"`]
  expect dormant_in(steps) == [
    `"a" must come after "z"`,
    `"b" would like to come after "y"`,
    `"b" must come before "x"`,
    `"b" would like to come after "y"`,
    `"c" must come before "w"`,
  ]
}
