import registry { EntryWish, Link, Wish }
import ./helpers { entry, order_of, refusal_of, registry_of }

test "firm wishes overrule the order of keys" {
  expect order_of([entry("a", [Wish.after("b")]), entry("b"), entry("c", [Wish.before("b")])])
    == "c b a"
}

test "the lowest key that's free to go next does so" {
  expect order_of([entry("a"), entry("b"), entry("z"), entry("m", [Wish.before("a")])]) == "b m a z"
}

test "a wish lies dormant until its target appears" {
  var menu = registry_of([entry("a", [Wish.after("m")]), entry("z", [Wish.before("m")])])
  expect menu.order() == ["a", "z"]
  menu.insert(entry("m"))
  expect menu.order() == ["z", "m", "a"]
}

test "the same wish can be made twice, and from both sides" {
  twice = entry("a", [Wish.after("b"), Wish.after("b")])
  expect order_of([twice, entry("b", [Wish.before("a")])]) == "b a"
}

test "a wish that agrees with the phases moves nothing" {
  expect order_of([entry("a", [Wish.after("z")], 1), entry("b", phase: 1), entry("z")]) == "z a b"
}

test "an entry that closes a loop is refused, and its key stays free" {
  var menu = registry_of([entry("a", [Wish.before("b")])])
  links = [
    Link {
      earlier: "a",
      later: "b",
      reason: :wish(EntryWish { owner: "a", wish: Wish.before("b") }),
    },
    Link {
      earlier: "b",
      later: "a",
      reason: :wish(EntryWish { owner: "b", wish: Wish.before("a") }),
    },
  ]

  expect menu.insert(entry("b", [Wish.before("a")])) fails :firm_loop(shown) and shown == links
  expect menu.order() == ["a"] and menu.get("b") is none
  menu.insert(entry("b"))
  expect menu.order() == ["a", "b"]
}

test "an entry with no wishes is refused if it wakes a loop" {
  expect refusal_of([entry("a", [Wish.before("b"), Wish.after("b")]), entry("b")])
    == `firm wishes form a loop: a -> b ("a" must come before "b"), b -> a ("a" must come after "b")`
}

test "an entry can't come before itself" {
  expect refusal_of([entry("a", [Wish.before("a")])])
    == `firm wishes form a loop: a -> a ("a" must come before "a")`
}

test "a firm wish can't overrule the phases" {
  expect refusal_of([entry("a", [Wish.before("b")], 2), entry("b", phase: 1)])
    == `firm wishes form a loop: a -> b ("a" must come before "b"), `
      + `b -> a (phase 1 comes before phase 2)`
}

test "a loop shows the entries' own phases, however far apart they are" {
  expect refusal_of([entry("a", [Wish.before("b")], 40), entry("b", phase: -3)])
    == `firm wishes form a loop: a -> b ("a" must come before "b"), `
      + `b -> a (phase -3 comes before phase 40)`
}

test "the loop that's shown leaves out detours and bystanders" {
  var menu = registry_of([
    entry("a", [Wish.before("b")]),
    entry("b", [Wish.before("c")]),
    entry("c", [Wish.before("d"), Wish.before("e")]),
    entry("d", [Wish.before("e")]),
  ])

  expect menu.insert(entry("e", [Wish.before("b")])) fails :firm_loop(links)
    and links.map(link => link.earlier) == ["b", "c", "e"]
}

test "a detour is left out even if the loop's first wish leads into it" {
  var menu = registry_of([
    entry("auth", [Wish.before("cache"), Wish.before("page")]),
    entry("cache", [Wish.before("page")]),
  ])

  expect menu.insert(entry("page", [Wish.before("auth")])) fails :firm_loop(links)
    and links.map(link => link.earlier) == ["auth", "page"]
}
