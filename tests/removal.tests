import registry { Entry, Registry, Wish }
import ./helpers {
  dormant_in, dropped_in, entry, registry_of, replacement, right_after, right_before,
  waiting_attachments_in,
}

test "a removal hands back the value and closes the gap, and a second one changes nothing" {
  var menu = registry_of([entry("new"), entry("open"), entry("save"), entry("quit", phase: 9)])
  expect menu.position("save") == 2 and menu.position("quit") == 3
  expect menu.remove("open") == "OPEN"
  if each(false, true) { expect menu.remove("open") is none }

  expect menu.order() == ["new", "save", "quit"]
  expect menu.iter().map(((_, value)) => "{value}") == ["NEW", "SAVE", "QUIT"]
  expect menu.position("save") == 1 and menu.position("quit") == 2
  expect menu.get("open") is none and menu.resolve("open") is none and menu.position("open") is none
}

test "removing a replacement hands back its edited value, and its target may be replaced anew" {
  var menu = registry_of([entry("save"), entry("tools"), replacement("sync", "save")])
  if edit menu.get("sync") is some(label) { label = "Upload" }
  expect menu.remove("sync") == "Upload"
  expect menu.order() == ["save", "tools"] and menu.get("save") == "SAVE"

  menu.insert(replacement("cloud", "save"))
  expect menu.order() == ["cloud", "tools"]
}

test "an edit through a replaced key leaves with the replacement" {
  var menu = registry_of([
    Entry { key: "save", value: "enabled" },
    Entry { key: "sync", value: "online", place: :instead_of("save") },
  ])

  if edit menu.get("save") is some(state) { state = "disabled" }
  expect menu.remove("sync") == "disabled"
  expect menu.get("save") == "enabled"
}

test "a replaced entry can be removed, and those that name it wait until its key returns" {
  var menu = registry_of([entry("save"), entry("tools")])
  menu.insert_all([replacement("sync", "save"), right_after("save_as", "save")])
  expect menu.remove("save") == "SAVE"
  expect menu.order() == ["tools"]
  expect menu.waiting_replacements() == ["sync"]
  expect waiting_attachments_in(menu) == [`"save_as" is attached right after "save"`]

  menu.insert(entry("save", phase: 1))
  expect menu.order() == ["tools", "sync", "save_as"]
  expect menu.waiting_replacements().is_empty() and menu.waiting_attachments().is_empty()
}

test "removing the middle of a line of replacements leaves what rests on it waiting" {
  var menu = registry_of([entry("a"), entry("z"), replacement("b", "a"), replacement("c", "b")])
  menu.insert_all([right_after("x", "b"), right_after("y", "a")])
  expect menu.order() == ["c", "x", "y", "z"]

  expect menu.remove("b") == "B"
  expect menu.order() == ["a", "y", "z"]
  expect menu.waiting_replacements() == ["c"]
  expect waiting_attachments_in(menu) == [`"x" is attached right after "b"`]
}

test "a waiting entry can be removed, which frees its key" {
  waiting = each(right_after("recent", "opne"), replacement("recent", "opne"))
  var menu = registry_of([entry("open"), entry("save"), waiting])
  expect menu.remove("recent") == "RECENT"
  expect menu.waiting_replacements().is_empty() and menu.waiting_attachments().is_empty()

  menu.insert(right_after("recent", "open"))
  expect menu.order() == ["open", "recent", "save"]
}

test "removing an entry that contradicts itself lets in the one that it kept out" {
  var menu = registry_of([entry("plugin", [Wish.before("core"), Wish.after("core")])])
  expect menu.insert(entry("core")) fails :firm_loop(_)
  expect menu.remove("core") is none

  menu.remove("plugin")
  expect menu.order().is_empty()
  menu.insert(entry("core"))
  expect menu.order() == ["core"]
}

test "a waiting entry that contradicts its attachment keeps its anchor out until it's removed" {
  var menu = registry_of([right_after("plugin", "core", [Wish.before("core")])])
  expect waiting_attachments_in(menu) == [`"plugin" is attached right after "core"`]
  expect dormant_in(menu).is_empty()
  expect menu.insert(entry("core")) fails refusal
    and "{refusal}"
      == `firm wishes form a loop: plugin -> core ("plugin" must come before "core"), `
        + `core -> plugin ("plugin" is attached right after "core")`

  menu.remove("plugin")
  menu.insert(entry("core"))
  expect menu.order() == ["core"]
}

test "a key that returns is refused if it conflicts with what arrived meanwhile" {
  var steps = registry_of([entry("auth"), entry("handler", [Wish.after("auth")])])
  steps.remove("auth")
  steps.insert(entry("cache", [Wish.after("handler"), Wish.before("auth")]))
  expect dormant_in(steps)
    == [`"cache" must come before "auth"`, `"handler" must come after "auth"`]

  expect steps.insert(entry("auth")) fails :firm_loop(links)
    and links.map(link => link.earlier) == ["handler", "cache", "auth"]
  expect steps.order() == ["handler", "cache"]
}

test "a removed entry's soft wishes, and those aimed at it, leave the dropped list" {
  wishes = [Wish.before("a").if_possible()]
  var menu = registry_of([entry("a"), entry("b", wishes, phase: 1), entry("c", wishes, phase: 1)])
  expect dropped_in(menu)
    == [`"b" would like to come before "a"`, `"c" would like to come before "a"`]

  menu.remove("b")
  expect menu.order() == ["a", "c"] and dropped_in(menu) == [`"c" would like to come before "a"`]

  menu.remove("a")
  expect menu.order() == ["c"] and menu.dropped_wishes().is_empty()
}

test "entries that a removed one held in place are ordered as if it had never arrived" {
  var menu = registry_of([entry("a", [Wish.after("m")]), entry("m", [Wish.after("z")]), entry("z")])
  expect menu.order() == ["z", "m", "a"]

  menu.remove("m")
  expect menu.order() == ["a", "z"]
}

test "a removal can grant a dropped wish, at the cost of one with a lower priority" {
  var menu = registry_of([
    entry("a", [Wish.before("b").if_possible()]),
    entry("b", [Wish.before("a").if_possible()]),
    entry("m", [Wish.after("b"), Wish.before("a")]),
  ])

  expect menu.order() == ["b", "m", "a"]
  expect dropped_in(menu) == [`"a" would like to come before "b"`]

  menu.remove("m")
  expect menu.order() == ["a", "b"] and dropped_in(menu) == [`"b" would like to come before "a"`]
}

test "an entry that goes back to waiting keeps its edited value and its wishes" {
  var menu = registry_of([entry("a"), entry("z"), right_before("x", "a", [Wish.after("z")])])
  if edit menu.get("x") is some(label) { label.add(" EDITED") }
  menu.remove("a")
  expect menu.insert(entry("a", phase: -1)) fails :firm_loop(_)

  menu.insert(entry("a"))
  expect menu.order() == ["z", "x", "a"] and menu.get("x") == "X EDITED"
}

test "a key that others only name isn't registered, so removing it leaves them waiting" {
  var menu = registry_of([replacement("sync", "save"), right_after("save_as", "save")])
  expect menu.remove("save") is none
  expect menu.waiting_replacements() == ["sync"]
  expect waiting_attachments_in(menu) == [`"save_as" is attached right after "save"`]
}

test "the key to remove may come from the registry itself" {
  var menu = registry_of([entry("save"), replacement("sync", "save")])
  expect menu.remove(menu.order()[0]) == "SYNC"
  expect menu.order() == ["save"]
}

test "keys that are removed together each get an answer, and an empty list changes nothing" {
  var menu = registry_of([
    Entry { key: "open", value: "Open" },
    Entry { key: "save", value: "Save" },
    Entry { key: "share", value: "Share" },
    Entry { key: "sync", value: "Sync", place: :instead_of("save") },
    right_after("mail", "share"),
  ])

  expect menu.remove_all(["share", "help", "sync", "share"]) == ["Share", none, "Sync", none]
  if each(false, true) { expect menu.remove_all([]).is_empty() }

  expect menu.order() == ["open", "save"] and menu.get("save") == "Save"
  expect waiting_attachments_in(menu) == [`"mail" is attached right after "share"`]
}

test "an entry and its replacement can be removed together, in either order" {
  var menu = registry_of([
    entry("a", [Wish.after("b").if_possible()]),
    entry("b", [Wish.after("c").if_possible()]),
    entry("c", [Wish.after("a").if_possible()]),
    replacement("d", "b"),
  ])

  expect menu.order() == ["c", "d", "a"]
  expect dropped_in(menu) == [`"c" would like to come after "a"`]

  keys: List<Text> = each(["b", "d"], ["d", "b"])
  expect menu.remove_all(keys) == keys.map(key => some(key.upper_ascii()))
  expect menu.order() == ["a", "c"] and menu.dropped_wishes().is_empty()
  expect menu.waiting_replacements().is_empty() and menu.waiting_attachments().is_empty()
  expect dormant_in(menu) == [`"a" would like to come after "b"`]
}

test "removing the keys of the order leaves just the entries that were replaced" {
  var menu = registry_of([entry("open"), entry("save")])
  menu.insert_all([replacement("sync", "save"), right_after("mail", "sync")])
  expect menu.order() == ["open", "sync", "mail"]

  expect menu.remove_all(copy menu.order()) == ["OPEN", "SYNC", "MAIL"]
  expect menu.order() == ["save"]
  expect menu.waiting_replacements().is_empty() and menu.waiting_attachments().is_empty()
}
