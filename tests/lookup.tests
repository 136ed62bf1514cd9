import registry { Entry }
import ./helpers { entry, order_of, refusal_of, registry_of, replacement }

test "an empty registry has nothing in it" {
  menu = registry_of([])
  expect menu.order().is_empty() and menu.iter().count() == 0
  expect menu.get("") is none and menu.position("") is none
}

test "entries are ordered by phase, and then by the bytes of their keys" {
  expect order_of([entry("b"), entry("a", phase: 1), entry("c", phase: -1), entry("Z")])
    == "c Z b a"
}

test "an entry that names no place is in phase 0" {
  expect order_of([entry("a"), Entry { key: "b", value: "B" }, entry("c")]) == "a b c"
}

test "any Int is a phase, and any text is a key" {
  last = entry("", phase: Int.max_value())
  first = entry("é", phase: Int.min_value())
  expect registry_of([last, first]).order() == ["é", ""]
}

test "keys that only look alike are different keys" {
  alike: List<Text> = ["", " ", "A", "a", "a ", "e\u{301}", "\u{e9}"]
  expect registry_of(alike.reversed().map(key => entry(key))).order() == alike
}

test "lookup and iteration give each key its own value" {
  menu = registry_of([entry("save"), entry("open")])
  expect menu.get("save") == "SAVE" and menu.position("save") == 1
  expect menu.iter().map(((key, value)) => "{key}={value}") == ["open=OPEN", "save=SAVE"]
}

test "a value can be edited in place" {
  var menu = registry_of([entry("save")])
  if edit menu.get("save") is some(label) { label.add(" ALL") }
  expect menu.get("save") == "SAVE ALL"
}

test "an edit reaches only the entry that's found, and outlasts later insertions" {
  var menu = registry_of([entry("open"), entry("save"), replacement("sync", "save")])
  if edit menu.get("save") is some(label) { label.add(" ALL") }
  menu.insert(entry("quit"))
  expect menu.iter().map(((_, value)) => "{value}") == ["OPEN", "QUIT", "SYNC ALL"]
}

test "a key can't be registered twice" {
  var menu = registry_of([entry("save")])
  var second = entry("save")
  second.value = "other"
  expect menu.insert(second) fails :duplicate_key("save")
  expect menu.get("save") == "SAVE"
  expect refusal_of([entry("a"), entry("a")]) == `"a" is already registered`
}
