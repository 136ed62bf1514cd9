import random
import registry { Attachment, Entry, Wish }
import ./helpers {
  dropped_in, entry, order_of, registry_of, replacement, right_after, right_before,
  waiting_attachments_in,
}

test "attached entries stay beside their anchors, in any order of arrival" {
  var entries: List<Entry<Text>> = [
    entry("new"),
    entry("open", [Wish.after("new")]),
    entry("save", [Wish.after("open")]),
    entry("print", [Wish.after("save")]),
    entry("quit", [Wish.after("print")]),
    right_after("template", "new"),
    right_after("save_as", "save"),
    right_before("export", "print"),
  ]

  var rng = random.new(u64(each(0..200)))
  rng.shuffle(edit entries)
  expect order_of(entries) == "new template open save save_as export print quit"
}

test "keys settle ties on each side of an anchor, and a wish moves a whole group" {
  others = [
    entry("b"),
    entry("m"),
    entry("z"),
    right_after("a", "m"),
    right_after("y", "a"),
    right_before("k", "m"),
    right_before("d", "m"),
  ]

  expect order_of(others + [right_after("c", "m")]) == "b d k m a y c z"
  expect order_of(others + [right_after("c", "m", [Wish.before("y")])]) == "b d k m c a y z"
}

test "an attached entry's wish moves its anchor" {
  expect order_of([entry("a"), entry("b"), entry("c"), right_after("x", "a", [Wish.after("c")])])
    == "b c a x"
}

test "an attached entry and its replacement wait for the anchor" {
  pdf = right_after("pdf", "export", [Wish.before("about")])
  var menu = registry_of([entry("about"), pdf, replacement("pdf2", "pdf")])
  expect menu.order() == ["about"] and menu.get("pdf") is none and menu.get("pdf2") is none
  expect menu.waiting_attachments() == [Attachment { key: "pdf", side: :after, anchor: "export" }]
  expect menu.waiting_replacements() == ["pdf2"]
  expect menu.insert(entry("pdf")) fails :duplicate_key("pdf")

  menu.insert(entry("export"))
  expect menu.order() == ["export", "pdf2", "about"] and menu.get("pdf") == "PDF2"
  expect menu.waiting_attachments().is_empty() and menu.waiting_replacements().is_empty()
}

test "an entry waits while its anchor does, and wishes aimed at it lie dormant" {
  menu = registry_of([
    right_before("y", "x"),
    right_after("x", "r"),
    replacement("r", "absent"),
    entry("a", [Wish.before("y"), Wish.after("y")]),
  ])

  expect menu.order() == ["a"]
  expect waiting_attachments_in(menu)
    == [`"x" is attached right after "r"`, `"y" is attached right before "x"`]
}

test "a replacement keeps what's attached, and takes over an anchor, a side and a turn" {
  entries = [
    entry("save"),
    entry("tools"),
    right_after("save_as", "save"),
    replacement("upload", "save"),
    right_after("backup", "upload"),
    replacement("zip", "backup"),
  ]

  expect order_of(entries) == "upload zip save_as tools"
}

test "a soft wish that would break up a group is dropped" {
  share = entry("share", [Wish.after("save").if_possible(), Wish.before("save_as").if_possible()])
  entries = [entry("save"), right_after("save_as", "save"), share]
  expect order_of(entries) == "save save_as share"
  expect dropped_in(registry_of(entries)) == [`"share" would like to come before "save_as"`]
}

test "an entry of the same group can come between another and its anchor" {
  share = right_after("share", "save", [Wish.after("save"), Wish.before("save_as")])
  expect order_of([entry("save"), right_after("save_as", "save"), share]) == "save share save_as"
}

test "an attached entry has its anchor's phase" {
  entries = [
    entry("a"),
    entry("b", phase: 1),
    right_after("x", "a", [Wish.after("b").if_possible()]),
  ]
  expect order_of(entries) == "a x b"
  expect dropped_in(registry_of(entries)) == [`"x" would like to come after "b"`]
}

test "a soft wish can't put an entry on the wrong side of its anchor" {
  entries = [entry("a"), right_after("x", "a", [Wish.before("a").if_possible()])]
  expect order_of(entries) == "a x"
  expect dropped_in(registry_of(entries)) == [`"x" would like to come before "a"`]
}
