import registry { Attachment, Placement }
import ./helpers { entry, refusal_of, registry_of, replacement, right_after, right_before }

test "an entry can't be attached to itself" {
  expect refusal_of([right_before("s", "s")])
    == `attachments form a loop: "s" is attached right before "s"`
}

test "a waiting entry's anchor can't arrive as its replacement" {
  var menu = registry_of([right_after("p", "q")])
  circle = [
    Placement { key: "p", place: :right_after("q") },
    Placement { key: "q", place: :instead_of("p") },
  ]

  expect menu.insert(replacement("q", "p")) fails :attachment_loop(shown) and shown == circle
  expect menu.waiting_attachments() == [Attachment { key: "p", side: :after, anchor: "q" }]
  expect menu.waiting_replacements().is_empty() and menu.order().is_empty()
}

test "a circle says what each step is, and leaves out what only hangs from it" {
  entries = [
    entry("other"),
    right_after("a", "c"),
    right_before("b", "d"),
    replacement("d", "c"),
    right_after("c", "b"),
  ]

  expect refusal_of(entries)
    == `attachments form a loop: "b" is attached right before "d", "d" replaces "c", `
      + `"c" is attached right after "b"`
}

test "a circle of replacements alone is still shown as one" {
  expect refusal_of([right_after("x", "a"), replacement("a", "a")])
    == `replacements form a loop: "a" replaced by "a"`
}
