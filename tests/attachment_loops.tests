import registry { Attachment, EntryWish, Link, Placement, Refusal, Wish }
import ./helpers { entry, refusal_of, registry_of, replacement, right_after, right_before }

test "an entry can't be attached to itself" {
  expect refusal_of([right_before("s", "s")])
    == `attachments form a loop: "s" is attached right before "s"`
}

test "a waiting entry's anchor can't arrive as its replacement" {
  var menu = registry_of([right_after("p", "q")])
  circle = [
    Placement { key: "p", place: :right_after("q") },
    Placement { key: "q", place: :instead_of("p") },
  ]

  expect menu.insert(replacement("q", "p")) fails :attachment_loop(shown) and shown == circle
  expect menu.waiting_attachments() == [Attachment { key: "p", side: :after, anchor: "q" }]
  expect menu.waiting_replacements().is_empty() and menu.order().is_empty()
}

test "a circle says what each step is, and leaves out what only hangs from it" {
  entries = [
    entry("other"),
    right_after("a", "c"),
    right_before("b", "d"),
    replacement("d", "c"),
    right_after("c", "b"),
  ]

  expect refusal_of(entries)
    == `attachments form a loop: "b" is attached right before "d", "d" replaces "c", `
      + `"c" is attached right after "b"`
}

test "a circle of replacements alone is still shown as one" {
  expect refusal_of([right_after("x", "a"), replacement("a", "a")])
    == `replacements form a loop: "a" replaced by "a"`
}

test "firm wishes that would break up a group are refused, with the attachment shown" {
  var menu = registry_of([entry("save"), right_after("save_as", "save")])
  wishes = [Wish.after("save"), Wish.before("save_as")]
  made = wishes.map(wish => EntryWish { owner: "share", wish })
  attachment = Attachment { key: "save_as", side: :after, anchor: "save" }
  links = [
    Link { earlier: "save", later: "share", reason: :wish(made[0]) },
    Link { earlier: "share", later: "save_as", reason: :wish(made[1]) },
    Link { earlier: "save_as", later: "save", reason: :attachment(attachment) },
  ]

  expect menu.insert(entry("share", wishes)) fails :firm_loop(shown) and shown == links
  expect menu.order() == ["save", "save_as"]
  expect "{Refusal.firm_loop(links)}"
    == `firm wishes form a loop: save -> share ("share" must come after "save"), `
      + `share -> save_as ("share" must come before "save_as"), `
      + `save_as -> save ("save_as" is attached right after "save")`
}

test "a firm wish can't overrule the anchor's phase" {
  expect refusal_of([entry("a"), entry("b", phase: 1), right_after("x", "a", [Wish.after("b")])])
    == `firm wishes form a loop: b -> x ("x" must come after "b"), `
      + `x -> a ("x" is attached right after "a"), a -> b (phase 0 comes before phase 1)`
}

test "a firm wish can't cross the anchor, and an attachment is shown as it was written" {
  entries = [
    entry("a"),
    replacement("a2", "a"),
    right_before("l", "a"),
    replacement("l2", "l"),
    right_after("r", "a2", [Wish.before("l")]),
  ]

  expect refusal_of(entries)
    == `firm wishes form a loop: r -> l2 ("r" must come before "l"), `
      + `l2 -> a2 ("l" is attached right before "a"), a2 -> r ("r" is attached right after "a2")`
}

test "a loop leaves out the attachments above the entries that it passes through" {
  entries = [
    entry("top"),
    right_after("m", "top"),
    right_after("n", "m"),
    entry("other"),
    right_after("w", "other", [Wish.after("m"), Wish.before("n")]),
  ]

  expect refusal_of(entries)
    == `firm wishes form a loop: m -> w ("w" must come after "m"), `
      + `w -> n ("w" must come before "n"), n -> m ("n" is attached right after "m")`
}

test "a loop leaves out an attachment if a firm wish makes it needless" {
  share = entry("share", [Wish.after("save"), Wish.before("save_as"), Wish.before("save")])
  var menu = registry_of([entry("save"), right_after("save_as", "save")])
  expect menu.insert(share) fails :firm_loop(links)
    and links.map(link => link.earlier).sorted() == ["save", "share"]
}
