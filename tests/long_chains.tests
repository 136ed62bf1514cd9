// Thousands of entries, each of which names its neighbor.
import registry { Wish }
import ./helpers { entry, registry_of, replacement, right_after, right_before }

const large = 20_000

test "a long chain is ordered, and a wish that closes it shows the whole loop" {
  var menu = registry_of([])
  menu.insert_all(List.filled_by(large, number => entry("{number}", [Wish.after("{number + 1}")])))
  expect menu.order() == List.filled_by(large, number => "{number}").reversed()
  expect menu.insert(entry("{large}", [Wish.after("0")])) fails :firm_loop(links)
    and links.size == large + 1

  menu.insert(entry("{large}", [Wish.after("0").if_possible()]))
  expect menu.position("{large}") == 0 and menu.dropped_wishes().size == 1
}

test "a long line of replacements leaves only its last" {
  var menu = registry_of([entry("0")])
  menu.insert_all(List.filled_by(large, number => replacement("{number + 1}", "{number}")))
  expect menu.order() == ["{large}"] and menu.get("0") == "{large}"
}

test "a long chain of attachments is ordered, and a wish against it shows every one" {
  var menu = registry_of([entry("0")])
  menu.insert_all(List.filled_by(large, number => {
    right_after("{number + 1}", "{number}", [Wish.after("0")])
  }))

  expect menu.order() == List.filled_by(large + 1, number => "{number}")

  wishes = [Wish.after("1"), Wish.before("{large}")]
  expect menu.insert(entry("between", wishes)) fails :firm_loop(links)
    and links.count(link => link.reason is :attachment(_)) == large - 1
}

test "a long chain of attachments waits, and can't be closed into a circle" {
  var menu = registry_of([])
  menu.insert_all(List.filled_by(large, number => right_before("{number}", "{number + 1}")))
  expect menu.waiting_attachments().size == large
  expect menu.insert(replacement("{large}", "0")) fails :attachment_loop(steps)
    and steps.size == large + 1

  menu.insert(entry("{large}"))
  expect menu.order() == List.filled_by(large + 1, number => "{number}")
}

test "a long chain waits once its first entry is removed, and returns with that key" {
  var menu = registry_of([entry("0")])
  menu.insert_all(List.filled_by(large, number => {
    key = "{number + 1}"
    if number % 2 == 0 { right_after(key, "{number}") } else { replacement(key, "{number}") }
  }))

  menu.remove("0")
  expect menu.order().is_empty()
  expect menu.waiting_attachments().size + menu.waiting_replacements().size == large

  menu.insert(entry("0"))
  expect menu.order() == List.filled_by(large / 2 + 1, number => "{2 * number}")
}
