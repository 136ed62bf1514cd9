import registry { Entry, Registry, Wish }
import ./helpers { entry, registry_of, replacement, right_after, right_before }

test "a batch with a conflict adds nothing" {
  var menu = registry_of([entry("a")])
  offender = each(entry("a"), entry("b"), entry("c", [Wish.after("b"), Wish.before("b")]))
  expect menu.insert_all([entry("b"), offender]) fails _
  expect menu.order() == ["a"] and menu.get("b") is none
}

test "a refused batch shows its two lowest rivals or its repeated key, and leaves its keys free" {
  var menu = registry_of([entry("save")])
  rivals = [replacement("z", "save"), replacement("x", "save"), replacement("y", "save")]
  expect menu.insert_all(rivals) fails refusal and "{refusal}" == `"x" and "y" both replace "save"`
  expect menu.insert_all([entry("share"), entry("help"), entry("share")]) fails refusal
    and "{refusal}" == `"share" is already registered`
  expect menu.order() == ["save"]

  menu.insert(entry("share"))
  expect menu.order() == ["save", "share"]
}

test "an empty batch changes nothing" {
  var menu = registry_of([])
  menu.insert_all([])
  expect menu.order().is_empty()
}

const large = 20_000

test "a long chain is ordered, and a wish that closes it shows the whole loop" {
  var menu = registry_of([])
  menu.insert_all(List.filled_by(large, number => entry("{number}", [Wish.after("{number + 1}")])))
  expect menu.order() == List.filled_by(large, number => "{number}").reversed()
  expect menu.insert(entry("{large}", [Wish.after("0")])) fails :firm_loop(links)
    and links.size == large + 1

  menu.insert(entry("{large}", [Wish.after("0").if_possible()]))
  expect menu.position("{large}") == 0 and menu.dropped_wishes().size == 1
}

test "a long line of replacements leaves only its last" {
  var menu = registry_of([entry("0")])
  menu.insert_all(List.filled_by(large, number => replacement("{number + 1}", "{number}")))
  expect menu.order() == ["{large}"] and menu.get("0") == "{large}"
}

test "a long chain of attachments is ordered, and a wish against it shows every one" {
  var menu = registry_of([entry("0")])
  menu.insert_all(List.filled_by(large, number => {
    right_after("{number + 1}", "{number}", [Wish.after("0")])
  }))

  expect menu.order() == List.filled_by(large + 1, number => "{number}")

  wishes = [Wish.after("1"), Wish.before("{large}")]
  expect menu.insert(entry("between", wishes)) fails :firm_loop(links)
    and links.count(link => link.reason is :attachment(_)) == large - 1
}

test "a long chain of attachments waits, and can't be closed into a circle" {
  var menu = registry_of([])
  menu.insert_all(List.filled_by(large, number => right_before("{number}", "{number + 1}")))
  expect menu.waiting_attachments().size == large
  expect menu.insert(replacement("{large}", "0")) fails :attachment_loop(steps)
    and steps.size == large + 1

  menu.insert(entry("{large}"))
  expect menu.order() == List.filled_by(large + 1, number => "{number}")
}

test "a long chain waits once its first entry is removed, and returns with that key" {
  var menu = registry_of([entry("0")])
  menu.insert_all(List.filled_by(large, number => {
    key = "{number + 1}"
    if number % 2 == 0 { right_after(key, "{number}") } else { replacement(key, "{number}") }
  }))

  menu.remove("0")
  expect menu.order().is_empty()
  expect menu.waiting_attachments().size + menu.waiting_replacements().size == large

  menu.insert(entry("0"))
  expect menu.order() == List.filled_by(large / 2 + 1, number => "{2 * number}")
}

unique type Connection { port: Int }

test "values are moved in, so they needn't be copyable" {
  var connections = Registry<Connection>.new()
  connections.insert(Entry { key: "mail", value: Connection { port: 25 } })
  connections.insert_all([Entry { key: "web", value: Connection { port: 80 } }])
  expect connections.iter().map(((_, connection)) => connection.port) == [25, 80]
}

test "a removal moves the value out, so it needn't be copyable" {
  var connections = Registry<Connection>.new()
  connections.insert(Entry { key: "mail", value: Connection { port: 25 } })
  expect connections.remove("mail") is some(connection) and connection.port == 25
}

test "removing keys together moves their values out too" {
  var connections = Registry<Connection>.new()
  connections.insert(Entry { key: "mail", value: Connection { port: 25 } })
  expect connections.remove_all(["mail", "mail"]).map(removed => removed?.port) == [25, none]
}
