import registry { Entry, Registry, Wish }
import ./helpers { entry, registry_of, replacement }

test "a batch with a conflict adds nothing" {
  var menu = registry_of([entry("a")])
  offender = each(entry("a"), entry("b"), entry("c", [Wish.after("b"), Wish.before("b")]))
  expect menu.insert_all([entry("b"), offender]) fails _
  expect menu.order() == ["a"] and menu.get("b") is none
}

test "an empty batch changes nothing" {
  var menu = registry_of([])
  menu.insert_all([])
  expect menu.order().is_empty()
}

const large = 20_000

test "a long chain is ordered, and a wish that closes it shows the whole loop" {
  var menu = registry_of([])
  menu.insert_all(List.filled_by(large, number => entry("{number}", [Wish.after("{number + 1}")])))
  expect menu.order() == List.filled_by(large, number => "{number}").reversed()
  expect menu.insert(entry("{large}", [Wish.after("0")])) fails :firm_loop(links)
    and links.size == large + 1

  menu.insert(entry("{large}", [Wish.after("0").if_possible()]))
  expect menu.position("{large}") == 0 and menu.dropped_wishes().size == 1
}

test "a long line of replacements leaves only its last" {
  var menu = registry_of([entry("0")])
  menu.insert_all(List.filled_by(large, number => replacement("{number + 1}", "{number}")))
  expect menu.order() == ["{large}"] and menu.get("0") == "{large}"
}

unique type Connection { port: Int }

test "values are moved in, so they needn't be copyable" {
  var connections = Registry<Connection>.new()
  connections.insert(Entry { key: "mail", value: Connection { port: 25 } })
  connections.insert_all([Entry { key: "web", value: Connection { port: 80 } }])
  expect connections.iter().map(((_, connection)) => connection.port) == [25, 80]
}
