import registry { Wish }
import ./helpers { entry, registry_of, replacement }

test "a batch with a conflict adds nothing" {
  var menu = registry_of([entry("a")])
  offender = each(entry("a"), entry("b"), entry("c", [Wish.after("b"), Wish.before("b")]))
  expect menu.insert_all([entry("b"), offender]) fails _
  expect menu.order() == ["a"] and menu.get("b") is none
}

test "a refused batch shows its two lowest rivals or its repeated key, and leaves its keys free" {
  var menu = registry_of([entry("save")])
  rivals = [replacement("z", "save"), replacement("x", "save"), replacement("y", "save")]
  expect menu.insert_all(rivals) fails refusal and "{refusal}" == `"x" and "y" both replace "save"`
  expect menu.insert_all([entry("share"), entry("help"), entry("share")]) fails refusal
    and "{refusal}" == `"share" is already registered`
  expect menu.order() == ["save"]

  menu.insert(entry("share"))
  expect menu.order() == ["save", "share"]
}

test "an empty batch changes nothing" {
  var menu = registry_of([])
  menu.insert_all([])
  expect menu.order().is_empty()
}
