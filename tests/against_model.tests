import registry { Entry, EntryWish, Refusal, Registry, Wish }
import ./draws { Draws, Mix }
import ./helpers { place_of, refusal_of, registry_of }
import ./model { Model }
import ./real_conflicts { expect_real_conflict }

// With so few keys, the model can try every order.
const key_count = 6

fn expect_agreement(menu: Registry<Text>, model: Model, keys: [Text]) {
  outcome = model.outcome() else panic("the registry accepted entries that conflict")
  expect menu.order() == outcome.order
  expect menu.dropped_wishes() == outcome.dropped
  expect menu.dormant_wishes() == model.dormant()
  expect menu.iter().map(((key, _)) => "{key}") == outcome.order
  for (key, value) in menu.iter() { expect model.value(key) == value }

  waiting = model.entries.filter(each => model.holder(each.key) is none).sorted_by(each => each.key)
  expect menu.waiting_replacements()
    == waiting.filter(each => each.place is :instead_of(_)).map(each => each.key)
  expect menu.waiting_attachments().map(each => (each.key, place_of(each)))
    == waiting.filter(each => each.place is not :instead_of(_)).map(each => (each.key, each.place))

  for key in keys {
    holder = model.holder(key)
    expect menu.resolve(key) == holder
    expect menu.get(key) == model.value(key)
    expect menu.position(key) == outcome.order.find_where(found => holder == found)
  }
}

// The model takes the arrivals if `insert` accepts them, and otherwise has to refuse them too.
fn follow_insertion(edit model: Model, arrivals: [Entry<Text>], insert: fn() fails Refusal) {
  proposed = Model { entries: model.entries + arrivals }
  {
    insert()
    model = proposed
  } catch refusal {
    expect proposed.outcome() is none
    expect_real_conflict(proposed, refusal)
  }
}

fn insert_in_both(edit menu: Registry<Text>, edit model: Model, arrival: Entry<Text>) {
  follow_insertion(edit model, [arrival], () => menu.insert(arrival))
}

test "each insertion agrees with the model, or shows a real conflict" {
  set_time_limit(120s)
  var draws = Draws(each(0..3_000), key_count)
  var menu = Registry<Text>.new(), model = Model { entries: [] }
  for arrival in draws.of_mix(each(Mix.all)) {
    insert_in_both(edit menu, edit model, arrival)
    expect_agreement(menu, model, draws.keys)
  }
}

test "removals agree with the model, as keys leave and return and until none is left" {
  set_time_limit(120s)
  var draws = Draws(each(0..1_000), key_count)
  var menu = Registry<Text>.new(), model = Model { entries: [] }
  mix = each(Mix.all)
  for arrival in draws.of_mix(mix) { insert_in_both(edit menu, edit model, arrival) }

  for arrival in draws.of_mix(mix) {
    key = draws.key()
    expect menu.remove(key) == model.remove(key)
    expect_agreement(menu, model, draws.keys)
    insert_in_both(edit menu, edit model, arrival)
    expect_agreement(menu, model, draws.keys)
  }

  for key in draws.keys {
    expect menu.remove(key) == model.remove(key)
    expect_agreement(menu, model, draws.keys)
  }
}

test "keys that are removed together agree with the model, which removes them one by one" {
  set_time_limit(120s)
  var draws = Draws(each(0..1_000), key_count)
  var menu = Registry<Text>.new(), model = Model { entries: [] }
  mix = each(Mix.all)
  for _ in 0..2 {
    for arrival in draws.of_mix(mix) { insert_in_both(edit menu, edit model, arrival) }

    keys = List.filled_by(draws.rng.below(key_count + 2), _ => draws.key())
    expect menu.remove_all(keys) == keys.map(key => model.remove(key))
    expect_agreement(menu, model, draws.keys)
  }
}

test "each batch agrees with the model, or shows a real conflict and adds nothing" {
  set_time_limit(120s)
  var draws = Draws(each(0..3_000), key_count)
  var menu = Registry<Text>.new(), model = Model { entries: [] }
  for batch in draws.of_mix(each(Mix.all)).chunks(2 + draws.rng.below(key_count)) {
    follow_insertion(edit model, batch, () => menu.insert_all(batch))
    expect_agreement(menu, model, draws.keys)
  }
}

// Most of the loops that the tests above meet are too short to have a detour.
test "a loop among many firm wishes is real, and has no detour" {
  var draws = Draws(each(0..1_000), 12), menu = Registry<Text>.new()
  model = Model { entries: draws.knot() }
  menu.insert_all(model.entries) catch refusal {
    expect refusal is :firm_loop(_)
    expect_real_conflict(model, refusal)
  }

  expect menu.order().is_empty()
}

test "a loop among many firm wishes and attachments is real, and has no detour" {
  set_time_limit(120s)
  var draws = Draws(each(0..1_500), 12), menu = Registry<Text>.new()
  var model = Model { entries: draws.grove().map(each => Entry { ..each, wishes: [] }) }

  // Wishes that conflict by themselves are mostly left out, since they'd hide the longer loops.
  for _ in 0..4 + draws.rng.below(20) {
    owner = draws.rng.below(model.entries.size)
    wish = Wish.before(draws.keys[draws.rng.below(draws.keys.size)])
    made = EntryWish { owner: model.entries[owner].key, wish }
    if draws.rng.below(40) == 0 or model.can_grant([made]) {
      model.entries[owner].wishes.push(wish)
    }
  }

  menu.insert_all(model.entries) catch refusal { expect_real_conflict(model, refusal) }
  expect menu.order().is_empty() != model.can_grant(model.wishes(:firm))
}

test "entries that are accepted in one order are accepted in any, with the same result" {
  var draws = Draws(each(0..1_000), key_count), accepted = List<Entry<Text>>()
  for arrival in draws.of_mix(each(Mix.all)) {
    if refusal_of(accepted + [arrival]) == "accepted" { accepted.push(arrival) }
  }

  first = registry_of(accepted)
  for _ in 0..10 {
    draws.rng.shuffle(edit accepted)
    batch_start = draws.rng.below(accepted.size + 1)
    var again = registry_of(accepted[..batch_start])
    again.insert_all(accepted[batch_start..])
    expect again.order() == first.order() and again.dropped_wishes() == first.dropped_wishes()
  }
}
