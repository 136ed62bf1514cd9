import registry { Attachment, Entry, Link, Place, Refusal, Registry, Rivals }
import ./draws { Draws }
import ./helpers { refusal_of, registry_of }
import ./model { Model }

// With so few keys, the model can try every order.
const key_count = 6

fn is_forced(model: Model, link: Link) -> Bool {
  match link.reason {
    :wish(wish) => model.wishes(:firm).has(wish) and model.ends(wish) == (link.earlier, link.later)
    :phases(low, high) =>
      low < high and model.phase(link.earlier) == low and model.phase(link.later) == high
    :attachment(Attachment { key, side, anchor }) => {
      ends = [model.holder(key), model.holder(anchor)]
      place: Place = if side is :before { :right_before(anchor) } else { :right_after(anchor) }
      model.entries.any(each => each.key == key and each.place == place)
        and ends.has(link.earlier)
        and ends.has(link.later)
        and link.earlier != link.later
    }
  }
}

fn expect_real_conflict(model: Model, refusal: Refusal) {
  match refusal {
    :duplicate_key(key) => expect model.entries.count(each => each.key == key) > 1
    :firm_loop(links) => {
      expect not links.is_empty() and links.all(link => is_forced(model, link))
      expect Set.of(links.map(link => link.earlier)).size == links.size
      for at, link in links { expect link.later == links[(at + 1) % links.size].earlier }
      expect model.shortcuts(links) == []
    }
    :rival_replacements(Rivals { target, first, second }) => {
      rivals = model.entries.filter(each => each.place == :instead_of(target))
      expect rivals.map(rival => rival.key).sorted().first_items(2) == [first, second]
    }
    :replacement_loop(line) => {
      expect not line.is_empty()
      for at, key in line { expect model.replacement(key) == line[(at + 1) % line.size] }
    }
    :attachment_loop(steps) => {
      expect steps.any(step => step.place is :right_before(_) | :right_after(_))
      expect Set.of(steps.map(step => step.key)).size == steps.size
      for at, step in steps {
        expect model.entries.any(each => each.key == step.key and each.place == step.place)
        expect model.named_by(step.key) == steps[(at + 1) % steps.size].key
      }
    }
  }
}

fn expect_agreement(menu: Registry<Text>, model: Model, keys: [Text]) {
  outcome = model.outcome() else panic("the registry accepted entries that conflict")
  expect menu.order() == outcome.order
  expect menu.dropped_wishes() == outcome.dropped
  expect menu.iter().map(((key, _)) => "{key}") == outcome.order
  for (key, value) in menu.iter() { expect model.value(key) == value }

  registered = model.entries.map(each => each.key).sorted()
  expect menu.waiting_replacements() == registered.filter(key => model.holder(key) is none)
  for key in keys {
    holder = model.holder(key)
    expect menu.resolve(key) == holder
    expect menu.get(key) == model.value(key)
    expect menu.position(key) == outcome.order.find_where(found => holder == found)
  }
}

test "each insertion agrees with the model, or shows a real conflict" {
  var draws = Draws(each(0..3_000), key_count)
  var menu = Registry<Text>.new(), model = Model { entries: [] }
  for arrival in draws.entries() {
    proposed = Model { entries: model.entries + [arrival] }
    {
      menu.insert(arrival)
      model = proposed
    } catch refusal {
      expect proposed.outcome() is none
      expect_real_conflict(proposed, refusal)
    }

    expect_agreement(menu, model, draws.keys)
  }
}

test "each batch agrees with the model, or shows a real conflict and adds nothing" {
  var draws = Draws(each(0..3_000), key_count)
  var menu = Registry<Text>.new(), model = Model { entries: [] }
  for batch in draws.entries().chunks(2 + draws.rng.below(key_count)) {
    proposed = Model { entries: model.entries + batch }
    {
      menu.insert_all(batch)
      model = proposed
    } catch refusal {
      expect proposed.outcome() is none
      expect_real_conflict(proposed, refusal)
    }

    expect_agreement(menu, model, draws.keys)
  }
}

// Most of the loops that the tests above meet are too short to have a detour.
test "a loop among many firm wishes is real, and has no detour" {
  var draws = Draws(each(0..1_000), 12), menu = Registry<Text>.new()
  model = Model { entries: draws.knot() }
  menu.insert_all(model.entries) catch refusal {
    expect refusal is :firm_loop(_)
    expect_real_conflict(model, refusal)
  }

  expect menu.order().is_empty()
}

test "entries that are accepted in one order are accepted in any, with the same result" {
  var draws = Draws(each(0..1_000), key_count), accepted = List<Entry<Text>>()
  for arrival in draws.entries() {
    if refusal_of(accepted + [arrival]) == "accepted" { accepted.push(arrival) }
  }

  first = registry_of(accepted)
  for _ in 0..10 {
    draws.rng.shuffle(edit accepted)
    batch_start = draws.rng.below(accepted.size + 1)
    var again = registry_of(accepted[..batch_start])
    again.insert_all(accepted[batch_start..])
    expect again.order() == first.order() and again.dropped_wishes() == first.dropped_wishes()
  }
}
