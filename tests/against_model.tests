import registry { Attachment, Entry, EntryWish, Link, Place, Refusal, Registry, Rivals, Wish }
import ./draws { Draws, Mix }
import ./helpers { refusal_of, registry_of }
import ./model { Model }

// With so few keys, the model can try every order.
const key_count = 6

fn place_of(attachment: Attachment) -> Place {
  match attachment.side {
    :before => :right_before(attachment.anchor)
    :after => :right_after(attachment.anchor)
  }
}

fn is_forced(model: Model, link: Link) -> Bool {
  match link.reason {
    :wish(wish) => model.wishes(:firm).has(wish) and model.ends(wish) == (link.earlier, link.later)
    :phases(low, high) =>
      low < high and model.phase(link.earlier) == low and model.phase(link.later) == high
    :attachment(attachment) => {
      ends = [model.holder(attachment.key), model.holder(attachment.anchor)]
      model.entries.any(each => each.key == attachment.key and each.place == place_of(attachment))
        and ends.has(link.earlier)
        and ends.has(link.later)
        and link.earlier != link.later
    }
  }
}

fn wish_of(link: Link) -> EntryWish? {
  if link.reason is :wish(made) { made } else { none }
}

// The entries that some links name, with nothing to order them but those links.
fn only_what_is_shown(model: Model, links: [Link]) -> Model {
  keys = Set.of(links.flat_map(link => [link.earlier, link.later])).keys()
  var entries = Map.of(keys, key => (key, Entry { key, value: key }))
  for link in links {
    match link.reason {
      :wish(_) | :phases(_, _) => entries[link.earlier].wishes.push(Wish.before(link.later))
      :attachment(attachment) => {
        key = model.holder(attachment.key) else panic("it's present")
        anchor = model.holder(attachment.anchor) else panic("it's present")
        entries[key].place = place_of(Attachment { ..attachment, anchor })
      }
    }
  }

  Model { entries: entries.values() }
}

fn expect_real_conflict(model: Model, refusal: Refusal) {
  match refusal {
    :duplicate_key(key) => expect model.entries.count(each => each.key == key) > 1
    :firm_loop(links) => {
      expect not links.is_empty() and links.all(link => is_forced(model, link))
      expect Set.of(links.map(link => link.earlier)).size == links.size
      for at, link in links { expect link.later == links[(at + 1) % links.size].earlier }
      expect model.shortcuts(links) == []

      shown = only_what_is_shown(model, links)
      expect not shown.can_grant(shown.wishes(:firm))
      expect not model.can_grant(links.filter_map(link => wish_of(link)))
      for at, link in links {
        if link.reason is :attachment(_) {
          rest = only_what_is_shown(model, links[..at] + links[at + 1..])
          expect rest.can_grant(rest.wishes(:firm))
        }
      }
    }
    :rival_replacements(Rivals { target, first, second }) => {
      rivals = model.entries.filter(each => each.place == :instead_of(target))
      expect rivals.map(rival => rival.key).sorted().first_items(2) == [first, second]
    }
    :replacement_loop(line) => {
      expect not line.is_empty()
      for at, key in line { expect model.replacement(key) == line[(at + 1) % line.size] }
    }
    :attachment_loop(steps) => {
      expect steps.any(step => step.place is :right_before(_) | :right_after(_))
      expect Set.of(steps.map(step => step.key)).size == steps.size
      for at, step in steps {
        expect model.entries.any(each => each.key == step.key and each.place == step.place)
        expect model.named_by(step.key) == steps[(at + 1) % steps.size].key
      }
    }
  }
}

fn expect_agreement(menu: Registry<Text>, model: Model, keys: [Text]) {
  outcome = model.outcome() else panic("the registry accepted entries that conflict")
  expect menu.order() == outcome.order
  expect menu.dropped_wishes() == outcome.dropped
  expect menu.dormant_wishes() == model.dormant()
  expect menu.iter().map(((key, _)) => "{key}") == outcome.order
  for (key, value) in menu.iter() { expect model.value(key) == value }

  waiting = model.entries.filter(each => model.holder(each.key) is none).sorted_by(each => each.key)
  expect menu.waiting_replacements()
    == waiting.filter(each => each.place is :instead_of(_)).map(each => each.key)
  expect menu.waiting_attachments().map(each => (each.key, place_of(each)))
    == waiting.filter(each => each.place is not :instead_of(_)).map(each => (each.key, each.place))

  for key in keys {
    holder = model.holder(key)
    expect menu.resolve(key) == holder
    expect menu.get(key) == model.value(key)
    expect menu.position(key) == outcome.order.find_where(found => holder == found)
  }
}

fn insert_in_both(edit menu: Registry<Text>, edit model: Model, arrival: Entry<Text>) {
  proposed = Model { entries: model.entries + [arrival] }
  {
    menu.insert(arrival)
    model = proposed
  } catch refusal {
    expect proposed.outcome() is none
    expect_real_conflict(proposed, refusal)
  }
}

test "each insertion agrees with the model, or shows a real conflict" {
  set_time_limit(120s)
  var draws = Draws(each(0..3_000), key_count)
  var menu = Registry<Text>.new(), model = Model { entries: [] }
  for arrival in draws.of_mix(each(Mix.all)) {
    insert_in_both(edit menu, edit model, arrival)
    expect_agreement(menu, model, draws.keys)
  }
}

test "removals agree with the model, as keys leave and return and until none is left" {
  set_time_limit(120s)
  var draws = Draws(each(0..1_000), key_count)
  var menu = Registry<Text>.new(), model = Model { entries: [] }
  mix = each(Mix.all)
  for arrival in draws.of_mix(mix) { insert_in_both(edit menu, edit model, arrival) }

  for arrival in draws.of_mix(mix) {
    key = draws.key()
    expect menu.remove(key) == model.remove(key)
    expect_agreement(menu, model, draws.keys)
    insert_in_both(edit menu, edit model, arrival)
    expect_agreement(menu, model, draws.keys)
  }

  for key in draws.keys {
    expect menu.remove(key) == model.remove(key)
    expect_agreement(menu, model, draws.keys)
  }
}

test "keys that are removed together agree with the model, which removes them one by one" {
  set_time_limit(120s)
  var draws = Draws(each(0..1_000), key_count)
  var menu = Registry<Text>.new(), model = Model { entries: [] }
  mix = each(Mix.all)
  for _ in 0..2 {
    for arrival in draws.of_mix(mix) { insert_in_both(edit menu, edit model, arrival) }

    keys = List.filled_by(draws.rng.below(key_count + 2), _ => draws.key())
    expect menu.remove_all(keys) == keys.map(key => model.remove(key))
    expect_agreement(menu, model, draws.keys)
  }
}

test "each batch agrees with the model, or shows a real conflict and adds nothing" {
  set_time_limit(120s)
  var draws = Draws(each(0..3_000), key_count)
  var menu = Registry<Text>.new(), model = Model { entries: [] }
  for batch in draws.of_mix(each(Mix.all)).chunks(2 + draws.rng.below(key_count)) {
    proposed = Model { entries: model.entries + batch }
    {
      menu.insert_all(batch)
      model = proposed
    } catch refusal {
      expect proposed.outcome() is none
      expect_real_conflict(proposed, refusal)
    }

    expect_agreement(menu, model, draws.keys)
  }
}

// Most of the loops that the tests above meet are too short to have a detour.
test "a loop among many firm wishes is real, and has no detour" {
  var draws = Draws(each(0..1_000), 12), menu = Registry<Text>.new()
  model = Model { entries: draws.knot() }
  menu.insert_all(model.entries) catch refusal {
    expect refusal is :firm_loop(_)
    expect_real_conflict(model, refusal)
  }

  expect menu.order().is_empty()
}

test "a loop among many firm wishes and attachments is real, and has no detour" {
  set_time_limit(120s)
  var draws = Draws(each(0..1_500), 12), menu = Registry<Text>.new()
  var model = Model { entries: draws.grove().map(each => Entry { ..each, wishes: [] }) }

  // Wishes that conflict by themselves are mostly left out, since they'd hide the longer loops.
  for _ in 0..4 + draws.rng.below(20) {
    owner = draws.rng.below(model.entries.size)
    wish = Wish.before(draws.keys[draws.rng.below(draws.keys.size)])
    made = EntryWish { owner: model.entries[owner].key, wish }
    if draws.rng.below(40) == 0 or model.can_grant([made]) {
      model.entries[owner].wishes.push(wish)
    }
  }

  menu.insert_all(model.entries) catch refusal { expect_real_conflict(model, refusal) }
  expect menu.order().is_empty() != model.can_grant(model.wishes(:firm))
}

test "entries that are accepted in one order are accepted in any, with the same result" {
  var draws = Draws(each(0..1_000), key_count), accepted = List<Entry<Text>>()
  for arrival in draws.of_mix(each(Mix.all)) {
    if refusal_of(accepted + [arrival]) == "accepted" { accepted.push(arrival) }
  }

  first = registry_of(accepted)
  for _ in 0..10 {
    draws.rng.shuffle(edit accepted)
    batch_start = draws.rng.below(accepted.size + 1)
    var again = registry_of(accepted[..batch_start])
    again.insert_all(accepted[batch_start..])
    expect again.order() == first.order() and again.dropped_wishes() == first.dropped_wishes()
  }
}
