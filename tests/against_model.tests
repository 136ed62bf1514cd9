import random { Rng }
import registry { Entry, Link, Refusal, Registry, Rivals, Wish }
import ./helpers { entry, refusal_of, registry_of, replacement }
import ./model { Model }

// With so few keys, entries often name each other, and the model can try every order.
const keys: List<Text> = ["a", "b", "c", "d", "e", "f"]

fn random_key(edit rng: Rng) -> Text { keys[rng.below(keys.size)] }

fn random_wish(edit rng: Rng) -> Wish {
  Wish {
    strength: if rng.below(3) == 0 { :firm } else { :soft },
    side: if rng.below(2) == 0 { :before } else { :after },
    target: random_key(edit rng),
  }
}

// An entry for each key, and one more that repeats a key.
fn random_entries(edit rng: Rng) -> List<Entry<Text>> {
  var entries = List<Entry<Text>>()
  for key in keys + [random_key(edit rng)] {
    wishes = List.filled_by(rng.below(4), _ => random_wish(edit rng))
    entries.push(match rng.below(8) {
      0 | 1 => replacement(key, random_key(edit rng), wishes)
      2 => entry(key, wishes, phase: 1)
      else => entry(key, wishes)
    })
  }

  rng.shuffle(edit entries)
  entries
}

fn is_forced(model: Model, link: Link) -> Bool {
  match link.reason {
    :wish(wish) => model.wishes(:firm).has(wish) and model.ends(wish) == (link.earlier, link.later)
    :phases(low, high) =>
      low < high and model.phase(link.earlier) == low and model.phase(link.later) == high
  }
}

fn expect_real_conflict(model: Model, refusal: Refusal) {
  match refusal {
    :duplicate_key(key) => expect model.entries.count(each => each.key == key) > 1
    :firm_loop(links) => {
      expect not links.is_empty() and links.all(link => is_forced(model, link))
      expect Set.of(links.map(link => link.earlier)).size == links.size
      for at, link in links { expect link.later == links[(at + 1) % links.size].earlier }
    }
    :rival_replacements(Rivals { target, first, second }) => {
      rivals = model.entries.filter(each => each.place == :instead_of(target))
      expect rivals.map(rival => rival.key).sorted() == [first, second]
    }
    :replacement_loop(line) => {
      expect not line.is_empty()
      for at, key in line { expect model.replacement(key) == line[(at + 1) % line.size] }
    }
  }
}

fn expect_agreement(menu: Registry<Text>, model: Model) {
  outcome = model.outcome() else panic("the registry accepted entries that conflict")
  expect menu.order() == outcome.order
  expect menu.dropped_wishes() == outcome.dropped
  expect menu.iter().map(((_, value)) => value.lower_ascii()) == outcome.order

  registered = model.entries.map(each => each.key).sorted()
  expect menu.waiting_replacements() == registered.filter(key => model.holder(key) is none)
  for key in keys {
    holder = model.holder(key)
    expect menu.resolve(key) == holder
    expect menu.get(key) == holder.map(found => found.upper_ascii())
    expect menu.position(key) == outcome.order.find_where(found => holder == found)
  }
}

test "each insertion agrees with the model, or shows a real conflict" {
  var rng = random.new(u64(each(0..3_000)))
  var menu = Registry<Text>.new(), model = Model { entries: [] }
  for arrival in random_entries(edit rng) {
    proposed = Model { entries: model.entries + [arrival] }
    {
      menu.insert(arrival)
      model = proposed
    } catch refusal {
      expect proposed.outcome() is none
      expect_real_conflict(proposed, refusal)
    }

    expect_agreement(menu, model)
  }
}

test "entries that are accepted in one order are accepted in any, with the same result" {
  var rng = random.new(u64(each(0..1_000))), accepted = List<Entry<Text>>()
  for arrival in random_entries(edit rng) {
    if refusal_of(accepted + [arrival]) == "accepted" { accepted.push(arrival) }
  }

  first = registry_of(accepted)
  for _ in 0..10 {
    rng.shuffle(edit accepted)
    batch_start = rng.below(accepted.size + 1)
    var again = registry_of(accepted[..batch_start])
    again.insert_all(accepted[batch_start..])
    expect again.order() == first.order() and again.dropped_wishes() == first.dropped_wishes()
  }
}
