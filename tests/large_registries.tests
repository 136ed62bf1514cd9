// The proofs cover every call that returns or is refused, but not that a call doesn't panic. These
// tests look for a panic in registries that are far too large for the model to order.
import random { Rng }
import registry { Entry, EntryWish, Wish }
import ./helpers { entry, registry_of }
import ./model { Model }

// Entries whose firm wishes all agree with the order that they're returned in, and whose soft
// wishes are random.
fn draw_orderable(edit rng: Rng) -> List<Entry<Text>> {
  var keys = List.filled_by(20 + rng.below(200), number => "{number}")
  rng.shuffle(edit keys)
  phase_size = 10 + rng.below(keys.size)
  reach = 2 + rng.below(keys.size)

  var entries = List<Entry<Text>>()
  for at, key in keys {
    var wishes = List<Wish>()
    for _ in 0..rng.below(5) {
      other = (at + rng.below(2 * reach) - reach).floor_mod(keys.size)
      wish = if other < at { Wish.after(keys[other]) } else { Wish.before(keys[other]) }
      wishes.push(match rng.below(3) {
        0 if other != at => wish
        1 => Wish.after(keys[other]).if_possible()
        else => Wish.before(keys[other]).if_possible()
      })
    }

    entries.push(entry(key, wishes, at / phase_size))
  }

  entries
}

test "random soft wishes are accepted if the firm ones can hold" {
  var rng = random.new(u64(each(0..200))), menu = registry_of([])
  entries = draw_orderable(edit rng)
  menu.insert_all(entries)
  expect menu.order().sorted() == entries.map(each => each.key).sorted()
}

test "a loop is found among many other wishes, and has no detour and no entry twice" {
  var rng = random.new(u64(each(0..200))), menu = registry_of([])
  var entries = draw_orderable(edit rng)

  // A ring of firm wishes, which the others may cut short. In one phase, it takes a search.
  for edit each in entries { each.place = :phase(0) }
  ring_size = 2 + rng.below(entries.size - 1)
  for at in 0..ring_size {
    entries[at].wishes.push(Wish.before(entries[(at + 1) % ring_size].key))
  }

  expect menu.insert_all(entries) fails :firm_loop(links)
    and Set.of(links.map(link => link.earlier)).size == links.size
    and Model { entries }.shortcuts(links).is_empty()
}

// Attaches most entries to an earlier one, and keeps only the soft wishes.
fn attach_most(edit rng: Rng, edit entries: List<Entry<Text>>) {
  for at in 0..entries.size {
    entries[at].wishes.retain(wish => wish.strength is :soft)
    if at == 0 or rng.below(5) == 0 { continue }
    anchor = entries[rng.below(at)].key
    entries[at].place = if rng.below(2) == 0 { :right_before(anchor) } else { :right_after(anchor) }
  }
}

test "among many groups, the soft wishes that hold can be made firm, and no other can join them" {
  var rng = random.new(u64(each(0..100))), menu = registry_of([])
  var entries = draw_orderable(edit rng)
  attach_most(edit rng, edit entries)
  menu.insert_all(entries)

  dropped = menu.dropped_wishes()
  for edit each in entries {
    for edit wish in each.wishes {
      if not dropped.has(EntryWish { owner: each.key, wish }) { wish.strength = :firm }
    }
  }

  var again = registry_of([])
  again.insert_all(entries)
  expect again.order() == menu.order() and again.dropped_wishes() == dropped

  for made in dropped.last_items(10) {
    var insisting = copy entries, refusing = registry_of([])
    edit owner = insisting.first_where(each => each.key == made.owner) else panic("it made a wish")
    owner.wishes.push(Wish { ..made.wish, strength: :firm })
    expect refusing.insert_all(insisting) fails :firm_loop(links)
      and Set.of(links.map(link => link.earlier)).size == links.size
  }
}
