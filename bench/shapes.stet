// The shapes of large registries that README.md names, for the benchmark and the time limits.
import random { Rng }
import registry { Entry, Wish }

pub fn step_keys(count: Size) -> List<Text> { List.filled_by(count, number => "step{number}") }

fn entries(keys: [Text], wishes_of: fn(Size) -> List<Wish>) -> List<Entry<Int>> {
  List.filled_by(keys.size, at => Entry { key: keys[at], value: at, wishes: wishes_of(at) })
}

// Each entry must come after the next one.
pub fn chain(keys: [Text]) -> List<Entry<Int>> {
  entries(keys, at => keys[at + 1..].first_items(1).map(key => Wish.after(key)))
}

// Each entry would like to come after the next one, and the last after the first.
pub fn ring(keys: [Text]) -> List<Entry<Int>> {
  entries(keys, at => [Wish.after(keys[(at + 1) % keys.size]).if_possible()])
}

// Each entry replaces the one before.
pub fn line_of_replacements(keys: [Text]) -> List<Entry<Int>> {
  var line = entries(keys, _ => [])
  for at in 1..keys.size { line[at].place = :instead_of(keys[at - 1]) }
  line
}

// Each entry is attached to the one before, and must come after the first.
pub fn nested_groups(keys: [Text]) -> List<Entry<Int>> {
  var nested = entries(keys, at => if at == 0 { [] } else { [Wish.after(keys[0])] })
  for at in 1..keys.size { nested[at].place = :right_after(keys[at - 1]) }
  nested
}

// Each step must come after the one before, and would like to come after each of the `reach` before
// it.
pub fn pipeline(keys: [Text], reach: Size) -> List<Entry<Int>> {
  entries(keys, at => {
    firm = keys[..at].last_items(1).map(key => Wish.after(key))
    soft = keys[..at].last_items(reach).reversed().map(key => Wish.after(key).if_possible())
    firm + soft
  })
}

// A plug-in that puts all of the steps from `first` to `last` on a loop of wishes.
pub fn plug_in(key: Str, first: Str, last: Str) -> Entry<Int> {
  Entry {
    key,
    value: -1,
    wishes: [Wish.before(first).if_possible(), Wish.after(last).if_possible()],
  }
}

// A pipeline whose steps would all like to come before the first.
pub fn opposed_pipeline(keys: [Text], reach: Size) -> List<Entry<Int>> {
  var steps = pipeline(keys, reach)
  for edit step in steps { step.wishes.push(Wish.before(keys[0]).if_possible()) }
  steps
}

// A pipeline and its plug-in, with shuffled keys, and with each firm wish changed to a soft one
// that can't hold.
pub fn loose_pipeline(edit rng: Rng, take keys: List<Text>, reach: Size) -> List<Entry<Int>> {
  rng.shuffle(edit keys)
  var steps = pipeline(keys, reach)
  for at in 1..steps.size { steps[at].wishes[0] = Wish.after(keys[at]).if_possible() }
  steps + [plug_in("zplug", keys[0], keys[keys.size - 1])]
}

// Each entry would like to come after `wish_count` random ones.
pub fn tangle(edit rng: Rng, keys: [Text], wish_count: Size) -> List<Entry<Int>> {
  entries(keys, _ => {
    List.filled_by(wish_count, _ => Wish.after(keys[rng.below(keys.size)]).if_possible())
  })
}

// A tangle in which each entry after the first `group_count` is attached to a random one of those.
pub fn grouped_tangle(edit rng: Rng, keys: [Text], group_count: Size) -> List<Entry<Int>> {
  var grouped = tangle(edit rng, keys, 3)
  for at in group_count..keys.size {
    grouped[at].place = :right_before(keys[rng.below(group_count)])
  }

  grouped
}
