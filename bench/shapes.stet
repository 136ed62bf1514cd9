// Large registries that both the benchmark and the time limits use.
import random { Rng }
import registry { Entry, Wish }

pub fn step_keys(count: Size) -> List<Text> { List.filled_by(count, number => "step{number}") }

// Each step must come after the one before, and would like to come after each of the `reach` before
// it.
pub fn pipeline(keys: [Text], reach: Size) -> List<Entry<Int>> {
  List.filled_by(keys.size, at => {
    firm = keys[..at].last_items(1).map(key => Wish.after(key))
    soft = keys[..at].last_items(reach).reversed().map(key => Wish.after(key).if_possible())
    Entry { key: keys[at], value: at, wishes: firm + soft }
  })
}

// A plug-in that puts all of the steps from `first` to `last` on a loop of wishes.
pub fn plug_in(key: Str, first: Str, last: Str) -> Entry<Int> {
  Entry {
    key,
    value: -1,
    wishes: [Wish.before(first).if_possible(), Wish.after(last).if_possible()],
  }
}

// Each entry would like to come after `wish_count` random ones.
pub fn tangle(edit rng: Rng, keys: [Text], wish_count: Size) -> List<Entry<Int>> {
  List.filled_by(keys.size, at => {
    wishes = List.filled_by(wish_count, _ => Wish.after(keys[rng.below(keys.size)]).if_possible())
    Entry { key: keys[at], value: at, wishes }
  })
}
