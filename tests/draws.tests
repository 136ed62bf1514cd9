// Draws random entries. Each test run has only a few keys and phases, so that entries often name
// each other and share a phase, but it takes them from the awkward ones.
import random { Rng }
import registry { Entry, Place, Wish }

// Many of these would be equal if they were trimmed, cut short, normalized or folded to one case.
const awkward_keys: List<Text> = ["a", "b", "c", "d", "e", "f", "A", "B", "9", "09", "10"]
  + ["", " ", "a ", "ab", "a\u{0}", "\""]
  + ["\u{e9}", "\u{c9}", "e\u{301}", "\u{ff5e}", "\u{1f600}"]
  + ["a-key-with-a-rather-long-prefix-1", "a-key-with-a-rather-long-prefix-2"]

const awkward_phases: List<Int> = [
  0,
  1,
  2,
  -1,
  -7,
  256,
  1 << 32,
  Int.max_value(),
  Int.max_value() - 1,
  Int.min_value(),
]

pub type Draws { pub rng: Rng, pub readonly keys: List<Text>, phases: List<Int>, drawn: Int = 0 }

pub fn Draws.new(seed: Int, key_count: Size) -> Draws {
  var rng = random.new(u64(seed)), keys = copy awkward_keys, phases = copy awkward_phases
  rng.shuffle(edit keys)
  rng.shuffle(edit phases)
  keys.truncate(key_count)
  Draws { rng, keys, phases }
}

pub fn Draws.key(edit self) -> Text { @keys[@rng.below(@keys.size)] }

fn Draws.wish(edit self) -> Wish {
  Wish {
    strength: if @rng.below(3) == 0 { :firm } else { :soft },
    side: if @rng.below(2) == 0 { :before } else { :after },
    target: @key(),
  }
}

// No two entries get the same value, even if they have the same key.
fn Draws.entry(edit self, key: Str) -> Entry<Text> {
  @drawn += 1
  Entry {
    key,
    value: "value {@drawn}",
    place: match @rng.below(16) {
      0..=3 => :instead_of(@key())
      4 | 5 => :phase(@phases[1])
      6 => :phase(@phases[2])
      else => :phase(@phases[0])
    },
    wishes: List.filled_by(@rng.below(4), _ => @wish()),
  }
}

// An entry for each key, and one more that repeats a key, in a random order.
pub fn Draws.entries(edit self) -> List<Entry<Text>> {
  repeated = @key()
  keys = @keys + [repeated]
  var entries = keys.map(key => @entry(key))
  @rng.shuffle(edit entries)
  entries
}

// The same, but about half of those in a phase are attached to a key instead, so many have to wait,
// and some form circles.
pub fn Draws.attached_entries(edit self) -> List<Entry<Text>> {
  var entries = @entries()
  for edit each in entries {
    if each.place is :phase(_) and @rng.below(2) == 0 {
      anchor = @key()
      each.place = @attachment_to(anchor)
    }
  }

  entries
}

// Entries that are all present in the end, since each is only attached to or replaces an earlier
// key.
pub fn Draws.grove(edit self) -> List<Entry<Text>> {
  var entries = List<Entry<Text>>()
  for at, key in copy @keys {
    var next = @entry(key)
    if at == 0 {
      next.place = :phase(@phases[0])
    } else if next.place is :instead_of(_) and @rng.below(2) == 0 {
      next.place = :instead_of(@keys[at - 1])
    } else if next.place is :instead_of(_) or @rng.below(3) > 0 {
      anchor = @keys[@rng.below(at)]
      next.place = @attachment_to(anchor)
    }

    entries.push(next)
  }

  @rng.shuffle(edit entries)
  entries
}

fn Draws.attachment_to(edit self, anchor: Text) -> Place {
  if @rng.below(2) == 0 { :right_before(anchor) } else { :right_after(anchor) }
}

// Entries of each kind that the model is compared on.
pub type Mix = unattached | attached | grove

pub fn Draws.of_mix(edit self, mix: Mix) -> List<Entry<Text>> {
  match mix {
    :unattached => @entries()
    :attached => @attached_entries()
    :grove => @grove()
  }
}

// A ring of firm wishes in one phase, with more wishes across it. The keys that the ring has no
// room for are replacements, and either end of a wish may be the one that makes it.
pub fn Draws.knot(edit self) -> List<Entry<Text>> {
  ring_size = 3 + @rng.below(@keys.size - 2)
  var entries = @keys.map(key => Entry { key, value: key })
  for at in ring_size..entries.size { entries[at].place = :instead_of(@keys[at - ring_size]) }

  var pairs = List.filled_by(ring_size, at => (at, (at + 1) % ring_size))
  for _ in 0..@rng.below(ring_size) {
    pairs.push((@rng.below(entries.size), @rng.below(entries.size)))
  }

  @rng.shuffle(edit pairs)
  for (earlier, later) in pairs {
    if @rng.below(2) == 0 {
      entries[earlier].wishes.push(Wish.before(@keys[later]))
    } else {
      entries[later].wishes.push(Wish.after(@keys[earlier]))
    }
  }

  entries
}
