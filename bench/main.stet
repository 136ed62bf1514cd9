// Times large registries of the shapes that are hardest to settle.
import random
import registry { Entry, Registry, Wish }
import ./shapes { pipeline, plug_in, step_keys, tangle }

const batch_size = 100_000

// Each soft wish that's dropped costs a search, so most batches that drop many are smaller.
const contested_size = 10_000

fn key(number: Int) -> Text { "entry-{number.zero_pad(7)}" }

fn entries(count: Size, wishes_of: fn(Int) -> List<Wish>) -> List<Entry<Int>> {
  List.filled_by(count, number => Entry {
    key: key(number),
    value: number,
    wishes: wishes_of(number),
  })
}

fn time<E>(title: Str, fill: fn(edit Registry<Int>) fails E) {
  var steps = Registry<Int>.new()
  start = Clock.monotonic()
  fill(edit steps)
  elapsed = Clock.monotonic() - start
  counts = "{steps.order().size} present, {steps.dropped_wishes().size} dropped"
  Console.print("{title}: {elapsed.ms()} ms, {counts}")
}

fn time_batch(title: Str, batch: [Entry<Int>]) {
  time(title, (edit steps) => steps.insert_all(batch))
}

fn time_singly(title: Str, arrivals: [Entry<Int>]) {
  time(title, (edit steps) => for entry in arrivals { steps.insert(entry) })
}

fn time_removals(batch: [Entry<Int>]) {
  var steps = Registry<Int>.new()
  steps.insert_all(batch)
  start = Clock.monotonic()
  for entry in reverse batch { steps.remove(entry.key) }
  elapsed = Clock.monotonic() - start
  Console.print("removed one at a time: {elapsed.ms()} ms, {steps.order().size} left")
}

// A plug-in puts all of a pipeline's wishes on a loop, but only one is dropped.
fn time_pipelines() {
  for count in [10_000, 100_000] {
    steps = pipeline(step_keys(count), 20)
    time_batch("pipeline", steps)
    time_batch("pipeline and plug-in", steps + [plug_in("zplug", "step0", "step{count - 1}")])
  }

  few = pipeline(step_keys(1_000), 20)
  time_singly("pipeline one at a time", few)
  time_singly("plug-in and pipeline one at a time", [plug_in("zplug", "step0", "step500")] + few)
}

// The shapes that are still slow.
fn time_many_drops() {
  var rng = random.new(1)
  time_batch("large soft tangle", tangle(edit rng, step_keys(batch_size), 3))
  time_batch("dense soft tangle", tangle(edit rng, step_keys(contested_size), 20))
  for count in [1_000, 5_000] {
    time_singly("soft tangle one at a time", tangle(edit rng, step_keys(count), 3))
  }

  var keys = step_keys(contested_size), opposed = pipeline(keys, 20)
  for edit step in opposed { step.wishes.push(Wish.before(keys[0]).if_possible()) }
  time_batch("pipeline whose steps would all like to be first", opposed)

  rng.shuffle(edit keys)
  var loose = pipeline(keys, 20)
  for at in 1..loose.size { loose[at].wishes[0] = Wish.after(keys[at]).if_possible() }
  loose.push(plug_in("zplug", keys[0], keys[keys.size - 1]))
  time_batch("soft pipeline with a dropped wish at each step, and plug-in", loose)
}

fn main() {
  for count in [100, 1_000, 5_000] {
    chain = entries(count, number => [Wish.after(key(number + 1))])
    time_singly("one at a time", chain)
    time_removals(chain)
  }

  time_batch("firm chain", entries(batch_size, number => [Wish.after(key(number + 1))]))

  ring = entries(batch_size, number => [Wish.after(key((number + 1) % batch_size)).if_possible()])
  time_batch("soft ring", ring)

  var rng = random.new(1)
  tangled = tangle(edit rng, List.filled_by(contested_size, number => key(number)), 3)
  time_batch("soft tangle", tangled)

  opposed = entries(contested_size, number => {
    [Wish.after(key(number - 1)), Wish.before(key(0)).if_possible()]
  })

  time_batch("soft wishes against a firm chain", opposed)

  var line = entries(batch_size, _ => [])
  for number in 1..batch_size { line[number].place = :instead_of(key(number - 1)) }
  time_batch("line of replacements", line)

  var nested = entries(batch_size, _ => [Wish.after(key(0))])
  nested[0].wishes.clear()
  for number in 1..batch_size { nested[number].place = :right_after(key(number - 1)) }
  time_batch("chain of attachments", nested)
  time_singly("attached one at a time", nested[..1_000])

  var grouped = copy tangled
  for number in 100..contested_size { grouped[number].place = :right_before(key(rng.below(100))) }
  time_batch("soft tangle of groups", grouped)

  time_pipelines()
  time_many_drops()
}
