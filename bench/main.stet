// Prints README.md's table of times, row for row. It takes about five minutes.
import random
import registry { Entry, Registry }
import ./shapes { plug_in, step_keys }

// Times some work on a registry, and prints its row.
fn time<E>(title: Str, take steps: Registry<Int>, work: fn(edit Registry<Int>) fails E) {
  start = Clock.monotonic()
  work(edit steps)
  elapsed = Clock.monotonic() - start
  dropped = Int(steps.dropped_wishes().size).with_commas()
  Console.print("| {title} | {dropped} | {elapsed.ms().with_commas()} ms |")
}

fn count_of(entries: [Entry<Int>]) -> Text { Int(entries.size).with_commas() }

fn time_batch(shape: Str, batch: [Entry<Int>]) {
  title = "{shape} | {count_of(batch)} as a batch"
  time(title, Registry.new(), (edit steps) => steps.insert_all(batch))
}

fn time_singly(shape: Str, arrivals: [Entry<Int>]) {
  title = "{shape} | {count_of(arrivals)} one at a time"
  time(title, Registry.new(), (edit steps) => for entry in arrivals { steps.insert(entry) })
}

fn time_batch_removal(shape: Str, loaded: [Entry<Int>], count: Size) {
  leaving = loaded.last_items(count)
  title = "{shape} | {count_of(leaving)} of {count_of(loaded)} removed as a batch"
  time(title, registry_of(loaded), (edit steps) => {
    steps.remove_all(leaving.map(entry => entry.key))
  })
}

fn time_single_removals(shape: Str, loaded: [Entry<Int>], count: Size) {
  leaving = loaded.last_items(count)
  title = "{shape} | {count_of(leaving)} of {count_of(loaded)} removed one at a time"
  time(title, registry_of(loaded), (edit steps) => {
    for entry in reverse leaving { steps.remove(entry.key) }
  })
}

fn registry_of(entries: [Entry<Int>]) -> Registry<Int> {
  var steps = Registry<Int>.new()
  steps.insert_all(entries)
  steps
}

// Rows with the same counts get the same tangle.
fn tangle_of(count: Size, wish_count: Size = 3) -> List<Entry<Int>> {
  var rng = random.new(1)
  shapes.tangle(edit rng, step_keys(count), wish_count)
}

fn time_chains() {
  time_batch("Chain", shapes.chain(step_keys(100_000)))
  for count in [100, 1_000, 5_000] {
    chain = shapes.chain(step_keys(count))
    time_singly("Chain", chain)
    time_single_removals("Chain", chain, count)
  }

  time_batch("Ring", shapes.ring(step_keys(100_000)))
  time_batch("Line of replacements", shapes.line_of_replacements(step_keys(100_000)))
  time_batch("Nested groups", shapes.nested_groups(step_keys(100_000)))
  time_singly("Nested groups", shapes.nested_groups(step_keys(1_000)))
}

fn time_pipelines() {
  for count in [10_000, 100_000] {
    steps = shapes.pipeline(step_keys(count), 20)
    time_batch("Pipeline", steps)
    time_batch("Pipeline and plug-in", steps + [plug_in("zplug", "step0", "step{count - 1}")])
  }

  few = shapes.pipeline(step_keys(1_000), 20)
  time_singly("Pipeline", few)
  time_singly("Pipeline and plug-in", [plug_in("zplug", "step0", "step500")] + few)
}

fn time_many_drops() {
  var rng = random.new(1)
  keys = step_keys(10_000)
  time_batch("Opposed chain", shapes.opposed_pipeline(keys, 0))
  time_batch("Opposed pipeline", shapes.opposed_pipeline(keys, 20))
  time_batch("Loose pipeline", shapes.loose_pipeline(edit rng, keys, 20))
  time_batch("Grouped tangle", shapes.grouped_tangle(edit rng, keys, 100))
  time_batch("Dense tangle", tangle_of(10_000, 20))
  for count in [10_000, 100_000] { time_batch("Tangle", tangle_of(count)) }
  for count in [1_000, 5_000] { time_singly("Tangle", tangle_of(count)) }
  time_batch_removal("Tangle", tangle_of(10_000), 1_000)
  time_single_removals("Tangle", tangle_of(10_000), 1_000)
}

fn main() {
  time_chains()
  time_pipelines()
  time_many_drops()
}
