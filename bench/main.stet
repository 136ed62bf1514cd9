// Times large registries of the shapes that are hardest to settle.
import random
import registry { Entry, Registry, Wish }

const batch_size = 100_000

// Each soft wish that's caught up in a conflict costs a search, so those batches are smaller.
const contested_size = 10_000

fn key(number: Int) -> Text { "entry-{number.zero_pad(7)}" }

fn entries(count: Size, wishes_of: fn(Int) -> List<Wish>) -> List<Entry<Int>> {
  List.filled_by(count, number => Entry {
    key: key(number),
    value: number,
    wishes: wishes_of(number),
  })
}

fn time<E>(title: Str, fill: fn(edit Registry<Int>) fails E) {
  var steps = Registry<Int>.new()
  start = Clock.monotonic()
  fill(edit steps)
  elapsed = Clock.monotonic() - start
  counts = "{steps.order().size} present, {steps.dropped_wishes().size} dropped"
  Console.print("{title}: {elapsed.ms()} ms, {counts}")
}

fn time_batch(title: Str, batch: [Entry<Int>]) {
  time(title, (edit steps) => steps.insert_all(batch))
}

fn time_removals(batch: [Entry<Int>]) {
  var steps = Registry<Int>.new()
  steps.insert_all(batch)
  start = Clock.monotonic()
  for entry in reverse batch { steps.remove(entry.key) }
  elapsed = Clock.monotonic() - start
  Console.print("removed one at a time: {elapsed.ms()} ms, {steps.order().size} left")
}

fn main() {
  for count in [100, 1_000, 5_000] {
    chain = entries(count, number => [Wish.after(key(number + 1))])
    time("one at a time", (edit steps) => for entry in chain { steps.insert(entry) })
    time_removals(chain)
  }

  time_batch("firm chain", entries(batch_size, number => [Wish.after(key(number + 1))]))

  ring = entries(batch_size, number => [Wish.after(key((number + 1) % batch_size)).if_possible()])
  time_batch("soft ring", ring)

  var rng = random.new(1)
  tangle = entries(contested_size, _ => {
    List.filled_by(3, _ => Wish.after(key(rng.below(contested_size))).if_possible())
  })

  time_batch("soft tangle", tangle)

  opposed = entries(contested_size, number => {
    [Wish.after(key(number - 1)), Wish.before(key(0)).if_possible()]
  })

  time_batch("soft wishes against a firm chain", opposed)

  var line = entries(batch_size, _ => [])
  for number in 1..batch_size { line[number].place = :instead_of(key(number - 1)) }
  time_batch("line of replacements", line)

  var nested = entries(batch_size, _ => [Wish.after(key(0))])
  nested[0].wishes.clear()
  for number in 1..batch_size { nested[number].place = :right_after(key(number - 1)) }
  time_batch("chain of attachments", nested)
  time(
    "attached one at a time",
    (edit steps) => for entry in nested[..1_000] { steps.insert(entry) },
  )

  var grouped = copy tangle
  for number in 100..contested_size { grouped[number].place = :right_before(key(rng.below(100))) }
  time_batch("soft tangle of groups", grouped)
}
