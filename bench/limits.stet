// Checks that large registries come out right within their time limits. test/limits.sh runs it.
import random { Rng }
import registry { Entry, EntryWish, Registry, Wish }
import ./shapes { pipeline, plug_in, step_keys, tangle }

type Report { miss_count: Int = 0 }

fn Report.check(edit self, title: Str, is_right: Bool) {
  if is_right { return }
  @miss_count += 1
  Console.print("FAILED: {title}")
}

fn Report.time<E>(edit self, title: Str, limit: Duration, work: fn() fails E) {
  start = Clock.monotonic()
  work()
  elapsed = Clock.monotonic() - start
  Console.print("{title}: {elapsed.ms()} ms")
  @check("{title} took over {limit}", elapsed <= limit)
}

fn comes_first_and_loses_one_wish(plug: Entry<Int>, keys: [Text], steps: Registry<Int>) -> Bool {
  steps.order() == [plug.key] + keys
    and steps.dropped_wishes() == [EntryWish { owner: plug.key, wish: plug.wishes[1] }]
}

// The plug-in's wishes are tried before, among or after those of the steps.
fn check_one_plug_in(edit report: Report) {
  for key in ["aplug", "step5plug", "zplug"] {
    many = step_keys(10_000)
    wide = plug_in(key, "step0", "step9999")
    batch = pipeline(many, 20) + [wide]
    var together = Registry<Int>.new()
    report.time("10,000 steps and {key} as a batch", 2s, () => together.insert_all(batch))
    report.check("the batch's order", comes_first_and_loses_one_wish(wide, many, together))

    few = step_keys(1_000)
    narrow = plug_in(key, "step0", "step500")
    arrivals = [narrow] + pipeline(few, 20)
    var singly = Registry<Int>.new()
    report.time("{key} and 1,000 steps one at a time", 5s, () => {
      for arrival in arrivals { singly.insert(arrival) }
    })

    report.check("the insertions' order", comes_first_and_loses_one_wish(narrow, few, singly))
  }
}

// Steps whose wishes all agree with the order of these keys. Each has a wish about the one before
// it, which may be firm, and 20 soft ones about others nearby. Either end may make a wish.
fn draw_agreeing_steps(edit rng: Rng, keys: [Text]) -> List<Entry<Int>> {
  var steps = keys.map(key => Entry { key, value: 0 })
  firm_percent = [100, 90, 0][rng.below(3)]
  reach = 5 + rng.below(25)
  for later in 1..keys.size {
    for made in 0..=20 {
      earlier = later - if made == 0 { 1 } else { 1 + rng.below(min(reach, later)) }
      (owner, wish) = if rng.below(2) == 0 {
        (later, Wish.after(keys[earlier]))
      } else {
        (earlier, Wish.before(keys[later]))
      }

      is_firm = made == 0 and rng.below(100) < firm_percent
      steps[owner].wishes.push(if is_firm { wish } else { wish.if_possible() })
    }
  }

  steps
}

// However many wishes a few plug-ins put on a loop, those that are kept mustn't cost much. Where
// the steps aren't firmly chained, a few hundred are dropped, so the limit is longer.
fn check_drawn_plug_ins(edit report: Report) {
  for seed in 0..12 {
    var rng = random.new(u64(seed)), keys = step_keys(10_000)
    if rng.below(2) == 0 { rng.shuffle(edit keys) }
    var batch = draw_agreeing_steps(edit rng, keys)
    for number in 0..=rng.below(5) {
      key = ["a", keys[rng.below(keys.size)], "z"][rng.below(3)] + "plug{number}"
      var plug = plug_in(key, keys[rng.below(1_000)], keys[keys.size - 1 - rng.below(1_000)])
      rng.shuffle(edit plug.wishes)
      if rng.below(3) == 0 { plug.wishes[0].strength = :firm }
      batch.push(plug)
    }

    var steps = Registry<Int>.new()
    report.time("drawn steps and plug-ins {seed}", 5s, () => steps.insert_all(batch))
    report.check("the plug-ins conflict with the steps", not steps.dropped_wishes().is_empty())
  }
}

fn check_unloading(edit report: Report) {
  var rng = random.new(1), loaded = Registry<Int>.new(), fresh = Registry<Int>.new()
  var entries = tangle(edit rng, step_keys(10_000), 3)
  loaded.insert_all(entries)

  rng.shuffle(edit entries)
  fresh.insert_all(entries[1_000..])
  leaving = entries[..1_000]
  var values = List<Int?>()
  report.time("1,000 of 10,000 tangled entries removed together", 2s, () => {
    values = loaded.remove_all(leaving.map(entry => entry.key))
  })

  report.check("the removed values", values == leaving.map(entry => some(entry.value)))
  report.check("the order that's left", loaded.order() == fresh.order())
  report.check("the dropped wishes", loaded.dropped_wishes() == fresh.dropped_wishes())
  report.check("the dormant wishes", loaded.dormant_wishes() == fresh.dormant_wishes())
}

// However long a list is, and whether its keys are present, replaced, waiting, absent or repeated,
// it should cost about one removal. The limit leaves room for a busy machine.
fn check_drawn_unloading(edit report: Report) {
  var rng = random.new(2)
  keys = step_keys(10_000)
  for count in [300, 3_000, 30_000] {
    var entries = pipeline(keys, 0), steps = Registry<Int>.new()
    for at in 1..keys.size {
      match rng.below(8) {
        0 => entries[at].place = :instead_of(keys[at - 1])
        1 => entries[at].place = :right_after(keys[at - 1])
        2 => entries[at].place = :right_after("absent")
        else => {}
      }
    }

    steps.insert_all(entries)
    start = Clock.monotonic()
    steps.remove(keys[0])
    limit = (Clock.monotonic() - start) * 3 + 250ms

    leaving = List.filled_by(count, _ => "step{rng.below(2 * keys.size)}")
    report.time("{count} drawn keys removed together", limit, () => { steps.remove_all(leaving) })
  }
}

fn main() -> u8 {
  var report = Report {}
  check_one_plug_in(edit report)
  check_drawn_plug_ins(edit report)
  check_unloading(edit report)
  check_drawn_unloading(edit report)
  if report.miss_count == 0 { 0 } else { 1 }
}
