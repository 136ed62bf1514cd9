// Checks that large registries come out right within their time limits. test/limits.sh runs it.
import registry { Entry, EntryWish, Registry }
import ./shapes { pipeline, plug_in, step_keys }

type Report { miss_count: Int = 0 }

fn Report.check(edit self, title: Str, is_right: Bool) {
  if is_right { return }
  @miss_count += 1
  Console.print("FAILED: {title}")
}

fn Report.time<E>(edit self, title: Str, limit: Duration, work: fn() fails E) {
  start = Clock.monotonic()
  work()
  elapsed = Clock.monotonic() - start
  Console.print("{title}: {elapsed.ms()} ms")
  @check("{title} took over {limit}", elapsed <= limit)
}

fn comes_first_and_loses_one_wish(plug: Entry<Int>, keys: [Text], steps: Registry<Int>) -> Bool {
  steps.order() == [plug.key] + keys
    and steps.dropped_wishes() == [EntryWish { owner: plug.key, wish: plug.wishes[1] }]
}

// The plug-in's wishes are tried before, among or after those of the steps.
fn check_one_plug_in(edit report: Report) {
  for key in ["aplug", "step5plug", "zplug"] {
    many = step_keys(10_000)
    wide = plug_in(key, "step0", "step9999")
    batch = pipeline(many, 20) + [wide]
    var together = Registry<Int>.new()
    report.time("10,000 steps and {key} as a batch", 2s, () => together.insert_all(batch))
    report.check("the batch's order", comes_first_and_loses_one_wish(wide, many, together))

    few = step_keys(1_000)
    narrow = plug_in(key, "step0", "step500")
    arrivals = [narrow] + pipeline(few, 20)
    var singly = Registry<Int>.new()
    report.time("{key} and 1,000 steps one at a time", 5s, () => {
      for arrival in arrivals { singly.insert(arrival) }
    })

    report.check("the insertions' order", comes_first_and_loses_one_wish(narrow, few, singly))
  }
}

fn main() -> u8 {
  var report = Report {}
  check_one_plug_in(edit report)
  if report.miss_count == 0 { 0 } else { 1 }
}
