// Times the calls on streams in 64 bits and at the highest degree. Each has a hundredth of a
// second, or as many milliseconds as the argument says.
import wrappoly { Polynomial }

// It takes the best of several runs, since the machine may be busy with other work.
fn is_quick(name: Str, limit: Duration, call: fn() -> Bool) -> Bool {
  var best = 1h
  for _ in 0..20 {
    started = Clock.monotonic()
    if not call() { panic("{name} gave a wrong answer") }
    best = min(best, Clock.monotonic() - started)
  }

  Console.print("{name}: {best}")
  best < limit
}

// Adds x^65, which is the highest power that a short form can have.
fn of_highest_degree(low_terms: [u64]) -> Polynomial {
  var terms = copy low_terms
  terms.grow_to(65, 0)
  p = Polynomial(64, terms + [1])
  if p.degree() != 65 { panic("the highest power was reduced away") }
  p
}

fn main() -> u8 {
  limit = match Env.args() {
    [ms] => Duration.from_ms(ms.to_int() else panic("the limit isn't a number"))
    else => 10ms
  }

  long_cycle = of_highest_degree([1, 1, 0, 3])
  long_lead_in = of_highest_degree([3, 2, 2])
  largest = u64.max_value()
  inverse = long_cycle.inverse()
  verdicts = [
    is_quick("repeat", limit, () => inverse == long_cycle.repeat(largest)),
    is_quick("a long cycle", limit, () => long_cycle.cycle(0).length == i128(1) << 64),
    is_quick("a long lead-in", limit, () => long_lead_in.cycle(1).lead_in == 126),
    is_quick("full period", limit, () => long_cycle.has_full_period()),
    is_quick("the longest distance", limit, () => long_cycle.distance(1, 0) == largest),
    is_quick("no distance", limit, () => long_lead_in.distance(1, 0) is none),
  ]

  if verdicts.has(false) { 1 } else { 0 }
}
