// The calls on a polynomial that's fed its own output.

part of wrappoly

// Returns the polynomial that takes this many steps at once, where a step applies this one once.
// The count doesn't wrap at the width. To go backward, repeat the inverse.
pub fn Polynomial.repeat(self, count: u64) -> Polynomial {
  claim terminates
  claim result.takes_steps_of(self, count)

  // Each pass doubles the steps so far, and adds the count's next bit.
  var total = Polynomial.identity(@width)
  spec var taken: Int = 0
  for bit in reverse 0..64 {
    invariant taken == count / (1 << bit) and total.takes_steps_of(self, taken)

    proof twice_is_twice_as_far(self, total, taken)
    total = total.compose(total)
    spec taken *= 2
    if (count >> bit) % 2 == 1 {
      total = @compose(total)
      spec taken += 1
    }
  }

  total
}

// How a seed's stream comes to repeat. The stream is the seed, then its value, then the value of
// that, and so on.
pub data Cycle {
  // The steps before the stream first reaches a value that it will come back to.
  lead_in: Int,

  // The fewest steps after which that value comes back. It can be 2^64, which no u64 holds.
  length: i128,
}

// Returns the lead-in and the cycle length of the seed's stream. A seed that's too wide wraps
// around.
pub fn Polynomial.cycle(self, seed: u64) -> Cycle {
  spec entry = @after(seed, result.lead_in)

  claim terminates
  claim 0 <= result.lead_in < 2 * @width
  claim every earlier in 0..result.lead_in { not @comes_back(@after(seed, earlier)) }
  claim @first_comes_back_after(entry, result.length)
  claim any doublings in 0..@width + 1 { result.length == 1 << doublings }

  jumps = @jumps()
  (lead_in, start) = jumps.walk_lead_in(seed, none)
  Cycle { lead_in, length: Lap { jumps, start }.length() }
}

// Whether one cycle runs through every value of the width.
pub fn Polynomial.has_full_period(self) -> Bool {
  claim terminates
  claim result == @every_seed_reaches_every_value()

  cycle = @cycle(0)
  proof one_length_settles_full_period(self, @after(0, cycle.lead_in), cycle.length)
  cycle.length == i128(1) << @width
}

// Returns the fewest steps after which the seed's stream is at the target, or none if it never gets
// there. A seed or a target that's too wide wraps around.
pub fn Polynomial.distance(self, seed: u64, target: u64) -> u64? {
  claim terminates
  claim (result is not none) == @reaches(seed, target)
  claim if result is some(count) { @first_reaches_after(seed, target, count) }

  jumps = @jumps()
  goal = low_bits(target, @width)
  (walked, start) = jumps.walk_lead_in(seed, goal)
  if start == goal { return u64(walked) }

  proof only_the_cycle_is_left(self, seed, target, walked)
  rest = try Lap { jumps, start }.distance_to(goal)
  proof distances_add_up(self, seed, target, walked, rest)
  u64(walked) + rest
}
