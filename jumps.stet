// How the calls on streams get around a cycle without walking it. Nothing here is public.

part of wrappoly

// A polynomial repeated 1, 2, 4 and so on up to 2^width times. Every cycle has one of those
// lengths.
type Jumps { step: Polynomial, repeats: List<Polynomial> }
  claim @repeats.size == @step.width + 1
  claim every k, jump in @repeats { jump.takes_steps_of(@step, 1 << k) }

fn Polynomial.jumps(self) -> Jumps {
  claim identical(result.step, self)

  var repeats: List<Polynomial> = [self]
  proof one_step_is_evaluating(self)
  for k in 0..@width {
    invariant repeats.size == k + 1
      and every j, jump in repeats { jump.takes_steps_of(self, 1 << j) }

    proof twice_is_twice_as_far(self, repeats[k], 1 << k)
    repeats.push(repeats[k].compose(repeats[k]))
  }

  Jumps { step: self, repeats }
}

// Returns the value that's 2^doublings steps after x.
fn Jumps.ahead(self, doublings: Int, x: u64) -> u64 {
  require 0 <= doublings <= @step.width
  claim result == @step.after(x, 1 << doublings)

  @repeats[doublings].evaluate(x)
}

// Whether x is on a cycle. The longest jump goes around any cycle a whole number of times.
fn Jumps.comes_back(self, x: u64) -> Bool {
  claim result == @step.comes_back(x)

  proof longest_jump_comes_back(@step, x)
  @ahead(@step.width, x) == x
}

// Steps along the seed's stream until it's on its cycle, or at the goal if that comes sooner.
// Returns the number of steps, and the value that they lead to.
fn Jumps.walk_lead_in(self, seed: u64, goal: u64?) -> (Int, u64) {
  spec taken = result.0
  spec reached = result.1

  claim 0 <= taken < 2 * @step.width and reached == @step.after(seed, taken)
  claim @step.comes_back(reached) or reached == goal
  claim every earlier in 0..taken {
    not @step.comes_back(@step.after(seed, earlier)) and @step.after(seed, earlier) != goal
  }

  // A lead-in is shorter than twice the width, so it can be walked.
  var at = low_bits(seed, @step.width), steps = 0
  while not @comes_back(at) and at != goal {
    invariant 0 <= steps < 2 * @step.width and at == @step.after(seed, steps)
    decreases 2 * @step.width - steps

    proof lead_in_ends(@step, seed)
    at = @step.evaluate(at)
    steps += 1
  }

  (steps, at)
}

// A trip around a cycle, from a start that's on it.
//
// That has to be a type's claim, and not a `proved require` on the methods. With one of those, a
// program that says `must not panic` or `must terminate` can't be released if it calls `distance`.
type Lap { jumps: read Jumps, start: u64 }
  claim @jumps.step.comes_back(@start)

// Returns the length of the shortest jump that comes back to the start.
fn Lap.length(self) -> i128 {
  spec p = @jumps.step

  claim p.first_comes_back_after(@start, result)
  claim any k in 0..p.width + 1 { result == 1 << k }

  var doublings = 0
  while @jumps.ahead(doublings, @start) != @start {
    invariant 0 <= doublings <= doublings_around(p, @start)
    decreases p.width - doublings

    proof only_long_jumps_come_back(p, @start, doublings)
    doublings += 1
  }

  proof lap_is_the_fewest_steps(p, @start)
  i128(1) << doublings
}

// Returns the distance from the start to the target, or none if it isn't on this cycle. It matches
// the target one bit at a time, from the lowest.
fn Lap.distance_to(self, target: u64) -> u64? {
  spec p = @jumps.step

  claim (result is not none) == p.reaches(@start, target)
  claim if result is some(count) {
    p.first_reaches_after(@start, target, count) and count < 1 << doublings_around(p, @start)
  }

  goal = low_bits(target, @jumps.step.width)
  var at = @start, steps: u64 = 0, doublings = 0
  for matched in 0..@jumps.step.width {
    invariant at == p.after(@start, steps) and wrapped(matched, at) == wrapped(matched, goal)
    invariant doublings == cycle_doublings(matched, p.coefficients, @start)
    invariant steps < 1 << doublings

    // The matched bits come back every 2^doublings steps, so only that jump leaves them alone.
    // Either it flips the next bit, whose cycle is then twice as long, or nothing can.
    bits = matched + 1
    next = @jumps.ahead(doublings, at)
    is_wrong = low_bits(at, bits) != low_bits(goal, bits)
    proof a_jump_may_mend_the_next_bit(p, @start, goal, matched, steps)
    if low_bits(next, bits) != low_bits(at, bits) {
      if is_wrong {
        at = next
        steps += 1 << doublings
      }

      doublings += 1
    } else if is_wrong {
      proof a_stuck_bit_is_never_mended(p, @start, goal, matched, steps)
      return none
    }
  }

  proof the_first_lap_is_soonest(p, @start, goal, steps)
  steps
}
