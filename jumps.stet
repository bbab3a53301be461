// How the calls on streams get around a cycle without walking it. Nothing here is public.

part of wrappoly

// A polynomial repeated 1, 2, 4 and so on up to 2^width times. Every cycle has one of those
// lengths.
type Jumps { step: Polynomial, repeats: List<Polynomial> }
  claim @repeats.size == @step.width + 1
  claim every k, jump in @repeats { jump.takes_steps_of(@step, 1 << k) }

fn Polynomial.jumps(self) -> Jumps {
  claim identical(result.step, self)

  var repeats: List<Polynomial> = [self]
  proof one_step_is_evaluating(self)
  for k in 0..@width {
    invariant repeats.size == k + 1
      and every j, jump in repeats { jump.takes_steps_of(self, 1 << j) }

    proof twice_is_twice_as_far(self, repeats[k], 1 << k)
    repeats.push(repeats[k].compose(repeats[k]))
  }

  Jumps { step: self, repeats }
}

// Returns the value that's 2^doublings steps after x.
fn Jumps.ahead(self, doublings: Int, x: u64) -> u64 {
  require 0 <= doublings <= @step.width
  claim result == @step.after(x, 1 << doublings)

  @repeats[doublings].evaluate(x)
}

// Whether x is on a cycle. The longest jump goes around any cycle a whole number of times.
fn Jumps.comes_back(self, x: u64) -> Bool {
  claim result == @step.comes_back(x)

  proof longest_jump_comes_back(@step, x)
  @ahead(@step.width, x) == x
}

// Returns the distance to the goal from a start that's on a cycle. It matches the goal one bit at a
// time, from the lowest.
fn Jumps.distance_around(self, start: u64, goal: u64) -> u64? {
  // This can't be a `proved require`. With one, a program that says `must not panic` or
  // `must terminate` can't be released if it calls `distance`.
  spec is_valid = @step.comes_back(start) and goal < 1 << @step.width

  claim if is_valid { (result is not none) == @step.reaches(start, goal) }
  claim if is_valid and result is some(count) {
    @step.first_reaches_after(start, goal, count) and count < 1 << doublings_around(@step, start)
  }

  var at = start, steps: u64 = 0, doublings = 0
  for matched in 0..@step.width {
    invariant if is_valid {
      at == @step.after(start, steps)
        and wrapped(matched, at) == wrapped(matched, goal)
        and doublings == cycle_doublings(matched, @step.coefficients, start)
    }

    invariant steps < 1 << doublings

    // The matched bits come back every 2^doublings steps, so only that jump leaves them alone.
    // Either it flips the next bit, whose cycle is then twice as long, or nothing can.
    bits = matched + 1
    next = @ahead(doublings, at)
    is_wrong = low_bits(at, bits) != low_bits(goal, bits)
    proof if is_valid {
      a_jump_may_mend_the_next_bit(@step, start, goal, matched, steps)
    }

    if low_bits(next, bits) != low_bits(at, bits) {
      if is_wrong {
        at = next
        steps += 1 << doublings
      }

      doublings += 1
    } else if is_wrong {
      proof if is_valid {
        a_stuck_bit_is_never_mended(@step, start, goal, matched, steps)
      }

      return none
    }
  }

  proof if is_valid { the_first_lap_is_soonest(@step, start, goal, steps) }
  steps
}
