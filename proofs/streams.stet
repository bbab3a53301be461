// The steps from the theory of exact streams to the public claims about `after`.

part of wrappoly

proof fn steps_add_up(p: Polynomial, seed: u64, first: Int, second: Int) {
  require first >= 0, second >= 0
  claim p.after(p.after(seed, first), second) == p.after(seed, first + second)

  if second > 0 { steps_add_up(p, seed, first, second - 1) }
}

proof fn one_step_is_evaluating(p: Polynomial) {
  claim every x: u64 { p.after(x, 1) == p.evaluate(x) } by { wide_inputs_wrap(p, x) }
}

proof fn twice_is_twice_as_far(p: Polynomial, jump: Polynomial, count: Int) {
  require count >= 0, jump.takes_steps_of(p, count)
  claim every x: u64 { jump.evaluate(jump.evaluate(x)) == p.after(x, 2 * count) } by {
    steps_add_up(p, x, count, count)
  }
}

internal proof fn first_step_can_go_first(p: Polynomial, x: u64, count: Int) {
  require count >= 0
  claim p.after(p.evaluate(x), count) == p.after(x, count + 1)

  one_step_is_evaluating(p)
}

internal proof fn steps_are_retraced(p: Polynomial, q: Polynomial, x: u64, count: Int) {
  require p.width == q.width, q.undoes(p), count >= 0
  claim q.after(p.after(x, count), count) == wrapped(p.width, x)

  if count > 0 {
    steps_are_retraced(p, q, x, count - 1)
    first_step_can_go_first(q, p.after(x, count), count - 1)
  }
}

proof fn stream_is_exact_in_its_bits(p: Polynomial, seed: u64, steps: Int) {
  require steps >= 0
  claim congruent(p.width, p.after(seed, steps), iterate(p.coefficients, seed, steps))

  if steps == 0 { return }

  (short, last) = (p.coefficients, p.after(seed, steps - 1))
  stream_is_exact_in_its_bits(p, seed, steps - 1)
  formulas.value_of_congruent_inputs(p.width, short, last, iterate(short, seed, steps - 1))
}

proof fn same_low_bits_is_meeting(p: Polynomial, seed: u64, bits: Int, a: Int, b: Int) {
  require 0 <= bits <= p.width, a >= 0, b >= 0
  claim meets(bits, p.coefficients, seed, a, b)
    == (wrapped(bits, p.after(seed, a)) == wrapped(bits, p.after(seed, b)))

  prove every steps in [a, b] {
    wrapped(bits, p.after(seed, steps)) == wrapped(bits, iterate(p.coefficients, seed, steps))
  } by {
    exact = iterate(p.coefficients, seed, steps)
    stream_is_exact_in_its_bits(p, seed, steps)
    divisibility.congruent_in_fewer_bits(p.width, bits, p.after(seed, steps), exact)
  }

  divisibility.congruent_wraps_alike(
    bits,
    iterate(p.coefficients, seed, a),
    iterate(p.coefficients, seed, b),
  )
}

proof fn same_value_is_meeting(p: Polynomial, seed: u64, a: Int, b: Int) {
  require a >= 0, b >= 0
  claim meets(p.width, p.coefficients, seed, a, b) == (p.after(seed, a) == p.after(seed, b))

  same_low_bits_is_meeting(p, seed, p.width, a, b)
}

proof fn longest_jump_comes_back(p: Polynomial, x: u64) {
  claim p.comes_back(x) == (p.after(x, 1 << p.width) == x)
  claim if p.comes_back(x) {
    p.after(x, 0) == x and is_on_cycle(p.width, p.coefficients, x)
  }

  longest = Steps { count: 1 << p.width }
  same_value_is_meeting(p, x, 0, longest.count)
  prove every lap: Steps {
    if lap.count >= 1 and p.after(x, lap.count) == x { p.after(x, longest.count) == x }
  } by {
    streams.coming_back_is_on_cycle(p.width, p.coefficients, x, lap.count)
  }
}

proof fn lead_in_ends(p: Polynomial, seed: u64) {
  spec last = 2 * p.width - 1
  claim p.comes_back(p.after(seed, last))

  streams.lead_in_is_short(p.width, p.coefficients, seed)
  same_value_is_meeting(p, seed, last, last + (1 << p.width))
  steps_add_up(p, seed, last, 1 << p.width)
}

// The cycle that x is on has length 2 to this power.
spec fn doublings_around(p: Polynomial, x: u64) -> Int {
  cycle_doublings(p.width, p.coefficients, x)
}

proof fn same_value_is_whole_laps_apart(p: Polynomial, x: u64, a: Int, b: Int) {
  require p.comes_back(x), a >= 0, b >= 0
  claim p.after(x, 0) == x
  claim (p.after(x, a) == p.after(x, b)) == congruent(doublings_around(p, x), a, b)

  longest_jump_comes_back(p, x)
  same_value_is_meeting(p, x, a, b)
  periods.meeting_is_whole_laps_apart(p.width, p.coefficients, x, a, b)
}

proof fn lap_is_the_fewest_steps(p: Polynomial, x: u64) {
  spec lap = 1 << doublings_around(p, x)

  require p.comes_back(x)

  claim p.first_comes_back_after(x, lap)

  same_value_is_whole_laps_apart(p, x, lap, 0)
  prove every fewer in 1..lap { p.after(x, fewer) != x } by {
    same_value_is_whole_laps_apart(p, x, fewer, 0)
  }
}

proof fn only_long_jumps_come_back(p: Polynomial, x: u64, doublings: Int) {
  require p.comes_back(x), 0 <= doublings <= doublings_around(p, x)
  claim (p.after(x, 1 << doublings) == x) == (doublings == doublings_around(p, x))

  lap_is_the_fewest_steps(p, x)
}

proof fn is_at_when_congruent(p: Polynomial, seed: u64, steps: Int, y: Int) {
  require steps >= 0

  spec exact = iterate(p.coefficients, seed, steps)
  claim (p.after(seed, steps) == wrapped(p.width, y)) == congruent(p.width, exact, y)

  stream_is_exact_in_its_bits(p, seed, steps)
}

// The route goes from the seed around to x, and on from there to the target.
proof fn a_full_cycle_joins_any_two(p: Polynomial, x: u64, seed: u64, target: u64) {
  require p.comes_back(x), doublings_around(p, x) == p.width
  claim p.reaches(seed, target) and p.comes_back(p.after(seed, 0))

  lap = 1 << p.width
  from = periods.steps_to(p.width, p.coefficients, x, seed)
  to = periods.steps_to(p.width, p.coefficients, x, target)
  longest_jump_comes_back(p, x)

  // The seed is on x's cycle.
  periods.a_full_cycle_misses_nothing(p.width, p.coefficients, x, seed)

  // So is the target.
  periods.a_full_cycle_misses_nothing(p.width, p.coefficients, x, target)
  is_at_when_congruent(p, x, to, target)

  route = Steps { count: lap - from + to }
  steps_add_up(p, seed, 0, route.count)
  steps_add_up(p, x, from, route.count)
  steps_add_up(p, x, lap, to)

  steps_add_up(p, x, from, lap)
  steps_add_up(p, x, lap, from)
}

proof fn one_length_settles_full_period(p: Polynomial, x: u64, length: Int) {
  require p.first_comes_back_after(x, length)
  claim (length == 1 << p.width) == p.every_seed_reaches_every_value()

  lap_is_the_fewest_steps(p, x)
  if doublings_around(p, x) == p.width {
    prove every seed: u64 {
      every target: u64 { p.reaches(seed, target) }
    } by {
      a_full_cycle_joins_any_two(p, x, seed, target)
    }
  } else {
    missed = periods.missed_value(p.width, p.coefficients, x)
    longest_jump_comes_back(p, x)
    prove every steps: Steps {
      if steps.count >= 0 { p.after(x, steps.count) != wrapped(p.width, missed) }
    } by {
      periods.a_shorter_cycle_misses_one(p.width, p.coefficients, x, steps.count)
      is_at_when_congruent(p, x, steps.count, missed)
    }

    prove not p.reaches(x, u64(wrapped(p.width, missed)))
  }
}

proof fn a_jump_may_mend_the_next_bit(p: Polynomial, x: u64, goal: u64, matched: Int, steps: Int) {
  spec (short, bits) = (p.coefficients, matched + 1)
  spec lap = 1 << cycle_doublings(matched, short, x)
  spec (at, next) = (p.after(x, steps), p.after(x, steps + lap))

  require p.comes_back(x), 0 <= matched < p.width, steps >= 0
  require wrapped(matched, at) == wrapped(matched, goal)

  claim p.after(at, lap) == next
  claim (wrapped(bits, next) != wrapped(bits, at)) == next_bit_doubles(matched, short, x)
  claim if next_bit_doubles(matched, short, x) {
    wrapped(bits, at) == wrapped(bits, goal) or wrapped(bits, next) == wrapped(bits, goal)
  }

  steps_add_up(p, x, steps, lap)
  longest_jump_comes_back(p, x)
  periods.on_cycle_in_fewer_bits(p.width, bits, short, x)
  periods.a_lap_may_flip_the_next_bit(matched, short, x, steps)
  same_low_bits_is_meeting(p, x, matched, steps + lap, steps)
  same_low_bits_is_meeting(p, x, bits, steps + lap, steps)

  divisibility.congruent_wraps_alike(matched, at, goal)
  divisibility.next_bit_has_two_values(matched, next, at, goal)
  divisibility.congruent_wraps_alike(bits, next, at)
}

proof fn a_stuck_bit_is_never_mended(p: Polynomial, x: u64, goal: u64, matched: Int, steps: Int) {
  spec (short, bits, at) = (p.coefficients, matched + 1, p.after(x, steps))

  require p.comes_back(x), 0 <= matched < p.width, steps >= 0, goal < 1 << p.width
  require not next_bit_doubles(matched, short, x)
  require wrapped(matched, at) == wrapped(matched, goal), wrapped(bits, at) != wrapped(bits, goal)

  claim not p.reaches(x, goal)

  longest_jump_comes_back(p, x)
  periods.on_cycle_in_fewer_bits(p.width, bits, short, x)
  prove every other: Steps {
    if other.count >= 0 { p.after(x, other.count) != goal }
  } by {
    if p.after(x, other.count) == goal {
      same_low_bits_is_meeting(p, x, matched, steps, other.count)
      periods.low_bits_settle_the_next(matched, short, x, steps, other.count)
      same_low_bits_is_meeting(p, x, bits, steps, other.count)
    }
  }
}

proof fn the_first_lap_is_soonest(p: Polynomial, x: u64, goal: u64, steps: Int) {
  require p.comes_back(x), 0 <= steps < 1 << doublings_around(p, x), p.after(x, steps) == goal
  claim p.reaches(x, goal) and p.first_reaches_after(x, goal, steps)

  prove every fewer in 0..steps { p.after(x, fewer) != goal } by {
    same_value_is_whole_laps_apart(p, x, steps, fewer)
  }
}

proof fn only_the_cycle_is_left(p: Polynomial, seed: u64, target: u64, lead_in: Int) {
  spec (entry, goal) = (p.after(seed, lead_in), u64(wrapped(p.width, target)))

  require lead_in >= 0, every earlier in 0..lead_in { p.after(seed, earlier) != goal }

  claim if p.reaches(seed, target) { p.reaches(entry, goal) }

  prove every steps: Steps {
    if steps.count >= 0 and p.after(seed, steps.count) == goal { p.reaches(entry, goal) }
  } by {
    steps_add_up(p, seed, lead_in, steps.count - lead_in)
  }
}

proof fn distances_add_up(p: Polynomial, seed: u64, target: u64, lead_in: Int, rest: Int) {
  spec (entry, goal) = (p.after(seed, lead_in), u64(wrapped(p.width, target)))

  require 0 <= lead_in < 2 * p.width, every earlier in 0..lead_in { p.after(seed, earlier) != goal }
  require p.comes_back(entry), lead_in == 0 or not p.comes_back(p.after(seed, 0))
  require 0 <= rest < 1 << doublings_around(p, entry), p.first_reaches_after(entry, goal, rest)

  claim p.reaches(seed, target) and p.first_reaches_after(seed, target, lead_in + rest)
  claim lead_in + rest < 1 << 64

  prove every fewer in lead_in..lead_in + rest { p.after(seed, fewer) != goal } by {
    steps_add_up(p, seed, lead_in, fewer - lead_in)
  }

  // A full cycle has no lead-in, and any other is at most half as long, so the sum fits in a word.
  if doublings_around(p, entry) == p.width { a_full_cycle_joins_any_two(p, entry, seed, target) }
}
