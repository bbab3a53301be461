// The steps from the theory of exact streams to the public claims about `after`.

part of wrappoly

proof fn steps_add_up(p: Polynomial, seed: u64, first: Int, second: Int) {
  require first >= 0, second >= 0
  claim p.after(p.after(seed, first), second) == p.after(seed, first + second)

  if second > 0 { steps_add_up(p, seed, first, second - 1) }
}

proof fn one_step_is_evaluating(p: Polynomial) {
  claim every x: u64 { p.after(x, 1) == p.evaluate(x) } by { wide_inputs_wrap(p, x) }
}

proof fn twice_is_twice_as_far(p: Polynomial, jump: Polynomial, count: Int) {
  require count >= 0, jump.takes_steps_of(p, count)
  claim every x: u64 { jump.evaluate(jump.evaluate(x)) == p.after(x, 2 * count) } by {
    steps_add_up(p, x, count, count)
  }
}

internal proof fn first_step_can_go_first(p: Polynomial, x: u64, count: Int) {
  require count >= 0
  claim p.after(p.evaluate(x), count) == p.after(x, count + 1)

  one_step_is_evaluating(p)
  steps_add_up(p, x, 1, count)
}

internal proof fn steps_are_retraced(p: Polynomial, q: Polynomial, x: u64, count: Int) {
  require p.width == q.width, q.undoes(p), count >= 0
  claim q.after(p.after(x, count), count) == wrapped(p.width, x)

  if count > 0 {
    steps_are_retraced(p, q, x, count - 1)
    first_step_can_go_first(q, p.after(x, count), count - 1)
  }
}

proof fn stream_is_exact_in_its_bits(p: Polynomial, seed: u64, steps: Int) {
  require steps >= 0
  claim congruent(p.width, p.after(seed, steps), iterate(p.coefficients, seed, steps))

  if steps == 0 {
    divisibility.wrapping_is_congruent(p.width, seed)
    return
  }

  (short, last) = (p.coefficients, p.after(seed, steps - 1))
  stream_is_exact_in_its_bits(p, seed, steps - 1)
  formulas.value_of_congruent_inputs(p.width, short, last, iterate(short, seed, steps - 1))
  divisibility.wrapping_is_congruent(p.width, value(short, last))
  divisibility.congruent_in_turn(
    p.width,
    p.after(seed, steps),
    value(short, last),
    iterate(short, seed, steps),
  )
}

proof fn same_low_bits_is_meeting(p: Polynomial, seed: u64, bits: Int, a: Int, b: Int) {
  require 0 <= bits <= p.width, a >= 0, b >= 0
  claim meets(bits, p.coefficients, seed, a, b)
    == (wrapped(bits, p.after(seed, a)) == wrapped(bits, p.after(seed, b)))

  prove every steps in [a, b] {
    wrapped(bits, p.after(seed, steps)) == wrapped(bits, iterate(p.coefficients, seed, steps))
  } by {
    exact = iterate(p.coefficients, seed, steps)
    stream_is_exact_in_its_bits(p, seed, steps)
    divisibility.congruent_in_fewer_bits(p.width, bits, p.after(seed, steps), exact)
    divisibility.congruent_wraps_alike(bits, p.after(seed, steps), exact)
  }

  divisibility.congruent_wraps_alike(
    bits,
    iterate(p.coefficients, seed, a),
    iterate(p.coefficients, seed, b),
  )
}

proof fn same_value_is_meeting(p: Polynomial, seed: u64, a: Int, b: Int) {
  require a >= 0, b >= 0
  claim meets(p.width, p.coefficients, seed, a, b) == (p.after(seed, a) == p.after(seed, b))

  same_low_bits_is_meeting(p, seed, p.width, a, b)
}

proof fn longest_jump_comes_back(p: Polynomial, x: u64) {
  claim p.comes_back(x) == (p.after(x, 1 << p.width) == x)
  claim if p.comes_back(x) {
    p.after(x, 0) == x and is_on_cycle(p.width, p.coefficients, x)
  }

  longest = Steps { count: 1 << p.width }
  same_value_is_meeting(p, x, 0, longest.count)
  prove every lap: Steps {
    if lap.count >= 1 and p.after(x, lap.count) == x { p.after(x, longest.count) == x }
  } by {
    same_value_is_meeting(p, x, 0, lap.count)
    streams.coming_back_is_on_cycle(p.width, p.coefficients, x, lap.count)
  }
}

proof fn lead_in_ends(p: Polynomial, seed: u64) {
  spec last = 2 * p.width - 1
  claim p.comes_back(p.after(seed, last))

  streams.lead_in_is_short(p.width, p.coefficients, seed)
  same_value_is_meeting(p, seed, last, last + (1 << p.width))
  steps_add_up(p, seed, last, 1 << p.width)
  longest_jump_comes_back(p, p.after(seed, last))
}

// The cycle that x is on has length 2 to this power.
spec fn doublings_around(p: Polynomial, x: u64) -> Int {
  cycle_doublings(p.width, p.coefficients, x)
}

proof fn same_value_is_whole_laps_apart(p: Polynomial, x: u64, a: Int, b: Int) {
  require p.comes_back(x), a >= 0, b >= 0
  claim p.after(x, 0) == x
  claim (p.after(x, a) == p.after(x, b)) == congruent(doublings_around(p, x), a, b)

  longest_jump_comes_back(p, x)
  same_value_is_meeting(p, x, a, b)
  periods.meeting_is_whole_laps_apart(p.width, p.coefficients, x, a, b)
}

proof fn lap_is_the_fewest_steps(p: Polynomial, x: u64) {
  spec lap = 1 << doublings_around(p, x)

  require p.comes_back(x)

  claim p.first_comes_back_after(x, lap)

  same_value_is_whole_laps_apart(p, x, lap, 0)
  prove every fewer in 1..lap { p.after(x, fewer) != x } by {
    same_value_is_whole_laps_apart(p, x, fewer, 0)
  }
}

proof fn only_long_jumps_come_back(p: Polynomial, x: u64, doublings: Int) {
  require p.comes_back(x), 0 <= doublings <= doublings_around(p, x)
  claim (p.after(x, 1 << doublings) == x) == (doublings == doublings_around(p, x))

  lap_is_the_fewest_steps(p, x)
}
