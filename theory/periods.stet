// A cycle's exact length. Each bit either doubles the length that the bits below it have, or leaves
// it alone.

import ./divisibility { congruent }
import ./streams { is_on_cycle, iterate, meets }

// The cycle that x is on has length 2 to this power.
pub spec fn cycle_doublings(bits: Int, terms: [Int], x: Int) -> Int {
  claim 0 <= result <= max(bits, 0)

  if bits <= 0 { return 0 }
  fewer = cycle_doublings(bits - 1, terms, x)
  if meets(bits, terms, x, 0, 1 << fewer) { fewer } else { fewer + 1 }
}

pub proof fn on_cycle_in_fewer_bits(bits: Int, fewer: Int, terms: [Int], x: Int) {
  require is_on_cycle(bits, terms, x), 0 <= fewer <= bits
  claim is_on_cycle(fewer, terms, x)

  streams.coming_back_is_on_cycle(fewer, terms, x, 1 << bits)
}

proof fn one_lap_comes_back(bits: Int, terms: [Int], x: Int) {
  require is_on_cycle(bits, terms, x)
  decreases bits
  claim meets(bits, terms, x, 0, 1 << cycle_doublings(bits, terms, x))

  if bits == 0 { return }

  lap = 1 << cycle_doublings(bits - 1, terms, x)
  on_cycle_in_fewer_bits(bits, bits - 1, terms, x)
  one_lap_comes_back(bits - 1, terms, x)
  streams.next_bit_meets(bits - 1, terms, x, 0, lap)
  streams.meets_from_the_start(bits, terms, x, 1 << bits, lap, 2 * lap)
}

proof fn only_whole_laps_come_back(bits: Int, terms: [Int], x: Int, steps: Int) {
  require is_on_cycle(bits, terms, x), meets(bits, terms, x, 0, steps)
  decreases bits
  claim congruent(cycle_doublings(bits, terms, x), steps, 0)

  if bits == 0 { return }

  fewer = cycle_doublings(bits - 1, terms, x)
  lap = 1 << fewer
  on_cycle_in_fewer_bits(bits, bits - 1, terms, x)
  only_whole_laps_come_back(bits - 1, terms, x, steps)
  if meets(bits, terms, x, 0, lap) { return }

  // Two of the shorter laps come back, and one doesn't, so no odd number of them does.
  pairs = steps / lap / 2
  if steps / lap % 2 == 1 {
    one_lap_comes_back(bits, terms, x)
    streams.meets_after_laps(bits, terms, x, 0, 2 * lap, pairs)
    streams.meets_later(bits, terms, x, 0, pairs * (2 * lap), lap)
  }
}

pub proof fn meeting_is_whole_laps_apart(bits: Int, terms: [Int], x: Int, a: Int, b: Int) {
  spec doublings = cycle_doublings(bits, terms, x)

  require is_on_cycle(bits, terms, x), a >= 0, b >= 0

  claim meets(bits, terms, x, a, b) == congruent(doublings, a, b)

  (early, gap, lap) = (min(a, b), max(a, b) - min(a, b), 1 << doublings)
  if meets(bits, terms, x, a, b) {
    streams.meets_from_the_start(bits, terms, x, 1 << bits, early, gap)
    only_whole_laps_come_back(bits, terms, x, gap)
  } else if congruent(doublings, a, b) {
    divisibility.congruent_in_turn(doublings, a, a, b)
    one_lap_comes_back(bits, terms, x)
    streams.meets_after_laps(bits, terms, x, 0, lap, gap / lap)
    streams.meets_later(bits, terms, x, 0, gap, early)
  }
}

// Whether the bit above these makes the cycle twice as long.
pub spec fn next_bit_doubles(bits: Int, terms: [Int], x: Int) -> Bool {
  cycle_doublings(bits + 1, terms, x) > cycle_doublings(bits, terms, x)
}

// From anywhere on the cycle, a lap of the low bits flips the next bit just if that bit doubles it.
pub proof fn a_lap_may_flip_the_next_bit(bits: Int, terms: [Int], x: Int, a: Int) {
  spec lap = 1 << cycle_doublings(bits, terms, x)

  require bits >= 0, is_on_cycle(bits + 1, terms, x), a >= 0

  claim meets(bits, terms, x, a + lap, a)
  claim meets(bits + 1, terms, x, a + lap, a) == not next_bit_doubles(bits, terms, x)

  on_cycle_in_fewer_bits(bits + 1, bits, terms, x)
  meeting_is_whole_laps_apart(bits, terms, x, a + lap, a)
  meeting_is_whole_laps_apart(bits + 1, terms, x, a + lap, a)
}

pub proof fn low_bits_settle_the_next(bits: Int, terms: [Int], x: Int, a: Int, b: Int) {
  require is_on_cycle(bits + 1, terms, x), not next_bit_doubles(bits, terms, x)
  require meets(bits, terms, x, a, b)
  claim meets(bits + 1, terms, x, a, b)

  on_cycle_in_fewer_bits(bits + 1, bits, terms, x)
  meeting_is_whole_laps_apart(bits + 1, terms, x, a, b)
}

// The steps from x to y, on a cycle that every bit doubles.
pub spec fn steps_to(bits: Int, terms: [Int], x: Int, y: Int) -> Int {
  claim 0 <= result < 1 << max(bits, 0)

  if bits <= 0 { return 0 }
  steps = steps_to(bits - 1, terms, x, y)
  if congruent(bits, iterate(terms, x, steps), y) { steps } else { steps + (1 << (bits - 1)) }
}

pub proof fn a_full_cycle_misses_nothing(bits: Int, terms: [Int], x: Int, y: Int) {
  require is_on_cycle(bits, terms, x), cycle_doublings(bits, terms, x) == bits
  decreases bits
  claim congruent(bits, iterate(terms, x, steps_to(bits, terms, x, y)), y)

  if bits == 0 { return }

  steps = steps_to(bits - 1, terms, x, y)
  flipped = iterate(terms, x, steps + (1 << (bits - 1)))
  on_cycle_in_fewer_bits(bits, bits - 1, terms, x)
  a_full_cycle_misses_nothing(bits - 1, terms, x, y)
  a_lap_may_flip_the_next_bit(bits - 1, terms, x, steps)
  divisibility.next_bit_has_two_values(bits - 1, flipped, iterate(terms, x, steps), y)
}

// x, after flipping a bit that doesn't double its cycle.
pub spec fn missed_value(bits: Int, terms: [Int], x: Int) -> Int {
  if bits <= 0 { return x }
  if next_bit_doubles(bits - 1, terms, x) {
    missed_value(bits - 1, terms, x)
  } else {
    x + (1 << (bits - 1))
  }
}

pub proof fn a_shorter_cycle_misses_one(bits: Int, terms: [Int], x: Int, steps: Int) {
  spec (reached, missed) = (iterate(terms, x, steps), missed_value(bits, terms, x))

  require is_on_cycle(bits, terms, x), cycle_doublings(bits, terms, x) < bits, steps >= 0
  decreases bits

  claim not congruent(bits, reached, missed)

  if not congruent(bits, reached, missed) { return }

  divisibility.congruent_in_fewer_bits(bits, bits - 1, reached, missed)
  if next_bit_doubles(bits - 1, terms, x) {
    on_cycle_in_fewer_bits(bits, bits - 1, terms, x)
    a_shorter_cycle_misses_one(bits - 1, terms, x, steps)
  } else {
    low_bits_settle_the_next(bits - 1, terms, x, steps, 0)
  }
}
