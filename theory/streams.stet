// Why every stream soon reaches a cycle, and comes around it in 2^bits steps.
//
// A value's low bits depend only on the low bits of the one before it. So the low bits make a
// stream of their own, and each fact here is shown by adding one bit at a time.

import ./divisibility { congruent }
import ./formulas { value }
import ./lifting { slope }

// The exact value after this many steps from x, with no wrapping.
pub spec fn iterate(terms: [Int], x: Int, steps: Int) -> Int {
  if steps <= 0 { x } else { value(terms, iterate(terms, x, steps - 1)) }
}

// Whether x's stream has the same low bits at steps a and b.
pub spec fn meets(bits: Int, terms: [Int], x: Int, a: Int, b: Int) -> Bool {
  a >= 0 and b >= 0 and congruent(bits, iterate(terms, x, a), iterate(terms, x, b))
}

pub proof fn meets_later(bits: Int, terms: [Int], x: Int, a: Int, b: Int, steps: Int) {
  require meets(bits, terms, x, a, b), steps >= 0
  claim meets(bits, terms, x, a + steps, b + steps)

  if steps > 0 {
    meets_later(bits, terms, x, a, b, steps - 1)
    (y, z) = (iterate(terms, x, a + steps - 1), iterate(terms, x, b + steps - 1))
    formulas.value_of_congruent_inputs(bits, terms, y, z)
  }
}

pub proof fn meets_after_laps(bits: Int, terms: [Int], x: Int, a: Int, lap: Int, laps: Int) {
  require meets(bits, terms, x, a, a + lap), lap >= 0, laps >= 0
  claim meets(bits, terms, x, a, a + laps * lap)

  if laps > 0 {
    meets_after_laps(bits, terms, x, a, lap, laps - 1)
    meets_later(bits, terms, x, a, a + lap, (laps - 1) * lap)
  }
}

// If x comes back at all, it comes back after any gap at which its stream meets.
pub proof fn meets_from_the_start(bits: Int, terms: [Int], x: Int, lap: Int, a: Int, gap: Int) {
  require lap >= 1, meets(bits, terms, x, 0, lap), gap >= 0, meets(bits, terms, x, a, a + gap)
  claim meets(bits, terms, x, 0, gap)

  meets_after_laps(bits, terms, x, 0, lap, a)
  meets_later(bits, terms, x, a, a + gap, a * (lap - 1))
  meets_later(bits, terms, x, 0, a * lap, gap)
}

// A lap keeps the low bits, and maps the next bit's two values to themselves. Three of any such map
// do the same as one.
pub proof fn next_bit_meets(bits: Int, terms: [Int], x: Int, a: Int, lap: Int) {
  require meets(bits, terms, x, a, a + lap), lap >= 0
  claim meets(bits + 1, terms, x, a + lap, a + 3 * lap)

  (b, c) = (a + lap, a + 2 * lap)
  meets_later(bits, terms, x, a, b, lap)
  divisibility.next_bit_has_two_values(
    bits,
    iterate(terms, x, a),
    iterate(terms, x, b),
    iterate(terms, x, c),
  )
  if meets(bits + 1, terms, x, a, c) {
    meets_later(bits + 1, terms, x, a, c, lap)
  } else {
    if meets(bits + 1, terms, x, a, b) { meets_later(bits + 1, terms, x, a, b, lap) }
    meets_after_laps(bits + 1, terms, x, b, lap, 2)
  }
}

pub spec fn is_on_cycle(bits: Int, terms: [Int], x: Int) -> Bool {
  bits >= 0 and meets(bits, terms, x, 0, 1 << bits)
}

pub proof fn coming_back_is_on_cycle(bits: Int, terms: [Int], x: Int, lap: Int) {
  require lap >= 1, meets(bits, terms, x, 0, lap)
  decreases bits
  claim is_on_cycle(bits, terms, x)

  if bits == 0 { return }

  half = 1 << (bits - 1)
  coming_back_is_on_cycle(bits - 1, terms, x, lap)
  next_bit_meets(bits - 1, terms, x, 0, half)
  meets_from_the_start(bits, terms, x, lap, half, 2 * half)
}

// From step 1 on, the lowest bit repeats every two steps, and so does that of the slope.
proof fn slopes_alternate(terms: [Int], x: Int, step: Int) {
  require step >= 1

  spec first = 2 - step % 2
  claim congruent(1, slope(terms, iterate(terms, x, step)), slope(terms, iterate(terms, x, first)))

  next_bit_meets(0, terms, x, 0, 1)
  meets_later(1, terms, x, 1, 3, first - 1)
  meets_after_laps(1, terms, x, first, 2, (step - first) / 2)
  lifting.slope_of_congruent_inputs(1, terms, iterate(terms, x, step), iterate(terms, x, first))
}

spec fn has_odd_slopes(terms: [Int], x: Int) -> Bool {
  congruent(1, slope(terms, iterate(terms, x, 1)), 1)
    and congruent(1, slope(terms, iterate(terms, x, 2)), 1)
}

// Odd slopes lose nothing, so a stream that meets itself has done so since step 1.
proof fn odd_slopes_meet_earlier(bits: Int, terms: [Int], x: Int, a: Int, pairs: Int) {
  require has_odd_slopes(terms, x), a >= 1, pairs >= 0, meets(bits, terms, x, a, a + 2 * pairs)
  decreases a
  claim meets(bits, terms, x, 1, 1 + 2 * pairs)

  if a == 1 { return }

  (early, late) = (a - 1, a - 1 + 2 * pairs)
  next_bit_meets(0, terms, x, 0, 1)
  meets_after_laps(1, terms, x, 1, 2, pairs)
  meets_later(1, terms, x, 1, 1 + 2 * pairs, a - 2)
  slopes_alternate(terms, x, late)
  lifting.odd_slope_keeps_apart(bits, terms, iterate(terms, x, late), iterate(terms, x, early))
  odd_slopes_meet_earlier(bits, terms, x, a - 1, pairs)
}

proof fn odd_slopes_cycle_at_once(bits: Int, terms: [Int], x: Int) {
  require has_odd_slopes(terms, x), bits >= 0
  claim meets(bits, terms, x, 1, 1 + (1 << bits))

  if bits == 0 { return }

  half = 1 << (bits - 1)
  odd_slopes_cycle_at_once(bits - 1, terms, x)
  next_bit_meets(bits - 1, terms, x, 1, half)
  odd_slopes_meet_earlier(bits, terms, x, 1 + half, half)
}

// With an even slope in every two steps, each two steps settle one more bit.
proof fn even_slopes_settle(bits: Int, terms: [Int], x: Int) {
  require not has_odd_slopes(terms, x), bits >= 1
  claim meets(bits, terms, x, 2 * bits - 1, 2 * bits + 1)

  if bits == 1 {
    next_bit_meets(0, terms, x, 0, 1)
    return
  }

  a = 2 * bits - 3
  even = if congruent(1, slope(terms, iterate(terms, x, 1)), 1) { a + 1 } else { a }
  even_slopes_settle(bits - 1, terms, x)
  meets_later(bits - 1, terms, x, a, a + 2, even - a)
  slopes_alternate(terms, x, even + 2)
  lifting.even_slope_draws_together(
    bits - 1,
    terms,
    iterate(terms, x, even + 2),
    iterate(terms, x, even),
  )
  meets_later(bits, terms, x, even + 1, even + 3, a + 1 - even)
}

pub proof fn lead_in_is_short(bits: Int, terms: [Int], x: Int) {
  require bits >= 1
  claim meets(bits, terms, x, 2 * bits - 1, 2 * bits - 1 + (1 << bits))

  if has_odd_slopes(terms, x) {
    odd_slopes_cycle_at_once(bits, terms, x)
    meets_later(bits, terms, x, 1, 1 + (1 << bits), 2 * bits - 2)
  } else {
    even_slopes_settle(bits, terms, x)
    meets_after_laps(bits, terms, x, 2 * bits - 1, 2, 1 << (bits - 1))
  }
}
