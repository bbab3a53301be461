// Which polynomials are reversible, and why their inverses are polynomials too.
//
// It all comes from Taylor's formula: a step of h changes the value by h times the slope, and a
// multiple of h^2.

import ./divisibility { congruent }
import ./formulas { composition, plus_multiple, value }

// The exact derivative at x.
pub spec fn slope(terms: [Int], x: Int) -> Int {
  if terms.size == 0 { 0 } else { value(terms[1..], x) + x * slope(terms[1..], x) }
}

spec fn curve(terms: [Int], x: Int, h: Int) -> Int {
  if terms.size == 0 { 0 } else { slope(terms[1..], x) + (x + h) * curve(terms[1..], x, h) }
}

proof fn taylor(terms: [Int], x: Int, h: Int) {
  claim value(terms, x + h) == value(terms, x) + h * slope(terms, x) + h * h * curve(terms, x, h)

  if terms.size > 0 { taylor(terms[1..], x, h) }
}

pub proof fn slope_of_congruent_inputs(bits: Int, terms: [Int], x: Int, y: Int) {
  require congruent(bits, x, y)
  claim congruent(bits, slope(terms, x), slope(terms, y))

  if terms.size > 0 {
    rest = terms[1..]
    slope_of_congruent_inputs(bits, rest, x, y)
    formulas.value_of_congruent_inputs(bits, rest, x, y)
  }
}

pub spec fn passes_rivest_test(terms: [Int]) -> Bool {
  not congruent(1, value(terms, 0), value(terms, 1))
    and congruent(1, slope(terms, 0), 1)
    and congruent(1, slope(terms, 1), 1)
}

// Two inputs stand for all the others, as far as the lowest bit goes.
pub proof fn lowest_bits(terms: [Int], x: Int) {
  spec bit = x.floor_mod(2)
  claim congruent(1, value(terms, x), value(terms, bit))
    and congruent(1, slope(terms, x), slope(terms, bit))

  formulas.value_of_congruent_inputs(1, terms, x, bit)
  slope_of_congruent_inputs(1, terms, x, bit)
}

pub proof fn test_holds_everywhere(terms: [Int], x: Int) {
  require passes_rivest_test(terms)
  claim congruent(1, value(terms, x), value(terms, 0) + x) and congruent(1, slope(terms, x), 1)

  lowest_bits(terms, x)
}

// A step of Newton's method, with an inverse of the slope that's right in some of its low bits,
// gains that many bits, or doubles them if that's fewer.
pub proof fn newton_step(terms: [Int], x: Int, target: Int, inverse: Int, bits: Int, gained: Int) {
  spec error = value(terms, x) - target

  require congruent(bits, value(terms, x), target), gained <= bits
  require congruent(gained, slope(terms, x) * inverse, 1)

  claim congruent(bits + gained, value(terms, x - error * inverse), target)

  h = -error * inverse
  taylor(terms, x, h)
  divisibility.twos_add_up(bits, error, gained, slope(terms, x) * inverse - 1, bits + gained)
  divisibility.twos_add_up(bits, error, bits, error, bits + gained)
}

pub proof fn no_two_inputs_collide(bits: Int, terms: [Int], x: Int, y: Int) {
  require passes_rivest_test(terms), congruent(bits, value(terms, y), value(terms, x))
  claim congruent(bits, y, x)

  if bits == 0 { return }

  test_holds_everywhere(terms, x)
  test_holds_everywhere(terms, y)
  divisibility.congruent_in_fewer_bits(bits, 1, value(terms, y), value(terms, x))
  odd_slope_keeps_apart(bits, terms, x, y)
}

pub proof fn odd_slope_keeps_apart(bits: Int, terms: [Int], x: Int, y: Int) {
  require congruent(1, slope(terms, x), 1), congruent(1, y, x)
  require congruent(bits, value(terms, y), value(terms, x))
  decreases bits
  claim congruent(bits, y, x)

  if bits <= 1 { return }

  h = y - x
  odd_slope_keeps_apart(bits - 1, terms, x, y)
  taylor(terms, x, h)

  // The slope is odd and h * h wraps to zero, so the values differ by h itself.
  divisibility.twos_add_up(bits - 1, h, 1, slope(terms, x) - 1, bits)

  // Everything in their difference but h wraps to zero.
  divisibility.divides_sum(1 << bits, 1, h * (slope(terms, x) - 1), curve(terms, x, h), h * h)

  // So does the whole difference, which leaves h to wrap to zero too.
  divisibility.divides_sum(
    1 << bits,
    1,
    value(terms, y) - value(terms, x),
    -1,
    h * (slope(terms, x) - 1) + curve(terms, x, h) * (h * h),
  )
}

// An inverse that gains one bit at a time. Its degree is huge, but it only has to exist.
pub spec fn slow_inverse(terms: [Int], bits: Int) -> [Int] {
  if bits <= 1 { return [-value(terms, 0), 1] }
  guess = slow_inverse(terms, bits - 1)
  plus_multiple(guess, plus_multiple(composition(terms, guess), [0, 1], -1), -1)
}

pub proof fn slow_inverse_undoes(terms: [Int], bits: Int, y: Int) {
  require passes_rivest_test(terms), bits >= 1
  claim congruent(bits, value(terms, value(slow_inverse(terms, bits), y)), y)

  if bits == 1 {
    test_holds_everywhere(terms, y - value(terms, 0))
    return
  }

  guess = slow_inverse(terms, bits - 1)
  x = value(guess, y)
  slow_inverse_undoes(terms, bits - 1, y)
  test_holds_everywhere(terms, x)
  newton_step(terms, x, y, 1, bits - 1, 1)
  formulas.value_of_composition(terms, guess, y)
  formulas.value_of_plus_multiple(composition(terms, guess), [0, 1], -1, y)
  formulas.value_of_plus_multiple(
    guess,
    plus_multiple(composition(terms, guess), [0, 1], -1),
    -1,
    y,
  )
  prove value([0, 1], y) == y
}

// Where the slope is even, flipping the input's highest bit changes nothing.
pub proof fn even_slope_collides(bits: Int, terms: [Int], x: Int) {
  require bits >= 2, not congruent(1, slope(terms, x), 1)
  claim congruent(bits, value(terms, x + (1 << (bits - 1))), value(terms, x))

  h = 1 << (bits - 1)
  taylor(terms, x, h)

  // The slope isn't odd, so it's even.
  divisibility.one_bit_is_parity(slope(terms, x), 0)

  // Then h times the slope wraps to zero.
  divisibility.twos_add_up(bits - 1, h, 1, slope(terms, x), bits)
}

// Where the slope is even, two inputs that share some low bits give values that share one more.
pub proof fn even_slope_draws_together(bits: Int, terms: [Int], x: Int, y: Int) {
  require bits >= 1, congruent(bits, y, x), not congruent(1, slope(terms, x), 1)
  claim congruent(bits + 1, value(terms, y), value(terms, x))

  h = y - x
  taylor(terms, x, h)
  divisibility.one_bit_is_parity(slope(terms, x), 0)

  // The slope is even, so its product with h has the extra bit.
  divisibility.twos_add_up(bits, h, 1, slope(terms, x), bits + 1)

  // The rest of the difference is a multiple of h * h, which has the extra bit too.
  divisibility.twos_add_up(bits, h, bits, h, bits + 1)
}
