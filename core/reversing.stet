// Deciding whether a polynomial can be run backward, and doing so.

part proofs/reversing

import ../theory/divisibility { congruent }
import ../theory/formulas { value }
import ../theory/lifting { passes_rivest_test, slope }
import ./arithmetic { evaluate, evaluation_count, value_and_slope }
import ./words { Width, odd_inverse }

// Whether a short form visits every value once. This is Rivest's test: the lowest bit of the output
// has to follow that of the input, and the slope has to be odd, so that flipping any higher bit of
// the input flips the same bit of the output and none below it. Both depend only on whether the
// input is odd, so two inputs decide them.
//
// One bit has no higher bits, but there a short form is a line, whose slope is odd if it passes the
// first half of the test.
pub fn is_reversible(terms: [u64]) -> Bool {
  claim result == passes_rivest_test(terms)

  (even_value, even_slope) = value_and_slope(terms, 0)
  (odd_value, odd_slope) = value_and_slope(terms, 1)

  even_value % 2 != odd_value % 2 and even_slope % 2 == 1 and odd_slope % 2 == 1
}

// Returns an input at which a reversible polynomial gives the target, in their low `width` bits.
pub fn preimage(width: Width, terms: [u64], target: u64) -> u64 {
  proved require passes_rivest_test(terms)
  claim congruent(width, value(terms, result), target)
  claim evaluation_count() <= 7  // One for the lowest bit, and six doublings to reach 64.

  // The lowest bit is read off. Then each pass of Newton's method doubles the bits that are right.
  at_zero = evaluate(terms, 0)
  var x = (target -% at_zero) % 2, right_bits = 1
  proof lowest_bit_is_right(terms, at_zero, target)
  while right_bits < width {
    invariant right_bits >= 1 and congruent(min(right_bits, 64), value(terms, x), target)
    invariant 1 <= evaluation_count() <= 7 and right_bits == 1 << (evaluation_count() - 1)

    (current, rate) = value_and_slope(terms, x)
    proof rate_is_odd(terms, x, rate)
    inverse = odd_inverse(rate)
    proof right_bits_double(terms, x, target, current, rate, inverse, right_bits)
    x -%= (current -% target) *% inverse
    right_bits *= 2
  }

  proof divisibility.congruent_in_fewer_bits(min(right_bits, 64), width, value(terms, x), target)
  x
}
