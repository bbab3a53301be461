// Deciding whether a polynomial can be run backward, and doing so.

import ../theory/divisibility
import ../theory/formulas { value }
import ../theory/lifting { passes_rivest_test, slope }
import ./terms { evaluate, value_and_slope }
import ./words { Width, odd_inverse }

// Whether a short form visits every value once. This is Rivest's test: the lowest bit of the output
// has to follow that of the input, and the slope has to be odd, so that flipping any higher bit of
// the input flips the same bit of the output and none below it. Both depend only on whether the
// input is odd, so two inputs decide them.
//
// One bit has no higher bits, but there a short form is a line, whose slope is odd if it passes the
// first half of the test.
pub fn is_reversible(terms: [u64]) -> Bool {
  claim result == passes_rivest_test(terms)

  (even_value, even_slope) = value_and_slope(terms, 0)
  (odd_value, odd_slope) = value_and_slope(terms, 1)
  proof {
    divisibility.lowest_bits_compare(even_value, value(terms, 0), odd_value, value(terms, 1))
    divisibility.lowest_bits_compare(even_slope, slope(terms, 0), 1, 1)
    divisibility.lowest_bits_compare(odd_slope, slope(terms, 1), 1, 1)
  }

  even_value % 2 != odd_value % 2 and even_slope % 2 == 1 and odd_slope % 2 == 1
}

// Returns an input at which a reversible polynomial gives the target, in their low `width` bits.
pub fn preimage(width: Width, terms: [u64], target: u64) -> u64 {
  // The lowest bit is read off. Then each pass of Newton's method doubles the bits that are right.
  var x = (target -% evaluate(terms, 0)) % 2, right_bits = 1
  while right_bits < width {
    (current, rate) = value_and_slope(terms, x)
    x -%= (current -% target) *% odd_inverse(rate)
    right_bits *= 2
  }

  x
}
