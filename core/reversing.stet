// Deciding whether a polynomial can be run backward.

import ./terms { value_and_slope }

// Whether a short form visits every value once. This is Rivest's test: the lowest bit of the output
// has to follow that of the input, and the slope has to be odd, so that flipping any higher bit of
// the input flips the same bit of the output and none below it. Both depend only on whether the
// input is odd, so two inputs decide them.
//
// One bit has no higher bits, but there a short form is a line, whose slope is odd if it passes the
// first half of the test.
pub fn is_reversible(terms: [u64]) -> Bool {
  (even_value, even_slope) = value_and_slope(terms, 0)
  (odd_value, odd_slope) = value_and_slope(terms, 1)
  even_value % 2 != odd_value % 2 and even_slope % 2 == 1 and odd_slope % 2 == 1
}
