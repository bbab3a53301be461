// The signed form, whose coefficients are above minus half of their limits, and at most half.
//
// Taking a limit off a coefficient of the short form isn't enough, since from x^2 up it can change
// the function. In 8 bits, 127x^2 + 128x is -x^2, and not -x^2 + 128x. The lower terms have to make
// up the difference, as they do when a polynomial is reduced.

import ./factorials { falling_power, max_degree }
import ./short_form { reduce }
import ./terms
import ./words { Width, low_bits, minus_one }

// Returns the signed form of the function that this short form computes.
pub fn from_short(width: Width, short: [u64]) -> List<i128> {
  proved require short.size <= max_degree

  // Reducing leaves each coefficient in a range that starts at 0. Adding an offset beforehand, and
  // taking it off afterward, moves that range down and keeps the function.
  offsets = List.filled_by(short.size, k => offset(width, k))
  var raised = reduce(width, terms.sum(short, offsets, 1))
  raised.grow_to(short.size, 0)
  List.filled_by(short.size, k => i128(raised[k]) - offsets[k])
}

// How far below zero the coefficient of x^k may go, which is one less than half of its limit.
fn offset(width: Width, k: Int) -> u64 {
  proved require 0 <= k <= max_degree

  low_bits(minus_one, max(width - falling_power(k).twos, 0)) / 2
}
