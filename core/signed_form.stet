// The signed form, whose coefficients are above minus half of their limits, and at most half.
//
// Taking a limit off a coefficient of the short form isn't enough, since from x^2 up it can change
// the function. In 8 bits, 127x^2 + 128x is -x^2, and not -x^2 + 128x. The lower terms have to make
// up the difference, as they do when a polynomial is reduced.

part proofs/signed_form

import ../theory/divisibility { congruent }
import ../theory/formulas { agree, value }
import ./arithmetic
import ./factorials { falling_power, max_falling_degree }
import ./short_form { coefficient_bits, max_coefficient_count, reduce }
import ./words { Width, low_bits, minus_one }

// A word with a sign, which can hold a coefficient of either form.
pub type SignedWord = i128 where -(1 << 64) < it < 1 << 64

// Whether n is in the range for the coefficient of x^k.
pub spec fn is_within_half(width: Width, k: Int, n: Int) -> Bool {
  k >= 0 and -(1 << coefficient_bits(width, k)) < 2 * n <= 1 << coefficient_bits(width, k)
}

// Returns the signed form of the function that this short form computes.
pub fn from_short(width: Width, short: [u64]) -> List<SignedWord> {
  proved require short.size <= max_coefficient_count
  claim agree(width, result, short) and every k, n in result { is_within_half(width, k, n) }

  // Reducing leaves each coefficient in a range that starts at 0. Adding an offset beforehand, and
  // taking it off afterward, moves that range down and keeps the function.
  offsets = List.filled_by(short.size, k => offset(width, k))
  total = arithmetic.sum(short, offsets, 1)
  spec unreduced = total
  var raised = reduce(width, total)
  spec reduced = raised
  raised.grow_to(short.size, 0)
  proof formulas.high_zeros_add_nothing(raised, reduced)
  signed = List.filled_by(short.size, k => SignedWord(i128(raised[k]) - offsets[k]))
  proof offsets_cancel(width, signed, raised, unreduced, short, offsets)
  signed
}

// How far below zero the coefficient of x^k may go, which is one less than half of its limit.
fn offset(width: Width, k: Int) -> u64 {
  proved require 0 <= k <= max_falling_degree
  claim result == ((1 << coefficient_bits(width, k)) - 1) / 2

  low_bits(minus_one, max(width - falling_power(k).twos, 0)) / 2
}
