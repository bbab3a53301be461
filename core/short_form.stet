// The short form, of which each polynomial function has exactly one.
//
// If k! has t factors of two, the coefficient of x^k is below 2^(width - t), and it's 0 once t
// reaches the width. The last coefficient in the list isn't 0.

import ./factorials { falling_powers, max_degree, max_size }
import ./terms { add_multiple, evaluate }
import ./words { Width, low_bits }

// Returns the short form of the function that these coefficients compute.
pub fn reduce(width: Width, take terms: List<u64>) -> List<u64> {
  // Each pass subtracts a polynomial that's zero for every input. That disturbs the lower terms,
  // so the highest goes first.
  for at in reverse 0..terms.size {
    degree = min(at, max_degree)
    falling = falling_powers[degree]
    excess = terms[at] - low_bits(terms[at], max(width - falling.twos, 0))
    if excess != 0 {
      add_multiple(edit terms, falling.terms, 0 -% excess, at - degree)
    }
  }

  // This copies, so that the result doesn't hold on to the memory of a long input.
  var size = terms.size
  while size > 0 and terms[size - 1] == 0 { size -= 1 }
  copy terms[..size]
}

// Returns the short form of a polynomial, given its values at 0, 1, 2 and so on. There have to be
// as many values as it has coefficients, or else `max_size(width)` of them.
pub fn interpolate(width: Width, values: [u64]) -> List<u64> {
  require values.size <= max_size(width)

  // The falling power of degree k is 0 below k, and k! at k. So a multiple of it mends the value at
  // k without spoiling those before it. Since the values come from a polynomial, the gap to be
  // mended is a multiple of k!, and the shift drops only zeros.
  var terms = List.filled(values.size, u64(0))
  for k, value in values {
    falling = falling_powers[k]
    gap = value -% evaluate(terms[..k], u64(k))
    add_multiple(edit terms, falling.terms, (gap >> falling.twos) *% falling.odd_part_inverse)
  }

  reduce(width, terms)
}
