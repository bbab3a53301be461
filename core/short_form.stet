// The short form, of which each polynomial function has exactly one.
//
// If k! has t factors of two, the coefficient of x^k is below 2^(width - t), and it's 0 once t
// reaches the width. The last coefficient in the list isn't 0.

import ./factorials { falling_powers, max_degree }
import ./terms { add_multiple }
import ./words { Width, low_bits }

// Returns the short form of the function that these coefficients compute.
pub fn reduce(width: Width, take terms: List<u64>) -> List<u64> {
  // Each pass subtracts a polynomial that's zero for every input. That disturbs the lower terms,
  // so the highest goes first.
  for at in reverse 0..terms.size {
    degree = min(at, max_degree)
    falling = falling_powers[degree]
    excess = terms[at] - low_bits(terms[at], max(width - falling.twos, 0))
    if excess != 0 {
      add_multiple(edit terms, falling.terms, 0 -% excess, at - degree)
    }
  }

  // This copies, so that the result doesn't hold on to the memory of a long input.
  var size = terms.size
  while size > 0 and terms[size - 1] == 0 { size -= 1 }
  copy terms[..size]
}
