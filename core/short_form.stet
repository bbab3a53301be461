// The short form, of which each polynomial function has exactly one.
//
// If k! has t factors of two, the coefficient of x^k is below 2^(width - t), and it's 0 once t
// reaches the width. The last coefficient in the list isn't 0.

part proofs/short_form

import ../theory/divisibility { congruent, wrapped }
import ../theory/falling as products { factorial, falling }
import ../theory/formulas { Formula, agree, coefficient, value }
import ../theory/vanishing { agree_below }
import ./arithmetic { add_multiple, evaluate, has_added_values }
import ./factorials { FallingPower, falling_power, max_falling_degree, max_size }
import ./words { Width, low_bits }

// The most that a short form has at any width. Its degree is below that of the last falling power,
// so it's at most 65.
pub const max_coefficient_count = max_falling_degree

// How many bits the coefficient of x^k has.
pub spec fn coefficient_bits(width: Width, k: Int) -> Int {
  require k >= 0

  max(width - falling_power(min(k, max_falling_degree)).twos, 0)
}

pub spec fn is_short(width: Width, terms: [u64]) -> Bool {
  terms.last() != 0 and every k, term in terms { term < 1 << coefficient_bits(width, k) }
}

// Returns the short form of the function that these coefficients compute.
pub fn reduce(width: Width, take terms: List<u64>) -> List<u64> {
  claim is_short(width, result) and agree(width, result, old terms)
  claim result.size <= (old terms).size

  // Each pass subtracts a polynomial that's zero for every input. That disturbs the lower terms,
  // so the highest goes first.
  for at in reverse 0..terms.size {
    // The function stays the same, and the terms that are done stay in range.
    invariant agree(width, terms, old terms)
    invariant every k in at..terms.size { terms[k] < 1 << coefficient_bits(width, k) }

    degree = min(at, max_falling_degree)
    power = falling_power(degree)
    excess = terms[at] - low_bits(terms[at], max(width - power.twos, 0))
    if excess == 0 { continue }

    spec before = terms
    add_multiple(edit terms, power.terms, 0 -% excess, at - degree)
    proof removing_excess_keeps_values(
      width,
      terms,
      before,
      old terms,
      power,
      before[at],
      excess,
      at - degree,
    )
  }

  // This copies, so that the result doesn't hold on to the memory of a long input.
  var size = terms.size
  while size > 0 and terms[size - 1] == 0 { size -= 1 }
  proof formulas.high_zeros_add_nothing(terms, terms[..size])
  copy terms[..size]
}

// Whether these are the source's values at 0, 1, 2 and so on, and there are enough to settle it.
pub spec fn are_samples(width: Width, values: [u64], source: [Int]) -> Bool {
  (values.size >= source.size or values.size == max_size(width))
    and every k, sample in values { congruent(width, sample, value(source, k)) }
}

// Returns the short form of a polynomial, given samples of it.
pub fn interpolate(width: Width, values: [u64]) -> List<u64> {
  require values.size <= max_size(width)
  claim is_short(width, result)
  claim every source: Formula {
    if are_samples(width, values, source.terms) { agree(width, result, source.terms) }
  }

  // The falling power of degree k is 0 below k, and k! at k. So a multiple of it mends the value at
  // k without spoiling those before it. Since the values come from a polynomial, the gap to be
  // mended is a multiple of k!, and the shift drops only zeros.
  var terms = List.filled(values.size, u64(0))
  for k, wanted in values {
    // The first k values are already right.
    invariant fits_below(width, terms, values, k)

    power = falling_power(k)
    current = evaluate(terms[..k], u64(k))
    factor = ((wanted -% current) >> power.twos) *% power.odd_part_inverse

    spec before = terms
    add_multiple(edit terms, power.terms, factor)
    proof one_more_value_fits(width, terms, before, values, k, current, factor)
  }

  spec fitted = terms
  short = reduce(width, terms)
  proof fitting_all_is_agreeing(width, short, fitted, values)
  short
}
