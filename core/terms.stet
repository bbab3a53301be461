// Arithmetic modulo 2^64 on plain lists of coefficients, in which item k multiplies x^k. Nothing
// here knows about widths, or reduces a list.

import ../theory/divisibility { congruent, congruent_to_itself, multiply_add_wraps }
import ../theory/formulas { value }

pub fn evaluate(terms: [u64], x: u64) -> u64 {
  claim congruent(64, result, value(terms, x))

  var total: u64 = 0
  for at, term in reverse terms {
    invariant congruent(64, total, value(terms[at..], x))

    proof multiply_add_wraps(total, x, term, value(terms[at + 1..], x), term)
    total = total *% x +% term
  }

  total
}

// Returns the value at x, and the derivative there.
pub fn value_and_slope(terms: [u64], x: u64) -> (u64, u64) {
  var total: u64 = 0, slope: u64 = 0
  for term in reverse terms {
    slope = slope *% x +% total
    total = total *% x +% term
  }

  (total, slope)
}

// Adds factor * x^shift * source to the target.
pub fn add_multiple(edit target: [u64], source: [u64], factor: u64, shift: Size = 0) {
  require source.size <= target.size - shift

  for at, term in source { target[shift + at] +%= factor *% term }
}

// Returns left + factor * right.
pub fn sum(left: [u64], right: [u64], factor: u64) -> List<u64> {
  var terms = copy left
  terms.grow_to(right.size, 0)
  add_multiple(edit terms, right, factor)
  terms
}

pub fn product(left: [u64], right: [u64]) -> List<u64> {
  if left.is_empty() or right.is_empty() { return [] }

  var terms = List.filled(left.size + right.size - 1, u64(0))
  for shift, factor in left { add_multiple(edit terms, right, factor, shift) }
  terms
}
