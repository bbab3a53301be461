// Arithmetic modulo 2^64 on plain lists of coefficients, in which item k multiplies x^k. Nothing
// here knows about widths, or reduces a list.

part proofs/arithmetic

import ../theory/divisibility { congruent }
import ../theory/formulas { value }
import ../theory/lifting

pub fn evaluate(terms: [u64], x: u64) -> u64 {
  claim congruent(64, result, value(terms, x))

  var total: u64 = 0
  for term in reverse terms { total = total *% x +% term }

  total
}

// Returns the value at x, and the derivative there.
pub fn value_and_slope(terms: [u64], x: u64) -> (u64, u64) {
  claim congruent(64, result.0, value(terms, x))
  claim congruent(64, result.1, lifting.slope(terms, x))

  var total: u64 = 0, slope: u64 = 0
  for at, term in reverse terms {
    spec higher = terms[at + 1..]
    proof divisibility.multiply_add_wraps(
      slope,
      x,
      total,
      lifting.slope(higher, x),
      value(higher, x),
    )
    proof divisibility.multiply_add_wraps(total, x, term, value(higher, x), term)
    slope = slope *% x +% total
    total = total *% x +% term
  }

  (total, slope)
}

// How many times a call has evaluated a polynomial. The claims that rule out a search count these,
// so any new way to evaluate one belongs in this sum.
pub spec fn evaluation_count() -> Int { evaluate.calls.size + value_and_slope.calls.size }

// Adds factor * x^shift * source to the target.
pub fn add_multiple(edit target: [u64], source: [u64], factor: u64, shift: Size = 0) {
  require source.size <= target.size - shift
  claim has_added_terms(target, old target, source, factor, shift)
  claim has_added_values(target, old target, source, factor, shift)

  for at, term in source { target[shift + at] +%= factor *% term }
  proof adding_terms_adds_values(target, old target, source, factor, shift)
}

// Returns left + factor * right.
pub fn sum(left: [u64], right: [u64], factor: u64) -> List<u64> {
  claim every x: u64 {
    congruent(64, value(result, x), value(left, x) + factor * value(right, x))
  }

  var terms = copy left
  terms.grow_to(right.size, 0)
  proof formulas.high_zeros_add_nothing(terms, left)
  add_multiple(edit terms, right, factor)
  terms
}

pub fn product(left: [u64], right: [u64]) -> List<u64> {
  claim is_product(result, left, right)

  if left.is_empty() or right.is_empty() { return [] }

  var terms = List.filled(left.size + right.size - 1, u64(0))
  proof formulas.high_zeros_add_nothing(terms, [])
  for shift, factor in left {
    spec before = terms
    add_multiple(edit terms, right, factor, shift)
    proof product_gains_a_row(terms, before, left[..shift + 1], right)
  }

  terms
}

// The words that the claims above use.

pub spec fn has_added_terms(
  after: [u64],
  before: [u64],
  source: [u64],
  factor: u64,
  shift: Int,
) -> Bool {
  after.size == before.size and every k, term in before {
    after[k]
      == if shift <= k < shift + source.size { factor *% source[k - shift] +% term } else { term }
  }
}

pub spec fn has_added_values(
  after: [u64],
  before: [u64],
  source: [u64],
  factor: u64,
  shift: Int,
) -> Bool {
  shift >= 0 and every x: u64 {
    congruent(
      64,
      value(after, x),
      value(before, x) + factor * Int(x).power(shift) * value(source, x),
    )
  }
}

pub spec fn is_product(terms: [u64], left: [u64], right: [u64]) -> Bool {
  every x: u64 {
    congruent(64, value(terms, x), value(left, x) * value(right, x))
  }
}
