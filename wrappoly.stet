// Polynomials in one variable over integers that wrap around at a chosen bit width.
//
// A Polynomial is always kept in its short form, so `==` says whether two of the same width compute
// the same function.
//
// This file builds, combines, compares and inverts polynomials. The other calls are in
// printing.stet and streams.stet.

pub module

part printing, streams, jumps, definitions
part proofs/algebra, proofs/inverses, proofs/printing, proofs/streams

must not panic

import ./core/arithmetic { evaluation_count }
import ./core/factorials { max_size }
import ./core/reversing
import ./core/short_form { are_samples, interpolate, is_short, max_coefficient_count, reduce }
import ./core/signed_form { SignedWord, is_within_half }
import ./core/words { low_bits, minus_one }
import ./theory/divisibility { congruent, wrapped }
import ./theory/formulas { Formula, agree, value }
import ./theory/lifting { passes_rivest_test }
import ./theory/notation {
  Term, has_no_minus_sign, is_unbroken, read_formula, term_in, terms_in, total_at,
}
import ./theory/periods { cycle_doublings, next_bit_doubles }
import ./theory/streams { is_on_cycle, iterate, meets }
import ./theory/vanishing

// A number of bits, from 1 to 64.
pub type Width = words.Width

pub type Polynomial {
  pub readonly width: Width,

  // The short form, in which item k multiplies x^k. It's empty for the zero polynomial.
  pub readonly coefficients: List<u64>,
}
  claim is_short(@width, @coefficients) and @coefficients.size <= max_coefficient_count

pub Polynomial is Equal

// Builds a polynomial from any number of coefficients, with the constant term first. They wrap
// around at the width.
pub fn Polynomial.new(width: Width, coefficients: [u64]) -> Polynomial {
  claim terminates
  claim result.width == width and result.coefficients.size <= coefficients.size
  claim every x: u64 { result.evaluate(x) == wrapped(width, value(coefficients, x)) }

  reduced(width, coefficients)
}

// The same as `new`, for coefficients that may be negative.
pub fn Polynomial.from_signed(width: Width, coefficients: [Int]) -> Polynomial {
  claim terminates
  claim result.width == width
  claim every x: u64 { result.evaluate(x) == wrapped(width, value(coefficients, x)) }

  unsigned = coefficients.map(coefficient => u64.wrap(coefficient))
  proof unsigned_copy_agrees(width, unsigned, coefficients)
  Polynomial(width, unsigned)
}

pub fn Polynomial.constant(width: Width, n: u64) -> Polynomial {
  claim terminates
  claim result.width == width and every x: u64 { result.evaluate(x) == wrapped(width, n) }

  Polynomial(width, [n])
}

// The polynomial x.
pub fn Polynomial.identity(width: Width) -> Polynomial {
  claim terminates
  claim result.width == width and every x: u64 { result.evaluate(x) == wrapped(width, x) }

  Polynomial(width, [0, 1])
}

// Returns the value at x, which is below 2^width. An x that's too wide wraps around.
pub fn Polynomial.evaluate(self, x: u64) -> u64 {
  claim terminates
  claim result == wrapped(@width, value(@coefficients, x))

  total = arithmetic.evaluate(@coefficients, x)
  proof divisibility.wraps_alike_in_fewer_bits(@width, total, value(@coefficients, x))
  low_bits(total, @width)
}

// Returns the lowest degree of any polynomial that computes this function, or none for zero.
pub fn Polynomial.degree(self) -> Int? {
  claim (result is none) == @coefficients.is_empty()
  claim if result is some(k) { k == @coefficients.size - 1 and @coefficients[k] != 0 }

  if @coefficients.is_empty() { none } else { @coefficients.size - 1 }
}

// Returns the polynomial whose value is `self(x) + other(x)`.
pub fn Polynomial.plus(self, other: Polynomial) -> Polynomial {
  require @width == other.width
  claim terminates
  claim result.width == @width
  claim every x: u64 {
    result.evaluate(x) == wrapped(@width, @evaluate(x) + other.evaluate(x))
  }

  total = arithmetic.sum(@coefficients, other.coefficients, 1)
  proof operands_may_wrap_everywhere(@width, @coefficients, other.coefficients, total)
  reduced(@width, total)
}

// Returns the polynomial whose value is `self(x) - other(x)`.
pub fn Polynomial.minus(self, other: Polynomial) -> Polynomial {
  require @width == other.width
  claim terminates
  claim result.width == @width
  claim every x: u64 {
    result.evaluate(x) == wrapped(@width, @evaluate(x) - other.evaluate(x))
  }

  total = arithmetic.sum(@coefficients, other.coefficients, minus_one)
  proof operands_may_wrap_everywhere(@width, @coefficients, other.coefficients, total)
  reduced(@width, total)
}

// Returns the polynomial whose value is `self(x) * other(x)`.
pub fn Polynomial.times(self, other: Polynomial) -> Polynomial {
  require @width == other.width
  claim terminates
  claim result.width == @width
  claim every x: u64 {
    result.evaluate(x) == wrapped(@width, @evaluate(x) * other.evaluate(x))
  }

  total = arithmetic.product(@coefficients, other.coefficients)
  proof operands_may_wrap_everywhere(@width, @coefficients, other.coefficients, total)
  reduced(@width, total)
}

// Returns the polynomial whose value is `self(inner(x))`, so `inner` is applied first.
pub fn Polynomial.compose(self, inner: Polynomial) -> Polynomial {
  require @width == inner.width
  claim terminates
  claim result.width == @width
  claim every x: u64 { result.evaluate(x) == @evaluate(inner.evaluate(x)) }

  // Multiplied out, it could have thousands of terms. A few of its values say as much.
  expanded_size = max(@coefficients.size - 1, 0) * max(inner.coefficients.size - 1, 0) + 1
  count = min(expanded_size, max_size(@width))
  values = List.filled_by(count, x => @evaluate(inner.evaluate(u64(x))))
  short = interpolate(@width, values)
  proof samples_give_the_composition(self, inner, values, short)
  Polynomial { width: @width, coefficients: short }
}

// Returns the smallest input on which the two differ, or none if they're equal.
pub fn Polynomial.separating_input(self, other: Polynomial) -> u64? {
  require @width == other.width
  claim terminates
  claim evaluation_count() <= 2 * max(@coefficients.size, other.coefficients.size)
  claim (result is none) == (self == other)
  claim if result is some(x) {
    x < 1 << @width
      and @evaluate(x) != other.evaluate(x)
      and every earlier in 0..x { @evaluate(earlier) == other.evaluate(earlier) }
  }

  // Polynomials with at most n coefficients that agree on the first n inputs agree on them all.
  for x in 0..max(@coefficients.size, other.coefficients.size) {
    if @evaluate(u64(x)) != other.evaluate(u64(x)) {
      proof first_difference_is_in_range(self, other, u64(x))
      return u64(x)
    }
  }

  proof first_values_make_equal(self, other)
  none
}

// Whether it visits every value exactly once. This takes two passes over the coefficients.
pub fn Polynomial.is_reversible(self) -> Bool {
  claim terminates
  claim result == (@visits_every_value() and @visits_no_value_twice())
  claim evaluation_count() <= 2

  proof rivest_test_is_right(self)
  reversing.is_reversible(@coefficients)
}

// Returns the polynomial that undoes this one, or none if it isn't reversible. Composing the two,
// in either order, gives `Polynomial.identity(width)`.
pub fn Polynomial.inverse(self) -> Polynomial? {
  claim terminates
  claim (result is not none) == @is_reversible()
  claim if result is some(inverse) {
    inverse.width == @width and @undoes(inverse) and inverse.undoes(self)
  }

  if not @is_reversible() { return none }

  // The inverse is a polynomial too, so a few of its values settle it.
  values = List.filled_by(max_size(@width), y => reversing.preimage(@width, @coefficients, u64(y)))
  undo = Polynomial { width: @width, coefficients: interpolate(@width, values) }
  proof samples_give_the_inverse(self, undo, values)
  undo
}

fn reduced(width: Width, take coefficients: List<u64>) -> Polynomial {
  claim result.width == width and result.coefficients.size <= (old coefficients).size
  claim every x: u64 {
    result.evaluate(x) == wrapped(width, value(old coefficients, x))
  }

  short = reduce(width, coefficients)
  proof agreeing_is_wrapping_alike(width, short, old coefficients)
  Polynomial { width, coefficients: short }
}
