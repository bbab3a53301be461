// The laws that take more than one call to state. This file is only here for its proofs, and the
// package's users can't import it.

import ./core/factorials
import ./theory/divisibility { divides, wrapped }
import ./theory/falling { factorial }
import ./theory/formulas { value }
import ./theory/notation { read_formula, terms_in }
import ./wrappoly { Polynomial, Width }

// Widths, and what a caller may pass

pub proof fn widths_are_1_to_64(n: Int) { claim (Width.of(n) is not none) == (1 <= n <= 64) }

pub proof fn different_widths_are_never_equal(p: Polynomial, q: Polynomial) {
  claim if p == q { p.width == q.width }
}

// A function's own claims take its `require` for granted, so one that turned away good input would
// still be proved. These two make every call, and ask no more of its arguments than README.md does.
pub fn any_formula_can_be_built(width: Width, unsigned: [u64], signed: [Int], n: u64) {
  claim never panics
  claim terminates

  _ = Polynomial(width, unsigned)
  _ = Polynomial.from_signed(width, signed)
  _ = Polynomial.constant(width, n)
  _ = Polynomial.identity(width)
}

pub fn any_polynomial_can_be_used(p: Polynomial, q: Polynomial, x: u64, y: u64) {
  require p.width == q.width
  claim never panics
  claim terminates

  _ = (p.evaluate(x), p.degree(), "{p}", p.signed_text())
  _ = (p.plus(q), p.minus(q), p.times(q), p.compose(q))
  _ = (p == q, p.separating_input(q))
  _ = (p.is_reversible(), p.inverse())
  _ = (p.repeat(x), p.cycle(x), p.has_full_period(), p.distance(x, y))
}

// Equality

pub proof fn equal_exactly_when_they_agree(p: Polynomial, q: Polynomial) {
  require p.width == q.width
  claim (p == q) == every x: u64 {
    if x < 1 << p.width { p.evaluate(x) == q.evaluate(x) }
  }

  prove (p.separating_input(q) is none) == (p == q)
}

// Something stored under one polynomial is found under another exactly when the two are equal.
pub fn equal_polynomials_are_one_key(p: Polynomial, q: Polynomial) -> (Bool, Bool) {
  claim result == (p == q, p == q)

  var set = Set<Polynomial>(), map = Map<Polynomial, Int>()
  set.add(p)
  map[p] = 0
  (set.has(q), map.has(q))
}

// The short form

// No list of coefficients that computes the same function is shorter.
pub proof fn the_short_form_is_shortest(p: Polynomial, other: [u64]) {
  require every x: u64 {
    if x < 1 << p.width { p.evaluate(x) == wrapped(p.width, value(other, x)) }
  }

  claim p.coefficients.size <= other.size

  equal_exactly_when_they_agree(p, Polynomial(p.width, other))
}

// These numbers are README.md's, so a slip in the table of factorials can't change them too.
pub proof fn short_forms_have_few_coefficients(p: Polynomial) {
  spec size = p.coefficients.size
  claim if p.width <= 8 { size <= 10 }
  claim if p.width <= 16 { size <= 18 }
  claim if p.width <= 32 { size <= 34 }
  claim size <= 66
}

// README.md's limit on each coefficient, in terms of the factorial itself.
pub proof fn coefficients_drop_the_factorials_twos(p: Polynomial, k: Int, twos: Int) {
  require 0 <= k < p.coefficients.size, twos >= 0, divides(1 << twos, factorial(k))
  claim twos < p.width and p.coefficients[k] < 1 << (p.width - twos)

  last = p.coefficients.size - 1
  factorials.no_two_is_missed(k, twos)
  prove factorials.falling_power(last).twos < p.width
  prove factorials.falling_power(k).twos <= factorials.falling_power(last).twos
}

// README.md promises that a formula that's already short stays as its author wrote it.
pub proof fn a_short_formula_is_kept(p: Polynomial) {
  claim Polynomial(p.width, p.coefficients) == p

  equal_exactly_when_they_agree(p, Polynomial(p.width, p.coefficients))
}

// Inverses

pub proof fn an_inverse_composes_to_the_identity(p: Polynomial) {
  claim if p.inverse() is some(q) {
    p.compose(q) == Polynomial.identity(p.width) and q.compose(p) == Polynomial.identity(p.width)
  }

  if p.inverse() is some(q) {
    equal_exactly_when_they_agree(p.compose(q), Polynomial.identity(p.width))
    equal_exactly_when_they_agree(q.compose(p), Polynomial.identity(p.width))
  }
}

// Printing

// Someone who works out the printed formula, and wraps the answer, gets what `evaluate` does.
pub proof fn the_text_computes_the_function(p: Polynomial, x: u64) {
  claim read_formula("{p}", x) is some(exact) and wrapped(p.width, exact) == p.evaluate(x)
}

// No coefficient that's printed with minus signs is larger in size than half of its limit.
pub proof fn signed_coefficients_are_at_most_half(p: Polynomial, at: Int, twos: Int) {
  spec seen = terms_in(p.signed_text()) else []

  require 0 <= at < seen.size, twos >= 0, divides(1 << twos, factorial(seen[at].power))

  spec limit = 1 << max(p.width - twos, 0)
  claim -limit < 2 * seen[at].coefficient <= limit

  if seen[at].power <= factorials.max_falling_degree {
    factorials.no_two_is_missed(seen[at].power, twos)
  }
}

pub proof fn equal_polynomials_print_alike(p: Polynomial, q: Polynomial) {
  claim if p == q { "{p}" == "{q}" and p.signed_text() == q.signed_text() }
}

// Streams

// Together, these say that a repeat is that many copies, composed one at a time on either side.
pub proof fn no_copies_are_the_identity(p: Polynomial) {
  claim p.repeat(0) == Polynomial.identity(p.width)

  equal_exactly_when_they_agree(p.repeat(0), Polynomial.identity(p.width))
}

pub proof fn a_repeat_is_one_more_copy(p: Polynomial, count: u64) {
  require count > 0
  claim p.repeat(count) == p.compose(p.repeat(count - 1))
  claim p.repeat(count) == p.repeat(count - 1).compose(p)

  equal_exactly_when_they_agree(p.repeat(count), p.compose(p.repeat(count - 1)))
  prove every x: u64 { p.after(p.evaluate(x), count - 1) == p.after(x, count) } by {
    wrappoly.first_step_can_go_first(p, x, count - 1)
  }

  equal_exactly_when_they_agree(p.repeat(count), p.repeat(count - 1).compose(p))
}

pub proof fn repeating_the_inverse_undoes_a_repeat(p: Polynomial, q: Polynomial, count: u64) {
  require p.inverse() == some(q)
  claim q.repeat(count).compose(p.repeat(count)) == Polynomial.identity(p.width)
  claim p.repeat(count).compose(q.repeat(count)) == Polynomial.identity(p.width)

  prove every x: u64 {
    q.after(p.after(x, count), count) == wrapped(p.width, x)
      and p.after(q.after(x, count), count) == wrapped(p.width, x)
  } by {
    wrappoly.steps_are_retraced(p, q, x, count)

    // Each undoes the other, so it goes both ways.
    wrappoly.steps_are_retraced(q, p, x, count)
  }

  identity = Polynomial.identity(p.width)
  equal_exactly_when_they_agree(q.repeat(count).compose(p.repeat(count)), identity)
  equal_exactly_when_they_agree(p.repeat(count).compose(q.repeat(count)), identity)
}
