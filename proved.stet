// The laws that take more than one call to state. This file is only here for its proofs, and the
// package's users can't import it.

import ./theory/divisibility { wrapped }
import ./theory/formulas { value }
import ./theory/notation { read_formula }
import ./wrappoly { Polynomial }

pub proof fn equal_exactly_when_they_agree(p: Polynomial, q: Polynomial) {
  require p.width == q.width
  claim (p == q) == every x: u64 {
    if x < 1 << p.width { p.evaluate(x) == q.evaluate(x) }
  }

  prove (p.separating_input(q) is none) == (p == q)
}

pub proof fn an_inverse_composes_to_the_identity(p: Polynomial) {
  claim if p.inverse() is some(q) {
    p.compose(q) == Polynomial.identity(p.width) and q.compose(p) == Polynomial.identity(p.width)
  }

  if p.inverse() is some(q) {
    equal_exactly_when_they_agree(p.compose(q), Polynomial.identity(p.width))
    equal_exactly_when_they_agree(q.compose(p), Polynomial.identity(p.width))
  }
}

// No list of coefficients that computes the same function is shorter.
pub proof fn the_short_form_is_shortest(p: Polynomial, other: [u64]) {
  require every x: u64 {
    if x < 1 << p.width { p.evaluate(x) == wrapped(p.width, value(other, x)) }
  }

  claim p.coefficients.size <= other.size

  equal_exactly_when_they_agree(p, Polynomial(p.width, other))
}

// Someone who works out the printed formula, and wraps the answer, gets what `evaluate` does.
pub proof fn the_text_computes_the_function(p: Polynomial, x: u64) {
  claim read_formula("{p}", x) is some(exact) and wrapped(p.width, exact) == p.evaluate(x)
}
