// The laws that take more than one call to state. This file is only here for its proofs, and the
// package's users can't import it.

import ./wrappoly { Polynomial }

pub proof fn equal_exactly_when_they_agree(p: Polynomial, q: Polynomial) {
  require p.width == q.width
  claim (p == q) == every x: u64 {
    if x < 1 << p.width { p.evaluate(x) == q.evaluate(x) }
  }

  prove (p.separating_input(q) is none) == (p == q)
}
