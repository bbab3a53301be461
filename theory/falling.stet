// Falling powers and factorials.

import ./divisibility { divides, divides_product }

// x(x - 1)…(x - k + 1)
pub spec fn falling(x: Int, k: Int) -> Int {
  if k <= 0 { 1 } else { falling(x, k - 1) * (x - k + 1) }
}

pub spec fn factorial(k: Int) -> Int {
  claim result > 0

  if k <= 0 { 1 } else { factorial(k - 1) * k }
}

proof fn falling_by_first_factor(x: Int, k: Int) {
  require k > 0
  claim falling(x, k) == x * falling(x - 1, k - 1)

  if k > 1 { falling_by_first_factor(x, k - 1) }
}

pub proof fn falling_below_its_degree(x: Int, k: Int) {
  require 0 <= x < k
  claim falling(x, k) == 0
}

pub proof fn falling_at_its_degree(k: Int) {
  claim falling(k, k) == factorial(k)

  if k > 0 {
    falling_by_first_factor(k, k)
    falling_at_its_degree(k - 1)
  }
}

// The quotient is a binomial coefficient, and the induction is Pascal's triangle.
pub proof fn factorial_divides_falling(x: Int, k: Int) {
  require x >= 0, k >= 0
  claim divides(factorial(k), falling(x, k))

  if k > 0 and x > 0 {
    factorial_divides_falling(x - 1, k)
    factorial_divides_falling(x - 1, k - 1)
    divides_product(factorial(k - 1), falling(x - 1, k - 1), k, k)
    falling_by_first_factor(x, k)
  }
}
