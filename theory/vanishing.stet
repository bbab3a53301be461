// Why a polynomial's first few values settle all its others.
//
// If it wraps to zero at 0, 1, …, k - 1, then it's congruent to the falling power of degree k times
// another polynomial, whose degree is lower by k. The rest follows from that.

import ./divisibility { congruent }
import ./falling as products { factorial, falling }
import ./formulas { agree, plus_multiple, value }

// The quotient on dividing by x - root.
spec fn quotient(terms: [Int], root: Int) -> [Int] {
  claim result.size == max(terms.size - 1, 0)
  claim if terms.size > 1 { result[terms.size - 2] == terms[terms.size - 1] }

  if terms.size <= 1 { [] } else { [value(terms[1..], root)] + quotient(terms[1..], root) }
}

proof fn remainder_theorem(terms: [Int], root: Int, x: Int) {
  claim value(terms, x) == value(terms, root) + (x - root) * value(quotient(terms, root), x)

  if terms.size > 1 { remainder_theorem(terms[1..], root, x) }
}

// The quotient on dividing by the falling power of degree k.
pub spec fn cofactor(terms: [Int], k: Int) -> [Int] {
  require k >= 0
  claim result.size == max(terms.size - k, 0)
  claim if terms.size > k { result[terms.size - k - 1] == terms[terms.size - 1] }

  if k == 0 { terms } else { quotient(cofactor(terms, k - 1), k - 1) }
}

spec fn vanishes_below(bits: Int, terms: [Int], k: Int) -> Bool {
  bits >= 0 and k >= 0 and every x in 0..k { congruent(bits, value(terms, x), 0) }
}

proof fn falling_power_divides(bits: Int, terms: [Int], k: Int, x: Int) {
  require vanishes_below(bits, terms, k), x >= 0
  decreases k
  claim congruent(bits, value(terms, x), falling(x, k) * value(cofactor(terms, k), x))

  if k == 0 { return }
  root = k - 1
  rest = cofactor(terms, root)
  remainder = value(rest, root)

  // The value at the root is root! times the remainder, and root! divides the falling power
  // everywhere. So the remainder's share of the value is always zero.
  falling_power_divides(bits, terms, root, root)
  products.falling_at_its_degree(root)
  falling_power_vanishes(bits, remainder, root, x)

  falling_power_divides(bits, terms, root, x)
  remainder_theorem(rest, root, x)
  divisibility.divides_sum(
    1 << bits,
    1,
    value(terms, x) - falling(x, root) * value(rest, x),
    1,
    falling(x, root) * remainder,
  )
}

proof fn falling_power_vanishes(bits: Int, factor: Int, k: Int, x: Int) {
  require k >= 0, x >= 0, congruent(bits, factorial(k) * factor, 0)
  claim congruent(bits, falling(x, k) * factor, 0)

  products.factorial_divides_falling(x, k)
}

pub spec fn agree_below(bits: Int, a: [Int], b: [Int], k: Int) -> Bool {
  bits >= 0 and k >= 0 and every x in 0..k { congruent(bits, value(a, x), value(b, x)) }
}

// Two that agree below k differ at k by a multiple of k!.
pub proof fn gap_is_a_multiple(bits: Int, a: [Int], b: [Int], k: Int) {
  require agree_below(bits, a, b, k)
  claim congruent(
    bits,
    value(a, k) - value(b, k),
    factorial(k) * value(cofactor(plus_multiple(a, b, -1), k), k),
  )

  falling_power_divides(bits, plus_multiple(a, b, -1), k, k)
  formulas.value_of_plus_multiple(a, b, -1, k)
  products.falling_at_its_degree(k)
}

pub proof fn first_values_settle_all(bits: Int, a: [Int], b: [Int], k: Int) {
  require agree_below(bits, a, b, k)
  require max(a.size, b.size) <= k or congruent(bits, factorial(k), 0)
  claim agree(bits, a, b)

  difference = plus_multiple(a, b, -1)
  prove every x: u64 { congruent(bits, value(a, x), value(b, x)) } by {
    rest = value(cofactor(difference, k), x)
    falling_power_divides(bits, difference, k, x)
    formulas.value_of_plus_multiple(a, b, -1, x)
    if difference.size > k {
      divisibility.congruent_arithmetic(bits, factorial(k), 0, rest, rest)
      falling_power_vanishes(bits, rest, k, x)
      divisibility.congruent_in_turn(bits, value(difference, x), falling(x, k) * rest, 0)
    }
  }
}

// If two agree, and have the same coefficients above x^k, then k! times the difference between
// their coefficients of x^k wraps to zero.
pub proof fn highest_difference_vanishes(bits: Int, a: [Int], b: [Int], k: Int) {
  spec size = max(a.size, b.size)

  require agree(bits, a, b), bits >= 0, 0 <= k < size, k < 1 << 64
  require every j in k + 1..size { formulas.coefficient(a, j) == formulas.coefficient(b, j) }

  claim congruent(bits, factorial(k) * (formulas.coefficient(a, k) - formulas.coefficient(b, k)), 0)

  difference = plus_multiple(a, b, -1)
  low = difference[..k + 1]
  formulas.high_zeros_add_nothing(difference, low)
  prove every x in 0..k + 1 { congruent(bits, value(low, x), 0) } by {
    formulas.value_of_plus_multiple(a, b, -1, x)
  }

  falling_power_divides(bits, low, k, k)
  products.falling_at_its_degree(k)
  prove value(cofactor(low, k), k) == difference[k]
}
