// Polynomials over the unbounded integers, as lists in which item k multiplies x^k.

import ./divisibility { congruent }

// The exact value at x, with no wrapping.
pub spec fn value(terms: [Int], x: Int) -> Int {
  if terms.size == 0 { 0 } else { terms[0] + x * value(terms[1..], x) }
}

pub spec fn coefficient(terms: [Int], k: Int) -> Int {
  if 0 <= k < terms.size { terms[k] } else { 0 }
}

pub proof fn value_of_congruent_inputs(bits: Int, terms: [Int], x: Int, y: Int) {
  require congruent(bits, x, y)
  claim congruent(bits, value(terms, x), value(terms, y))

  if terms.size > 0 { value_of_congruent_inputs(bits, terms[1..], x, y) }
}

pub spec fn tail(terms: [Int]) -> [Int] {
  claim result.size == max(terms.size - 1, 0)

  if terms.size == 0 { terms } else { terms[1..] }
}

pub proof fn value_by_tail(terms: [Int], x: Int) {
  claim value(terms, x) == coefficient(terms, 0) + x * value(tail(terms), x)
}

// Whether each coefficient of the total is congruent to that of base + factor * x^shift * added.
pub spec fn is_sum(
  bits: Int,
  total: [Int],
  base: [Int],
  added: [Int],
  factor: Int,
  shift: Int,
) -> Bool {
  every k in 0..max(max(total.size, base.size), added.size + shift) {
    congruent(
      bits,
      coefficient(total, k),
      coefficient(base, k) + factor * coefficient(added, k - shift),
    )
  }
}

pub proof fn value_of_sum(
  bits: Int,
  total: [Int],
  base: [Int],
  added: [Int],
  factor: Int,
  shift: Int,
  x: Int,
) {
  require bits >= 0, shift >= 0, is_sum(bits, total, base, added, factor, shift)
  decreases total.size + base.size + added.size + shift
  claim congruent(bits, value(total, x), value(base, x) + factor * x.power(shift) * value(added, x))

  if total.size + base.size + added.size + shift == 0 { return }

  rest = if shift == 0 { tail(added) } else { added }
  less = max(shift - 1, 0)

  value_of_sum(bits, tail(total), tail(base), rest, factor, less, x)
  value_by_tail(total, x)
  prove x.power(shift) * value(added, x)
    == coefficient(added, -shift) + x * x.power(less) * value(rest, x)
}

pub proof fn value_by_last(terms: [Int], x: Int) {
  require terms.size > 0

  spec last = terms.size - 1
  claim value(terms, x) == value(terms[..last], x) + terms[last] * x.power(last)
  if last > 0 { value_by_last(terms[1..], x) }
}

pub proof fn high_zeros_add_nothing(long: [Int], short: [Int]) {
  require short.size <= long.size, every k in 0..long.size { long[k] == coefficient(short, k) }
  claim every x: u64 { value(long, x) == value(short, x) }

  if long.size > 0 { high_zeros_add_nothing(long[1..], tail(short)) }
}

// Whether the two compute the same function at this width.
pub spec fn agree(bits: Int, a: [Int], b: [Int]) -> Bool {
  every x: u64 { congruent(bits, value(a, x), value(b, x)) }
}

// a + factor * b
pub spec fn plus_multiple(a: [Int], b: [Int], factor: Int) -> [Int] {
  decreases a.size + b.size
  claim result.size == max(a.size, b.size)
  claim every k, term in result { term == coefficient(a, k) + factor * coefficient(b, k) }

  if a.size + b.size == 0 { return [] }
  [coefficient(a, 0) + factor * coefficient(b, 0)] + plus_multiple(tail(a), tail(b), factor)
}

pub proof fn value_of_plus_multiple(a: [Int], b: [Int], factor: Int, x: Int) {
  decreases a.size + b.size
  claim value(plus_multiple(a, b, factor), x) == value(a, x) + factor * value(b, x)

  if a.size + b.size > 0 { value_of_plus_multiple(tail(a), tail(b), factor, x) }
}

// A polynomial of any size, with coefficients of any size, so that a claim or a proof can speak of
// every one, as in `every source: Formula`.
pub spec data Formula { terms: List<Int> }

pub spec fn product(a: [Int], b: [Int]) -> [Int] {
  claim result.size <= if a.size == 0 { 0 } else { max(a.size + b.size - 1, a.size) }

  if a.size == 0 { [] } else { plus_multiple([0] + product(a[1..], b), b, a[0]) }
}

proof fn value_of_product(a: [Int], b: [Int], x: Int) {
  claim value(product(a, b), x) == value(a, x) * value(b, x)

  if a.size > 0 {
    rest = product(a[1..], b)
    value_of_product(a[1..], b, x)
    value_of_plus_multiple([0] + rest, b, a[0], x)
  }
}

pub spec fn composition(outer: [Int], inner: [Int]) -> [Int] {
  claim result.size <= max(outer.size - 1, 0) * max(inner.size - 1, 0) + 1

  if outer.size <= 1 { return outer }
  plus_multiple([outer[0]], product(inner, composition(outer[1..], inner)), 1)
}

pub proof fn value_of_composition(outer: [Int], inner: [Int], x: Int) {
  claim value(composition(outer, inner), x) == value(outer, value(inner, x))

  if outer.size > 1 {
    rest = composition(outer[1..], inner)
    value_of_composition(outer[1..], inner, x)
    value_of_product(inner, rest, x)
    value_of_plus_multiple([outer[0]], product(inner, rest), 1, x)
  }
}
