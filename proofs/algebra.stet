// The steps from the core's facts about exact values to the public claims about `evaluate`.

part of wrappoly

proof fn agreeing_is_wrapping_alike(width: Width, a: [Int], b: [Int]) {
  claim agree(width, a, b)
    == every x: u64 { wrapped(width, value(a, x)) == wrapped(width, value(b, x)) }

  prove every x: u64 {
    congruent(width, value(a, x), value(b, x))
      == (wrapped(width, value(a, x)) == wrapped(width, value(b, x)))
  } by {
    divisibility.congruent_wraps_alike(width, value(a, x), value(b, x))
  }
}

proof fn unsigned_copy_agrees(width: Width, unsigned: [u64], signed: [Int]) {
  require unsigned.size == signed.size, every k, n in signed { unsigned[k] == wrapped(64, n) }
  claim every x: u64 {
    wrapped(width, value(unsigned, x)) == wrapped(width, value(signed, x))
  }

  prove every x: u64 {
    wrapped(width, value(unsigned, x)) == wrapped(width, value(signed, x))
  } by {
    formulas.value_of_sum(64, unsigned, signed, [], 0, 0, x)
    divisibility.wraps_alike_in_fewer_bits(width, value(unsigned, x), value(signed, x))
  }
}

// If the total is a sum, a difference or a product, wrapping its operands first doesn't change it.
spec fn is_blind_to_wrapping(width: Width, a: Int, b: Int, total: Int) -> Bool {
  (p, q, answer) = (wrapped(width, a), wrapped(width, b), wrapped(width, total))
  (if congruent(64, total, a + b) { answer == wrapped(width, p + q) })
    and (if congruent(64, total, a + minus_one * b) { answer == wrapped(width, p - q) })
    and (if congruent(64, total, a * b) { answer == wrapped(width, p * q) })
}

proof fn operands_may_wrap(width: Width, a: Int, b: Int, total: Int) {
  claim is_blind_to_wrapping(width, a, b, total)

  (p, q) = (wrapped(width, a), wrapped(width, b))
  divisibility.congruent_arithmetic(width, p, a, q, b)
  divisibility.congruent_wraps_alike(width, p + q, a + b)
  divisibility.congruent_wraps_alike(width, p * q, a * b)
  if congruent(64, total, a + b) { divisibility.wraps_alike_in_fewer_bits(width, total, a + b) }
  if congruent(64, total, a + minus_one * b) {
    divisibility.congruent_in_turn(64, total, a + minus_one * b, a - b)
  }
}

proof fn operands_may_wrap_everywhere(width: Width, p: [u64], q: [u64], total: [u64]) {
  claim every x: u64 {
    is_blind_to_wrapping(width, value(p, x), value(q, x), value(total, x))
  } by {
    operands_may_wrap(width, value(p, x), value(q, x), value(total, x))
  }
}

proof fn wide_inputs_wrap(p: Polynomial, x: u64) {
  claim wrapped(p.width, x) <= x and p.evaluate(x) == p.evaluate(u64(wrapped(p.width, x)))

  low = wrapped(p.width, x)
  formulas.value_of_congruent_inputs(p.width, p.coefficients, low, x)
  divisibility.congruent_wraps_alike(p.width, value(p.coefficients, low), value(p.coefficients, x))
}

proof fn first_difference_is_in_range(p: Polynomial, q: Polynomial, x: u64) {
  require p.width == q.width, p.evaluate(x) != q.evaluate(x)
  require every earlier in 0..x { p.evaluate(earlier) == q.evaluate(earlier) }
  claim x < 1 << p.width

  wide_inputs_wrap(p, x)
  wide_inputs_wrap(q, x)
}

proof fn first_values_make_equal(p: Polynomial, q: Polynomial) {
  spec (a, b) = (p.coefficients, q.coefficients)

  require p.width == q.width
  require every x in 0..max(a.size, b.size) { p.evaluate(u64(x)) == q.evaluate(u64(x)) }

  claim p == q

  vanishing.first_values_settle_all(p.width, a, b, max(a.size, b.size))
  short_form.short_form_is_unique(p.width, a, b)
}

proof fn composition_evaluates(outer: Polynomial, inner: Polynomial) {
  spec width = outer.width
  spec expanded = formulas.composition(outer.coefficients, inner.coefficients)

  require inner.width == width

  claim every x: u64 {
    outer.evaluate(inner.evaluate(x)) == wrapped(width, value(expanded, x))
      and congruent(width, outer.evaluate(inner.evaluate(x)), value(expanded, x))
  } by {
    exact = value(inner.coefficients, x)
    formulas.value_of_composition(outer.coefficients, inner.coefficients, x)
    formulas.value_of_congruent_inputs(width, outer.coefficients, inner.evaluate(x), exact)
    divisibility.congruent_wraps_alike(
      width,
      value(outer.coefficients, inner.evaluate(x)),
      value(expanded, x),
    )
    divisibility.wrapping_is_congruent(width, value(expanded, x))
  }
}

spec fn is_interpolated(width: Width, short: [u64], values: [u64]) -> Bool {
  every source: Formula {
    if are_samples(width, values, source.terms) { agree(width, short, source.terms) }
  }
}

proof fn samples_give_the_composition(
  outer: Polynomial,
  inner: Polynomial,
  values: [u64],
  short: [u64],
) {
  spec width = outer.width
  spec (m, n) = (outer.coefficients.size, inner.coefficients.size)

  require inner.width == width, is_interpolated(width, short, values)
  require values.size == min(max(m - 1, 0) * max(n - 1, 0) + 1, max_size(width))
  require every x, sample in values { sample == outer.evaluate(inner.evaluate(u64(x))) }

  claim every x: u64 {
    wrapped(width, value(short, x)) == outer.evaluate(inner.evaluate(x))
  }

  expanded = Formula { terms: formulas.composition(outer.coefficients, inner.coefficients) }
  composition_evaluates(outer, inner)
  prove are_samples(width, values, expanded.terms)
}
