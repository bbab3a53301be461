// The steps from the core's facts about exact values to the public claims about `evaluate`.

part of wrappoly

proof fn agreeing_is_wrapping_alike(width: Width, a: [Int], b: [Int]) {
  claim agree(width, a, b)
    == every x: u64 { wrapped(width, value(a, x)) == wrapped(width, value(b, x)) }

  prove every x: u64 {
    congruent(width, value(a, x), value(b, x))
      == (wrapped(width, value(a, x)) == wrapped(width, value(b, x)))
  } by {
    divisibility.congruent_wraps_alike(width, value(a, x), value(b, x))
  }
}

proof fn unsigned_copy_agrees(width: Width, unsigned: [u64], signed: [Int]) {
  require unsigned.size == signed.size, every k, n in signed { unsigned[k] == wrapped(64, n) }
  claim every x: u64 {
    wrapped(width, value(unsigned, x)) == wrapped(width, value(signed, x))
  }

  prove every x: u64 {
    wrapped(width, value(unsigned, x)) == wrapped(width, value(signed, x))
  } by {
    formulas.value_of_sum(64, unsigned, signed, [], 0, 0, x)
    divisibility.wraps_alike_in_fewer_bits(width, value(unsigned, x), value(signed, x))
  }
}

// If the total is a sum, a difference or a product, wrapping its operands first doesn't change it.
spec fn is_blind_to_wrapping(width: Width, a: Int, b: Int, total: Int) -> Bool {
  (p, q, answer) = (wrapped(width, a), wrapped(width, b), wrapped(width, total))
  (if congruent(64, total, a + b) { answer == wrapped(width, p + q) })
    and (if congruent(64, total, a + minus_one * b) { answer == wrapped(width, p - q) })
    and (if congruent(64, total, a * b) { answer == wrapped(width, p * q) })
}

proof fn operands_may_wrap(width: Width, a: Int, b: Int, total: Int) {
  claim is_blind_to_wrapping(width, a, b, total)

  (p, q) = (wrapped(width, a), wrapped(width, b))
  divisibility.congruent_arithmetic(width, p, a, q, b)
  divisibility.congruent_wraps_alike(width, p + q, a + b)
  divisibility.congruent_wraps_alike(width, p * q, a * b)
  if congruent(64, total, a + b) { divisibility.wraps_alike_in_fewer_bits(width, total, a + b) }
  if congruent(64, total, a + minus_one * b) {
    divisibility.congruent_in_turn(64, total, a + minus_one * b, a - b)
  }
}

proof fn operands_may_wrap_everywhere(width: Width, p: [u64], q: [u64], total: [u64]) {
  claim every x: u64 {
    is_blind_to_wrapping(width, value(p, x), value(q, x), value(total, x))
  } by {
    operands_may_wrap(width, value(p, x), value(q, x), value(total, x))
  }
}

proof fn wide_inputs_wrap(p: Polynomial, x: u64) {
  claim wrapped(p.width, x) <= x and p.evaluate(x) == p.evaluate(u64(wrapped(p.width, x)))

  low = wrapped(p.width, x)
  formulas.value_of_congruent_inputs(p.width, p.coefficients, low, x)
  divisibility.congruent_wraps_alike(p.width, value(p.coefficients, low), value(p.coefficients, x))
}

proof fn first_difference_is_in_range(p: Polynomial, q: Polynomial, x: u64) {
  require p.width == q.width, p.evaluate(x) != q.evaluate(x)
  require every earlier in 0..x { p.evaluate(earlier) == q.evaluate(earlier) }
  claim x < 1 << p.width

  wide_inputs_wrap(p, x)
  wide_inputs_wrap(q, x)
}

proof fn first_values_make_equal(p: Polynomial, q: Polynomial) {
  spec (a, b) = (p.coefficients, q.coefficients)

  require p.width == q.width
  require every x in 0..max(a.size, b.size) { p.evaluate(u64(x)) == q.evaluate(u64(x)) }

  claim p == q

  vanishing.first_values_settle_all(p.width, a, b, max(a.size, b.size))
  short_form.short_form_is_unique(p.width, a, b)
}

proof fn composition_evaluates(outer: Polynomial, inner: Polynomial) {
  spec width = outer.width
  spec expanded = formulas.composition(outer.coefficients, inner.coefficients)

  require inner.width == width

  claim every x: u64 {
    outer.evaluate(inner.evaluate(x)) == wrapped(width, value(expanded, x))
      and congruent(width, outer.evaluate(inner.evaluate(x)), value(expanded, x))
  } by {
    exact = value(inner.coefficients, x)
    formulas.value_of_composition(outer.coefficients, inner.coefficients, x)
    formulas.value_of_congruent_inputs(width, outer.coefficients, inner.evaluate(x), exact)
    divisibility.congruent_wraps_alike(
      width,
      value(outer.coefficients, inner.evaluate(x)),
      value(expanded, x),
    )
    divisibility.wrapping_is_congruent(width, value(expanded, x))
  }
}

spec fn is_interpolated(width: Width, short: [u64], values: [u64]) -> Bool {
  every source: Formula {
    if are_samples(width, values, source.terms) { agree(width, short, source.terms) }
  }
}

proof fn samples_give_the_composition(
  outer: Polynomial,
  inner: Polynomial,
  values: [u64],
  short: [u64],
) {
  spec width = outer.width
  spec (m, n) = (outer.coefficients.size, inner.coefficients.size)

  require inner.width == width, is_interpolated(width, short, values)
  require values.size == min(max(m - 1, 0) * max(n - 1, 0) + 1, max_size(width))
  require every x, sample in values { sample == outer.evaluate(inner.evaluate(u64(x))) }

  claim every x: u64 {
    wrapped(width, value(short, x)) == outer.evaluate(inner.evaluate(x))
  }

  expanded = Formula { terms: formulas.composition(outer.coefficients, inner.coefficients) }
  composition_evaluates(outer, inner)
  prove are_samples(width, values, expanded.terms)
}

proof fn passing_means_no_collision(p: Polynomial, a: u64, b: u64) {
  require passes_rivest_test(p.coefficients), p.evaluate(a) == p.evaluate(b)
  claim wrapped(p.width, a) == wrapped(p.width, b)

  divisibility.congruent_wraps_alike(p.width, value(p.coefficients, a), value(p.coefficients, b))
  lifting.no_two_inputs_collide(p.width, p.coefficients, b, a)
}

proof fn slow_inverse_finds_an_input(p: Polynomial, y: u64) {
  spec x = wrapped(p.width, value(lifting.slow_inverse(p.coefficients, p.width), y))

  require passes_rivest_test(p.coefficients)

  claim 0 <= x < 1 << p.width and p.evaluate(u64(x)) == wrapped(p.width, y)

  exact = value(lifting.slow_inverse(p.coefficients, p.width), y)
  lifting.slow_inverse_undoes(p.coefficients, p.width, y)
  formulas.value_of_congruent_inputs(p.width, p.coefficients, x, exact)
  divisibility.congruent_wraps_alike(p.width, value(p.coefficients, x), y)
}

// If 0 and 1 give values of the same parity, so does every input.
proof fn one_parity_misses_values(p: Polynomial) {
  spec short = p.coefficients

  require congruent(1, value(short, 0), value(short, 1))

  claim not p.visits_every_value()

  missed = u64(1 - value(short, 0).floor_mod(2))
  prove every x: u64 { p.evaluate(x) != missed } by {
    lifting.lowest_bits(short, x)
    divisibility.wrapping_is_congruent(p.width, value(short, x))
    divisibility.congruent_in_fewer_bits(p.width, 1, p.evaluate(x), value(short, x))
  }

  prove missed < 1 << p.width
}

proof fn even_slope_visits_twice(p: Polynomial, x: u64) {
  require p.width >= 2, x <= 1, not congruent(1, lifting.slope(p.coefficients, x), 1)
  claim not p.visits_no_value_twice()

  flipped = u64(x + (1 << (p.width - 1)))
  lifting.even_slope_collides(p.width, p.coefficients, x)
  divisibility.congruent_wraps_alike(
    p.width,
    value(p.coefficients, flipped),
    value(p.coefficients, x),
  )
}

// In one bit, an even slope would do no harm. But a short form there is a line, so its slope is
// the step from its value at 0 to its value at 1.
proof fn one_bit_forms_are_lines(p: Polynomial, x: Int) {
  spec short = p.coefficients

  require p.width == 1, not congruent(1, value(short, 0), value(short, 1))

  claim congruent(1, lifting.slope(short, x), 1)
}

proof fn rivest_test_is_right(p: Polynomial) {
  spec short = p.coefficients
  claim passes_rivest_test(short) == (p.visits_every_value() and p.visits_no_value_twice())

  if passes_rivest_test(short) {
    prove every y: u64 {
      if y < 1 << p.width {
        any x: u64 { x < 1 << p.width and p.evaluate(x) == y }
      }
    } by {
      slow_inverse_finds_an_input(p, y)
    }

    prove every a: u64 {
      every b: u64 {
        if a < b < 1 << p.width { p.evaluate(a) != p.evaluate(b) }
      }
    } by {
      if p.evaluate(a) == p.evaluate(b) { passing_means_no_collision(p, a, b) }
    }
  } else if congruent(1, value(short, 0), value(short, 1)) {
    one_parity_misses_values(p)
  } else if p.width == 1 {
    one_bit_forms_are_lines(p, 0)
  } else {
    even_slope_visits_twice(p, if congruent(1, lifting.slope(short, 0), 1) { 1 } else { 0 })
  }
}

// Each preimage is a value of `slow_inverse`, since no two inputs collide. So interpolating them
// gives that polynomial's short form.
proof fn samples_give_the_inverse(p: Polynomial, undo: Polynomial, values: [u64]) {
  spec (width, short) = (p.width, p.coefficients)

  require passes_rivest_test(short), undo.width == width, values.size == max_size(width)
  require every y, x in values { congruent(width, value(short, x), y) }
  require is_interpolated(width, undo.coefficients, values)

  claim p.undoes(undo) and undo.undoes(p)

  slow = Formula { terms: lifting.slow_inverse(short, width) }
  prove every y, x in values { congruent(width, x, value(slow.terms, y)) } by {
    lifting.slow_inverse_undoes(short, width, y)
    lifting.no_two_inputs_collide(width, short, value(slow.terms, y), x)
  }

  prove are_samples(width, values, slow.terms)
  agreeing_is_wrapping_alike(width, undo.coefficients, slow.terms)
  prove every y: u64 { p.evaluate(undo.evaluate(y)) == wrapped(width, y) } by {
    slow_inverse_finds_an_input(p, y)
  }

  prove every x: u64 { undo.evaluate(p.evaluate(x)) == wrapped(width, x) } by {
    passing_means_no_collision(p, undo.evaluate(p.evaluate(x)), x)
  }
}

spec fn is_term(text: [u8], coefficient: Int, power: Int) -> Bool {
  power >= 0 and is_unbroken(text) and term_in(text) == some(Term { coefficient, power })
}

proof fn terms_are_read_back(coefficient: Int, power: Int) {
  spec (digits, exponent) = (decimal(coefficient), "^" + decimal(power))

  require coefficient >= 0, power >= 0

  claim is_term(digits, coefficient, 0)
  claim is_term("x", 1, 1) and is_term(digits + "x", coefficient, 1)
  claim is_term("x" + exponent, 1, power) and is_term(digits + "x" + exponent, coefficient, power)

  // Both numbers are all digits, so a reader finds the x between them.
  notation.number_is_read_back(coefficient)
  notation.number_is_read_back(power)
}

// Whether the parts add up to the terms in x^k and above.
spec fn are_terms_from(parts: [[u8]], coefficients: [u64], k: Int) -> Bool {
  0 <= k <= coefficients.size and (every part in parts { is_unbroken(part) }) and every x: u64 {
    read_sum(parts, x) == some(value(coefficients, x) - value(coefficients[..k], x))
  }
}

proof fn one_more_term_is_read(after: [[u8]], before: [[u8]], coefficients: [u64], k: Int) {
  require k >= 0, are_terms_from(before, coefficients, k + 1)
  require if coefficients[k] == 0 {
    after == before
  } else {
    after.last() is some(term)
      and after[..after.size - 1] == before
      and is_term(term, coefficients[k], k)
  }

  claim are_terms_from(after, coefficients, k)

  prove every x: u64 {
    read_sum(after, x) == some(value(coefficients, x) - value(coefficients[..k], x))
  } by {
    formulas.value_by_last(coefficients[..k + 1], x)
  }
}

proof fn all_terms_are_read(parts: [[u8]], coefficients: [u64]) {
  spec text = if parts.is_empty() { "0" } else { parts.join(" + ") }

  require are_terms_from(parts, coefficients, 0)

  claim every x: u64 { read_formula(text, x) == some(value(coefficients, x)) }

  // Zero has no parts, and is printed as if it had one.
  if parts.is_empty() {
    notation.joined_terms_are_read_back(["0"])
  } else {
    notation.joined_terms_are_read_back(parts)
  }
}
