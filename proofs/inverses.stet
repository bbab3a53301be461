// The steps from Rivest's test to the public claims about `is_reversible` and `inverse`.

part of wrappoly

proof fn passing_means_no_collision(p: Polynomial, a: u64, b: u64) {
  require passes_rivest_test(p.coefficients), p.evaluate(a) == p.evaluate(b)
  claim wrapped(p.width, a) == wrapped(p.width, b)

  divisibility.congruent_wraps_alike(p.width, value(p.coefficients, a), value(p.coefficients, b))
  lifting.no_two_inputs_collide(p.width, p.coefficients, b, a)
}

proof fn slow_inverse_finds_an_input(p: Polynomial, y: u64) {
  spec x = wrapped(p.width, value(lifting.slow_inverse(p.coefficients, p.width), y))

  require passes_rivest_test(p.coefficients)

  claim 0 <= x < 1 << p.width and p.evaluate(u64(x)) == wrapped(p.width, y)

  exact = value(lifting.slow_inverse(p.coefficients, p.width), y)
  lifting.slow_inverse_undoes(p.coefficients, p.width, y)
  formulas.value_of_congruent_inputs(p.width, p.coefficients, x, exact)
  divisibility.congruent_wraps_alike(p.width, value(p.coefficients, x), y)
}

// If 0 and 1 give values of the same parity, so does every input.
proof fn one_parity_misses_values(p: Polynomial) {
  spec short = p.coefficients

  require congruent(1, value(short, 0), value(short, 1))

  claim not p.visits_every_value()

  missed = u64(1 - value(short, 0).floor_mod(2))
  prove every x: u64 { p.evaluate(x) != missed } by {
    lifting.lowest_bits(short, x)
    divisibility.wrapping_is_congruent(p.width, value(short, x))
    divisibility.congruent_in_fewer_bits(p.width, 1, p.evaluate(x), value(short, x))
  }

  prove missed < 1 << p.width
}

proof fn even_slope_visits_twice(p: Polynomial, x: u64) {
  require p.width >= 2, x <= 1, not congruent(1, lifting.slope(p.coefficients, x), 1)
  claim not p.visits_no_value_twice()

  flipped = u64(x + (1 << (p.width - 1)))
  lifting.even_slope_collides(p.width, p.coefficients, x)
  divisibility.congruent_wraps_alike(
    p.width,
    value(p.coefficients, flipped),
    value(p.coefficients, x),
  )
}

// In one bit, an even slope would do no harm. But a short form there is a line, so its slope is
// the step from its value at 0 to its value at 1.
proof fn one_bit_forms_are_lines(p: Polynomial, x: Int) {
  spec short = p.coefficients

  require p.width == 1, not congruent(1, value(short, 0), value(short, 1))

  claim congruent(1, lifting.slope(short, x), 1)
}

proof fn rivest_test_is_right(p: Polynomial) {
  spec short = p.coefficients
  claim passes_rivest_test(short) == (p.visits_every_value() and p.visits_no_value_twice())

  if passes_rivest_test(short) {
    prove every y: u64 {
      if y < 1 << p.width {
        any x: u64 { x < 1 << p.width and p.evaluate(x) == y }
      }
    } by {
      slow_inverse_finds_an_input(p, y)
    }

    prove every a: u64 {
      every b: u64 {
        if a < b < 1 << p.width { p.evaluate(a) != p.evaluate(b) }
      }
    } by {
      if p.evaluate(a) == p.evaluate(b) { passing_means_no_collision(p, a, b) }
    }
  } else if congruent(1, value(short, 0), value(short, 1)) {
    one_parity_misses_values(p)
  } else if p.width == 1 {
    one_bit_forms_are_lines(p, 0)
  } else {
    even_slope_visits_twice(p, if congruent(1, lifting.slope(short, 0), 1) { 1 } else { 0 })
  }
}

// Each preimage is a value of `slow_inverse`, since no two inputs collide. So interpolating them
// gives that polynomial's short form.
proof fn samples_give_the_inverse(p: Polynomial, undo: Polynomial, values: [u64]) {
  spec (width, short) = (p.width, p.coefficients)

  require passes_rivest_test(short), undo.width == width, values.size == max_size(width)
  require every y, x in values { congruent(width, value(short, x), y) }
  require is_interpolated(width, undo.coefficients, values)

  claim p.undoes(undo) and undo.undoes(p)

  slow = Formula { terms: lifting.slow_inverse(short, width) }
  prove every y, x in values { congruent(width, x, value(slow.terms, y)) } by {
    lifting.slow_inverse_undoes(short, width, y)
    lifting.no_two_inputs_collide(width, short, value(slow.terms, y), x)
  }

  prove are_samples(width, values, slow.terms)
  agreeing_is_wrapping_alike(width, undo.coefficients, slow.terms)
  prove every y: u64 { p.evaluate(undo.evaluate(y)) == wrapped(width, y) } by {
    slow_inverse_finds_an_input(p, y)
  }

  prove every x: u64 { undo.evaluate(p.evaluate(x)) == wrapped(width, x) } by {
    passing_means_no_collision(p, undo.evaluate(p.evaluate(x)), x)
  }
}
