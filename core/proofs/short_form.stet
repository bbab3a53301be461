part of short_form

// A multiple of a falling power is zero for every input if its factor makes up the missing twos.
proof fn excess_vanishes(width: Width, power: FallingPower, excess: Int, x: u64) {
  require power.is_right(), congruent(max(width - power.twos, 0), excess, 0)
  claim congruent(width, excess * value(power.terms, x), 0)

  degree = power.terms.size - 1
  products.factorial_divides_falling(x, degree)
  divisibility.divides_in_turn(1 << power.twos, factorial(degree), falling(x, degree))
  divisibility.twos_add_up(
    max(width - power.twos, 0),
    excess,
    power.twos,
    falling(x, degree),
    width,
  )
  divisibility.congruent_in_fewer_bits(64, width, value(power.terms, x), falling(x, degree))
  divisibility.divides_sum(
    1 << width,
    excess,
    value(power.terms, x) - falling(x, degree),
    1,
    excess * falling(x, degree),
  )
}

proof fn removing_excess_keeps_values(
  width: Width,
  after: [u64],
  before: [u64],
  original: [u64],
  power: FallingPower,
  term: u64,
  excess: u64,
  shift: Int,
) {
  spec bits = max(width - power.twos, 0)

  require power.is_right(), agree(width, before, original), excess == term - wrapped(bits, term)
  require has_added_values(after, before, power.terms, 0 -% excess, shift)

  claim agree(width, after, original)

  divisibility.wrapping_is_congruent(bits, term)
  divisibility.congruent_both_ways(bits, term, wrapped(bits, term))
  divisibility.words_wrap(0, excess)
  divisibility.congruent_in_fewer_bits(64, bits, 0 -% excess, 0 - Int(excess))
  divisibility.divides_sum(1 << bits, 1, Int(0 -% excess) + excess, -1, excess)
  prove every x: u64 { congruent(width, value(after, x), value(original, x)) } by {
    excess_vanishes(width, power, 0 -% excess, x)
    added = (0 -% excess) * Int(x).power(shift) * value(power.terms, x)
    divisibility.congruent_in_fewer_bits(64, width, value(after, x), value(before, x) + added)
    divisibility.divides_sum(
      1 << width,
      1,
      value(after, x) - (value(before, x) + added),
      Int(x).power(shift),
      (0 -% excess) * value(power.terms, x),
    )
    divisibility.congruent_in_turn(width, value(after, x), value(before, x), value(original, x))
  }
}

// Two short forms of one function have the same coefficients, from the highest down to that of x^k.
proof fn same_coefficients_from(width: Width, a: [u64], b: [u64], k: Int) {
  spec size = max(a.size, b.size)

  require is_short(width, a), is_short(width, b), agree(width, a, b), k >= 0
  decreases max(size - k, 0)

  claim every j in k..size { coefficient(a, j) == coefficient(b, j) }

  if k >= size { return }
  same_coefficients_from(width, a, b, k + 1)
  bits = coefficient_bits(width, k)
  prove 0 <= coefficient(a, k) < 1 << bits and 0 <= coefficient(b, k) < 1 << bits
  if bits > 0 {
    power = falling_power(k)
    gap = coefficient(a, k) - coefficient(b, k)
    vanishing.highest_difference_vanishes(width, a, b, k)
    divisibility.congruent_in_fewer_bits(
      64,
      width,
      factorial(k) * power.odd_part_inverse,
      1 << power.twos,
    )
    divisibility.divides_sum(
      1 << width,
      power.odd_part_inverse,
      factorial(k) * gap,
      -gap,
      factorial(k) * power.odd_part_inverse - (1 << power.twos),
    )
    divisibility.twos_cancel(width, power.twos, gap)
    divisibility.close_and_congruent_is_equal(bits, coefficient(a, k), coefficient(b, k))
  }
}

pub proof fn short_form_is_unique(width: Width, a: [u64], b: [u64]) {
  require is_short(width, a), is_short(width, b), agree(width, a, b)
  claim a == b

  same_coefficients_from(width, a, b, 0)
  prove coefficient(a, max(a.size, b.size) - 1) == coefficient(b, max(a.size, b.size) - 1)
  prove a.size == b.size
  prove every k in 0..a.size { a[k] == b[k] } by { prove coefficient(a, k) == coefficient(b, k) }
}
