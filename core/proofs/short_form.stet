part of short_form

// A multiple of a falling power is zero for every input if its factor makes up the missing twos.
proof fn excess_vanishes(width: Width, power: FallingPower, excess: Int, x: u64) {
  require power.is_right(), congruent(max(width - power.twos, 0), excess, 0)
  claim congruent(width, excess * value(power.terms, x), 0)

  degree = power.terms.size - 1
  products.factorial_divides_falling(x, degree)
  divisibility.twos_add_up(
    max(width - power.twos, 0),
    excess,
    power.twos,
    falling(x, degree),
    width,
  )
  divisibility.congruent_in_fewer_bits(64, width, value(power.terms, x), falling(x, degree))
}

proof fn removing_excess_keeps_values(
  width: Width,
  after: [u64],
  before: [u64],
  original: [u64],
  power: FallingPower,
  term: u64,
  excess: u64,
  shift: Int,
) {
  spec bits = max(width - power.twos, 0)

  require power.is_right(), agree(width, before, original), excess == term - wrapped(bits, term)
  require has_added_values(after, before, power.terms, 0 -% excess, shift)

  claim agree(width, after, original)

  divisibility.congruent_in_fewer_bits(64, bits, 0 -% excess, 0 - Int(excess))
  prove every x: u64 { congruent(width, value(after, x), value(original, x)) } by {
    excess_vanishes(width, power, 0 -% excess, x)
    added = (0 -% excess) * Int(x).power(shift) * value(power.terms, x)
    divisibility.congruent_in_fewer_bits(64, width, value(after, x), value(before, x) + added)
    divisibility.divides_sum(
      1 << width,
      1,
      value(after, x) - (value(before, x) + added),
      Int(x).power(shift),
      (0 -% excess) * value(power.terms, x),
    )
    divisibility.congruent_in_turn(width, value(after, x), value(before, x), value(original, x))
  }
}

// Two short forms of one function have the same coefficients, from the highest down to that of x^k.
proof fn same_coefficients_from(width: Width, a: [u64], b: [u64], k: Int) {
  spec size = max(a.size, b.size)

  require is_short(width, a), is_short(width, b), agree(width, a, b), k >= 0
  decreases max(size - k, 0)

  claim every j in k..size { coefficient(a, j) == coefficient(b, j) }

  if k >= size { return }
  same_coefficients_from(width, a, b, k + 1)
  bits = coefficient_bits(width, k)
  if bits > 0 {
    power = falling_power(k)
    gap = coefficient(a, k) - coefficient(b, k)
    vanishing.highest_difference_vanishes(width, a, b, k)
    divisibility.congruent_in_fewer_bits(
      64,
      width,
      factorial(k) * power.odd_part_inverse,
      1 << power.twos,
    )

    // Multiplying by the inverse of its odd part leaves only the factorial's twos.
    divisibility.divides_sum(
      1 << width,
      power.odd_part_inverse,
      factorial(k) * gap,
      -gap,
      factorial(k) * power.odd_part_inverse - (1 << power.twos),
    )
    divisibility.twos_cancel(width, power.twos, gap)
    divisibility.close_and_congruent_is_equal(bits, coefficient(a, k), coefficient(b, k))
  }
}

pub proof fn short_form_is_unique(width: Width, a: [u64], b: [u64]) {
  require is_short(width, a), is_short(width, b), agree(width, a, b)
  claim a == b

  same_coefficients_from(width, a, b, 0)
}

proof fn factor_closes_the_gap(
  width: Width,
  terms: [u64],
  source: [Int],
  k: Int,
  wanted: u64,
  current: u64,
  factor: u64,
) {
  require 0 <= k <= max_falling_degree, agree_below(width, terms, source, k)

  spec power = falling_power(k)

  require power.twos < width
  require congruent(width, wanted, value(source, k)), congruent(64, current, value(terms, k))
  require factor == ((wanted -% current) >> power.twos) *% power.odd_part_inverse

  claim congruent(width, value(terms, k) + factor * factorial(k), value(source, k))

  gap = wanted -% current
  exact_gap = value(source, k) - value(terms, k)
  prove congruent(width, gap, exact_gap) by {
    divisibility.congruent_in_fewer_bits(64, width, gap, wanted - current)
    divisibility.congruent_in_fewer_bits(64, width, current, value(terms, k))
  }

  shifted = gap >> power.twos
  prove gap == shifted * (1 << power.twos) by {
    times = value(vanishing.cofactor(formulas.plus_multiple(terms, source, -1), k), k)
    vanishing.gap_is_a_multiple(width, terms, source, k)
    divisibility.divides_sum(1 << width, 1, gap - exact_gap, -1, -exact_gap - factorial(k) * times)
    divisibility.divides_sum(1 << power.twos, 1, gap + factorial(k) * times, -times, factorial(k))
  }

  // The factorial cancels the inverse of its odd part, and puts back the twos that were shifted
  // out.
  divisibility.divides_sum(
    1 << 64,
    factorial(k),
    factor - shifted * power.odd_part_inverse,
    shifted,
    factorial(k) * power.odd_part_inverse - (1 << power.twos),
  )
  divisibility.congruent_in_fewer_bits(64, width, factor * factorial(k), gap)
  divisibility.congruent_in_turn(width, factor * factorial(k), gap, exact_gap)
}

proof fn one_more_value_agrees(
  width: Width,
  after: [u64],
  before: [u64],
  source: [Int],
  k: Int,
  factor: u64,
) {
  require 0 <= k <= max_falling_degree, agree_below(width, before, source, k)
  require congruent(width, value(before, k) + factor * factorial(k), value(source, k))
  require has_added_values(after, before, falling_power(k).terms, factor, 0)
  claim agree_below(width, after, source, k + 1)

  products.falling_at_its_degree(k)
  prove every x in 0..k + 1 { congruent(width, value(after, x), value(source, x)) } by {
    added = value(falling_power(k).terms, u64(x))
    mended = value(before, x) + factor * falling(x, k)
    prove congruent(64, value(after, u64(x)), value(before, x) + factor * added)
    divisibility.congruent_in_fewer_bits(64, width, value(after, x), mended)
    if x < k { products.falling_below_its_degree(x, k) }
    divisibility.congruent_in_turn(width, value(after, x), mended, value(source, x))
  }
}

// Whatever polynomial the samples came from, the terms have its first k values.
spec fn fits_below(width: Width, terms: [u64], values: [u64], k: Int) -> Bool {
  every source: Formula {
    if are_samples(width, values, source.terms) { agree_below(width, terms, source.terms, k) }
  }
}

proof fn one_more_value_fits(
  width: Width,
  after: [u64],
  before: [u64],
  values: [u64],
  k: Int,
  current: u64,
  factor: u64,
) {
  require 0 <= k < values.size <= max_size(width), before.size == values.size

  spec power = falling_power(k)

  require fits_below(width, before, values, k), every j in k..before.size { before[j] == 0 }
  require congruent(64, current, value(before[..k], k))
  require factor == ((values[k] -% current) >> power.twos) *% power.odd_part_inverse
  require has_added_values(after, before, power.terms, factor, 0)

  claim fits_below(width, after, values, k + 1)

  formulas.high_zeros_add_nothing(before, before[..k])
  prove every source: Formula {
    if are_samples(width, values, source.terms) { agree_below(width, after, source.terms, k + 1) }
  } by {
    factor_closes_the_gap(width, before, source.terms, k, values[k], current, factor)
    one_more_value_agrees(width, after, before, source.terms, k, factor)
  }
}

proof fn fitting_all_is_agreeing(width: Width, short: [u64], terms: [u64], values: [u64]) {
  require terms.size == values.size, fits_below(width, terms, values, values.size)
  require agree(width, short, terms)
  claim every source: Formula {
    if are_samples(width, values, source.terms) { agree(width, short, source.terms) }
  } by {
    vanishing.first_values_settle_all(width, terms, source.terms, values.size)
  }
}
