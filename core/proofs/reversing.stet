part of reversing

proof fn lowest_bit_is_right(terms: [u64], at_zero: u64, target: u64) {
  require passes_rivest_test(terms), congruent(64, at_zero, value(terms, 0))
  claim congruent(1, value(terms, (target -% at_zero) % 2), target)
}

proof fn rate_is_odd(terms: [u64], x: u64, rate: u64) {
  require passes_rivest_test(terms), congruent(64, rate, slope(terms, x))
  claim rate % 2 == 1

  lifting.test_holds_everywhere(terms, x)
}

proof fn right_bits_double(
  terms: [u64],
  x: u64,
  target: u64,
  current: u64,
  rate: u64,
  inverse: u64,
  bits: Int,
) {
  require bits < 64, congruent(bits, value(terms, x), target)
  require congruent(64, current, value(terms, x)), congruent(64, rate, slope(terms, x))
  require congruent(64, rate * inverse, 1)
  claim congruent(min(2 * bits, 64), value(terms, x -% (current -% target) *% inverse), target)

  gained = min(bits, 64 - bits)
  divisibility.congruent_in_fewer_bits(64, gained, slope(terms, x) * inverse, 1)
  lifting.newton_step(terms, x, target, inverse, bits, gained)

  error = value(terms, x) - target
  step = (current -% target) *% inverse
  exact = x - error * inverse
  prove congruent(64, x -% step, exact)

  formulas.value_of_congruent_inputs(bits + gained, terms, x -% step, exact)
}
