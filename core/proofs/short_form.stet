part of short_form

// A multiple of a falling power is zero for every input if its factor makes up the missing twos.
proof fn excess_vanishes(width: Width, power: FallingPower, excess: Int, x: u64) {
  require power.is_right(), congruent(max(width - power.twos, 0), excess, 0)
  claim congruent(width, excess * value(power.terms, x), 0)

  degree = power.terms.size - 1
  products.factorial_divides_falling(x, degree)
  divisibility.divides_in_turn(1 << power.twos, factorial(degree), falling(x, degree))
  divisibility.twos_add_up(
    max(width - power.twos, 0),
    excess,
    power.twos,
    falling(x, degree),
    width,
  )
  divisibility.congruent_in_fewer_bits(64, width, value(power.terms, x), falling(x, degree))
  divisibility.divides_sum(
    1 << width,
    excess,
    value(power.terms, x) - falling(x, degree),
    1,
    excess * falling(x, degree),
  )
}

proof fn removing_excess_keeps_values(
  width: Width,
  after: [u64],
  before: [u64],
  original: [u64],
  power: FallingPower,
  term: u64,
  excess: u64,
  shift: Int,
) {
  spec bits = max(width - power.twos, 0)

  require power.is_right(), agree(width, before, original), excess == term - wrapped(bits, term)
  require has_added_values(after, before, power.terms, 0 -% excess, shift)

  claim agree(width, after, original)

  divisibility.wrapping_is_congruent(bits, term)
  divisibility.congruent_both_ways(bits, term, wrapped(bits, term))
  divisibility.words_wrap(0, excess)
  divisibility.congruent_in_fewer_bits(64, bits, 0 -% excess, 0 - Int(excess))
  divisibility.divides_sum(1 << bits, 1, Int(0 -% excess) + excess, -1, excess)
  prove every x: u64 { congruent(width, value(after, x), value(original, x)) } by {
    excess_vanishes(width, power, 0 -% excess, x)
    added = (0 -% excess) * Int(x).power(shift) * value(power.terms, x)
    divisibility.congruent_in_fewer_bits(64, width, value(after, x), value(before, x) + added)
    divisibility.divides_sum(
      1 << width,
      1,
      value(after, x) - (value(before, x) + added),
      Int(x).power(shift),
      (0 -% excess) * value(power.terms, x),
    )
    divisibility.congruent_in_turn(width, value(after, x), value(before, x), value(original, x))
  }
}
