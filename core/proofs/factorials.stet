part of factorials

proof fn next_falling_values(next: [u64], previous: [u64], root: u64) {
  require every x: u64 { congruent(64, value(previous, x), falling(x, root)) }
  require terms.is_product(next, previous, [0 -% root, 1])
  claim every x: u64 { congruent(64, value(next, x), falling(x, root + 1)) }

  prove every x: u64 { congruent(64, value(next, x), falling(x, root + 1)) } by {
    factor = (0 -% root) + x
    prove value([0 -% root, 1], x) == factor by { unfold value([0 -% root, 1], x) 3 }
    divisibility.words_wrap(0, root)
    prove congruent(64, factor, x - root)
    divisibility.congruent_arithmetic(64, value(previous, x), falling(x, root), factor, x - root)
    divisibility.congruent_in_turn(
      64,
      value(next, x),
      value(previous, x) * factor,
      falling(x, root + 1),
    )
  }
}

proof fn next_factorial(previous: FallingPower, twos: Int, odd: u64, inverse: u64) {
  spec degree = previous.terms.size

  require twos >= 0, degree == odd * (1 << twos), congruent(64, odd * inverse, 1)

  claim divides(1 << (previous.twos + twos), factorial(degree))
  claim congruent(
    64,
    factorial(degree) * (previous.odd_part_inverse *% inverse),
    1 << (previous.twos + twos),
  )

  earlier = factorial(degree - 1)
  divisibility.divides_multiple(1 << twos, odd)
  divisibility.twos_add_up(previous.twos, earlier, twos, degree, previous.twos + twos)
  divisibility.words_wrap(previous.odd_part_inverse, inverse)
  divisibility.congruent_arithmetic(
    64,
    earlier * previous.odd_part_inverse,
    1 << previous.twos,
    odd * inverse,
    1,
  )
  prove 1 << (previous.twos + twos) == (1 << previous.twos) * (1 << twos)
  divisibility.divides_sum(
    1 << 64,
    factorial(degree),
    (previous.odd_part_inverse *% inverse) - previous.odd_part_inverse * inverse,
    1 << twos,
    earlier * previous.odd_part_inverse * (odd * inverse) - (1 << previous.twos),
  )
}
