// The prover reads the table's finished values, so nothing here relies on the code that built it.

part of factorials

// Each row is x times the last one, minus k times it.
proof fn each_row_follows_from_the_last() {
  claim every k in 0..max_falling_degree {
    arithmetic.has_added_terms(
      falling_powers[k + 1].terms,
      [u64(0)] + falling_powers[k].terms,
      falling_powers[k].terms,
      0 -% u64(k),
      0,
    )
  }
}

proof fn each_row_has_its_factorial() {
  claim falling_powers.size == max_falling_degree + 1
  claim every k, power in falling_powers {
    power.terms.size == k + 1
      and power.terms[k] == 1
      and power.twos >= 0
      and factorial(k) % (1 << power.twos) == 0
      and (factorial(k) * power.odd_part_inverse - (1 << power.twos)) % (1 << 64) == 0
  }
}

proof fn row_is_a_falling_power(k: Int, x: u64) {
  require 0 <= k <= max_falling_degree
  claim congruent(64, value(falling_powers[k].terms, x), falling(x, k))

  if k == 0 { return }

  row = falling_powers[k].terms
  last = falling_powers[k - 1].terms
  root = u64(k - 1)
  row_is_a_falling_power(k - 1, x)
  each_row_follows_from_the_last()
  arithmetic.adding_terms_adds_values(row, [u64(0)] + last, last, 0 -% root, 0)
  prove value([u64(0)] + last, x) == x * value(last, x) by { prove ([u64(0)] + last)[1..] == last }
  prove congruent(64, value(row, x), value(last, x) * (x + (0 -% root)))
}

proof fn row_is_right(k: Int) {
  require 0 <= k <= max_falling_degree
  claim falling_powers[k].terms.size == k + 1 and falling_powers[k].is_right()

  power = falling_powers[k]
  each_row_has_its_factorial()
  prove every x: u64 { congruent(64, value(power.terms, x), falling(x, k)) } by {
    row_is_a_falling_power(k, x)
  }
}

proof fn factorial_wraps_to_zero(width: Width, k: Int) {
  require 0 <= k <= max_falling_degree, falling_powers[k].twos >= width
  claim congruent(width, factorial(k), 0)

  divisibility.congruent_in_fewer_bits(falling_powers[k].twos, width, factorial(k), 0)
}

proof fn twos_never_fall() {
  claim every j in 0..max_falling_degree + 1 {
    every i in 0..j { falling_powers[i].twos <= falling_powers[j].twos }
  }
}

// The table counts all of a factorial's twos, and not only some.
pub proof fn no_two_is_missed(k: Int, twos: Int) {
  require 0 <= k <= max_falling_degree, twos >= 0, divides(1 << twos, factorial(k))
  claim twos <= falling_power(k).twos

  counted = falling_powers[k].twos
  prove every j, power in falling_powers { factorial(j) % (1 << (power.twos + 1)) != 0 }
  if twos > counted {
    divisibility.congruent_in_fewer_bits(twos, counted + 1, factorial(k), 0)
  }
}
