// Divisibility and congruence of unbounded integers. Like all of theory/, it's only for proofs.

pub spec fn divides(divisor: Int, n: Int) -> Bool {
  opaque
  divisor > 0 and n % divisor == 0
}

// Whether a and b are the same once they've wrapped around at this many bits.
pub spec fn congruent(bits: Int, a: Int, b: Int) -> Bool { bits >= 0 and divides(1 << bits, a - b) }

// What n becomes when it wraps around at this many bits.
pub spec fn wrapped(bits: Int, n: Int) -> Int {
  require bits >= 0

  n.floor_mod(1 << bits)
}

pub proof fn divides_multiple(divisor: Int, k: Int) {
  require divisor > 0
  claim divides(divisor, divisor * k)
}

pub proof fn divides_exactly(divisor: Int, n: Int) {
  require divides(divisor, n)
  claim divisor > 0 and n == divisor * (n / divisor)
}

pub proof fn divides_sum(divisor: Int, j: Int, a: Int, k: Int, b: Int) {
  require divides(divisor, a), divides(divisor, b)
  claim divides(divisor, j * a + k * b)
}

pub proof fn divides_product(m: Int, a: Int, n: Int, b: Int) {
  require divides(m, a), divides(n, b)
  claim divides(m * n, a * b)
}

pub proof fn congruent_to_itself(bits: Int, a: Int) {
  require bits >= 0

  about congruent(bits, a, a)
  claim congruent(bits, a, a)
}

pub proof fn congruent_in_turn(bits: Int, a: Int, b: Int, c: Int) {
  require congruent(bits, a, b) or congruent(bits, b, a)
  require congruent(bits, b, c) or congruent(bits, c, b)
  claim congruent(bits, a, c) and congruent(bits, c, a)
}

pub proof fn congruent_arithmetic(bits: Int, a: Int, b: Int, c: Int, d: Int) {
  require congruent(bits, a, b), congruent(bits, c, d)
  claim congruent(bits, a + c, b + d) and congruent(bits, a - c, b - d)
  claim congruent(bits, a * c, b * d)
}

pub proof fn congruent_in_fewer_bits(bits: Int, fewer: Int, a: Int, b: Int) {
  require congruent(bits, a, b), 0 <= fewer <= bits
  claim congruent(fewer, a, b)
}

pub proof fn wrapping_is_congruent(bits: Int, n: Int) {
  require bits >= 0
  claim congruent(bits, wrapped(bits, n), n) and 0 <= wrapped(bits, n) < 1 << bits
}

pub proof fn close_and_congruent_is_equal(bits: Int, a: Int, b: Int) {
  require congruent(bits, a, b), 0 <= a < 1 << bits, 0 <= b < 1 << bits
  claim a == b
}

pub proof fn congruent_wraps_alike(bits: Int, a: Int, b: Int) {
  require bits >= 0
  claim congruent(bits, a, b) == (wrapped(bits, a) == wrapped(bits, b))

  if congruent(bits, a, b) { congruent_in_turn(bits, wrapped(bits, a), a, b) }
}

// Each step of the code's arithmetic is a product and a sum of words, which stand for integers.
pub proof fn multiply_add_wraps(a: u64, b: u64, c: u64, exact_a: Int, exact_c: Int) {
  require congruent(64, a, exact_a), congruent(64, c, exact_c)
  claim congruent(64, a *% b +% c, exact_a * b + exact_c)
}

pub proof fn wraps_alike_in_fewer_bits(bits: Int, a: Int, b: Int) {
  require 0 <= bits <= 64, congruent(64, a, b)
  claim wrapped(bits, a) == wrapped(bits, b)

  congruent_in_fewer_bits(64, bits, a, b)
  congruent_wraps_alike(bits, a, b)
}

pub proof fn twos_add_up(i: Int, a: Int, j: Int, b: Int, bits: Int) {
  require congruent(i, a, 0), congruent(j, b, 0), 0 <= bits <= i + j
  claim congruent(bits, a * b, 0)

  congruent_in_fewer_bits(i + j, bits, a * b, 0)
}

pub proof fn one_bit_is_parity(a: Int, b: Int) { claim congruent(1, a, b) == ((a - b) % 2 == 0) }

pub proof fn twos_cancel(bits: Int, twos: Int, n: Int) {
  require 0 <= twos <= bits, congruent(bits, n * (1 << twos), 0)
  claim congruent(bits - twos, n, 0)
}

// Of three numbers that share their low bits, two share the next bit too.
pub proof fn next_bit_has_two_values(bits: Int, a: Int, b: Int, c: Int) {
  require congruent(bits, a, b), congruent(bits, b, c)
  claim congruent(bits + 1, a, b) or congruent(bits + 1, b, c) or congruent(bits + 1, a, c)

  unit = 1 << bits
  (i, j) = ((a - b) / unit, (b - c) / unit)
  divides_exactly(unit, b - c)
  divides_multiple(2 * unit, i / 2)
  divides_multiple(2 * unit, j / 2)
  divides_multiple(2 * unit, (i + j) / 2)
}
