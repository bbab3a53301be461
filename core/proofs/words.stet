part of words

// If odd * inverse is 1 - e, then odd * inverse * (2 - odd * inverse) is 1 - e^2.
proof fn inverse_gets_closer(odd: u64, inverse: u64, bits: Int) {
  require bits <= 32, congruent(bits, odd * inverse, 1)
  claim congruent(2 * bits, odd * (inverse *% (2 -% odd *% inverse)), 1)

  product = odd * inverse
  next = inverse *% (2 -% odd *% inverse)
  divisibility.congruent_in_fewer_bits(64, 2 * bits, next, inverse * (2 - product))
  divisibility.twos_add_up(bits, product - 1, bits, product - 1, 2 * bits)
  divisibility.divides_sum(
    1 << (2 * bits),
    odd,
    next - inverse * (2 - product),
    -1,
    (product - 1) * (product - 1),
  )
}
