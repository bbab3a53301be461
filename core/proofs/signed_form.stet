part of signed_form

proof fn offsets_cancel(
  width: Width,
  signed: [Int],
  raised: [u64],
  total: [u64],
  short: [u64],
  offsets: [u64],
) {
  require every x: u64 {
    congruent(64, value(total, x), value(short, x) + value(offsets, x))
  }

  require agree(width, raised, total)
  require raised.size == signed.size, offsets.size == signed.size
  require every k, n in signed { n == raised[k] - offsets[k] }

  claim agree(width, signed, short)

  prove every x: u64 { congruent(width, value(signed, x), value(short, x)) } by {
    moved = value(short, x) + value(offsets, x)
    formulas.value_of_sum(width, signed, raised, offsets, -1, 0, x)
    divisibility.congruent_in_fewer_bits(64, width, value(total, x), moved)
    divisibility.congruent_in_turn(width, value(raised, x), value(total, x), moved)
  }
}
