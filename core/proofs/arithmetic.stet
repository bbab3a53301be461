part of arithmetic

pub proof fn adding_terms_adds_values(
  after: [u64],
  before: [u64],
  source: [u64],
  factor: u64,
  shift: Int,
) {
  require shift >= 0, source.size + shift <= before.size
  require has_added_terms(after, before, source, factor, shift)
  claim has_added_values(after, before, source, factor, shift)

  prove every x: u64 {
    congruent(
      64,
      value(after, x),
      value(before, x) + factor * Int(x).power(shift) * value(source, x),
    )
  } by {
    formulas.value_of_sum(64, after, before, source, factor, shift, x)
  }
}

proof fn product_gains_a_row(after: [u64], before: [u64], left: [u64], right: [u64]) {
  spec last = left.size - 1

  require last >= 0, is_product(before, left[..last], right)
  require has_added_values(after, before, right, left[last], last)

  claim is_product(after, left, right)

  prove every x: u64 {
    congruent(64, value(after, x), value(left, x) * value(right, x))
  } by {
    formulas.value_by_last(left, x)
  }
}
