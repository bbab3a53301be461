import wrappoly { Polynomial, Width }
import ./model { Narrow }
import ./samples { overlong }

test "the argument is applied first" {
  square = Polynomial(32, [0, 0, 1])
  next = Polynomial(32, [1, 1])
  expect square.compose(next).coefficients == [1, 2, 1]
  expect next.compose(square).coefficients == [1, 0, 1]
}

test "zero and constants on either side" {
  p = Polynomial(8, [7, 3, 2])
  zero = Polynomial(8, [])
  five = Polynomial.constant(8, 5)
  expect zero.compose(p) == zero and zero.compose(zero) == zero and five.compose(p) == five
  expect p.compose(zero).coefficients == [7] and p.compose(five).coefficients == [72]
}

fn check_at(width: Width, outer: [u64], inner: [u64], inputs: [u64]) {
  composed = Polynomial(width, outer).compose(Polynomial(width, inner))
  for x in inputs {
    expect composed.evaluate(x) == model.value(width, outer, model.value(width, inner, x))
  }
}

test "a composition is right for every input" (width: Narrow, outer: [u64], inner: [u64]) {
  check_at(width, outer, inner, model.inputs(width))
}

// Their sizes fall on both sides of the point where the composition's degree stops growing.
test "compositions are right at every width" (seed: u64) {
  for width in 1..=64 {
    for (m, n) in [(2, 2), (4, 5), (9, 9), (6, 14), (overlong, 2), (overlong, overlong)] {
      outer = samples.random_words(seed, m)
      inner = samples.random_words(seed +% 1, n)
      check_at(width, outer, inner, samples.random_words(seed +% 2, 2))
    }
  }
}

test "composing gives the form that multiplying out does" (width: Width, seed: u64, size: u8) {
  outer = samples.random_words(seed, size % 16)
  inner = Polynomial(width, samples.random_words(seed +% 1, size / 16))
  var expanded = Polynomial(width, [])
  for coefficient in reverse outer {
    expanded = expanded.times(inner).plus(Polynomial.constant(width, coefficient))
  }

  expect Polynomial(width, outer).compose(inner) == expanded
}
