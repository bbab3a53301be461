import wrappoly { Polynomial, Width }
import ./model { Narrow }
import ./samples

fn reduced(width: Width, coefficients: [u64]) -> List<u64> {
  Polynomial(width, coefficients).coefficients
}

test reduced {
  8, [7, 3, 2]       => [7, 3, 2]
  8, [263, 3, 0, 0]  => [7, 3]
  8, [0, 128, 128]   => []
  8, [0, 0, 129]     => [0, 128, 1]
  1, [1, 1, 1, 1, 1] => [1]
  2, [0, 0, 0, 0, 1] => [0, 0, 1]
  64, []             => []
}

test "the named constructors" {
  expect Polynomial.constant(8, 300).coefficients == [44]
  expect Polynomial.identity(1).coefficients == [0, 1]
  expect Polynomial.from_signed(8, [-1, -3]).coefficients == [255, 253]
  expect Polynomial.from_signed(64, [Int.min_value(), -1]).coefficients
    == [1 << 63, u64.max_value()]
}

test "the degree is that of the short form" {
  expect Polynomial(8, [0, 128, 128]).degree() is none
  expect Polynomial(8, [5, 128, 128]).degree() == 0
  expect Polynomial(9, [5, 128, 128]).degree() == 2
}

test "the same coefficients at two widths aren't equal" {
  expect Polynomial.identity(8) != Polynomial.identity(16)
}

test "reducing keeps every value" (width: Narrow, coefficients: [u64]) {
  p = Polynomial(width, coefficients)
  expect model.inputs(width).map(x => p.evaluate(x)) == model.outputs(width, coefficients)
}

test "reducing a long polynomial keeps its values" (width: Width, seed: u64, size: u8, x: u64) {
  coefficients = samples.random_words(seed, size)
  p = Polynomial(width, coefficients)
  expect p.evaluate(x) == model.value(width, coefficients, x)
  expect p.evaluate(seed) == model.value(width, coefficients, seed)
  expect reduced(width, p.coefficients) == p.coefficients
}

// The counts of polynomial functions modulo 2, 4 and 8 are Kempner's. Reaching them shows that
// the small formulas leave no function out.
test "there's one short form for each function" {
  var forms = Map<List<u64>, Polynomial>()
  for (width, coefficients) in samples.small_formulas() {
    p = Polynomial(width, coefficients)
    expect forms.get_or_insert(model.outputs(width, coefficients), p) == p
  }

  expect [1, 2, 3].map(width => forms.count((_, p) => p.width == width)) == [4, 64, 1024]
}

test "no degree reaches the first n whose factorial wraps to zero" {
  (width, n) = each((1, 2), (3, 4), (4, 6), (8, 10), (16, 18), (32, 34), (63, 64), (64, 66))
  expect Polynomial(width, List.filled(n - 1, u64(0)) + [1]).degree() == n - 1
  expect Polynomial(width, samples.random_words(1, 200)).coefficients.size <= n
}

test "a polynomial of degree 100,000" {
  coefficients = samples.random_words(1, 100_001)
  p = Polynomial(64, coefficients)
  for x in samples.random_words(2, 4) { expect p.evaluate(x) == model.value(64, coefficients, x) }
}
