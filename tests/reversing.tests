import wrappoly { Polynomial, Width }
import ./model { Narrow }
import ./samples

fn is_reversible(width: Width, coefficients: [u64]) -> Bool {
  Polynomial(width, coefficients).is_reversible()
}

test is_reversible {
  64, []           => false
  64, [7]          => false
  64, [7, 3]       => true
  64, [7, 2]       => false
  32, [0, 1, 2]    => true  // RC6's x(2x + 1)
  32, [0, 1, 1]    => false
  32, [0, 1, 1, 1] => false
  1, [0, 0, 1]     => true  // In one bit, x^2 is x.
  2, [0, 0, 1]     => false
  1, [0, 1, 1, 1]  => true
  2, [0, 1, 1, 1]  => false
}

test "the decision matches trying every value" (width: Narrow, coefficients: [u64]) {
  expect is_reversible(width, coefficients) == model.visits_every_value(width, coefficients)
}

test "the decision is right for every function of up to 3 bits" {
  for (width, coefficients) in samples.small_formulas() {
    expect is_reversible(width, coefficients) == model.visits_every_value(width, coefficients)
  }
}

fn inverse(width: Width, coefficients: [u64]) -> List<u64>? {
  Polynomial(width, coefficients).inverse()?.coefficients
}

test inverse {
  1, [1, 0, 1]     => [1, 1]
  8, [1, 3]        => [85, 171]
  32, [0, 1664525] => [0, 4276115653]
  8, [7, 3, 16]    => [35, 203, 80]  // README.md's example
  8, [0, 1, 16]    => [0, 129, 112]  // x - 16x^2
  8, [0, 1, 1]     => none
  64, []           => none
}

fn check_against_every_input(width: Narrow, coefficients: [u64]) {
  undo = Polynomial(width, coefficients).inverse()
  expect (undo is not none) == model.visits_every_value(width, coefficients)
  if undo is some(q) {
    expect model.outputs(width, coefficients).map(y => q.evaluate(y)) == model.inputs(width)
  }
}

test "an inverse undoes every input" (width: Narrow, coefficients: [u64]) {
  check_against_every_input(width, coefficients)
}

test "every reversible function of up to 3 bits has its inverse" {
  for (width, coefficients) in samples.small_formulas() {
    check_against_every_input(width, coefficients)
  }
}

test "a polynomial and its inverse compose to the identity at every width" (seed: u64, extra: u8) {
  size = 2 + extra % 80  // From a line to one that's well past the longest short form
  for width in 1..=64 {
    coefficients = samples.random_permutation(seed, size)
    p = Polynomial(width, coefficients)
    q = try p.inverse()
    expect p.compose(q) == Polynomial.identity(width) and q.compose(p) == Polynomial.identity(width)
    expect q.evaluate(model.value(width, coefficients, seed)) == model.wrapped(width, seed)
    expect q.inverse() == p
  }
}
