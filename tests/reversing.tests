import wrappoly { Polynomial, Width }
import ./model { Narrow }

fn is_reversible(width: Width, coefficients: [u64]) -> Bool {
  Polynomial(width, coefficients).is_reversible()
}

test is_reversible {
  64, []           => false
  64, [7]          => false
  64, [7, 3]       => true
  64, [7, 2]       => false
  32, [0, 1, 2]    => true  // RC6's x(2x + 1)
  32, [0, 1, 1]    => false
  32, [0, 1, 1, 1] => false
  1, [0, 0, 1]     => true  // In one bit, x^2 is x.
  2, [0, 0, 1]     => false
  1, [0, 1, 1, 1]  => true
  2, [0, 1, 1, 1]  => false
}

test "the decision matches trying every value" (width: Narrow, coefficients: [u64]) {
  expect is_reversible(width, coefficients) == model.visits_every_value(width, coefficients)
}

test "the decision is right for every function of up to 3 bits" {
  (width, size) = each((1, 6), (2, 5), (3, 4))
  for coefficients in model.all_lists(width, size) {
    expect is_reversible(width, coefficients) == model.visits_every_value(width, coefficients)
  }
}
