import wrappoly { Polynomial, Width }
import ./model { Narrow }
import ./samples { longest_short_form, overlong }

fn printed(width: Width, coefficients: [Int]) -> Text {
  "{Polynomial.from_signed(width, coefficients)}"
}

test printed {
  8, []                             => "0"
  8, [1]                            => "1"
  8, [0, 1]                         => "x"
  8, [7, 1, 2]                      => "2x^2 + x + 7"
  8, [0, 5, 0, 1]                   => "x^3 + 5x"
  8, [0, 0, -1]                     => "127x^2 + 128x"
  8, [1, 11, 1, 10]                 => "10x^3 + x^2 + 11x + 1"
  8, [0, 128, 128]                  => "0"
  8, [0, 0, 0, 0, 1, 0, 0, 0, 0, 1] => "x^9 + x^4"
  64, [0, -1]                       => "18446744073709551615x"
}

test "powers of two digits, up to the highest" {
  power = each(10..longest_short_form)
  zeros = List.filled(power, 0)
  expect printed(64, zeros + [1]) == "x^{power}"
  if power < 64 {
    expect printed(64, [10] + zeros[1..] + [21]) == "21x^{power} + 10"
  }
}

// Each is compared with the coefficients that the polynomial was built from, before any reducing.
fn check_at(width: Width, coefficients: [u64], inputs: [u64]) {
  formula = "{Polynomial(width, coefficients)}"
  expect not formula.contains("-")

  seen = model.coefficients_in(formula)
  for x in inputs {
    expect model.signed_value(width, seen, x) == model.value(width, coefficients, x)
  }
}

test "the text computes the function for every input" (width: Narrow, coefficients: [u64]) {
  check_at(width, coefficients, model.inputs(width))
}

test "the text computes the function at every width and the highest degree" (seed: u64) {
  for width in 1..=64 {
    check_at(width, samples.random_words(seed, overlong), samples.random_words(seed +% 1, 3))
  }
}

// Text such as "0x^2 + 7 + 1x" would compute the right function too. Coefficients of 0 and 1 are
// the ones that print differently, and random words are hardly ever those.
test "the text has the terms that aren't zero, highest first" (width: Width, seed: u64) {
  p = Polynomial(width, samples.random_words(seed, longest_short_form).map(word => word % 3))
  expect "{p}" == model.formula(p.coefficients.map(n => i128(n)))
}
