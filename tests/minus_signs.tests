import wrappoly { Polynomial, Width }
import ./model { Narrow }
import ./samples { longest_short_form, overlong }

fn both_ways(width: Width, coefficients: [u64]) -> (Text, Text) {
  p = Polynomial(width, coefficients)
  ("{p}", p.signed_text())
}

test both_ways {
  32, [4294967295, 1] => ("x + 4294967295", "x - 1")
  8, [0, 255]         => ("255x", "-x")
  8, [255]            => ("255", "-1")
  8, []               => ("0", "0")
  8, [253, 251, 2]    => ("2x^2 + 251x + 253", "2x^2 - 5x - 3")
  8, [7, 1, 2]        => ("2x^2 + x + 7", "2x^2 + x + 7")
  8, [128, 128]       => ("128x + 128", "128x + 128")
  8, [0, 0, 64]       => ("64x^2", "64x^2")
  8, [129, 129]       => ("129x + 129", "-127x - 127")
  8, [129, 128]       => ("128x + 129", "128x - 127")
  8, [0, 0, 127, 127] => ("127x^3 + 127x^2", "-x^3 - x^2")
  1, [1, 1]           => ("x + 1", "x + 1")
  2, [2, 3]           => ("3x + 2", "-x + 2")
}

test "the largest coefficients in 64 bits" {
  expect both_ways(64, [u64.max_value(), u64.max_value()])
    == ("18446744073709551615x + 18446744073709551615", "-x - 1")
  expect both_ways(64, [9223372036854775808, 9223372036854775809])
    == ("9223372036854775809x + 9223372036854775808", "-9223372036854775807x + 9223372036854775808")
}

test "a power of two digits" {
  expect both_ways(16, [65535, 0, 0, 0, 0, 0, 0, 0, 0, 0, 1]) == ("x^10 + 65535", "x^10 - 1")
}

// Only taking the limits off would give -x^2 + 128x, -x^2 and -x^3, which are other functions.
test "the lower terms make up for a limit that's taken off" {
  expect both_ways(8, [0, 128, 127]) == ("127x^2 + 128x", "-x^2")
  expect both_ways(8, [0, 0, 127]) == ("127x^2", "-x^2 + 128x")
  expect both_ways(8, [0, 0, 0, 127]) == ("127x^3", "-x^3 + 128x")
}

test "the lower terms change even if the text gets longer" {
  expect both_ways(8, [0, 0, 0, 0, 31]) == ("31x^4", "-x^4 + 64x^3 + 32x^2 - 64x")
}

test "x^10 in 8 bits, whose short form has eight terms" {
  expect both_ways(8, [0, 0, 0, 0, 0, 0, 0, 0, 0, 0, 1])
    == (
      "x^9 + 10x^7 + 3x^6 + 17x^5 + 6x^4 + 4x^3 + 120x^2 + 96x",
      "x^9 - 6x^7 + 3x^6 - 15x^5 + 6x^4 - 12x^3 - 8x^2 + 32x",
    )
}

test "an inverse is easier to read with minus signs" {
  undo = try Polynomial(8, [0, 1, 16]).inverse()
  expect "{undo}" == "112x^2 + 129x" and undo.signed_text() == "-16x^2 + x"
}

test "equal polynomials print alike" {
  expect Polynomial(8, [0, 0, 255]).signed_text() == Polynomial(8, [0, 128, 127]).signed_text()
}

fn check_at(width: Width, coefficients: [u64], inputs: [u64]) {
  p = Polynomial(width, coefficients)
  seen = model.coefficients_in(p.signed_text())
  expect p.signed_text() == model.formula(seen)
  for k, n in seen {
    expect -model.limit(width, k) < 2 * n <= model.limit(width, k)
  }

  for x in inputs {
    expect model.signed_value(width, seen, x) == model.value(width, coefficients, x)
  }

  // Where taking the limits off keeps the function, nothing else changes.
  plain = model.limits_taken_off(width, p.coefficients)
  if inputs.all(x => model.signed_value(width, plain, x) == model.value(width, coefficients, x)) {
    expect p.signed_text() == model.formula(plain)
  }
}

test "every function of up to 3 bits" {
  for (width, coefficients) in samples.small_formulas() {
    check_at(width, coefficients, model.inputs(width))
  }
}

test "it computes the function for every input" (width: Narrow, coefficients: [u64]) {
  check_at(width, coefficients, model.inputs(width))
}

// As many inputs as a short form has coefficients are enough to settle all the others.
test "it computes the function up to the highest degree" (width: Width, seed: u64) {
  inputs = List.filled_by(longest_short_form, x => u64(x))
  size = each(3, overlong)
  check_at(width, samples.random_words(seed, size), inputs)
}

// Random words are hardly ever at the ends of a range, or next to zero.
test "a formula that keeps within half of each limit prints as it was written" {
  width = each(1..65)
  for seed in 0..20 {
    picks = samples.random_words(u64(seed), longest_short_form)
    written = List.filled_by(longest_short_form, k => {
      half = model.limit(width, k) / 2
      choices: List<i128> = [0, 1, -1, half, 1 - half]
      n = choices[Int(picks[k] % 5)]
      if -half < n <= half { n } else { 0 }
    })

    p = Polynomial(width, written.map(n => u64(n.floor_mod(i128(1) << 64))))
    expect p.signed_text() == model.formula(written)
  }
}
