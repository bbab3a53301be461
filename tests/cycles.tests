import wrappoly { Cycle, Polynomial, Width }
import ./model { Narrow }
import ./samples { mmix, overlong }

fn cycle(width: Width, coefficients: [u64], seed: u64) -> (Int, i128) {
  found = Polynomial(width, coefficients).cycle(seed)
  (found.lead_in, found.length)
}

test cycle {
  8, [7, 3, 16], 0     => (0, 128)
  32, [0, 1, 2], 65536 => (0, 1)
  32, [0, 1, 2], 4096  => (0, 128)
  32, [0, 1, 2], 1     => (0, 2147483648)
  8, [1, 0, 1], 1      => (4, 2)
  8, [0, 0, 1], 3      => (6, 1)
  8, [0, 1, 1], 1      => (1, 64)
  64, [0, 1, 1], 1     => (1, 4611686018427387904)
  64, [1, 2], 0        => (64, 1)
  8, [5], 0            => (1, 1)
  8, [5], 261          => (0, 1)  // The seed wraps around to 5.
  64, [], 0            => (0, 1)
  1, [1, 1], 0         => (0, 2)
  1, [1], 2            => (1, 1)  // The seed wraps around to 0.
}

test "a cycle through all 64-bit values can be printed and compared" {
  found = Polynomial(64, mmix).cycle(0)
  expect found == Cycle { lead_in: 0, length: 18446744073709551616 }
  expect "{found.length}" == "18446744073709551616"
  expect found.length > Polynomial(64, [2, 1]).cycle(0).length
}

test "2x^2 + x has no lead-in from any seed" (seed: u64) {
  expect Polynomial(32, [0, 1, 2]).cycle(seed).lead_in == 0
}

test "a cycle is what walking finds" (width: Narrow, coefficients: [u64], seed: u64) {
  expect cycle(width, coefficients, seed) == model.cycle(width, coefficients, seed)
}

test "every function of up to 3 bits has the right cycle from every seed" {
  for (width, coefficients) in samples.small_formulas() {
    for seed in model.inputs(width) {
      expect cycle(width, coefficients, seed) == model.cycle(width, coefficients, seed)
    }
  }
}

test "long cycles are what walking finds" (seed: u64, extra: u8) {
  coefficients = samples.random_permutation(seed, 2 + extra % 20)
  expect cycle(12, coefficients, seed) == model.cycle(12, coefficients, seed)
}

// Such a stream only settles one more bit in every two steps.
test "the longest lead-ins are what walking finds, at every width" {
  width = each(1..65)
  for seed in samples.random_words(1, 4) {
    expect cycle(width, [1, 2, 0, 1], seed) == model.cycle(width, [1, 2, 0, 1], seed)
  }
}

// No walk can check these. A power of two is the fewest steps if half of it isn't enough.
test "a cycle agrees with repeat at any width" (width: Width, seed: u64, size: u8) {
  p = Polynomial(width, samples.random_words(seed, size % overlong))
  found = p.cycle(seed)
  (half, lead_in) = (u64(found.length / 2), u64(found.lead_in))
  halfway = p.repeat(half)
  around = if half == 0 { p } else { halfway.compose(halfway) }

  entry = p.repeat(lead_in).evaluate(seed)
  expect around.evaluate(entry) == entry
  expect half == 0 or (half.count_ones() == 1 and halfway.evaluate(entry) != entry)
  if lead_in > 0 {
    before = p.repeat(lead_in - 1).evaluate(seed)
    expect around.evaluate(before) != before
  }
}

fn has_full_period(width: Width, coefficients: [u64]) -> Bool {
  Polynomial(width, coefficients).has_full_period()
}

test has_full_period {
  8, [7, 3, 16]    => false
  64, mmix         => true
  64, [1, 3, 2]    => true
  64, [0, 1, 1]    => false
  1, [1, 3, 0, 2]  => true
  2, [1, 3, 0, 2]  => true
  3, [1, 3, 0, 2]  => false
  64, [1, 3, 0, 2] => false
  1, [1, 3]        => true
  2, [1, 3]        => false
  1, [1]           => false  // 0 leads to 1, but never comes back.
}

test "the verdict on full period is right for every function of up to 3 bits" {
  for (width, coefficients) in samples.small_formulas() {
    expect has_full_period(width, coefficients) == model.has_full_period(width, coefficients)
  }
}

// Larin's theorem says that three bits settle it for all wider ones.
test "the verdict on full period is right at any width" (width: Width, seed: u64, extra: u8) {
  coefficients = samples.random_permutation(seed, 2 + extra % overlong)
  expect has_full_period(width, coefficients) == model.has_full_period(min(width, 3), coefficients)
}
