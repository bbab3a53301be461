import wrappoly { Polynomial, Width }
import ./model { Narrow }
import ./samples { mmix, overlong }

fn distance(width: Width, coefficients: [u64], seed: u64, target: u64) -> u64? {
  Polynomial(width, coefficients).distance(seed, target)
}

test distance {
  8, [7, 3, 16], 0, 0         => 0
  8, [7, 3, 16], 0, 44        => 2
  8, [7, 3, 16], 0, 100       => 102
  8, [7, 3, 16], 0, 263       => 1
  8, [7, 3, 16], 256, 7       => 1
  8, [7, 3, 16], 0, 1         => none
  32, [0, 1, 2], 1, 21        => 2
  32, [0, 1, 2], 1, 5         => 619664858
  32, [0, 1, 2], 3, 1         => 2147483647
  32, [0, 1, 2], 1, 2         => none
  64, mmix, mmix[0], 0        => 18446744073709551615
  64, [1, 3, 2], 0, 123456789 => 15262028541438363869
  8, [1, 0, 1], 1, 1          => 0  // The seed never comes back.
  8, [1, 0, 1], 1, 5          => 2
  8, [1, 0, 1], 257, 261      => 2
  8, [1, 0, 1], 1, 90         => 5
  8, [1, 0, 1], 90, 5         => none
  8, [0, 0, 1], 3, 161        => 3
  8, [0, 0, 1], 3, 1          => 6  // The target is where the lead-in ends.
  8, [0, 0, 1], 9, 3          => none
  8, [0, 1, 1], 1, 254        => 64  // The last value before the stream repeats
  1, [1], 0, 1                => 1
  1, [1], 1, 0                => none
  64, [0, 1, 1], 1, 42        => 3
  64, [0, 1, 1], 2, 1         => none
}

test "a distance is what walking finds" (width: Narrow, coefficients: [u64], seed: u64, to: u64) {
  expect distance(width, coefficients, seed, to) == model.distance(width, coefficients, seed, to)
}

test "every function of up to 3 bits has the right distance between any two values" {
  for p in Set.of(samples.small_formulas().map(((width, list)) => Polynomial(width, list))) {
    width = p.width
    for seed in model.inputs(width) {
      stream = model.stream(width, p.coefficients, seed)
      for target in model.inputs(width) {
        expect p.distance(seed, target) == stream.find(target).map(steps => u64(steps))
      }
    }
  }
}

test "every target has the right distance around a long cycle" (seed: u64, extra: u8) {
  coefficients = samples.random_permutation(seed, 2 + extra % 10)
  p = Polynomial(7, coefficients)
  stream = model.stream(7, coefficients, seed)
  for target in model.inputs(7) {
    expect p.distance(seed, target) == stream.find(target).map(steps => u64(steps))
  }
}

test "targets at the end of a long lead-in are found" {
  p = Polynomial(64, [1, 2, 0, 1])
  stream = model.stream(64, p.coefficients, 3)
  expect stream.size == 128
  for steps in 124..128 { expect p.distance(3, stream[steps]) == u64(steps) }

  expect p.distance(stream[126], stream[125]) is none
}

test "a distance finds where a repeat went, at any width" (width: Width, seed: u64, size: u8) {
  p = Polynomial(width, samples.random_words(seed, size % overlong))
  count = samples.random_words(seed +% 1, 1)[0] >> (seed % 64)
  cycle = p.cycle(seed)
  past_entry = i128(count) - cycle.lead_in
  fewest = if past_entry < 0 { count } else { u64(cycle.lead_in + past_entry % cycle.length) }
  expect p.distance(seed, p.repeat(count).evaluate(seed)) == fewest
}
