// A slow, plain account of polynomials on wrapping integers. It calls nothing in the package.
import random

// Narrow enough that a test can try every input.
pub type Narrow = Int where 1 <= it <= 8

pub fn wrapped(width: Int, n: u64) -> u64 { u64(i128(n) % (i128(1) << width)) }

// Adds up the terms one at a time.
pub fn value(width: Int, coefficients: [u64], x: u64) -> u64 {
  var total: u64 = 0, power: u64 = 1
  for coefficient in coefficients {
    total +%= coefficient *% power
    power *%= x
  }

  wrapped(width, total)
}

pub fn inputs(width: Narrow) -> List<u64> { List.filled_by(1 << width, x => u64(x)) }

pub fn outputs(width: Narrow, coefficients: [u64]) -> List<u64> {
  inputs(width).map(x => value(width, coefficients, x))
}

// Every list of this size whose items are below 2^width.
pub fn all_lists(width: Narrow, size: Int) -> List<List<u64>> {
  if size == 0 { return [[]] }
  all_lists(width, size - 1).flat_map(list => inputs(width).map(item => list + [item]))
}

// Generated lists tend to be short and to hold small numbers. These use all 64 bits.
pub fn random_words(seed: u64, count: Size) -> List<u64> {
  var rng = random.new(seed)
  List.filled_by(count, _ => rng.next())
}

pub fn visits_every_value(width: Narrow, coefficients: [u64]) -> Bool {
  outputs(width, coefficients).sorted() == inputs(width)
}
