// The inputs that several tests share. Like the model, this calls nothing in the package.
import random
import ./model { Narrow }

// The most coefficients that a short form can have, which is in 64 bits.
pub const longest_short_form = 66

// A list of this size is longer than any short form, so it has to be reduced at every width.
pub const overlong = 70

// Knuth's linear congruential generator for MMIX, which has full period in 64 bits.
pub const mmix: List<u64> = [1442695040888963407, 6364136223846793005]

// Formulas for every function that a polynomial can compute in 1, 2 or 3 bits, each with its width.
//
// Four coefficients are enough for that, since x(x - 1)(x - 2)(x - 3) is a multiple of 8, and so
// any higher power can be rewritten in lower ones. A test in reduction.tests counts the functions.
// The narrower widths have few enough lists to try longer ones too, which have more to reduce.
pub fn small_formulas() -> List<(Narrow, List<u64>)> {
  var formulas = List<(Narrow, List<u64>)>()
  for (width, longest) in [(1, 8), (2, 6), (3, 4)] {
    for size in 0..=longest {
      for coefficients in all_lists(width, size) { formulas.push((width, coefficients)) }
    }
  }

  formulas
}

// Every list of this size whose items are below 2^width.
pub fn all_lists(width: Narrow, size: Int) -> List<List<u64>> {
  if size == 0 { return [[]] }
  all_lists(width, size - 1).flat_map(list => model.inputs(width).map(item => list + [item]))
}

// Generated lists tend to be short and to hold small numbers. These use all 64 bits.
pub fn random_words(seed: u64, count: Size) -> List<u64> {
  var rng = random.new(seed)
  List.filled_by(count, _ => rng.next())
}

// Rivest's rule, as he gave it: the coefficient of x is odd, those of x^2, x^4… have an even sum,
// and so do those of x^3, x^5….
pub fn random_permutation(seed: u64, size: Size) -> List<u64> {
  var coefficients = random_words(seed, size)
  coefficients[1] |= 1
  for k in 2..min(size, 4) {
    var total: u64 = 0
    for at in k..size by 2 { total +%= coefficients[at] }
    coefficients[k] ^= total & 1
  }

  coefficients
}
