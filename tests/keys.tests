// An optimizer keys a Map or a Set by polynomial, and expects one entry for each function.
import wrappoly { Polynomial, Width }
import ./model
import ./samples { overlong }

test "two formulas of one function are one key" {
  var cheapest = Map<Polynomial, Text>()
  cheapest[Polynomial(8, [0, 0, 128])] = "x * x << 7"
  cheapest[Polynomial(8, [0, 128])] = "x << 7"
  expect cheapest.size == 1 and cheapest.get(Polynomial.from_signed(8, [256, -128, 0])) == "x << 7"
  expect not cheapest.has(Polynomial(8, [1, 128])) and not cheapest.has(Polynomial(9, [0, 128]))
}

test "the same coefficients at each width are a key of their own" {
  coefficients = each<List<u64>>([], [1], [0, 1])
  var widths = Map<Polynomial, Int>()
  for width in 1..=64 { widths[Polynomial(width, coefficients)] = width }
  expect widths.size == 64
  for width in 1..=64 { expect widths.get(Polynomial(width, coefficients)) == width }
}

test "a Map has one entry for each function of up to 3 bits" {
  var outputs = Map<Polynomial, List<u64>>(), functions = Set<List<u64>>()
  for (width, coefficients) in samples.small_formulas() {
    wanted = model.outputs(width, coefficients)
    functions.add(wanted)
    expect outputs.get_or_insert(Polynomial(width, coefficients), wanted) == wanted
  }

  expect outputs.size == functions.size
}

// A small Set might find a key without hashing it, so this one holds some hundreds.
test "a key is found whichever call made it" (seed: u64) {
  var known = Set<Polynomial>()
  for width in 1..=64 {
    for k in 0..4 {
      known.add(Polynomial(width, [u64(k)] + samples.random_words(seed, overlong)))
    }
  }

  size = known.size
  for p in known.keys() {
    for same in routes_to(p, seed) {
      expect known.has(same)
      known.add(same)
    }
  }

  expect known.size == size
}

fn routes_to(p: Polynomial, seed: u64) -> List<Polynomial> {
  other = Polynomial(p.width, samples.random_words(seed +% 1, overlong))
  scramble = Polynomial(p.width, [seed, 3, 2])
  unscramble = scramble.inverse() else panic("3x + 2x^2 is reversible")
  [
    Polynomial(p.width, p.coefficients + List.filled(40, u64(0))),
    Polynomial.from_signed(p.width, p.coefficients.map(word => Int.wrap(word))),
    p.plus(other).minus(other),
    p.times(other.plus(Polynomial.constant(p.width, 1))).minus(p.times(other)),
    unscramble.compose(scramble.compose(p)),
  ]
}
