import wrappoly { Polynomial, Width }
import ./model { Narrow }
import ./samples { mmix, overlong }

const largest = u64.max_value()

fn repeated(width: Width, coefficients: [u64], count: u64) -> Text {
  "{Polynomial(width, coefficients).repeat(count)}"
}

test repeated {
  8, [7, 3, 16], 0    => "x"
  8, [7, 3, 16], 2    => "64x^2 + 41x + 44"
  8, [7, 3, 16], 3    => "80x^2 + 123x + 139"
  8, [7, 3, 16], 127  => "80x^2 + 203x + 35"
  8, [1, 2], 256      => "255"  // A count that wrapped would give x.
  8, [5], 0           => "x"
  8, [5], 1           => "5"
  64, [], 0           => "x"
  64, [], largest     => "0"
  64, [1, 1], largest => "x + 18446744073709551615"
  1, [1, 1], largest  => "x + 1"
}

test "a 64-bit generator jumps ahead" {
  line = Polynomial(64, mmix)
  expect "{line.repeat(1_000_000_000_000_000_000)}"
    == "13677411653523603457x + 15250928447782125568"

  quadratic = Polynomial(64, [1, 3, 2])
  expect quadratic.repeat(1_000_000_000_000_000_000).evaluate(0) == 9036655511045668864
}

test "squaring again and again leaves only the lowest bit" {
  settled = Polynomial(8, [0, 0, 1]).repeat(largest)
  expect "{settled}" == "x^8 + 12x^6 + 16x^5 + 4x^4 + 48x^3 + 112x^2 + 64x"
  for x in model.inputs(8) { expect settled.evaluate(x) == x % 2 }
}

test "one step short of a whole cycle is the inverse" {
  p = Polynomial(8, [7, 3, 16])
  expect p.inverse() == p.repeat(127)

  line = Polynomial(64, mmix)
  expect line.inverse() == line.repeat(largest)
}

test "a repeat is right for every input" (width: Narrow, coefficients: [u64], count: u16) {
  steps = count % 600  // More than twice around the longest cycle
  jump = Polynomial(width, coefficients).repeat(steps)
  next = model.outputs(width, coefficients)
  var expected = model.inputs(width)
  for _ in 0..steps { expected = expected.map(x => next[Int(x)]) }

  expect model.inputs(width).map(x => jump.evaluate(x)) == expected
}

test "a repeat equals the copies composed by hand" (width: Width, seed: u64, size: u8) {
  coefficients = samples.random_words(seed, size % overlong)
  p = Polynomial(width, coefficients)
  var by_hand = Polynomial.identity(width)
  for count in 0..10 {
    expect p.repeat(u64(count)) == by_hand
    expect by_hand.evaluate(seed) == model.after(width, coefficients, seed, count)
    by_hand = by_hand.compose(p)
  }
}

test "repeating the inverse undoes a repeat" (width: Width, seed: u64, extra: u8) {
  p = Polynomial(width, samples.random_permutation(seed, 2 + extra % overlong))
  count = samples.random_words(seed, 1)[0]
  (ahead, back) = (p.repeat(count), (try p.inverse()).repeat(count))
  expect back.compose(ahead) == Polynomial.identity(width) and ahead.inverse() == back
}
