// A program that uses the package, first as an optimizer would, and then to build a scrambler.
import wrappoly { Polynomial }

fn check_rewrite(before: [u64], after: [u64]) {
  for width in [8, 16] {
    (p, q) = (Polynomial(width, before), Polynomial(width, after))
    if p.separating_input(q) is some(x) {
      Console.print("  In {width} bits, no: at {x} they give {p.evaluate(x)} and {q.evaluate(x)}.")
    } else {
      Console.print("  In {width} bits, yes: both reduce to {p}.")
    }
  }
}

fn try_scrambler(scramble: Polynomial) {
  Console.print("Can {scramble} scramble {scramble.width}-bit ids?")
  unscramble = scramble.inverse() else {
    Console.print("  No: some ids would collide.")
    return
  }

  Console.print("  Yes, and its inverse is {unscramble}.")
  for id in [u64(1), 2, 3] {
    code = scramble.evaluate(id)
    Console.print("  {id} -> {code} -> {unscramble.evaluate(code)}")
  }

  Console.print("  The two compose to {unscramble.compose(scramble)}.")
}

fn main() {
  Console.print("Can 32x^4 + 64x^3 + 224x^2 + 195x be rewritten as 3x?")
  check_rewrite([0, 195, 224, 64, 32], [0, 3])

  x = Polynomial.identity(32)
  try_scrambler(x.times(x).plus(x))

  // One step of a linear congruential generator, and then a quadratic.
  step = Polynomial(32, [1_013_904_223, 1_664_525])
  try_scrambler(Polynomial(32, [0, 1, 2048]).compose(step))
}
