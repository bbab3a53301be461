// Compares two formulas, and undoes a scrambler. README.md shows this program.
import wrappoly { Polynomial }

pub fn main() {
  // The width comes first, and then the coefficients from the constant term up.
  // So these are 128x^2 and 128x.
  Console.print("equal in 8 bits: {Polynomial(8, [0, 0, 128]) == Polynomial(8, [0, 128])}")

  if Polynomial(16, [0, 0, 128]).separating_input(Polynomial(16, [0, 128])) is some(x) {
    Console.print("in 16 bits they differ at {x}")
  }

  scramble = Polynomial(8, [7, 3, 16])
  if scramble.inverse() is some(unscramble) {
    Console.print("{scramble} is undone by {unscramble}")
    scrambled = scramble.evaluate(42)
    Console.print("42 becomes {scrambled}, and then {unscramble.evaluate(scrambled)} again")
    Console.print("together they make {unscramble.compose(scramble)}")
  }
}
