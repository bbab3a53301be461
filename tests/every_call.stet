// Makes every call in README.md's table. Its numbers come from its arguments, so a release has to
// allow for any. test/strict_callers.sh releases it with `must` lines, and runs it in 8 bits on
// 16x^2 + 3x + 7, with the count 2, the seed 256 and the target 300.
//
// That script reads each line with `=>` in a comment as one call, and what it should print.
import wrappoly { Polynomial }

fn show(bits: Int, unsigned: [u64], signed: [Int], count: u64, seed: u64, target: u64) {
  width = wrappoly.Width.of(bits) else return
  (p, q) = (Polynomial(width, unsigned), Polynomial(width, [seed, 1]))
  _ = (p, q, signed, count, target)  // A line that's released alone doesn't use them all.

  Console.print("{p}")                                             // => 16x^2 + 3x + 7
  Console.print("{Polynomial.from_signed(width, signed)}")         // => 16x^2 + 3x + 7
  Console.print("{Polynomial.constant(width, count)}")             // => 2
  Console.print("{Polynomial.identity(width)}")                    // => x
  Console.print("{p.plus(q)}")                                     // => 16x^2 + 4x + 7
  Console.print("{p.minus(q)}")                                    // => 16x^2 + 2x + 7
  Console.print("{p.times(q)}")                                    // => 16x^3 + 3x^2 + 7x
  Console.print("{p.compose(q)}")                                  // => 16x^2 + 3x + 7
  Console.print("{p.evaluate(seed)}")                              // => 7
  Console.print("{p == q} {Set.of([p]).has(q)}")                   // => false false
  Console.print("{p.separating_input(q) == 0}")                    // => true
  Console.print("{p.is_reversible()}")                             // => true
  Console.print("{p.inverse() else q}")                            // => 80x^2 + 203x + 35
  Console.print("{p.repeat(count).evaluate(seed)}")                // => 44
  Console.print("{p.cycle(seed).lead_in} {p.cycle(seed).length}")  // => 0 128
  Console.print("{p.has_full_period()}")                           // => false
  Console.print("{p.distance(seed, target) else 0}")               // => 2
  Console.print("{p.width} {p.coefficients} {p.degree() else 0}")  // => 8 [7, 3, 16] 2
  Console.print(p.signed_text())                                   // => 16x^2 + 3x + 7

  // To pass an answer on, the caller has to know that its width still matches.
  Console.print("{Polynomial.from_signed(width, signed).minus(p)}")  // => 0
  Console.print("{Polynomial.constant(width, count).plus(Polynomial.identity(width))}")  // => x + 2
  Console.print("{p.plus(q).minus(p).times(q).compose(q).plus(q)}")  // => x^2 + x
  Console.print("{(p.inverse() else q).compose(p)}")  // => x
  Console.print("{p.repeat(count).separating_input(p.compose(p)) is none}")  // => true
}

fn main() {
  [bits, coefficients, count, seed, target] = Env.args() else return
  show(
    bits.to_int() else 0,
    coefficients.bytes.split(',').filter_map(n => n.to_u64()),
    coefficients.bytes.split(',').filter_map(n => n.to_int()),
    count.to_u64() else 0,
    seed.to_u64() else 0,
    target.to_u64() else 0,
  )
}
