# wrappoly
wrappoly is a Stet package for polynomials in one variable, over integers that wrap around at any
width from 1 to 64 bits. It's for people who write optimizers, number scramblers and generators.

When arithmetic wraps, different formulas can agree on every input: in 8 bits, 128x² is 128x. This
package keeps each polynomial in a unique short form, so `==` says whether two compute the same
function. It also decides whether one visits every value once, and if so constructs its inverse.
For one that's fed its own output, it jumps ahead, and tells how long a seed runs before it repeats.

## Getting started
In your Stet project, add the package with `stet add PATH/TO/THIS/FOLDER local/wrappoly`. Then save
this program as src/main.stet, and run it with `stet run src/main.stet`. It compares two formulas,
and undoes a scrambler.

```stet
import local/wrappoly { Polynomial }

fn main() {
  // The width comes first, and then the coefficients from the constant term up.
  // So these are 128x^2 and 128x.
  Console.print("equal in 8 bits: {Polynomial(8, [0, 0, 128]) == Polynomial(8, [0, 128])}")

  if Polynomial(16, [0, 0, 128]).separating_input(Polynomial(16, [0, 128])) is some(x) {
    Console.print("in 16 bits they differ at {x}")
  }

  scramble = Polynomial(8, [7, 3, 16])
  if scramble.inverse() is some(unscramble) {
    Console.print("{scramble} is undone by {unscramble}")
    scrambled = scramble.evaluate(42)
    Console.print("42 becomes {scrambled}, and then {unscramble.evaluate(scrambled)} again")
    Console.print("together they make {unscramble.compose(scramble)}")
  }
}
```

It prints:

```text
equal in 8 bits: true
in 16 bits they differ at 2
16x^2 + 3x + 7 is undone by 80x^2 + 203x + 35
42 becomes 197, and then 42 again
together they make x
```

demo/main.stet is a longer example, which checks a rewrite and builds a 32-bit scrambler. In this
folder, you can build it with `stet build demo/main.stet -o tmp/demo`.

## Calls
| Call | What it gives |
|-|-|
| `Polynomial(width, coefficients)` | The polynomial with these `u64` coefficients, constant term first. There can be any number. |
| `Polynomial.from_signed(width, coefficients)` | The same, from `Int`s that may be negative |
| `Polynomial.constant(width, n)`, `Polynomial.identity(width)` | n, and x |
| `p.plus(q)`, `p.minus(q)`, `p.times(q)` | The sum, difference and product |
| `p.compose(q)` | p(q(x)), so q is applied first |
| `p.evaluate(x)` | The value at x |
| `p == q` | Whether they have the same width and agree on every input |
| `p.separating_input(q)` | The smallest input on which they differ, or none if they're equal |
| `p.is_reversible()` | Whether it visits every value once |
| `p.inverse()` | The polynomial that undoes it, or none if it isn't reversible |
| `p.repeat(count)` | The polynomial that takes `count` steps at once, for any `u64` count |
| `p.cycle(seed)` | A `Cycle`, with the `lead_in` and the cycle's `length` for the seed's stream |
| `p.has_full_period()` | Whether one cycle runs through every value |
| `p.distance(seed, target)` | The fewest steps from the seed to the target, or none if it never gets there |
| `p.width`, `p.coefficients`, `p.degree()`, `"{p}"` | Its width and its short form. Zero has no coefficients, and its degree is none. |
| `p.signed_text()` | The formula with minus signs, as in `x - 1` |

Coefficients, inputs, seeds and targets that are too wide wrap around. Polynomials of different
widths are never equal, and giving them to any other call panics. So does a width outside 1 to 64,
so check one that comes from outside with `wrappoly.Width.of(n)`. Given valid and matching widths, a
program that says `must not panic`, `must terminate` or both can make any call and be released.

A polynomial can be the key of a Map or a Set, where all the formulas for one function at one width
are the same key.

## The short form
A product of k consecutive integers is a multiple of k!. So if k! has t factors of two, then
2^(width − t) · x(x − 1)…(x − k + 1) is zero for every input. The package subtracts such
polynomials, from the highest power down, until each coefficient is below its limit.

The **limit** on the coefficient of x^k is 2^(width − t). In 8 bits that's 256 for the constant and
for x, 128 for x² and x³, and 32 for x⁴. Once t reaches the width, the term is removed. That leaves
at most 10 coefficients in 8 bits, 18 in 16, 34 in 32 and 66 in 64.

A short form's coefficients are never negative, so in 8 bits −x² becomes `127x^2 + 128x`. A formula
that's already in its short form stays as you wrote it.

## Printing
`"{p}"` prints the short form, and `p.signed_text()` prints the same function with minus signs. Both
are in mathematical notation, and leave out the width. Neither can be pasted into code, where `^` is
usually exclusive or. For `2x^2 + 7`, write `2 * x * x + 7` in arithmetic that wraps at that width.

### Minus signs
A small negative number wraps around to a large one, so minus signs are often easier to read.

| Width | `"{p}"` | `p.signed_text()` |
|-|-|-|
| 32 | `x + 4294967295` | `x - 1` |
| 8 | `2x^2 + 251x + 253` | `2x^2 - 5x - 3` |
| 8 | `128x + 129` | `128x - 127` |
| 8 | `127x^2 + 128x` | `-x^2` |

A coefficient that's more than half of its limit has the limit taken off, and one that's exactly
half stays positive.

From x² up, taking a limit off can change the function, and then the lower terms change to make up
for it. In the last row, the 128x² that was taken off is 128x, so the term in x goes. The right
value comes first, even if the text gets longer: in 8 bits, `31x^4` is `-x^4 + 64x^3 + 32x^2 - 64x`.

Like the ordinary form, this is mathematical notation, so don't paste it into code. In 32 bits,
`x^3 - x` is 6 at x = 2, but where `^` is exclusive or, that text runs and gives 3. Write out each
product, in arithmetic that wraps at the width. In Stet, that's:

```stet
fn cubic(x: u32) -> u32 { x *% x *% x -% x }
```

## Streams
A step applies the polynomial once. A seed's stream is the seed, at step 0, then its value, then the
value of that, and so on. This program, which is demo/workers.stet, checks a generator's period and
gives each of four workers its own stretch of one stream.

```stet
import local/wrappoly { Polynomial }

fn main() {
  // Being reversible isn't enough. In 32 bits, 2x^2 + x is, but this seed soon comes back.
  weak = Polynomial(32, [0, 1, 2])
  Console.print("{weak} has full period: {weak.has_full_period()}")
  Console.print("4096 comes back after {weak.cycle(4096).length} steps")

  generator = Polynomial(64, [1, 3, 2])
  seed: u64 = 42
  length = generator.cycle(seed).length
  Console.print("{generator} has full period: {generator.has_full_period()}")
  Console.print("{seed} comes back after {length} steps")

  // The stretch is odd, and far from a power of two, since values that are 2^k steps apart have
  // the same low k bits.
  workers = 4
  stretch: i128 = 1_234_567_890_123_456_789
  if stretch * workers > length { panic("the workers' stretches would overlap") }

  // Each worker draws up to `stretch` numbers: its start, and then `evaluate` of the last one.
  for worker in 0..workers {
    start = generator.repeat(u64(stretch * worker)).evaluate(seed)
    steps = generator.distance(seed, start) else panic("a start is in the stream")
    Console.print("worker {worker} starts at {start}, which is step {steps}")
  }
}
```

It prints:

```text
2x^2 + x has full period: false
4096 comes back after 128 steps
2x^2 + 3x + 1 has full period: true
42 comes back after 18446744073709551616 steps
worker 0 starts at 42, which is step 0
worker 1 starts at 14311522178659091731, which is step 1234567890123456789
worker 2 starts at 2431281009391699264, which is step 2469135780246913578
worker 3 starts at 8111777564328318877, which is step 3703703670370370367
```

The four calls work on any polynomial, reversible or not.
- **`repeat`** gives the identity for a count of 0, even for a constant. The count doesn't wrap at
  the width. To go backward, repeat the inverse.
- **`cycle`** gives two numbers. The `lead_in` is the steps before the stream first reaches a value
  that it will come back to, so it's 0 if the seed comes back. The `length` is the fewest steps
  after which that value comes back. It's an `i128`, since it can be 2^64.
- **`has_full_period`** is true if every seed's stream runs through every value. If it's false,
  check `cycle` for each seed that you use, since their lengths can differ widely.
- **`distance`** is 0 from a value to itself, and a target in the lead-in counts.

A cycle's length is always a power of two, and a lead-in is less than twice the width.

## Speed
In every build, no call searches through every value or walks a cycle. The calls on streams walk
only the lead-in, and go around the cycle by jumps of 1, 2, 4… steps.

In native code and Wasm, each of the four calls on streams answers within a hundredth of a second.
JavaScript has no such promise.

The times below are for the longest short forms, which have 66 coefficients in 64 bits.
- In a native release, a product takes a few microseconds, a composition about 7, and an inverse
  about 40. In JavaScript, expect 5 to 15 times as long, and more for the first calls.
- The slowest call on streams is `repeat`, which takes about a millisecond in a native release. In
  JavaScript, expect it to take 20 to 35 ms the first time, and 5 to 15 ms after.

## What's proved
These hold for every width, polynomial and input. The claims are on the calls themselves and in
proved.stet, and the mathematics behind them is in theory/.

**Values and the short form**
- A polynomial's value is the exact value of the formula that it was built from, wrapped to the
  width.
- A sum, a difference, a product or a composition has the value that its parts' values give.
- A short form keeps to the limits on each coefficient and on how many there are. Reducing it again
  leaves it as it is.
- No polynomial for the same function has a lower degree than its short form. One may have fewer
  terms: in 8 bits, the short form of x¹⁰ has eight.

**Equality**
- Two polynomials of one width are equal exactly when they agree on every input. If they aren't,
  `separating_input` returns the smallest input on which they differ. It evaluates at most twice for
  each coefficient of the longer short form.
- In a Map or a Set, two polynomials are the same key exactly when they're equal.

**Inverses**
- `is_reversible` is true exactly when the polynomial visits every value, and none twice. It
  evaluates the polynomial at most twice.
- `inverse` returns a polynomial exactly when `is_reversible` is true, and composing the two in
  either order gives `Polynomial.identity(width)`.

**Printing**
- Both printed forms give the polynomial's value, when you read `^` as a power and wrap the answer
  to the width. Equal polynomials print alike, in either form.
- The ordinary form has no minus sign, and has the short form's exact value, before any wrapping.
- With minus signs, no coefficient is larger in size than half of its limit, and one that's exactly
  half is positive.

**Streams**
- `p.repeat(n)` gives, for every input, what n single steps give. It equals n copies composed one at
  a time, and composing it with the inverse's repeat, in either order, gives the identity.
- A lead-in, a cycle length and a distance are the counts that single steps would give, and a
  distance is none exactly when no number of steps reaches the target. A cycle length is a power of
  two, and a lead-in is less than twice the width.
- `has_full_period` is true exactly when every seed's stream reaches every value.

**Widths and panics**
- `Width.of` accepts exactly 1 to 64, and polynomials of different widths are never equal.
- Every call in the table ends, and none panics, given valid and matching widths and enough memory.

The proofs rely on Stet's standard library, and on definitions of what a formula and a stream mean:
`value` and `wrapped` in theory/, the reader of formulas in theory/notation.stet, and the words in
definitions.stet. They show that a call ends, and not how soon. The two limits on evaluations count
only calls of the evaluating functions in core/arithmetic.stet, so they'd miss a search that did its
own arithmetic.

That a width is from 1 to 64, and that two polynomials' widths match, is checked at run time. Tests
try each call that should panic.

## What's only tested
- A program with `must not panic` or `must terminate` can be released. Its release makes its own
  proof of those, so test/strict_callers.sh adds the package to another project, and releases
  programs that make every call, together and one at a time, on any inputs.
- The arithmetic, `inverse` and the calls on streams don't search every value or walk a cycle. They
  run at every width under a limit on CPU time, which could miss a search at a small width.
- The four calls on streams each take less than a hundredth of a second in native code and Wasm, and
  less than a tenth in JavaScript. test/timing.stet takes the best of 20 calls, on two 64-bit
  polynomials of the highest degree. First calls and the other times under Speed were measured by
  hand, with node 22 for Wasm and JavaScript.
- Both printed forms are laid out as shown, so each power appears once, highest first.
- With minus signs, the lower terms change only where the function needs them to.
- Both programs on this page print what's shown, and the function under Minus signs computes its
  formula.

The tests also compare the package with a plain model, on every input at up to 8 bits and on samples
at wider ones.
