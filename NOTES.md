# Notes

## Open questions about the spec
- **How wide may a polynomial be?** SPEC.md says "a chosen bit width", and gives no range. Every
  width from 1 to 64 is allowed, since values are `u64`s, the widest unsigned integers that Stet has
  built in. A width of 128 would need another type for inputs and coefficients.
- **Which short form?** The factorials give one in ordinary powers of x, and another in falling
  powers such as x(x - 1)(x - 2). The package uses ordinary powers, so that a formula that's already
  short stays as its author wrote it.
- **What if two widths meet?** SPEC.md says that unequal polynomials get a separating input, and
  doesn't mention different widths. They're never equal, even the constant 5 in 8 bits and in 16, and
  `separating_input` panics on them, as the arithmetic does. It could return a failure instead, which
  every caller would have to handle.
- **Should the printed form work as code?** SPEC.md doesn't ask for one. It's mathematical notation,
  without the width. Pasted into Python, `x^3 + x` runs and gives 7 at x = 2, where the polynomial
  gives 10, since `^` is exclusive or. README.md warns of this. Printing `x*x*x + x` would be safe to
  paste, but long at a high degree.

## Rules that must always hold
1. Reducing my polynomial never changes what it gives for any input.
2. A sum, a difference, a product or a composition gives, for every input, what I'd get by working
   out its parts and combining their answers with wrapping arithmetic.
3. Two polynomials of one width compare equal exactly when they agree on every input.
4. If they aren't equal, I'm given an input on which they really differ.
5. A polynomial is called reversible exactly when it visits every value once, and I don't have to
   wait for every value to be tried.
6. Every reversible polynomial has an inverse, and composing the two, in either order, reduces to
   the identity. No other polynomial is given one.
7. If I work out the printed formula with wrapping arithmetic, I get the polynomial's value for
   every input.
8. In a Map or a Set, two polynomials are the same key exactly when they compare equal.
9. I never get a polynomial whose width is outside 1 to 64, or an answer that mixes two widths.
