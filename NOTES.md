# Notes

## Rules that must always hold
1. Reducing my polynomial never changes what it gives for any input.
2. A sum, a difference, a product or a composition gives, for every input, what I'd get by working
   out its parts and combining their answers with wrapping arithmetic.
3. Two polynomials of one width compare equal exactly when they agree on every input.
4. If they aren't equal, I'm given an input on which they really differ.
5. A polynomial is called reversible exactly when it visits every value once, and I don't have to
   wait for every value to be tried.
6. Every reversible polynomial has an inverse, and composing the two, in either order, reduces to
   the identity. No other polynomial is given one.
7. If I work out the printed formula with wrapping arithmetic, I get the polynomial's value for
   every input. That holds with minus signs too.
8. In a Map or a Set, two polynomials are the same key exactly when they compare equal.
9. I never get a polynomial whose width is outside 1 to 64, or an answer that mixes two widths.
10. A repeat, a lead-in, a cycle length, a verdict on full period and a distance are each just what
    I'd find by taking one step at a time and counting, for any polynomial, reversible or not.
11. None of those fails or panics, and in no build do I wait for a cycle to be walked.
    In native code and Wasm, each answers within a hundredth of a second, even in 64 bits and at
    the highest degree.
12. A repeated polynomial keeps every rule that the others keep. It compares equal to that many
    copies composed by hand, and repeating the inverse as many times undoes it.
13. With minus signs, no coefficient that I see is larger in size than half of its limit. One that's
    exactly half is positive.
14. Equal polynomials print alike, either way, and printing never fails or panics.
15. If my program must not panic, must terminate, or both, no call of this package keeps me from
    releasing it, given valid and matching widths. That takes no option or step beyond `stet add`.
16. With minus signs, the lower terms change where the function needs them to, even if the text gets
    longer. The right value comes first.

## Other rules
- A formula that's already in its short form stays as its author wrote it.
