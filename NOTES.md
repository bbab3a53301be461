# Notes

## Rules that must always hold
1. **Reducing** my polynomial never changes what it gives for any input.
2. **Arithmetic.** A sum, a difference, a product or a composition gives, for every input, what I'd
   get by working out its parts and combining their answers with wrapping arithmetic.
3. **Equality.** Two polynomials of one width compare equal exactly when they agree on every input,
   and otherwise I'm given an input on which they really differ. In a Map or a Set, two polynomials
   are the same key exactly when they compare equal.
4. **Inverses.** A polynomial is called reversible, and given an inverse, exactly when it visits
   every value once. Composing the two, in either order, reduces to the identity.
5. **Printing.** If I work out either printed formula with wrapping arithmetic, I get the
   polynomial's value for every input, and equal polynomials print alike. With minus signs, no
   coefficient is larger in size than half of its limit, and one that's exactly half is positive.
   The lower terms then change where the function needs them to, even if the text gets longer.
6. **Streams.** A repeat, a lead-in, a cycle length, a verdict on full period and a distance are
   each just what I'd find by taking one step at a time and counting, for any polynomial, reversible
   or not. A repeated polynomial keeps every rule that the others keep. It compares equal to that
   many copies composed by hand, and repeating the inverse as many times undoes it.
7. **Widths.** I never get a polynomial whose width is outside 1 to 64, or an answer that mixes two
   widths.
8. **Waiting.** Reversibility is decided without trying every value, and in no build does a call on
   streams walk a cycle. In native code and Wasm, each answers within a hundredth of a second, even
   in 64 bits and at the highest degree.
9. **No panics.** Given valid and matching widths, no call fails or panics. If my program must not
   panic, must terminate, or both, no call keeps me from releasing it, and that takes no option or
   step beyond `stet add`.
