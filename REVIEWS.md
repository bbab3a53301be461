# Reviews

## 2027-01-09, at 14b0bf2
No bug found.

### What I tried
All of it was from a separate project that imports the package.
- 17,936 cases over all 64 widths, against a big-integer model in Python. They cover reducing,
  arithmetic, composition, equality, Set keys, inverses, streams and both printed forms. They
  include every cubic of up to 3 bits, coefficients at and next to each limit and half of it, equal
  pairs in disguise, pairs that first differ at 65, and seeds and targets that are too wide. All
  agreed.
- Streams were walked in 13,237 of those cases. In 1,156 that were too long to walk, the answers
  were checked by jumps worked out another way. For the rest, only nearby targets and the verdict on
  full period were checked.
- Ten million coefficients reduce in 0.3 s, in linear time. Sets of 300,000 patterned keys take
  about 0.1 s at most. On 300 random polynomials of degree 65 in 64 bits, the slowest call on
  streams took 0.95 ms, as the best of three runs. No call searches, at any width.
- The compiler refuses to let a caller forge or edit a Polynomial. A width of 65 and mixed widths
  panic, as README.md says, and both of its programs print what's shown.

### For the owner to decide
README.md or NOTES.md names both of these, so neither is counted as a bug.
1. **With minus signs, the lower terms can change.** This is the open question in NOTES.md. In 8
   bits, `31x^4` prints as `-x^4 + 64x^3 + 32x^2 - 64x`, where the ticket's rule gives `-x^4`. The
   printed one is right: at x = 1 it's 31, and `-x^4` is 255. But it's longer, and someone who
   expects the ticket's text will be surprised. The two differed in 8,629 of my cases, and only
   where the ticket's text was another function. I'd keep it as it is.
2. **A formula with minus signs can give a wrong answer when it's pasted into code.** In 32 bits,
   `x^3 - x` is 6 at x = 2. Pasted into Python it runs and gives 3, since `^` is exclusive or.
   Mathematical notation was settled for the ordinary form, and README.md warns of `^` there. But
   the ticket and README.md both offer `signed_text` for use in code. Is that warning enough?
