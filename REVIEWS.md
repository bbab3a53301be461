# Reviews

## 2027-01-09, at 14b0bf2
No bug found.

### What I tried
All of it was from a separate project that imports the package.
- 17,936 cases over all 64 widths, against a big-integer model in Python. They cover reducing,
  arithmetic, composition, equality, Set keys, inverses, streams and both printed forms. They
  include every cubic of up to 3 bits, coefficients at and next to each limit and half of it, equal
  pairs in disguise, pairs that first differ at 65, and seeds and targets that are too wide. All
  agreed.
- Streams were walked in 13,237 of those cases. In 1,156 that were too long to walk, the answers
  were checked by jumps worked out another way. For the rest, only nearby targets and the verdict on
  full period were checked.
- Ten million coefficients reduce in 0.3 s, in linear time. Sets of 300,000 patterned keys take
  about 0.1 s at most. On 300 random polynomials of degree 65 in 64 bits, the slowest call on
  streams took 0.95 ms, as the best of three runs. No call searches, at any width.
- The compiler refuses to let a caller forge or edit a Polynomial. A width of 65 and mixed widths
  panic, as README.md says, and both of its programs print what's shown.

### For the owner to decide
README.md or NOTES.md names both of these, so neither is counted as a bug.
1. **With minus signs, the lower terms can change.** This is the open question in NOTES.md. In 8
   bits, `31x^4` prints as `-x^4 + 64x^3 + 32x^2 - 64x`, where the ticket's rule gives `-x^4`. The
   printed one is right: at x = 1 it's 31, and `-x^4` is 255. But it's longer, and someone who
   expects the ticket's text will be surprised. The two differed in 8,629 of my cases, and only
   where the ticket's text was another function. I'd keep it as it is.
2. **A formula with minus signs can give a wrong answer when it's pasted into code.** In 32 bits,
   `x^3 - x` is 6 at x = 2. Pasted into Python it runs and gives 3, since `^` is exclusive or.
   Mathematical notation was settled for the ordinary form, and README.md warns of `^` there. But
   the ticket and README.md both offer `signed_text` for use in code. Is that warning enough?

## 2027-01-09, at 90354aa
No bug found. This review looked where the one above didn't.

### What I tried
The callers were separate projects that added the package as README.md says.
- **Long streams with known answers.** 2,000 polynomials over all 64 widths, each made of one line
  on the even inputs and another on the odd ones, and disguised by a random permutation. A Python
  model works out their cycles, repeats, inverses and distances from the lines. 659 had a cycle
  longer than 2^32, and 108 of those had a lead-in too. Of their targets, 503 were over 2^24 steps
  away and 156 were out of reach. Each was also combined with a `from_signed` polynomial of up to
  140 coefficients, such as the least and greatest Int, which was printed both ways. All agreed.
- **Other builds.** Those cases gave the same answers in a development, a plain, a `--min` and a
  release build, in Wasm, and in a plain and a release build for JavaScript. In both releases, bad
  widths panic in every constructor, and mixed widths in all five calls, even with the answer unused.
- **Life in another program.** 400 tasks that shared one generator each got the right distance. A
  caller can prove its own claim about `inverse`. JSON and bytes refuse a Polynomial when the program
  is checked, so a bad one can't be read in. `stet prove deps` and the package's `stet release` pass.

### For the owner to decide
Neither gives a wrong answer or a panic, so neither is counted as a bug. The two above still stand.
1. **A program with `must not panic` or `must terminate` can't be released if it calls `distance`.**
   README.md says that every call is proved to end and not to panic, so a user would expect this to
   ship. It builds, and rightly prints 2:

   ```stet
   must not panic

   import local/wrappoly { Polynomial }

   fn main() { Console.print("{Polynomial(8, [7, 3, 16]).distance(0, 44) else 0}") }
   ```

   But `stet release` refuses it, even with `--thorough` or after `stet prove deps`: "`distance` may
   panic", at wrappoly.stet:412. With `must terminate`, it can't prove that the loop at line 404
   ends, and says that the package's author needs to fix it. The other three calls on streams, the
   arithmetic, `inverse` and printing all pass under both lines, and `must only panic explicitly`
   accepts `distance`. I'd have this mended, or else named in README.md.
2. **Built as JavaScript, `repeat` can miss rule 11's hundredth of a second.** In 64 bits, I repeated
   `x^65 + 3x^3 + x + 1` 2^64 − 1 times, in a `stet release --js` build on node 22. Over five runs,
   the first call took 26 to 30 ms, and the next four 10 to 15 ms each. Native code took about 1 ms.
   test/timing.stet still passes as JavaScript, at 7 ms for the best of 20, and in Wasm at 1.4 ms.
   Neither NOTES.md nor README.md says which builds its times are for. I'd say native code and Wasm.
