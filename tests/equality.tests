import wrappoly { Polynomial, Width }
import ./model { Narrow }
import ./samples { overlong }

test "128x^2 and 128x agree in 8 bits, and not in 9" {
  expect Polynomial(8, [0, 0, 128]) == Polynomial(8, [0, 128])
  expect Polynomial(8, [0, 0, 128]).separating_input(Polynomial(8, [0, 128])) is none
  expect Polynomial(9, [0, 0, 128]).separating_input(Polynomial(9, [0, 128])) == 2
}

test "64x^2 + 192x is zero at 0 and 1 in 8 bits, and not at 2" {
  (p, zero) = (Polynomial(8, [0, 192, 64]), Polynomial(8, []))
  expect p != zero and p.separating_input(zero) == 2
}

fn check_against_every_input(width: Narrow, left: [u64], right: [u64]) {
  first = model.inputs(width)
    .first_where(x => model.value(width, left, x) != model.value(width, right, x))
  expect Polynomial(width, left).separating_input(Polynomial(width, right)) == first
  expect (Polynomial(width, left) == Polynomial(width, right)) == (first is none)
}

test "the separating input is the first that differs" (width: Narrow, left: [u64], right: [u64]) {
  check_against_every_input(width, left, right)
}

test "every pair of cubics in 2 bits" {
  cubics = samples.all_lists(2, 4)
  for left in cubics {
    for right in cubics { check_against_every_input(2, left, right) }
  }
}

// Random polynomials nearly always differ at 0. Adding x(x - 1)…(x - k + 1) hides the difference
// until k, where it's k!.
test "a difference is found however late it first shows" (width: Width, seed: u64) {
  p = Polynomial(width, samples.random_words(seed, overlong))
  var falling = Polynomial.constant(width, 1), factorial: u64 = 1
  for k in 0..overlong {
    q = p.plus(falling)
    if model.wrapped(width, factorial) == 0 {
      expect p == q and p.separating_input(q) is none
    } else {
      expect p != q and p.separating_input(q) == u64(k)
    }

    falling = falling.times(Polynomial.from_signed(width, [-k, 1]))
    factorial *%= u64(k + 1)
  }
}
