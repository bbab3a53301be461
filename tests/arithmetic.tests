import wrappoly { Polynomial, Width }
import ./model { Narrow }
import ./samples { overlong }

test "(x + 1)(x - 1) is x^2 - 1" {
  x = Polynomial.identity(16)
  one = Polynomial.constant(16, 1)
  expect x.plus(one).times(x.minus(one)) == Polynomial.from_signed(16, [-1, 0, 1])
}

test "a sum's carry out of a coefficient's bits moves to a lower term" {
  half = Polynomial(8, [0, 0, 64])
  expect half.plus(half).coefficients == [0, 128]
}

test "the product of 66 consecutive numbers is the first to wrap to zero in 64 bits" {
  var product = Polynomial.constant(64, 1)
  for k in 0..66 {
    expect product.degree() == k
    product = product.times(Polynomial.from_signed(64, [-k, 1]))
  }

  expect product.degree() is none
}

fn check_at(width: Width, left: [u64], right: [u64], inputs: [u64]) {
  p = Polynomial(width, left)
  q = Polynomial(width, right)
  (sum, difference, product) = (p.plus(q), p.minus(q), p.times(q))
  for x in inputs {
    (a, b) = (model.value(width, left, x), model.value(width, right, x))
    expect sum.evaluate(x) == model.wrapped(width, a +% b)
    expect difference.evaluate(x) == model.wrapped(width, a -% b)
    expect product.evaluate(x) == model.wrapped(width, a *% b)
  }
}

test "arithmetic is right for every input" (width: Narrow, left: [u64], right: [u64]) {
  check_at(width, left, right, model.inputs(width))
}

test "arithmetic is right for long polynomials" (width: Width, seed: u64, m: u8, n: u8) {
  left = samples.random_words(seed, m)
  right = samples.random_words(seed +% 1, n)
  check_at(width, left, right, samples.random_words(seed +% 2, 4))
}

test "different routes to one function reach one form" (width: Width, seed: u64) {
  p = Polynomial(width, samples.random_words(seed, overlong))
  q = Polynomial(width, samples.random_words(seed +% 1, overlong))
  expect p.plus(q).times(p.minus(q)) == p.times(p).minus(q.times(q))
  expect p.minus(p) == Polynomial(width, [])
}
