import sim
import tasks
import wrappoly { Polynomial, Width }

// The last three become 8 if they're cut down to 8 or 32 bits, or lose their sign.
const bad_widths = [0, 65, -1, 128, Int.min_value(), Int.max_value(), 264, (1 << 32) + 8, -8]

test "Width.of accepts 1 to 64, and nothing else" {
  for n in -300..=300 {
    expect Width.of(n) == if 1 <= n <= 64 { some(n) } else { none }
  }

  for n in bad_widths { expect Width.of(n) is none }
}

type Constructor = new | empty | from_signed | constant | identity

fn build(constructor: Constructor, width: Int) -> Polynomial {
  match constructor {
    :new => Polynomial(width, [7, 3, 2])
    :empty => Polynomial(width, [])
    :from_signed => Polynomial.from_signed(width, [-1, 1])
    :constant => Polynomial.constant(width, 1)
    :identity => Polynomial.identity(width)
  }
}

test "every constructor takes every width from 1 to 64" {
  constructor = each(Constructor.all)
  for width in 1..=64 { expect build(constructor, width).width == width }
}

test "every constructor panics at any other width" {
  (constructor, width) = (each(Constructor.all), each(bad_widths))
  sim.allow_panics(1)
  expect tasks.isolated(() => build(constructor, width)) fails tasks.StopReport {
    reason: :panic,
    ..,
  }
}

// Zero and the identity have the same coefficients at every width.
test "polynomials of different widths are never equal" {
  constructor = each(Constructor.all)
  for a in 1..=64 {
    for b in 1..=64 {
      expect (build(constructor, a) == build(constructor, b)) == (a == b)
    }
  }
}

type Call = plus | minus | times | compose | separating_input

test "polynomials of different widths can't be combined" {
  (call, constructor) = (each(Call.all), each(Constructor.all))
  (a, b) = each((8, 16), (16, 8), (63, 64), (64, 1))
  (p, q) = (build(constructor, a), build(constructor, b))
  sim.allow_panics(1)
  expect tasks.isolated(() => match call {
    :plus => _ = p.plus(q)
    :minus => _ = p.minus(q)
    :times => _ = p.times(q)
    :compose => _ = p.compose(q)
    :separating_input => _ = p.separating_input(q)
  }) fails tasks.StopReport { reason: :panic, .. }
}
