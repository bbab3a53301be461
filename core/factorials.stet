// The falling powers x(x - 1)…(x - k + 1), and the powers of two that they hide.
//
// A product of k consecutive integers is a multiple of k!. So if k! has t factors of two, then
// 2^(width - t) times the falling power of degree k is zero for every input.

part proofs/factorials

import ../theory/divisibility { congruent, divides }
import ../theory/falling { factorial, falling }
import ../theory/formulas { value }
import ./arithmetic
import ./words { Width, max_width, odd_inverse }

// 66! is the first factorial that's a multiple of 2^64, so no width needs a higher falling power.
pub const max_falling_degree = 66

pub type FallingPower {
  // Its coefficients modulo 2^64. The last is 1.
  pub readonly terms: List<u64>,

  // How many times two divides the factorial of its degree.
  pub readonly twos: Int,

  // The inverse, modulo 2^64, of what's left of that factorial without its twos.
  pub readonly odd_part_inverse: u64,
}

// Whether the fields hold what their comments say.
pub spec fn FallingPower.is_right(self) -> Bool {
  degree = @terms.size - 1
  @terms.last() == 1
    and (every x: u64 { congruent(64, value(@terms, x), falling(x, degree)) })
    and @twos >= 0
    and divides(1 << @twos, factorial(degree))
    and congruent(64, factorial(degree) * @odd_part_inverse, 1 << @twos)
}

const falling_powers: List<FallingPower> = all_falling_powers()

pub fn falling_power(degree: Int) -> read FallingPower {
  require 0 <= degree <= max_falling_degree
  claim result.terms.size == degree + 1 and result.is_right()
  claim if degree >= 2 { result.twos >= 1 }
  claim if degree == max_falling_degree { result.twos >= max_width }

  proof row_is_right(degree)
  falling_powers[degree]
}

// Returns the first n whose factorial is a multiple of 2^width. A short form has at most n
// coefficients, and a polynomial's values at the first n inputs settle all its others.
pub fn max_size(width: Width) -> Size {
  claim result <= max_falling_degree and congruent(width, factorial(result), 0)
  claim every k in 0..result { falling_power(k).twos < width }

  proof twos_never_fall()
  size = falling_powers.partition_point(power => power.twos < width)
  proof factorial_wraps_to_zero(width, size)
  size
}

fn all_falling_powers() -> List<FallingPower> {
  var powers = List<FallingPower>()
  var power = FallingPower { terms: [1], twos: 0, odd_part_inverse: 1 }
  for degree in 1..max_falling_degree + 1 {
    powers.push(power)
    twos = u64(degree).trailing_zeros()
    power = FallingPower {
      terms: arithmetic.product(power.terms, [u64.wrap(1 - degree), 1]),
      twos: power.twos + twos,
      odd_part_inverse: power.odd_part_inverse *% odd_inverse(u64(degree) >> twos),
    }
  }

  powers + [power]
}
