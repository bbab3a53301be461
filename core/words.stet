// Arithmetic on words of a chosen width.
//
// Every width is worked out in a u64. The low bits of a sum or a product depend only on the low
// bits of its operands, so it's enough to drop the high bits at the end.

part proofs/words

import ../theory/divisibility { congruent, wrapped }

pub const max_width = 64
pub const minus_one: u64 = 0xffff_ffff_ffff_ffff

pub type Width = Int where 1 <= it <= max_width

// Returns the word modulo 2^count.
pub fn low_bits(word: u64, count: Int) -> u64 {
  require 0 <= count <= max_width
  claim result == wrapped(count, word)

  if count == max_width { word } else { word & ((1 << count) - 1) }
}

// Returns the word whose product with this odd one wraps around to 1.
pub fn odd_inverse(odd: u64) -> u64 {
  require odd % 2 == 1
  claim congruent(64, odd * result, 1)

  // Newton's method. Each pass doubles the number of low bits that are right, from 1 up to 64.
  var inverse: u64 = 1
  for pass in 0..6 {
    proof inverse_gets_closer(odd, inverse, 1 << pass)
    inverse *%= 2 -% odd *% inverse
  }

  inverse
}
