// Terms for claims about a word that holds eight bytes or digits, the first in its lowest bits.

pub spec fn byte_of(word: u64, i: Int) -> u8 {
  require 0 <= i < 8

  u8.wrap(word >> (8 * i))
}

pub spec fn are_digits(word: u64) -> Bool {
  every i in 0..8 { byte_of(word, i) <= 9 }
}

// The number that the first `count` bytes spell, as digits.
pub spec fn value_in(word: u64, count: Int) -> Int {
  require count <= 8

  if count <= 0 { 0 } else { 10 * value_in(word, count - 1) + byte_of(word, count - 1) }
}

pub spec fn value_of(word: u64) -> Int {
  opaque

  value_in(word, 8)
}
