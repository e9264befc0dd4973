// Turns integers back into the text that they were read from.

import cpu/simd512
import ./texts { Texts, ascii_texts }

const zeros: u64 = 0x3030_3030_3030_3030
const word_limit = 100_000_000

// One that `is_missing` is empty. Such a number is always 0.
pub simd fn spell_integers(numbers: [Int], is_missing: fn(Size) -> Bool) -> Texts {
  simd512.enable()
  words = numbers.map(number => digits_of(if 0 <= number < word_limit { u32(number) } else { 0 }))
  var joined = List<u8>(), ends = List.filled(numbers.size + 1, 0)
  joined.reserve(8 * numbers.size)
  for row, word in words {
    if word != 0 {
      leading = word.trailing_zeros() / 8
      end = joined.size + 8 - leading
      joined.put_le64((word | zeros) >> (8 * leading))
      joined.truncate(end)
    } else if not is_missing(row) {
      joined.extend_number(numbers[row], 10)
    }

    ends[row + 1] = joined.size
  }

  ascii_texts(joined.ascii() else panic("digits are ASCII"), ends)
}

// Has a byte for each of eight digits, with the most significant lowest. It splits the number into
// fours, then pairs, then digits, and each product and shift is a division that's exact in range.
inline fn digits_of(number: u32) -> u64 {
  fours = u64(number / 10_000) | (u64(number % 10_000) << 32)
  hundreds = ((fours *% 10_486) >> 20) & 0x0000_007f_0000_007f
  pairs = ((fours -% hundreds *% 100) <<% 16) | hundreds
  tens = ((pairs *% 103) >> 10) & 0x000f_000f_000f_000f
  ((pairs -% tens *% 10) <<% 8) | tens
}
