// Turns integers back into the text that they were read from.

import cpu/simd512
import ./texts { Texts, ascii_texts }

const lanes = 16
const zeros: u64 = 0x3030_3030_3030_3030
const word_limit = 100_000_000

// One that `is_missing` is empty. Such a number is always 0.
pub simd fn spell_integers(numbers: [Int], is_missing: fn(Size) -> Bool) -> Texts {
  simd512.enable()
  digits = eight_digits_of(numbers)
  var joined = List<u8>(), ends = List.filled(numbers.size + 1, 0)
  joined.reserve(8 * numbers.size)
  for row in 0..numbers.size {
    word = digits.load_le64(8 * row)
    if word != 0 {
      leading = word.trailing_zeros() / 8
      end = joined.size + 8 - leading
      joined.put_le64((word | zeros) >> (8 * leading))
      joined.truncate(end)
    } else if not is_missing(row) {
      joined.extend_number(numbers[row], 10)
    }

    ends[row + 1] = joined.size
  }

  ascii_texts(joined.ascii() else panic("digits are ASCII"), ends)
}

// Has a byte from 0 to 9 for each of a number's eight digits, or zeros if it's negative or longer.
// Each number is split into fours, then pairs, then digits.
inline fn eight_digits_of(numbers: [Int]) -> List<u8> {
  var all = List<u8>()
  all.reserve_exact(8 * numbers.size.round_up(lanes))
  for group in numbers.chunks(lanes) {
    var padded = [0; lanes], eights = [u32(0); lanes]
    if group.size == lanes {
      padded[..].copy_from(group)
    } else {
      padded[..group.size].copy_from(group)
    }

    for k in 0..lanes {
      eights[k] = if 0 <= padded[k] < word_limit { u32(padded[k]) } else { 0 }
    }

    var split = [u32(0); lanes], fours = [u16(0); 2 * lanes]
    for k in 0..lanes {
      split[k] = (eights[k] / 10_000) | ((eights[k] % 10_000) << 16)
    }

    for i in 0..2 * lanes { fours[i] = u16((split[i / 2] >> (16 * (i % 2))) & 0xffff) }
    var high = [u16(0); 2 * lanes], low = [u16(0); 2 * lanes], pairs = [u16(0); 4 * lanes]
    for i in 0..2 * lanes { (high[i], low[i]) = (fours[i] / 100, fours[i] % 100) }
    for i in 0..4 * lanes {
      pairs[i] = if i % 2 == 0 { high[i / 2] } else { low[i / 2] }
    }

    var digits = [u8(0); 8 * lanes]
    for i in 0..4 * lanes { pairs[i] = (pairs[i] / 10) | ((pairs[i] % 10) << 8) }
    for i in 0..8 * lanes { digits[i] = u8((pairs[i / 2] >> (8 * (i % 2))) & 0xff) }
    all.extend(digits)
  }

  all
}
