// Turns integers back into the text that they were read from.

part spelling_laws

import cpu/simd512
import ./fields { has_missing_bit, is_missing_in }
import ./offsets { max_span }
import ./texts { Texts, ascii_texts, part_of }
import ./words { are_digits, byte_of, value_in, value_of }

// A vector holds this many numbers of up to eight digits.
const vector_numbers = 16

const zeros: u64 = 0x3030_3030_3030_3030
const word_limit = 100_000_000

pub spec fn spelling_of(number: Int, is_missing: Bool) -> List<u8> {
  if number == 0 and is_missing { [] } else { signed_decimal(number) }
}

// One that has a bit in `missing` is empty. Such a number is always 0.
pub simd fn spell_integers(numbers: [Int], missing: [u64]) -> Texts {
  require numbers.size <= 2 * max_span

  claim every row, number in numbers {
    result.bytes_at(row) == spelling_of(number, is_missing_in(missing, row))
  }

  claim never panics

  simd512.enable()
  digits = eight_digits_of(numbers)
  var joined = List<u8>(), ends = List.filled(numbers.size + 1, 0)
  joined.reserve(8 * numbers.size)
  for row in 0..numbers.size {
    invariant ends.size == numbers.size + 1 and ends[row] == joined.size and joined.size <= 20 * row
    invariant (every byte in joined { byte < 128 })
      and every end in ends { 0 <= end <= joined.size }
    invariant every i in 0..row {
      part_of(joined, ends[i], ends[i + 1]) == spelling_of(numbers[i], is_missing_in(missing, i))
    }

    proof loading_gives_digits(digits, row, numbers[row])
    add_spelling(edit joined, numbers[row], digits.load_le64(8 * row), missing, row)
    ends[row + 1] = joined.size
  }

  ascii_texts(joined.ascii() else panic("digits are ASCII"), ends)
}

// `word` has the number's eight digits.
inline fn add_spelling(edit joined: List<u8>, number: Int, word: u64, missing: [u64], row: Size) {
  spec spelling = spelling_of(number, is_missing_in(missing, row))
  proved require joined.size <= 40 * max_span
    and are_digits(word)
    and value_of(word) == if_short(number)

  claim joined == old joined + spelling
    and spelling.size <= 20
    and every byte in spelling { byte < 128 }
  claim never panics

  proof digits_spell_their_value(word)
  if word != 0 {
    leading = word.trailing_zeros() / 8
    end = joined.size + 8 - leading
    joined.put_le64(spelled(word))
    joined.truncate(end)
  } else if number != 0 or not has_missing_bit(missing, row) {
    joined.extend_number(number, 10)
  }
}

// Turns digits into their characters, and drops the leading zeros.
inline fn spelled(word: u64) -> u64 { (word | zeros) >> (8 * (word.trailing_zeros() / 8)) }

// Has a byte from 0 to 9 for each of a number's eight digits, or zeros if it's negative or longer.
inline fn eight_digits_of(numbers: [Int]) -> List<u8> {
  proved require numbers.size <= 2 * max_span

  claim result.size == 8 * numbers.size.round_up(vector_numbers)
  claim every i in 0..8 * numbers.size { result[i] == digit_in(if_short(numbers[i / 8]), i % 8) }
  claim never panics

  var all = List<u8>()
  all.reserve_exact(8 * numbers.size.round_up(vector_numbers))
  for first in 0..numbers.size by vector_numbers {
    var padded = [0; vector_numbers]
    if first + vector_numbers <= numbers.size {
      padded[..].copy_from(numbers[first..first + vector_numbers])
    } else {
      padded[..numbers.size - first].copy_from(numbers[first..])
    }

    all.extend(digits_of(padded))
  }

  all
}

// Each number is split into fours, then pairs, then digits.
inline fn digits_of(numbers: [Int; vector_numbers]) -> [u8; 8 * vector_numbers] {
  claim every i in 0..8 * vector_numbers { result[i] == digit_in(if_short(numbers[i / 8]), i % 8) }
  claim never panics

  var eights = [u32(0); vector_numbers]
  for k in 0..vector_numbers {
    eights[k] = if 0 <= numbers[k] < word_limit { u32(numbers[k]) } else { 0 }
  }

  var split = [u32(0); vector_numbers], fours = [u16(0); 2 * vector_numbers]
  for k in 0..vector_numbers {
    split[k] = (eights[k] / 10_000) | ((eights[k] % 10_000) << 16)
  }

  for i in 0..2 * vector_numbers { fours[i] = u16((split[i / 2] >> (16 * (i % 2))) & 0xffff) }

  var high = [u16(0); 2 * vector_numbers]
  var low = [u16(0); 2 * vector_numbers]
  var pairs = [u16(0); 4 * vector_numbers]
  for i in 0..2 * vector_numbers { (high[i], low[i]) = (fours[i] / 100, fours[i] % 100) }

  for i in 0..4 * vector_numbers {
    invariant every j in 0..i {
      pairs[j] == pair_in(if_short(numbers[j / 4]), j % 4) and pairs[j] < 100
    }

    pairs[i] = if i % 2 == 0 { high[i / 2] } else { low[i / 2] }
  }

  var both = [u16(0); 4 * vector_numbers], digits = [u8(0); 8 * vector_numbers]
  for i in 0..4 * vector_numbers {
    invariant every j in 0..i { both[j] == pairs[j] / 10 + pairs[j] % 10 * 0x100 }

    both[i] = (pairs[i] / 10) | ((pairs[i] % 10) << 8)
  }

  for i in 0..8 * vector_numbers { digits[i] = u8((both[i / 2] >> (8 * (i % 2))) & 0xff) }

  digits
}
