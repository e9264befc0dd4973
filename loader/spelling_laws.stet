// Why eight digits in a word spell their number as it would be printed.

part of spelling

spec fn if_short(number: Int) -> Int {
  if 0 <= number < word_limit { number } else { 0 }
}

// These count from the most significant of a number's eight digits.
spec fn four_in(number: Int, i: Int) -> Int {
  if i == 0 { number / 10_000 } else { number % 10_000 }
}

spec fn pair_in(number: Int, i: Int) -> Int {
  if i % 2 == 0 { four_in(number, i / 2) / 100 } else { four_in(number, i / 2) % 100 }
}

spec fn digit_in(number: Int, i: Int) -> Int {
  if i % 2 == 0 { pair_in(number, i / 2) / 10 } else { pair_in(number, i / 2) % 10 }
}

spec fn bytes_in(word: u64) -> List<u8> {
  claim result.size == 8 and every i in 0..8 { result[i] == byte_of(word, i) }

  [
    u8.wrap(word),
    u8.wrap(word >> 8),
    u8.wrap(word >> 16),
    u8.wrap(word >> 24),
    u8.wrap(word >> 32),
    u8.wrap(word >> 40),
    u8.wrap(word >> 48),
    u8.wrap(word >> 56),
  ]
}

proof fn loading_gives_digits(digits: [u8], row: Int, number: Int) {
  require 0 <= row, 8 * row + 8 <= digits.size <= 1 << 48
  require every i in 8 * row..8 * row + 8 { digits[i] == digit_in(if_short(number), i % 8) }

  spec word = digits.load_le64(8 * row)

  claim are_digits(word) and value_of(word) == if_short(number)
}

proof fn spelling_by_byte(word: u64, i: Int) {
  require word != 0, are_digits(word), 0 <= i < 8

  spec leading = word.trailing_zeros() / 8

  claim 0 <= leading < 8 and byte_of(word, leading) != 0
  claim if i < leading {
    byte_of(word, i) == 0
  } else {
    byte_of(spelled(word), i - leading) == byte_of(word, i) + '0'
  }
}

proof fn spelling_keeps_value(word: u64, size: Int) {
  require word != 0, are_digits(word), 0 <= size <= 8

  spec leading = word.trailing_zeros() / 8

  claim value_in(word, size)
    == value_of_digits(bytes_in(spelled(word))[..max(size - leading, 0)], 10)

  if size > 0 {
    spelling_keeps_value(word, size - 1)
    spelling_by_byte(word, size - 1)
    if size > leading {
      prove bytes_in(spelled(word))[..size - leading][..size - leading - 1]
        == bytes_in(spelled(word))[..size - leading - 1]
    }
  }
}

proof fn digits_spell_their_value(word: u64) {
  require are_digits(word)

  spec size = 8 - word.trailing_zeros() / 8

  claim if word == 0 {
    value_of(word) == 0
  } else {
    0 < size
      and value_of(word) > 0
      and bytes_in(spelled(word))[..size] == signed_decimal(value_of(word))
  }

  if word == 0 {} else {
    spelling_by_byte(word, 8 - size)
    spelling_keeps_value(word, 8)
    prove every i in 0..size { '0' <= bytes_in(spelled(word))[i] <= '9' } by {
      spelling_by_byte(word, i + 8 - size)
    }

    one_decimal(bytes_in(spelled(word))[..size])
  }
}
