// Why a lane that isn't doubted has a plain decimal's sign, digits and point.

part of quick_literals

// Whether it's any minus sign, digits with no leading zero up to `stop`, and then perhaps a point
// and more digits.
spec fn is_plain_decimal(field: [u8], stop: Int) -> Bool {
  sign = Int(field.size > 0 and field[0] == '-')
  sign < stop <= field.size
    and (stop == sign + 1 or field[sign] != '0')
    and every i in sign..field.size {
      if i == stop { field[i] == '.' } else { '0' <= field[i] <= '9' }
    }
}

spec fn Decimals.spell(self, k: Int, field: [u8]) -> Bool {
  require 0 <= k < lanes

  stop = @stops[k].trailing_zeros() / 8
  stop < 8
    and @stops[k] == 1 << (8 * stop)
    and is_plain_decimal(field, stop)
    and is_negative(@heads[k]) == (field[0] == '-')
    and every i in 0..8 * n {
      byte_of(@digits[i / 8][k], i % 8) == digit_at(field, if i <= stop { i - 1 } else { i })
    }
}

spec fn Decimals.is_right(self, k: Int, fields: Lanes<n>) -> Bool {
  require 0 <= k < lanes

  if fields.sizes[k] == 0 { return not has_bit(@doubts, k) }
  has_bit(@doubts, k) or (fields.sizes[k] <= 8 * n and @spell(k, fields.field(k)))
}

spec fn are_clean<n>(digits: [Words; n], k: Int, count: Int) -> Bool {
  require 0 <= k < lanes, count <= n

  every j in 0..count { non_digits(digits[j][k]) == 0 }
}

proof fn own_digits_by_byte(word: u64, size: Int, j: Int, i: Int) {
  require 0 <= size <= 1 << 56, 0 <= j < 3, 0 <= i < 8

  claim byte_of(own_digits(word, size, j), i)
    == if 8 * j + i < size { byte_of(word, i) ^ '0' } else { 0 }
}

proof fn dropping_the_sign(head: u64, i: Int) {
  require 0 <= i < 8

  claim is_negative(head) == (byte_of(head, 0) == minus)
  claim byte_of(without_minus(head), i)
    == if i == 0 and is_negative(head) { 0 } else { byte_of(head, i) }
}

proof fn finding_the_stop(head: u64, size: Int) {
  require 0 < size <= 1 << 56, head & ~within(size, 0) == 0

  spec (stop_bit, flaw) = (close_point(head, size).1, close_point(head, size).2)
  spec (stop, sign) = (stop_bit.trailing_zeros() / 8, Int(is_negative(head)))

  require flaw == 0, not has_odd_start(head, stop_bit, size)

  claim sign < stop < 8 and stop <= size and stop_bit == 1 << (8 * stop)
  claim stop == size or byte_of(head, stop) == point
  claim stop == sign + 1 or byte_of(head, sign) != 0
}

proof fn closing_by_byte(head: u64, size: Int, stop: Int, i: Int) {
  require 0 < size <= 1 << 56,
    0 <= stop < 8,
    0 <= i < 8,
    close_point(head, size).1 == 1 << (8 * stop)

  claim byte_of(close_point(head, size).0, i)
    == if i == 0 {
      0
    } else {
      byte_of(without_minus(head), if i <= stop { i - 1 } else { i })
    }
}

proof fn byte_is_point(byte: u8) {
  claim if byte ^ '0' == point { byte == '.' }
}

proof fn head_has_digits(field: [u8], word: u64, i: Int) {
  require 0 < field.size <= 24,
    0 <= i < 8,
    every j in 0..min(field.size, 8) { field[j] == byte_of(word, j) }

  spec head = own_digits(word, field.size, 0)

  claim is_negative(head) == (field[0] == '-')
    and byte_of(without_minus(head), i) == digit_at(field, i)
  claim i == 0 or byte_of(head, i) == digit_at(field, i)
  claim is_negative(head) or byte_of(head, 0) == digit_at(field, 0)

  own_digits_by_byte(word, field.size, 0, i)
  dropping_the_sign(head, i)
}

proof fn clean_digits_are_a_decimal<n>(found: Decimals<n>, k: Int, fields: Lanes<n>, flaw: u64) {
  require 1 <= n <= 3, 0 <= k < lanes, 0 <= fields.sizes[k] <= 1 << 56

  spec (size, head, field) = (fields.sizes[k], found.heads[k], fields.field(k))

  require head == own_digits(fields.words[0][k], size, 0)
  require (found.digits[0][k], found.stops[k], flaw) == close_point(head, size)
  require every j in 1..n {
    found.digits[j][k] == own_digits(fields.words[j][k], size, j)
  }

  require has_bit(found.doubts, k)
    == (flaw != 0
      or not are_clean(found.digits, k, n)
      or has_odd_start(head, found.stops[k], size)
      or size > 8 * n)

  claim found.is_right(k, fields)

  if size == 0 {
    prove head == 0 and close_point(0, 0) == (0, 1, 0)
  } else if not has_bit(found.doubts, k) {
    (word, stop) = (fields.words[0][k], found.stops[k].trailing_zeros() / 8)
    prove every j in 0..min(size, 8) { field[j] == byte_of(word, j) }
    finding_the_stop(head, size)
    head_has_digits(field, word, stop)
    head_has_digits(field, word, 1)
    prove every i in 0..8 * n {
      byte_of(found.digits[i / 8][k], i % 8) == digit_at(field, if i <= stop { i - 1 } else { i })
    } by {
      if i < 8 {
        closing_by_byte(head, size, stop, i)
        if i > 0 {
          head_has_digits(field, word, if i <= stop { i - 1 } else { i })
        }
      } else {
        own_digits_by_byte(fields.words[i / 8][k], size, i / 8, i % 8)
      }
    }

    prove every i in Int(field[0] == '-')..size { i == stop or '0' <= field[i] <= '9' } by {
      at = if i < stop { i + 1 } else { i }
      no_flaws_means_digits(found.digits[at / 8][k])
      prove byte_of(found.digits[at / 8][k], at % 8) <= 9
      byte_is_digit(field[i])
    }

    sign = Int(field[0] == '-')
    byte_is_digit(field[sign])
    if stop < size { byte_is_point(field[stop]) }
  }
}
