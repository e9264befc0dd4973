// Why a lane that isn't doubted has the value that its field spells.

part of quick_literals

spec fn word_of<At: Offset>(fields: Fields<At>, row: Int, j: Int) -> u64 {
  at = fields.start(row) + 8 * j
  if 0 <= at <= fields.text.size - 8 and fields.text.size <= 1 << 48 {
    fields.text.load_le64(at)
  } else {
    0
  }
}

proof fn words_hold_the_field<n, At: Offset>(
  found: Lanes<n>,
  k: Int,
  fields: Fields<At>,
  row: Int,
) {
  require 0 <= k < lanes,
    1 <= n <= 3,
    found.sizes[k] == fields.size(row),
    fields.text.size <= 1 << 48
  require 0 <= fields.start(row) <= fields.end(row) <= fields.text.size - 8 * n
  require every j in 0..n { found.words[j][k] == word_of(fields, row, j) }

  claim found.holds(k, fields.field(row))
}

spec fn spells_its_bool(fields: Lanes<1>, k: Int, lower_case: u64) -> Bool {
  require 0 <= k < lanes

  size = fields.sizes[k]
  (lower_case == 0) == (size == 0)
    and (lower_case != true_word or (size == 4 and bool_of(fields.field(k)) == true))
    and (lower_case != false_word or (size == 5 and bool_of(fields.field(k)) == false))
}

proof fn lowering_keeps_size(word: u64, size: Int) {
  require 0 <= size <= 1 << 56

  spec lower_case = lowered(word, size)

  claim (lower_case == 0) == (size == 0)
  claim if lower_case == true_word {
    size == 4 and every i in 0..4 { byte_of(word, i).lower_ascii() == "true".bytes[i] }
  }

  claim if lower_case == false_word {
    size == 5 and every i in 0..5 { byte_of(word, i).lower_ascii() == "false".bytes[i] }
  }
}

proof fn lowering_finds_bools(fields: Lanes<1>, k: Int) {
  require 0 <= k < lanes, 0 <= fields.sizes[k] <= 1 << 56

  claim spells_its_bool(fields, k, lowered(fields.words[0][k], fields.sizes[k]))

  lowering_keeps_size(fields.words[0][k], fields.sizes[k])
}

spec fn quarter_of(word: u64, i: Int) -> u16 {
  require 0 <= i < 4

  u16.wrap(word >> (16 * i))
}

proof fn pairs_give_value(word: u64) {
  claim if are_digits(word) {
    value_of(word)
      == pair_of(quarter_of(word, 0)) * 1_000_000
        + pair_of(quarter_of(word, 1)) * 10_000
        + pair_of(quarter_of(word, 2)) * 100
        + pair_of(quarter_of(word, 3))
  }
}

// A field's byte as a digit, which is over 9 if it isn't one. A minus sign is a leading zero.
spec fn digit_at(field: [u8], i: Int) -> u8 {
  if i < 0 or i >= field.size or (i == 0 and field[0] == '-') { 0 } else { field[i] ^ '0' }
}

spec fn magnitude_of(field: [u8], size: Int) -> Int {
  claim result >= 0

  if size <= 0 {
    0
  } else {
    10 * magnitude_of(field, size - 1) + digit_at(field, size - 1)
  }
}

spec fn starts_with_digits(field: [u8], size: Int) -> Bool {
  every i in 0..size { digit_at(field, i) <= 9 }
}

// What's known of a lane when `size` bytes have been read.
spec fn is_read(field: [u8], size: Int, flaws: u64, magnitude: u64) -> Bool {
  if size == 0 { return flaws == 0 and magnitude == 0 }
  flaws != 0
    or (starts_with_digits(field, size)
      and (magnitude == magnitude_of(field, size) or magnitude_of(field, size) >= 1 << 64))
}

spec fn digits_at<n>(fields: Lanes<n>, k: Int, j: Int) -> u64 {
  require 0 <= k < lanes, 0 <= j < n <= 3, 0 <= fields.sizes[k] <= 8 * n

  word = digits_in(fields.words[j][k])
  at_top(if j == 0 { without_minus(word) } else { word }, count_in(fields.sizes[k], j))
}

spec fn ten_to(count: Int) -> Int {
  claim result >= 1

  if count <= 0 { 1 } else { 10 * ten_to(count - 1) }
}

proof fn no_flaws_means_digits(word: u64) {
  claim if non_digits(word) == 0 { are_digits(word) }
  claim non_digits(0) == 0
}

proof fn moving_to_top(word: u64, count: Int, i: Int) {
  require 0 <= count <= 8, 0 <= i < 8

  claim byte_of(at_top(word, count), i)
    == if i < 8 - count { 0 } else { byte_of(word, i - (8 - count)) }
}

proof fn turning_into_digits(word: u64, i: Int) {
  require 0 <= i < 8

  claim byte_of(digits_in(word), i) == byte_of(word, i) ^ '0'
  claim byte_of(without_minus(digits_in(word)), i)
    == if i == 0 and byte_of(word, 0) == '-' { 0 } else { byte_of(word, i) ^ '0' }
}

// `digits` has zeros, and then `count` of the field's digits, from the one at `from`.
spec fn has_digits(digits: u64, field: [u8], from: Int, count: Int) -> Bool {
  every i in 0..8 {
    byte_of(digits, i) == if i < 8 - count { 0 } else { digit_at(field, from + i - (8 - count)) }
  }
}

proof fn digits_extend_magnitude(digits: u64, field: [u8], from: Int, count: Int, size: Int) {
  require 0 <= from, 0 <= count <= 8, 0 <= size <= 8, has_digits(digits, field, from, count)

  spec taken = max(size - (8 - count), 0)

  claim magnitude_of(field, from + taken)
    == magnitude_of(field, from) * ten_to(taken) + value_in(digits, size)
  claim value_in(digits, size) >= 0

  if size > 0 {
    digits_extend_magnitude(digits, field, from, count, size - 1)
  }
}

proof fn appending_digits(magnitude: u64, count: Int, value: i32) {
  require 0 <= count <= 8, 0 <= value, magnitude * ten_to(count) + value < 1 << 64

  claim with_digits(magnitude, count, value) == magnitude * ten_to(count) + value
}

proof fn word_has_digits<n>(fields: Lanes<n>, k: Int, j: Int) {
  require 0 <= k < lanes, 0 <= j < n <= 3, 0 <= fields.sizes[k] <= 8 * n

  spec (field, count) = (fields.field(k), count_in(fields.sizes[k], j))

  claim has_digits(digits_at(fields, k, j), field, min(8 * j, field.size), count)

  raw = fields.words[j][k]
  word = if j == 0 { without_minus(digits_in(raw)) } else { digits_in(raw) }
  prove every i in 0..count { byte_of(word, i) == digit_at(field, 8 * j + i) } by {
    turning_into_digits(raw, i)
  }

  prove every i in 0..8 {
    byte_of(at_top(word, count), i)
      == if i < 8 - count { 0 } else { byte_of(word, i - (8 - count)) }
  } by {
    moving_to_top(word, count, i)
  }
}

proof fn adding_digits(
  field: [u8],
  from: Int,
  count: Int,
  digits: u64,
  flaws: u64,
  magnitude: u64,
  value: i32,
) {
  require 0 <= from,
    0 <= count <= 8,
    has_digits(digits, field, from, count),
    is_read(field, from, flaws, magnitude)
  require if are_digits(digits) { value == value_of(digits) }
  require if count == 0 { digits == 0 }

  claim is_read(
    field,
    from + count,
    flaws | non_digits(digits),
    with_digits(magnitude, count, value),
  )

  no_flaws_means_digits(digits)
  if flaws | non_digits(digits) == 0 {
    prove flaws == 0 and non_digits(digits) == 0
    prove every i in from..from + count { digit_at(field, i) <= 9 }

    digits_extend_magnitude(digits, field, from, count, 8)
    if magnitude_of(field, from + count) < 1 << 64 { appending_digits(magnitude, count, value) }
  }
}

proof fn reading_a_word<n>(
  fields: Lanes<n>,
  k: Int,
  j: Int,
  flaws: u64,
  magnitude: u64,
  value: i32,
) {
  require 0 <= k < lanes, 0 <= j < n <= 3, 0 <= fields.sizes[k] <= 8 * n

  spec (field, digits, count) =
    (fields.field(k), digits_at(fields, k, j), count_in(fields.sizes[k], j))

  require is_read(field, min(8 * j, field.size), flaws, magnitude)
  require if are_digits(digits) { value == value_of(digits) }

  claim is_read(
    field,
    min(8 * (j + 1), field.size),
    flaws | non_digits(digits),
    with_digits(magnitude, count, value),
  )

  word_has_digits(fields, k, j)
  adding_digits(field, min(8 * j, field.size), count, digits, flaws, magnitude, value)
}

proof fn byte_is_digit(byte: u8) {
  claim (byte ^ '0' <= 9) == ('0' <= byte <= '9')
  claim if '0' <= byte <= '9' { byte ^ '0' == byte - '0' }
}

proof fn magnitude_is_value(field: [u8], size: Int) {
  spec sign = Int(field.size > 0 and field[0] == '-')

  require sign <= size <= field.size, starts_with_digits(field, field.size)

  claim magnitude_of(field, size) == value_of_digits(field[sign..size], 10)
  claim magnitude_of(field, size) < ten_to(size - sign)

  if size > sign { magnitude_is_value(field, size - 1) }
}

proof fn few_digits_fit(count: Int) {
  claim if count <= 16 { ten_to(count) <= 10_000_000_000_000_000 }
  claim if count <= 19 { ten_to(count) <= 10_000_000_000_000_000_000 }
}

proof fn reading_the_head(word: u64) {
  spec head = digits_in(word)

  claim is_negative(head) == (byte_of(word, 0) == '-')
  claim (head & first_digit_of(head) == 0) == (byte_of(word, Int(is_negative(head))) == '0')
}

spec fn spells_its_int<n>(fields: Lanes<n>, k: Int, is_doubted: Bool, number: Int) -> Bool {
  require 0 <= k < lanes

  if fields.sizes[k] == 0 { return not is_doubted and number == 0 }
  is_doubted or (int_of(fields.field(k)) == number and fields.field(k) != "-0")
}

proof fn plain_digits_are_an_int<n>(fields: Lanes<n>, k: Int, flaws: u64, magnitude: u64) {
  require 0 <= k < lanes, 1 <= n <= 3, 0 <= fields.sizes[k] <= 8 * n

  spec (field, head) = (fields.field(k), digits_in(fields.words[0][k]))
  spec is_doubted = is_doubtful(head, fields.sizes[k], flaws, magnitude, n == 3)

  require is_read(field, field.size, flaws, magnitude)

  claim spells_its_int(fields, k, is_doubted, with_sign(head, magnitude))

  if field.size > 0 and not is_doubted {
    reading_the_head(fields.words[0][k])
    sign = Int(field[0] == '-')
    prove every i in sign..field.size { '0' <= field[i] <= '9' }

    magnitude_is_value(field, field.size)
    few_digits_fit(field.size - sign)
    exact_unless_lossy(field)
  }
}
