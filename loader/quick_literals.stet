// Parses the usual spellings of Bools and numbers, with a field in each vector lane.
//
// Each function returns a value for each lane, and a mask of the lanes that it doubts. Those are
// left to literals.stet. An empty field gives false or 0.

part quick_laws, decimal_laws

import cpu/simd
import ./fields { Fields, lanes }
import ./literals { bool_of, exact_unless_lossy, float_of, int_of }
import ./offsets { Offset }
import ./vectors { has_lane, lane_mask }
import ./words { are_digits, byte_of, value_in, value_of }

const each_byte: u64 = 0x0101_0101_0101_0101
const powers_of_ten: [u32; 8] = [1, 10, 100, 1000, 10_000, 100_000, 1_000_000, 10_000_000]

// These are as they look after `digits_in`.
const minus: u64 = '-' ^ '0'
const point: u64 = '.' ^ '0'

const true_word = "true\0\0\0\0".bytes.load_le64(0)
const false_word = "false\0\0\0".bytes.load_le64(0)

type Words = [u64; lanes]

// The first `n` words of some fields, running on past their ends. Lane `k` has `words[..][k]`.
pub data Lanes<n> { words: [Words; n], sizes: [Int; lanes] }

// The fields from row `first` on.
pub inline fn lanes_at<n, At: Offset>(fields: Fields<At>, first: Size) -> Lanes<n> {
  proved require fields.are_laid_out() and fields.has_group(first) and 1 <= n <= 3

  claim every k in 0..lanes { result.holds(k, fields.field(first + k)) }
  claim never panics

  starts = fields.bounds(first)
  var found = Lanes<n> { words: [[0; lanes]; n], sizes: fields.sizes(first) }

  // It's cheaper to load two words together, and then sort them into their rows.
  var pairs = [u64(0); 2 * lanes]
  for k in 0..lanes {
    invariant every i in 0..k {
      if n > 1 {
        pairs[2 * i] == word_of(fields, first + i, 0)
          and pairs[2 * i + 1] == word_of(fields, first + i, 1)
      }
    }

    invariant every i in 0..k {
      if n != 2 { found.words[n - 1][i] == word_of(fields, first + i, n - 1) }
    }

    if n > 1 {
      pair = simd.load128(fields.text, starts[k].to_int())
      (pairs[2 * k], pairs[2 * k + 1]) = (pair[0], pair[1])
    }

    if n != 2 {
      found.words[n - 1][k] = fields.text.load_le64(starts[k].to_int() + 8 * (n - 1))
    }
  }

  for j in 0..2 * (n / 2) {
    invariant every w in 0..n {
      if w < j or w >= 2 {
        every i in 0..lanes { found.words[w][i] == word_of(fields, first + i, w) }
      }
    }

    var row: Words = [0; lanes]
    for k in 0..lanes { row[k] = pairs[2 * k + j] }
    found.words[j] = row
  }

  prove every k in 0..lanes { found.holds(k, fields.field(first + k)) } by {
    words_hold_the_field(found, k, fields, first + k)
  }

  found
}

// Whether lane `k` has the field's size, and as many of its bytes as fit.
pub spec fn Lanes.holds(self, k: Int, field: [u8]) -> Bool {
  opaque

  0 <= k < lanes
    and @sizes[k] == field.size
    and every i in 0..min(field.size, 8 * n) { field[i] == byte_of(@words[i / 8][k], i % 8) }
}

// The bytes of a lane's field, if they all fit.
pub spec fn Lanes.field(self, k: Int) -> List<u8> {
  opaque

  require 0 <= k < lanes
  claim result.size == @sizes[k].clamp(0, 8 * n)
  claim every i in 0..result.size { result[i] == byte_of(@words[i / 8][k], i % 8) }

  List.filled_by(@sizes[k].clamp(0, 8 * n), i => byte_of(@words[i / 8][k], i % 8))
}

pub spec fn Lanes.has_sizes_up_to(self, limit: Int) -> Bool {
  every size in @sizes { 0 <= size <= limit }
}

pub inline fn quick_bools(fields: Lanes<1>) -> ([Bool; lanes], u64) {
  proved require fields.has_sizes_up_to(1 << 56)

  claim every k in 0..lanes {
    has_bit(result.1, k)
      or (fields.sizes[k] <= 8
        and if fields.sizes[k] == 0 {
          not result.0[k]
        } else {
          bool_of(fields.field(k)) == result.0[k]
        })
  }

  claim every k in 0..64 {
    if has_bit(result.1, k) { k < lanes and fields.sizes[k] > 0 }
  }

  claim never panics

  var lower_case: Words = [0; lanes], bools = [false; lanes]
  for k in 0..lanes { lower_case[k] = lowered(fields.words[0][k], fields.sizes[k]) }

  trues = lane_mask<lanes>(k => lower_case[k] == true_word)
  others = lane_mask<lanes>(k => (lower_case[k] != false_word) & (lower_case[k] != 0))
  for k in 0..lanes { bools[k] = has_lane(trues, k) }

  prove every k in 0..lanes { spells_its_bool(fields, k, lower_case[k]) } by {
    lowering_finds_bools(fields, k)
  }

  (bools, others & ~trues)
}

// Makes a field's letters lower case, and the bytes after it 0.
inline fn lowered(word: u64, size: Int) -> u64 { (word | (each_byte * 0x20)) & within(size, 0) }

// It always doubts -0.
pub inline fn quick_ints<n>(fields: Lanes<n>) -> ([Int; lanes], u64) {
  proved require 1 <= n <= 3 and fields.has_sizes_up_to(8 * n)

  claim every k in 0..lanes {
    has_bit(result.1, k)
      or if fields.sizes[k] == 0 {
        result.0[k] == 0
      } else {
        int_of(fields.field(k)) == result.0[k] and fields.field(k) != "-0"
      }
  }

  claim every k in 0..64 {
    if has_bit(result.1, k) { k < lanes and fields.sizes[k] > 0 }
  }

  claim never panics

  var heads: Words = [0; lanes], flaws: Words = [0; lanes], magnitudes: Words = [0; lanes]
  for k in 0..lanes { heads[k] = digits_in(fields.words[0][k]) }

  for j in 0..n {
    invariant every k in 0..lanes {
      is_read(fields.field(k), min(8 * j, fields.sizes[k]), flaws[k], magnitudes[k])
    }

    spec (earlier_flaws, earlier) = (flaws, magnitudes)
    var digits: Words = [0; lanes], counts = [0; lanes]
    for k in 0..lanes {
      invariant every i in 0..k {
        counts[i] == count_in(fields.sizes[i], j) and digits[i] == digits_at(fields, i, j)
      }

      invariant every i in 0..lanes {
        flaws[i] == if i < k { earlier_flaws[i] | non_digits(digits[i]) } else { earlier_flaws[i] }
      }

      counts[k] = count_in(fields.sizes[k], j)
      word = if j == 0 { without_minus(heads[k]) } else { digits_in(fields.words[j][k]) }
      digits[k] = at_top(word, counts[k])
      flaws[k] |= non_digits(digits[k])
    }

    values = values_of(digits)
    for k in 0..lanes {
      invariant every i in 0..k {
        is_read(fields.field(i), min(8 * (j + 1), fields.sizes[i]), flaws[i], magnitudes[i])
      }

      proof reading_a_word(fields, k, j, earlier_flaws[k], earlier[k], values[k])
      magnitudes[k] = with_digits(if j == 0 { 0 } else { magnitudes[k] }, counts[k], values[k])
    }
  }

  var numbers = [0; lanes]
  for k in 0..lanes { numbers[k] = with_sign(heads[k], magnitudes[k]) }

  doubts =
    lane_mask<lanes>(k => is_doubtful(heads[k], fields.sizes[k], flaws[k], magnitudes[k], n == 3))
  prove every k in 0..lanes { spells_its_int(fields, k, has_bit(doubts, k), numbers[k]) } by {
    plain_digits_are_an_int(fields, k, flaws[k], magnitudes[k])
  }

  (numbers, doubts)
}

// How many bytes of word `j` belong to a field of this size.
inline fn count_in(size: Int, j: Int) -> Int { (size - 8 * j).clamp(0, 8) }

// Moves the first `count` bytes to the end of the word, after zeros.
inline fn at_top(word: u64, count: Int) -> u64 {
  if count == 0 { 0 } else { word <<% (64 - 8 * count) }
}

// Appends `count` digits, which spell `value`.
inline fn with_digits(magnitude: u64, count: Int, value: i32) -> u64 {
  scale = if count == 8 { 100_000_000 } else { powers_of_ten[count % 8] }
  (magnitude *% scale) +% u32.wrap(value)
}

inline fn with_sign(head: u64, magnitude: u64) -> Int {
  Int.wrap(if is_negative(head) { 0 -% magnitude } else { magnitude })
}

// A magnitude of up to 19 digits hasn't wrapped.
inline fn is_doubtful(head: u64, size: Int, flaws: u64, magnitude: u64, is_long: Bool) -> Bool {
  has_sign = is_negative(head)
  (flaws != 0)
    | ((head & first_digit_of(head) == 0) & (size > 1))
    | (has_sign & (size == 1))
    | (is_long & ((size - Int(has_sign) > 19) | (Int.wrap(magnitude) < 0)))
}

// Whether each lane that isn't doubted has the float that `parse_float` gives.
pub spec fn Lanes.has_floats(self, found: ([F64; lanes], u64)) -> Bool {
  every k in 0..lanes {
    if @sizes[k] == 0 {
      not has_bit(found.1, k) and identical(found.0[k], 0.0)
    } else {
      has_bit(found.1, k)
        or (@sizes[k] <= 8 * n and identical(some(found.0[k]), float_of(@field(k))))
    }
  }
}

// Whether the tested claim of `quick_floats` is true. Each claim that rests on it says so.
pub spec fn quick_floats_are_right() -> Bool {
  opaque

  floats_are_right<1>() and floats_are_right<2>() and floats_are_right<3>()
}

pub spec fn floats_are_right<n>() -> Bool {
  require 1 <= n <= 3

  every fields: Lanes<n> {
    if fields.has_sizes_up_to(1 << 56) and quick_floats(fields) returns found {
      fields.has_floats(found)
    }
  }
}

// `heads` has each field's first word, as digits. `stops` has the lowest bit of its first byte that
// isn't a digit or is past the end.
data Decimals<n> { heads: Words, digits: [Words; n], stops: Words, doubts: u64 }

// Takes up to 7 bytes of sign and digits, and then perhaps a point and more digits. The bytes
// before the point move up over it, and zeros fill the `n` words.
inline fn decimals_in<n>(fields: Lanes<n>) -> Decimals<n> {
  proved require 1 <= n <= 3 and fields.has_sizes_up_to(1 << 56)

  claim every k in 0..lanes {
    fields.sizes[k] == 0
      or has_bit(result.doubts, k)
      or (fields.sizes[k] <= 8 * n and result.spell(k, fields.field(k)))
  }

  claim every k in 0..64 {
    if has_bit(result.doubts, k) { k < lanes and fields.sizes[k] > 0 }
  }

  claim never panics

  var digits: [Words; n] = [[0; lanes]; n], flaws: Words = [0; lanes], stops: Words = [0; lanes]
  for j in 0..n {
    invariant every w in 0..j {
      every i in 0..lanes {
        digits[w][i] == own_digits(fields.words[w][i], fields.sizes[i], w)
      }
    }

    var row: Words = [0; lanes]
    for k in 0..lanes { row[k] = own_digits(fields.words[j][k], fields.sizes[k], j) }

    digits[j] = row
  }

  heads = digits[0]
  var closed: Words = [0; lanes]
  for k in 0..lanes {
    invariant every i in 0..k {
      (closed[i], stops[i], flaws[i]) == close_point(heads[i], fields.sizes[i])
    }

    (closed[k], stops[k], flaws[k]) = close_point(heads[k], fields.sizes[k])
  }

  digits[0] = closed
  spec point_flaws = flaws
  for j in 0..n {
    invariant every i in 0..lanes {
      (flaws[i] == 0) == (point_flaws[i] == 0 and are_clean(digits, i, j))
    }

    for k in 0..lanes { flaws[k] |= non_digits(digits[j][k]) }
  }

  doubts = lane_mask<lanes>(k => {
    (flaws[k] != 0) | has_odd_start(heads[k], stops[k], fields.sizes[k]) | (fields.sizes[k] > 8 * n)
  })

  found = Decimals { heads, digits, stops, doubts }
  prove every k in 0..lanes { found.is_right(k, fields) } by {
    clean_digits_are_a_decimal(found, k, fields, point_flaws[k])
  }

  found
}

// Word `j` as digits, with zeros after the field's end.
inline fn own_digits(word: u64, size: Int, j: Int) -> u64 { digits_in(word) & within(size, j) }

// Returns the head without its point, its stop, and something other than 0 if that's a wrong byte.
inline fn close_point(signed: u64, size: Int) -> (u64, u64, u64) {
  head = without_minus(signed)
  others = (non_digits(head) >> 7) | ~within(size, 0)
  stop = others & (0 -% others)
  (before, at_stop) = (stop -% 1, (stop <<% 8) -% stop)
  closed = ((head & before) <<% 8) | (head & ~(before | at_stop))
  (closed, stop, if head & at_stop == 0 { 0 } else { (head ^ (each_byte * point)) & at_stop })
}

// Whether the whole part has no digits, too many or a leading zero.
inline fn has_odd_start(head: u64, stop: u64, size: Int) -> Bool {
  first_digit = first_digit_of(head)
  ((stop < first_digit) & (size != 0)) | ((head & first_digit == 0) & (stop >> 8 > first_digit))
}

// A lane's digits spell an integer of `8 * n - 1` digits, which is the number times a power of ten
// that a float holds exactly.
pub inline fn quick_floats<n>(fields: Lanes<n>) -> ([F64; lanes], u64) {
  proved require 1 <= n <= 3 and fields.has_sizes_up_to(1 << 56)

  tested claim fields.has_floats(result)
  claim every k in lanes..64 { not has_bit(result.1, k) }
  claim never panics

  Decimals { heads, digits, stops, doubts } = decimals_in(fields)

  // Read as digits, `stop` is a 1 with a 0 for each byte of the first word that's after the point.
  var scales = floats_of(stops), numbers = floats_of(digits[0])
  for k in 0..lanes {
    scale = scales[k] * (if n == 1 { 1.0 } else if n == 2 { 1e8 } else { 1e16 })
    scales[k] = if is_negative(heads[k]) { -scale } else { scale }
  }

  if n > 1 {
    middle = floats_of(digits[n / 2])
    for k in 0..lanes { numbers[k] = numbers[k].mul_add(1e8, middle[k]) }
  }

  if n == 3 {
    (nearest, close_calls) = long_quotients(numbers, floats_of(digits[n - 1]), scales)
    return (nearest, doubts | close_calls)
  }

  // A float holds 15 digits exactly, so one division gives the nearest.
  for k in 0..lanes { numbers[k] /= scales[k] }
  (numbers, doubts)
}

// Returns the float that's nearest to `(front * 1e8 + back) / scale`, and a mask of the lanes that
// are too close to call. `front` has up to 15 digits and `back` up to 8, and `scale` is a power of
// ten up to 1e22.
inline fn long_quotients(
  fronts: [F64; lanes],
  backs: [F64; lanes],
  scales: [F64; lanes],
) -> ([F64; lanes], u64) {
  var below = [0.0; lanes], above = [0.0; lanes]
  for k in 0..lanes {
    // The dividend is exactly `high + low`. `quotient` is within two units in the last place, and
    // 5^22 is under 2^52, so its remainder is exact too.
    high = fronts[k].mul_add(1e8, backs[k])
    low = fronts[k].mul_add(1e8, -high) + backs[k]
    inverse = 1.0 / scales[k]
    quotient = high * inverse
    remainder = (-quotient).mul_add(scales[k], high)

    // This is what `quotient` lacks, to within three roundings. If a little less and a little more
    // give the same float, that's the nearest.
    correction = (remainder + low) * inverse
    below[k] = correction.mul_add(1.0 - 1e-12, quotient)
    above[k] = correction.mul_add(1.0 + 1e-12, quotient)
  }

  (below, lane_mask<lanes>(k => below[k] != above[k]))
}

// Has ones in those bytes of word `j` that belong to a field of this size.
inline fn within(size: Int, j: Int) -> u64 {
  extra_bits = max(64 * (j + 1) - 8 * size, 0)
  if extra_bits < 64 { u64.max_value() >> extra_bits } else { 0 }
}

// Turns each digit into its value, and every other byte into something over 9.
inline fn digits_in(word: u64) -> u64 { word ^ (each_byte * '0') }

inline fn is_negative(head: u64) -> Bool { head & 0xff == minus }

// Turns a minus sign into a leading zero.
inline fn without_minus(head: u64) -> u64 {
  if is_negative(head) { head ^ minus } else { head }
}

// Has ones in the first byte after any sign.
inline fn first_digit_of(head: u64) -> u64 {
  if is_negative(head) { 0xff00 } else { 0xff }
}

// Sets the top bit of the first byte that's over 9, and perhaps of later ones.
inline fn non_digits(word: u64) -> u64 {
  ((word +% (each_byte * 0x76)) | word) & (each_byte * 0x80)
}

// Each byte is a digit from 0 to 9, and the lowest is the most significant. Neighbors are combined
// into pairs, then fours, then all eight.
inline fn values_of(words: Words) -> [i32; lanes] {
  claim every k in 0..lanes {
    if are_digits(words[k]) { result[k] == value_of(words[k]) }
  }

  claim never panics

  var halves = [u16(0); 4 * lanes], pairs = [i16(0); 4 * lanes], sums = [i32(0); 2 * lanes]
  var fours = [i16(0); 2 * lanes], values = [i32(0); lanes]
  for i in 0..4 * lanes { halves[i] = u16.wrap(words[i / 4] >> (16 * (i % 4))) }

  for i in 0..4 * lanes { pairs[i] = pair_of(halves[i]) }

  for i in 0..2 * lanes { sums[i] = i32(pairs[2 * i]) * 100 + i32(pairs[2 * i + 1]) }

  for i in 0..2 * lanes { fours[i] = i16.wrap(sums[i]) }

  for k in 0..lanes {
    invariant every j in 0..k {
      if are_digits(words[j]) { values[j] == value_of(words[j]) }
    }

    prove every q in 0..4 { pairs[4 * k + q] == pair_of(quarter_of(words[k], q)) }
    proof pairs_give_value(words[k])
    values[k] = i32(fours[2 * k]) * 10_000 + i32(fours[2 * k + 1])
  }

  values
}

inline fn pair_of(digits: u16) -> i16 {
  claim 0 <= result < 256

  i16((digits *% (10 * 0x100 + 1)) >> 8)
}

inline fn floats_of(words: Words) -> [F64; lanes] {
  values = values_of(words)
  var floats = [0.0; lanes]
  for k in 0..lanes { floats[k] = F64(values[k]) }
  floats
}
