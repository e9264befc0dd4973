// Parses the usual spellings of Bools and numbers, with a field in each vector lane.
//
// Each function returns a value for each lane, and a mask of the lanes that it doubts. Those are
// left to literals.stet. An empty field gives false or 0.

import cpu/simd
import ./fields { Fields, lanes }
import ./literals { parse_bool, parse_float, parse_int }
import ./offsets { Offset }
import ./vectors { has_lane, lane_mask }

const each_byte: u64 = 0x0101_0101_0101_0101
const powers_of_ten: [u32; 8] = [1, 10, 100, 1000, 10_000, 100_000, 1_000_000, 10_000_000]

// These are as they look after `digits_in`.
const minus: u64 = '-' ^ '0'
const point: u64 = '.' ^ '0'

type Words = [u64; lanes]

// The first `n` words of some fields, running on past their ends. Lane `k` has `words[..][k]`.
pub data Lanes<n> { words: [Words; n], sizes: [Int; lanes] }

// The fields from row `first` on.
pub inline fn lanes_at<n, At: Offset>(fields: Fields<At>, first: Size) -> Lanes<n> {
  starts = fields.bounds(first)
  var found = Lanes<n> { words: [[0; lanes]; n], sizes: fields.sizes(first) }

  // It's cheaper to load two words together, and then sort them into their rows.
  var pairs = [u64(0); 2 * lanes]
  for k in 0..lanes {
    if n > 1 {
      pair = simd.load128(fields.text, starts[k].to_int())
      (pairs[2 * k], pairs[2 * k + 1]) = (pair[0], pair[1])
    }

    if n != 2 {
      found.words[n - 1][k] = fields.text.load_le64(starts[k].to_int() + 8 * (n - 1))
    }
  }

  for j in 0..2 * (n / 2) {
    for k in 0..lanes { found.words[j][k] = pairs[2 * k + j] }
  }

  found
}

// Whether each value that isn't doubted is the one that `parse` gives.
spec fn Lanes.agree<n, T>(self, found: ([T; lanes], u64), zero: T, parse: fn([u8]) -> T?) -> Bool {
  every k in 0..lanes {
    has_lane(found.1, k)
      or identical(some(found.0[k]), if @sizes[k] == 0 { some(zero) } else { parse(@field(k)) })
  }
}

spec fn Lanes.field(self, k: Int) -> List<u8> {
  List.filled_by(@sizes[k], i => u8.wrap(@words[i / 8][k] >> (8 * (i % 8))))
}

spec fn Lanes.has_sizes_up_to(self, limit: Int) -> Bool { @sizes.all(size => 0 <= size <= limit) }

pub inline fn quick_bools(fields: Lanes<1>) -> ([Bool; lanes], u64) {
  tested claim if fields.has_sizes_up_to(1 << 56) { fields.agree(result, false, parse_bool) }

  var lower_case: Words = [0; lanes], bools = [false; lanes]
  for k in 0..lanes {
    lower_case[k] = (fields.words[0][k] | (each_byte * 0x20)) & within(fields.sizes[k], 0)
  }

  trues = lane_mask<lanes>(k => lower_case[k] == "true\0\0\0\0".bytes.load_le64(0))
  others = lane_mask<lanes>(k => {
    (lower_case[k] != "false\0\0\0".bytes.load_le64(0)) & (lower_case[k] != 0)
  })

  for k in 0..lanes { bools[k] = has_lane(trues, k) }
  (bools, others & ~trues)
}

// No field may be longer than its `n` words. It always doubts -0.
pub inline fn quick_ints<n>(fields: Lanes<n>) -> ([Int; lanes], u64) {
  tested claim if fields.has_sizes_up_to(8 * n) { fields.agree(result, 0, parse_int) }

  var heads: Words = [0; lanes], flaws: Words = [0; lanes], magnitudes: Words = [0; lanes]
  for k in 0..lanes { heads[k] = digits_in(fields.words[0][k]) }
  for j in 0..n {
    var digits: Words = [0; lanes], counts = [0; lanes]
    for k in 0..lanes {
      counts[k] = (fields.sizes[k] - 8 * j).clamp(0, 8)
      word = if j == 0 { without_minus(heads[k]) } else { digits_in(fields.words[j][k]) }
      digits[k] = if counts[k] == 0 { 0 } else { word <<% (64 - 8 * counts[k]) }
      flaws[k] |= non_digits(digits[k])
    }

    values = values_of(digits)
    for k in 0..lanes {
      scale = if counts[k] == 8 { 100_000_000 } else { powers_of_ten[counts[k] % 8] }
      magnitudes[k] = (if j == 0 { 0 } else { magnitudes[k] *% scale }) +% u32.wrap(values[k])
    }
  }

  var numbers = [0; lanes]
  for k in 0..lanes {
    numbers[k] = Int.wrap(if is_negative(heads[k]) { 0 -% magnitudes[k] } else { magnitudes[k] })
  }

  // A magnitude of up to 19 digits hasn't wrapped.
  doubts = lane_mask<lanes>(k => {
    (size, has_sign) = (fields.sizes[k], is_negative(heads[k]))
    (flaws[k] != 0)
      | ((heads[k] & first_digit_of(heads[k]) == 0) & (size > 1))
      | (has_sign & (size == 1))
      | ((n == 3) & ((size - Int(has_sign) > 19) | (Int.wrap(magnitudes[k]) < 0)))
  })

  (numbers, doubts)
}

// Takes up to 7 bytes of sign and digits, and then perhaps a point and more digits. The bytes
// before the point move up over it, and zeros fill the `n` words. They then spell an integer of
// `8 * n - 1` digits, which is the number times a power of ten that a float holds exactly.
pub inline fn quick_floats<n>(fields: Lanes<n>) -> ([F64; lanes], u64) {
  tested claim if fields.has_sizes_up_to(1 << 56) { fields.agree(result, 0.0, parse_float) }

  var digits: [Words; n] = [[0; lanes]; n], flaws: Words = [0; lanes], stops: Words = [0; lanes]
  for j in 0..n {
    for k in 0..lanes {
      digits[j][k] = digits_in(fields.words[j][k]) & within(fields.sizes[k], j)
    }
  }

  // `stop` is the lowest bit of the first byte that isn't a digit or is past the end, or else 0.
  heads = digits[0]
  for k in 0..lanes {
    head = without_minus(heads[k])
    others = (non_digits(head) >> 7) | ~within(fields.sizes[k], 0)
    stop = others & (0 -% others)
    (before, at_stop) = (stop -% 1, (stop <<% 8) -% stop)
    digits[0][k] = ((head & before) <<% 8) | (head & ~(before | at_stop))
    flaws[k] = if head & at_stop == 0 { 0 } else { (head ^ (each_byte * point)) & at_stop }
    stops[k] = stop
  }

  for j in 0..n {
    for k in 0..lanes { flaws[k] |= non_digits(digits[j][k]) }
  }

  doubts = lane_mask<lanes>(k => {
    first_digit = first_digit_of(heads[k])
    (flaws[k] != 0)
      | ((stops[k] < first_digit) & (fields.sizes[k] != 0))
      | ((heads[k] & first_digit == 0) & (stops[k] >> 8 > first_digit))
      | (fields.sizes[k] > 8 * n)
  })

  // Read as digits, `stop` is a 1 with a 0 for each byte of the first word that's after the point.
  var scales = floats_of(stops), numbers = floats_of(digits[0])
  for k in 0..lanes {
    scale = scales[k] * (if n == 1 { 1.0 } else if n == 2 { 1e8 } else { 1e16 })
    scales[k] = if is_negative(heads[k]) { -scale } else { scale }
  }

  if n > 1 {
    middle = floats_of(digits[n / 2])
    for k in 0..lanes { numbers[k] = numbers[k].mul_add(1e8, middle[k]) }
  }

  if n == 3 {
    (nearest, close_calls) = long_quotients(numbers, floats_of(digits[n - 1]), scales)
    return (nearest, doubts | close_calls)
  }

  // A float holds 15 digits exactly, so one division gives the nearest.
  for k in 0..lanes { numbers[k] /= scales[k] }
  (numbers, doubts)
}

// Returns the float that's nearest to `(front * 1e8 + back) / scale`, and a mask of the lanes that
// are too close to call. `front` has up to 15 digits and `back` up to 8, and `scale` is a power of
// ten up to 1e22.
inline fn long_quotients(
  fronts: [F64; lanes],
  backs: [F64; lanes],
  scales: [F64; lanes],
) -> ([F64; lanes], u64) {
  var below = [0.0; lanes], above = [0.0; lanes]
  for k in 0..lanes {
    // The dividend is exactly `high + low`. `quotient` is within two units in the last place, and
    // 5^22 is under 2^52, so its remainder is exact too.
    high = fronts[k].mul_add(1e8, backs[k])
    low = fronts[k].mul_add(1e8, -high) + backs[k]
    inverse = 1.0 / scales[k]
    quotient = high * inverse
    remainder = (-quotient).mul_add(scales[k], high)

    // This is what `quotient` lacks, to within three roundings. If a little less and a little more
    // give the same float, that's the nearest.
    correction = (remainder + low) * inverse
    below[k] = correction.mul_add(1.0 - 1e-12, quotient)
    above[k] = correction.mul_add(1.0 + 1e-12, quotient)
  }

  (below, lane_mask<lanes>(k => below[k] != above[k]))
}

// Has ones in those bytes of word `j` that belong to a field of this size.
inline fn within(size: Int, j: Int) -> u64 {
  extra_bits = max(64 * (j + 1) - 8 * size, 0)
  if extra_bits < 64 { u64.max_value() >> extra_bits } else { 0 }
}

// Turns each digit into its value, and every other byte into something over 9.
inline fn digits_in(word: u64) -> u64 { word ^ (each_byte * '0') }

inline fn is_negative(head: u64) -> Bool { head & 0xff == minus }

// Turns a minus sign into a leading zero.
inline fn without_minus(head: u64) -> u64 {
  if is_negative(head) { head ^ minus } else { head }
}

// Has ones in the first byte after any sign.
inline fn first_digit_of(head: u64) -> u64 {
  if is_negative(head) { 0xff00 } else { 0xff }
}

// Sets the top bit of the first byte that's over 9, and perhaps of later ones.
inline fn non_digits(word: u64) -> u64 {
  ((word +% (each_byte * 0x76)) | word) & (each_byte * 0x80)
}

// Each byte is a digit from 0 to 9, and the lowest is the most significant. Neighbors are combined
// into pairs, then fours, then all eight.
inline fn values_of(words: Words) -> [i32; lanes] {
  var halves = [u16(0); 4 * lanes], pairs = [i16(0); 4 * lanes], sums = [i32(0); 2 * lanes]
  var fours = [i16(0); 2 * lanes], values = [i32(0); lanes]
  for i in 0..4 * lanes { halves[i] = u16.wrap(words[i / 4] >> (16 * (i % 4))) }
  for i in 0..4 * lanes { pairs[i] = i16((halves[i] *% (10 * 0x100 + 1)) >> 8) }
  for i in 0..2 * lanes { sums[i] = i32(pairs[2 * i]) * 100 + i32(pairs[2 * i + 1]) }
  for i in 0..2 * lanes { fours[i] = i16.wrap(sums[i]) }
  for k in 0..lanes {
    values[k] = i32(fours[2 * k]) * 10_000 + i32(fours[2 * k + 1])
  }

  values
}

inline fn floats_of(words: Words) -> [F64; lanes] {
  values = values_of(words)
  var floats = [0.0; lanes]
  for k in 0..lanes { floats[k] = F64(values[k]) }
  floats
}
