import sim
import ../tests/samples { csv, spellings }
import ./fields { Grid }
import ./quoting { Boundary }
import ./rows { Rows, Shape }

fn column_of(text: [u8], bounds: [u32]) -> Fields<u32> {
  size = Int(bounds[lanes] - bounds[0] - 1)
  Fields { text, count: 1, starts: bounds, stride: 2, shortest: size, longest: size }
}

// The text and bounds of a column with one field, between bytes that could be taken for its own.
fn padded(field: [u8], padding: Str) -> (List<u8>, List<u32>) {
  bounds = List.filled(lanes, u32(1)) + List.filled(lanes, u32(field.size + 2))
  (concat([padding, field, padding.repeat(32)]), bounds)
}

fn expect_same_as_plain(field: [u8]) {
  (int, float) = (parse_int(field), parse_float(field)?.bits())
  for padding in ["1", ".", "e", ","] {
    (text, bounds) = padded(field, padding)
    var fields = column_of(text, bounds)
    expect read_bools(fields)?.first() == parse_bool(field)

    // A longer field in the column would make it take more words.
    for longest in [8, 16, 24] {
      if longest < min(field.size, 24) { continue }
      fields.longest = max(longest, field.size)
      expect read_ints(fields)?.items.first() == int
      expect read_floats(fields)?.first()?.bits() == float
    }
  }
}

fn any_digits(count: Int) -> List<u8> { List.filled_by(count, _ => u8('0' + Sim.below(10))) }

test "numbers of every length" (_seed: u8) {
  sign = sim.one_of(["", "-"])
  for whole in 1..=25 {
    expect_same_as_plain(concat([sign, any_digits(whole)]))
    expect_same_as_plain(concat([sign, any_digits(whole % 9), ".", any_digits(Sim.below(25))]))
  }
}

test "a field with any one byte changed" {
  field = each("0", "-0", "-10.25", "123456789012", "0.9007199254740993", "tRue", "falsE")
  for at in 0..field.size {
    for byte in 0..256 {
      var changed = copy field.bytes
      changed[at] = u8(byte)
      expect_same_as_plain(changed)
    }
  }
}

test "an integer at the edge of an Int's range, or one that would wrap" {
  digits = each("9223372036854775807", "9223372036854775808", "18446744073709551617")
  expect_same_as_plain(each("", "-") + digits)
}

test "a decimal that's nearly halfway between two floats" (fraction: u64) {
  // The midpoint is `odd / 2^53`, and these are its first 23 digits.
  odd = i128((fraction >> 11) | (1 << 53) | 1)
  digits = "{odd * 5.pow(22) / (1 << 31) + Sim.below(2)}"
  expect_same_as_plain("{digits[..1]}.{digits[1..]}")
}

fn doubts_about(field: Str) -> u64 {
  (text, bounds) = padded(field, ",")
  quick_floats<3>(lanes_at<3, u32>(column_of(text, bounds), 0)).1
}

test "a decimal that's too close to call is left to the plain version" {
  field = each("1.0000007663570463778413", "1.0029434646762788174712")
  expect doubts_about(field) != 0
  expect_same_as_plain(field)
}

test "an ordinary decimal takes the quick way" {
  expect doubts_about(each("-1234.5625", "7", "0.41020083989658507")) == 0
}

test "a decimal that's out of a float's range" { expect_same_as_plain(each("1e999", "1e-999")) }

test "every spelling of up to six signs, points, digits and exponents" {
  size = each(1..=6)
  for field in spellings("-.07e", size) { expect_same_as_plain(field) }
}

test "a decimal with its point in any place, that's nearly halfway between two floats" (
  fraction: u64,
) {
  for power in 0..=23 {
    // The midpoint is `odd * 2^(power - 53)`, and this is that times 10^places.
    odd = i128((fraction >> 11) | (1 << 53) | 1)
    places = 23 - "{odd >> (53 - power)}".size - Sim.below(6)
    digits = "{((odd * 5.pow(places)) >> (53 - power - places)) + Sim.below(2)}"
    whole = digits.size - places
    expect_same_as_plain("{digits[..whole]}.{digits[whole..]}")
  }
}

// The tests above have one field in every lane, so they'd miss a lane that took its neighbor's.
test "a column of decimals that all differ" (count: u8, longest: u8) {
  cells = List.filled_by(1 + Int(count), _ => {
    decimal =
      "{sim.one_of(["", "-"])}{Sim.below(10.pow(Sim.below(9)))}.{any_digits(24).utf8_lossy()}"
    cell = decimal[..Sim.below(2 + longest % 26)]
    if cell == "-" { "1e-3" } else { copy cell }
  })

  text = cells.map(cell => "\"{cell}\"\n").join("")
  rows = Rows<u32>.of(text, Boundary {}, Shape { dialect: csv, width: 1 })
  floats = try read_floats(Grid.of(rows, 1).column(0))
  expect floats.map(float => float.bits()) == cells.map(cell => (cell.to_float() else 0.0).bits())
}
