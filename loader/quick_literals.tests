import sim

// The padding puts the field in reach of the quick way, between bytes that could be taken for its
// own.
fn expect_same_as_plain(field: [u8]) {
  for padding in ["1", ".", "e", ","] {
    bytes = concat([padding.repeat(16), field, padding.repeat(8)])
    end = 16 + field.size
    expect bool_at(bytes, 16, end) == parse_bool(field)
    expect int_at(bytes, 16, end) == parse_int(field)
    expect float_at(bytes, 16, end)?.bits() == parse_float(field)?.bits()
  }
}

fn any_digits(count: Int) -> List<u8> { List.filled_by(count, _ => u8('0' + Sim.below(10))) }

test "numbers of every length" (_seed: u8) {
  sign = sim.one_of(["", "-"])
  for whole in 1..=20 {
    expect_same_as_plain(concat([sign, any_digits(whole)]))
    expect_same_as_plain(concat([sign, any_digits(whole % 9), ".", any_digits(Sim.below(19))]))
  }
}

test "a field with any one byte changed" {
  field = each("0", "-0", "-10.25", "123456789012", "0.9007199254740993", "tRue", "falsE")
  for at in 0..field.size {
    for byte in 0..256 {
      var changed = copy field.bytes
      changed[at] = u8(byte)
      expect_same_as_plain(changed)
    }
  }
}

test "an ordinary decimal takes the quick way" {
  expect short_decimal("0123456789abcdef-1234.5625,,,,,,,,", 16, 26) == -1234.5625
}

test "a decimal that's out of a float's range" { expect_same_as_plain(each("1e999", "1e-999")) }
