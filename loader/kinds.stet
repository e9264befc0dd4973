// The types that a column can have, and which of them is the narrowest for a set of values.

// They're in order from narrowest to widest.
pub type Kind = empty | bool | int8 | int16 | int32 | int64 | float | text

// `stated` has an item for each of a file's columns, or is empty if no kind is stated.
pub spec fn stated_at(stated: [Kind?], column: Int) -> Kind? {
  if 0 <= column < stated.size { stated[column] } else { none }
}

// Beyond this, two integers can round to the same float.
pub const max_exact_int = 1 << 53

// The kinds that fit all the values seen so far, with a bit for each. One kind wouldn't do, since
// some 64-bit integers can share a column with floats and some can't. Text always fits.
pub type Fits { bits: u8 } where bits >= 0x80

pub fn Fits.has(self, kind: Kind) -> Bool { @bits & bit_of(kind) != 0 }

pub fn Fits.no_values() -> Fits {
  claim every kind: Kind { result.has(kind) }

  Fits { bits: 0xff }
}

pub fn Fits.text_and(kind: Kind) -> Fits {
  claim every other: Kind { result.has(other) == (other is :text or other == kind) }

  Fits { bits: bit_of(:text) | bit_of(kind) }
}

// What fits integers, of which the least is `low` and the greatest is `high`.
pub fn Fits.integers(low: Int, high: Int) -> Fits {
  claim result.has(:int8) == (-128 <= low and high <= 127)
  claim result.has(:int16) == (-32_768 <= low and high <= 32_767)
  claim result.has(:int32) == (-2_147_483_648 <= low and high <= 2_147_483_647)
  claim result.has(:float) == (-9_007_199_254_740_992 <= low and high <= 9_007_199_254_740_992)
  claim result.has(:int64) and not result.has(:bool) and not result.has(:empty)

  var bits = bit_of(:text) | bit_of(:int64)
  if low >= -(1 << 7) and high < 1 << 7 { bits |= bit_of(:int8) }
  if low >= -(1 << 15) and high < 1 << 15 { bits |= bit_of(:int16) }
  if low >= -(1 << 31) and high < 1 << 31 { bits |= bit_of(:int32) }
  if low >= -max_exact_int and high <= max_exact_int { bits |= bit_of(:float) }
  Fits { bits }
}

pub fn Fits.shared_with(self, other: Fits) -> Fits {
  claim every kind: Kind { result.has(kind) == (@has(kind) and other.has(kind)) }

  Fits { bits: @bits & other.bits }
}

pub fn Fits.narrowest(self) -> Kind {
  claim @has(result)
  claim every kind: Kind {
    if Int(kind) < Int(result) { not @has(kind) }
  }

  Kind.all[@bits.trailing_zeros()]
}

// The narrowest kind that fits every part of a column.
pub fn narrowest_for_all(parts: [Fits]) -> Kind {
  claim parts.all(part => part.has(result))
  claim every kind: Kind {
    if Int(kind) < Int(result) { parts.any(part => not part.has(kind)) }
  }

  var common = Fits.no_values()
  for at, part in parts {
    invariant every kind: Kind { common.has(kind) == parts[..at].all(done => done.has(kind)) }

    common = common.shared_with(part)
  }

  common.narrowest()
}

fn bit_of(kind: Kind) -> u8 { u8(1) << Int(kind) }
