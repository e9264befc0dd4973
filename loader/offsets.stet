// Offsets within a span. A vector holds twice as many u32s, so those are used wherever they'll do,
// and Ints for a span of 4 GiB or more.

// With more, the offsets of a span's fields might not fit in a list.
pub const max_span = 1 << 42

pub trait Offset: Plain {
  // The size of the longest span that it suits. That leaves room to add any u16, twice.
  limit() -> Size
  of_size(size: Size) -> Self
  to_int(self) -> Int
}

pub u32 is Offset {
  inline fn limit() -> Size { (1 << 32) - (1 << 17) }
  inline fn of_size(size: Size) -> u32 { u32(size) }
  inline fn to_int(self) -> Int { self }
}

pub Int is Offset {
  inline fn limit() -> Size { max_span }
  inline fn of_size(size: Size) -> Int { size }
  inline fn to_int(self) -> Int { self }
}
