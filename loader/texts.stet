// A column of texts, stored so that it's small and any one of them is quick to get.

import cpu/simd512
import ./fields { Fields, lanes }
import ./marks { overread }
import ./offsets { Offset }
import ./vectors { lane_mask }

// Short fields are gathered about this many bytes at a time, which stay in the nearest cache.
const gather_size = 4096

// Many texts, joined in one buffer.
pub type Texts { layout: Layout }

// A part of an ASCII buffer needs no check that it's
// whole characters, and texts of one size need no bounds.
//
// With up to three cases, the compiler gives a caller's loop a copy for each. A fourth made a pass
// through a table take half as long again.
type Layout = even(Even) | ascii(Bounded<List<Ascii>>) | unicode(Bounded<Text>)

data Even { joined: List<Ascii>, size: u32 }

// Text `i` is `joined[bounds[i]..bounds[i + 1]]`. If those don't fit, they're in `long_bounds`.
data Bounded<Buffer> { joined: Buffer, bounds: List<u32> = [], long_bounds: List<Int> = [] }

pub inline fn Texts.at(self, row: Size) -> Str {
  match @layout {
    :even(texts) => texts.joined[row * texts.size..][..texts.size].as_str()
    :ascii(texts) => texts.joined[texts.bounds[row]..texts.bounds[row + 1]].as_str()
    :unicode(texts) => if row + 1 < texts.bounds.size {
      texts.joined[texts.bounds[row]..texts.bounds[row + 1]]
    } else {
      long_text_at(texts, row)
    }
  }
}

// It's `simd` only so that it isn't inlined, which would make `at` too large to be copied.
simd fn long_text_at(texts: Bounded<Text>, row: Size) -> Str {
  texts.joined[texts.long_bounds[row]..texts.long_bounds[row + 1]]
}

// Returns none if a field isn't valid UTF-8.
pub fn read_texts<At: Offset>(fields: Fields<At>) -> Texts? {
  proved require fields.are_valid()

  is_even = 0 < fields.shortest and fields.shortest == fields.longest
  size = if is_even { fields.count * fields.longest } else { fields.total_size() }
  joined = try match fields.longest {
    0..=16 => join<16, At>(fields, size)
    17..=32 => join<32, At>(fields, size)
    33..=64 => join<64, At>(fields, size)
    else => join<overread, At>(fields, size)
  }

  layout: Layout = if size > u32.max_value() {
    :unicode(Bounded { joined: joined.into_text(), long_bounds: bounds_of<Int, At>(fields) })
  } else if not joined.unicode.is_empty() {
    :unicode(Bounded { joined: joined.unicode, bounds: bounds_of<u32, At>(fields) })
  } else if is_even {
    :even(Even { joined: joined.ascii, size: u32(fields.longest) })
  } else {
    :ascii(Bounded { joined: joined.ascii, bounds: bounds_of<u32, At>(fields) })
  }

  Texts { layout }
}

// `ends` has a 0, and then where each text ends in `joined`.
pub simd fn ascii_texts(joined: [Ascii], ends: [Int]) -> Texts {
  layout: Layout = if joined.size > u32.max_value() {
    :unicode(Bounded { joined: joined.as_str(), long_bounds: copy ends })
  } else {
    :ascii(Bounded { joined: copy joined, bounds: ends.map(end => u32(end)) })
  }

  Texts { layout }
}

// The text is in `ascii` until it has any other character, and then all of it is in `unicode`.
type Joined { ascii: List<Ascii> = [], unicode: Text = "" }

// Returns false if `bytes` aren't valid UTF-8.
fn Joined.add(edit self, bytes: [u8]) -> Bool {
  if @unicode.is_empty() {
    if bytes.ascii() is some(ascii) {
      @ascii.extend(ascii)
      return true
    }

    @unicode = Text.of(@ascii.take())
  }

  @unicode.add(bytes.utf8() else return false)
  true
}

fn Joined.into_text(take self) -> Text {
  if @unicode.is_empty() { Text.of(@ascii) } else { @unicode }
}

// Copies `n` bytes for each field that's no longer, since a copy of a fixed size needs no call and
// no branch. The next field overwrites whatever is extra.
simd fn join<n, At: Offset>(fields: Fields<At>, total_size: Size) -> Joined? {
  proved require fields.are_valid()

  simd512.enable()
  var joined = Joined {}, gathered = [u8(0); gather_size + (lanes + 1) * overread], size = 0
  joined.ascii.reserve_exact(total_size)

  // The least of the fields' first bytes, as an i8.
  var lowest = [i8(0); 16]
  for first in 0..fields.count by lanes {
    (bounds, sizes) = (fields.bounds(first), fields.sizes(first))
    count = min(fields.count - first, lanes)
    if n <= 32 and count == lanes {
      for k in 0..lanes {
        start = bounds[k].to_int()
        gather<n>(fields.text, start, edit gathered, size, edit lowest)
        size += bounds[lanes + k].to_int() - start - 1
      }
    } else {
      var left = lane_mask<lanes>(k => sizes[k] > 0) & ((u64(1) << count) - 1)
      while left != 0 {
        k = left.trailing_zeros()
        left &= left - 1
        (start, end) = (bounds[k].to_int(), bounds[lanes + k].to_int() - 1)
        if end - start <= n {
          gather<n>(fields.text, start, edit gathered, size, edit lowest)
          size += end - start
        } else {
          if size > 0 and not joined.add(gathered[..size]) { return none }
          if not joined.add(fields.text[start..end]) { return none }
          size = 0
        }
      }
    }

    if size >= gather_size {
      if not joined.add(gathered[..size]) { return none }
      size = 0
    }
  }

  // Two fields could each hold a part of one character. Such a part starts with the lowest of i8s.
  if lowest[0] < i8.wrap(0xc0) or not joined.add(gathered[..size]) { return none }
  joined
}

inline fn gather<n>(text: [u8], start: Int, edit into: [u8], at: Int, edit lowest: [i8; 16]) {
  front = text[start..start + n]
  for i in 0..16 { lowest[i] = min(lowest[i], i8.wrap(front[i])) }
  into[at..at + n].copy_from(front)
}

simd fn bounds_of<Bound: Offset, At: Offset>(fields: Fields<At>) -> List<Bound> {
  proved require fields.are_valid()

  simd512.enable()
  var bounds = List<Bound>(), before = 0
  bounds.reserve_exact(fields.count.round_up(lanes) + 1)
  bounds.push(Bound.of_size(0))
  for first in 0..fields.count by lanes {
    var ends = fields.sizes(first), narrow = [Bound.of_size(0); lanes]
    for k in 0..lanes {
      ends[k] = if k < fields.count - first { ends[k] } else { 0 }
    }

    ends = with_earlier<8>(with_earlier<4>(with_earlier<2>(with_earlier<1>(ends))))
    for k in 0..lanes { narrow[k] = Bound.of_size(before + ends[k]) }
    bounds.extend(narrow)
    before += ends[lanes - 1]
  }

  bounds.truncate(fields.count + 1)
  bounds
}

// Adds to each lane the one that's `distance` before it.
inline fn with_earlier<distance>(row: [Int; lanes]) -> [Int; lanes] {
  var earlier = [0; lanes], sums = row
  for k in 0..lanes {
    earlier[k] = if k >= distance { row[k - distance] } else { 0 }
  }

  for k in 0..lanes { sums[k] += earlier[k] }
  sums
}
