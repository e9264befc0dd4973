// A column of texts, stored so that it's small and any one of them is quick to get.

part text_laws

import cpu/simd512
import ./fields { Fields, lanes, sizes_fit_the_text }
import ./offsets { Offset, max_span }
import ./splits { overread }
import ./vectors { is_rest, lane_mask, pop_bit }

// Short fields are gathered about this many bytes at a time, which stay in the nearest cache.
const gather_size = 4096
const buffer_size = gather_size + (lanes + 1) * overread

// As an i8, a byte is under this just if it's in the middle of a character.
const least_start = i8.wrap(0xc0)

// Many texts, joined in one buffer.
pub type Texts { layout: Layout }

// A part of an ASCII buffer needs no check that it's
// whole characters, and texts of one size need no bounds.
//
// With up to three cases, the compiler gives a caller's loop a copy for each. A fourth made a pass
// through a table take half as long again.
type Layout = even(Even) | ascii(Bounded<List<Ascii>>) | unicode(Bounded<Text>)

data Even { joined: List<Ascii>, size: u32 }

// Text `i` is `joined[bounds[i]..bounds[i + 1]]`. If those don't fit, they're in `long_bounds`.
data Bounded<Buffer> { joined: Buffer, bounds: List<u32> = [], long_bounds: List<Int> = [] }

// The bytes of a row's text, or none if there's no such row.
pub spec fn Texts.bytes_at(self, row: Int) -> [u8]? {
  match @layout {
    :even(texts) => part_of(texts.joined, row * texts.size, row * texts.size + texts.size)
    :ascii(texts) => bounded_part(texts.joined, texts.bounds, row)
    :unicode(texts) => if row + 1 < texts.bounds.size {
      bounded_part(texts.joined.bytes, texts.bounds, row)
    } else {
      bounded_part(texts.joined.bytes, texts.long_bounds, row)
    }
  }
}

pub inline fn Texts.at(self, row: Size) -> Str {
  claim @bytes_at(row) == result.bytes

  match @layout {
    :even(texts) => texts.joined[row * texts.size..][..texts.size].as_str()
    :ascii(texts) => texts.joined[texts.bounds[row]..texts.bounds[row + 1]].as_str()
    :unicode(texts) => if row + 1 < texts.bounds.size {
      texts.joined[texts.bounds[row]..texts.bounds[row + 1]]
    } else {
      long_text_at(texts, row)
    }
  }
}

// It's `simd` only so that it isn't inlined, which would make `at` too large to be copied.
simd fn long_text_at(texts: Bounded<Text>, row: Size) -> Str {
  texts.joined[texts.long_bounds[row]..texts.long_bounds[row + 1]]
}

// Returns none if a field isn't valid UTF-8.
pub fn read_texts<At: Offset>(fields: Fields<At>) -> Texts? {
  proved require fields.are_valid()

  claim (result is not none) == are_utf8(fields)
  claim if result is some(texts) {
    every row in 0..fields.count { texts.bytes_at(row) == fields.field(row) }
  }

  claim never panics

  is_even = 0 < fields.shortest and fields.shortest == fields.longest
  prove every row in 0..=fields.count {
    if is_even { fields.size_before(row) == row * fields.longest }
  }

  proof sizes_fit_the_text(fields, fields.count)
  size = if is_even { fields.count * fields.longest } else { fields.total_size() }
  joined = try match fields.longest {
    0..=16 => join<16, At>(fields, size)
    17..=32 => join<32, At>(fields, size)
    33..=64 => join<64, At>(fields, size)
    else => join<overread, At>(fields, size)
  }

  spec all = joined_fields(fields, fields.count)
  prove every row in 0..fields.count {
    part_of(all, fields.size_before(row), fields.size_before(row + 1)) == fields.field(row)
  } by {
    joining_keeps_fields(fields, row, fields.count)
  }

  layout: Layout = if size > u32.max_value() {
    :unicode(Bounded { joined: joined.into_text(), long_bounds: bounds_of<Int, At>(fields) })
  } else if not joined.unicode.is_empty() {
    :unicode(Bounded { joined: joined.unicode, bounds: bounds_of<u32, At>(fields) })
  } else if is_even {
    :even(Even { joined: joined.ascii, size: u32(fields.longest) })
  } else {
    :ascii(Bounded { joined: joined.ascii, bounds: bounds_of<u32, At>(fields) })
  }

  Texts { layout }
}

// `ends` has a 0, and then where each text ends in `joined`.
pub simd fn ascii_texts(joined: [Ascii], ends: [Int]) -> Texts {
  proved require every end in ends { 0 <= end <= joined.size }

  claim every row in 0..ends.size - 1 {
    result.bytes_at(row) == part_of(joined, ends[row], ends[row + 1])
  }

  claim never panics

  layout: Layout = if joined.size > u32.max_value() {
    :unicode(Bounded { joined: joined.as_str(), long_bounds: copy ends })
  } else {
    :ascii(Bounded { joined: copy joined, bounds: ends.map(end => u32(end)) })
  }

  Texts { layout }
}

// The text is in `ascii` until it has any other character, and then all of it is in `unicode`.
type Joined { ascii: List<Ascii> = [], unicode: Text = "" }

// Returns false if `bytes` aren't valid UTF-8.
fn Joined.add(edit self, bytes: [u8]) -> Bool {
  proved require @bytes().size + bytes.size <= 2 * max_span

  claim result == is_utf8(bytes)
  claim if result { @bytes() == (old self).bytes() + bytes }
  claim never panics

  if @unicode.is_empty() {
    if bytes.ascii() is some(ascii) {
      @ascii.extend(ascii)
      return true
    }

    @unicode = Text.of(@ascii.take())
  }

  @unicode.add(bytes.utf8() else return false)
  true
}

fn Joined.into_text(take self) -> Text {
  claim result.bytes == @bytes()

  if @unicode.is_empty() { Text.of(@ascii) } else { @unicode }
}

// Copies `n` bytes for each field that's no longer, since a copy of a fixed size needs no call and
// no branch. The next field overwrites whatever is extra.
simd fn join<n, At: Offset>(fields: Fields<At>, total_size: Size) -> Joined? {
  proved require fields.are_valid()
    and 16 <= n <= overread
    and (n > 32 or fields.longest <= n)
    and total_size <= 2 * max_span

  claim (result is not none) == are_utf8(fields)
  claim if result is some(joined) { joined.bytes() == joined_fields(fields, fields.count) }
  claim never panics

  simd512.enable()
  var joiner = Joiner {}, tally = Tally {}
  joiner.joined.ascii.reserve_exact(total_size)
  var first: Size = 0
  while first < fields.count {
    invariant first % lanes == 0 and tally.size == 0
    invariant joiner.is_at(tally, fields, min(first, fields.count))

    while first < fields.count and tally.size < gather_size {
      invariant first % lanes == 0 and joiner.is_at(tally, fields, min(first, fields.count))

      count = min(fields.count - first, lanes)
      if n <= 32 and count == lanes {
        joiner.gather_group<n, At>(edit tally, fields, first)
      } else if not joiner.add_group<n, At>(edit tally, fields, first, count) {
        return none
      }

      first += lanes
    }

    if not joiner.flush<At>(edit tally, proof_only(fields), proof_only(min(first, fields.count))) {
      return none
    }
  }

  proof utf8_ascii(joiner.joined.ascii)
  proof whole_characters_are_utf8(fields, joiner.joined.bytes(), tally.lowest[0])

  // Two fields could each hold a part of one character.
  if tally.lowest[0] < least_start { return none }
  joiner.joined
}

// The fields so far are `joined`, and then as many bytes of `gathered` as a Tally says.
type Joiner { joined: Joined = Joined {}, gathered: [u8; buffer_size] = [0; buffer_size] }

// How many bytes are gathered. The first item of `lowest` is the least of all the fields' first
// bytes, as an i8. These aren't in the Joiner, so that they can stay in registers.
data Tally { size: Int = 0, lowest: [i8; 16] = [0; 16] }

// Gathers a whole group of fields that have at most `n` bytes, with no branch. If `n` is small,
// that's quicker than passing over the empty ones.
inline fn Joiner.gather_group<n, At: Offset>(
  edit self,
  edit tally: Tally,
  fields: Fields<At>,
  first: Size,
) {
  proved require fields.are_valid() and fields.has_group(first) and first + lanes <= fields.count
  proved require 16 <= n <= overread and fields.longest <= n
  proved require @is_at(tally, fields, first) and tally.size < gather_size

  claim @is_at(tally, fields, first + lanes)
  claim never panics

  bounds = fields.bounds(first)
  for k in 0..lanes {
    // Each field adds at most `n` bytes, so the buffer has room for the whole group.
    invariant @is_at(tally, fields, first + k) and tally.size < gather_size + k * n

    @gather<n, At>(edit tally, fields, bounds, k, proof_only(first))
  }
}

// Adds a group's first `count` fields, of any sizes. Returns false if it finds invalid UTF-8.
inline fn Joiner.add_group<n, At: Offset>(
  edit self,
  edit tally: Tally,
  fields: Fields<At>,
  first: Size,
  count: Int,
) -> Bool {
  proved require fields.are_laid_out() and fields.has_group(first) and 16 <= n <= overread
  proved require count == min(fields.count - first, lanes)
  proved require @is_at(tally, fields, first) and tally.size < gather_size

  claim if result { @is_at(tally, fields, first + count) } else { not are_utf8(fields) }
  claim never panics

  bounds = fields.bounds(first)
  filled = filled_lanes(fields.sizes(first), count)
  var left = filled
  spec var done = 0
  loop {
    invariant is_rest(left, filled, done) and done <= count
    invariant @is_at(tally, fields, first + done) and tally.size < gather_size + done * n

    // The fields before the next one that's filled add nothing.
    spec next = if left == 0 { count } else { left.trailing_zeros() }
    prove every row in first + done..first + next { fields.size(row) == 0 } by {
      prove not has_bit(filled, row - first)
    }

    proof skipping_empty_fields(self, tally, fields, first + done, first + next)
    if left == 0 { return true }

    k = pop_bit(edit left, proof_only(filled), proof_only(done))
    (start, end) = (bounds[k].to_int(), bounds[lanes + k].to_int() - 1)
    if end - start <= n {
      @gather<n, At>(edit tally, fields, bounds, k, proof_only(first))
    } else if not @add_long<At>(
      edit tally,
      fields.text[start..end],
      proof_only(fields),
      proof_only(first + k),
    ) {
      return false
    }

    spec done = k + 1
  }
}

// Has a bit for each of the first `count` lanes whose field isn't empty.
inline fn filled_lanes(sizes: [Int; lanes], count: Int) -> u64 {
  proved require 0 <= count <= lanes

  claim every k in 0..64 { has_bit(result, k) == (k < count and sizes[k] > 0) }
  claim never panics

  filled = lane_mask<lanes>(k => sizes[k] > 0)

  filled & ((u64(1) << count) - 1)
}

// Gathers lane `k`'s field, by copying `n` bytes from its start. `bounds` are those of its group.
inline fn Joiner.gather<n, At: Offset>(
  edit self,
  edit tally: Tally,
  fields: Fields<At>,
  bounds: [At],
  k: Int,
  first: ProofOnly<Int>,
) {
  spec row = first + k
  proved require fields.are_laid_out() and 0 <= row < fields.count
  proved require 0 <= k < lanes and bounds.size == 2 * lanes
  proved require bounds[k].to_int() == fields.start(row)
    and bounds[lanes + k].to_int() == fields.end(row) + 1
  proved require 16 <= n <= overread and fields.size(row) <= n and tally.size <= buffer_size - n
  proved require @is_at(tally, fields, row)

  claim @is_at(tally, fields, row + 1) and tally.size <= old tally.size + n
  claim never panics

  spec (before, lowest) = (@gathered[..tally.size], tally.lowest[0])
  start = bounds[k].to_int()
  front = fields.text[start..start + n]
  for i in 0..16 { tally.lowest[i] = min(tally.lowest[i], i8.wrap(front[i])) }

  @gathered[tally.size..tally.size + n].copy_from(front)
  tally.size += bounds[lanes + k].to_int() - start - 1
  proof gathering_a_field(fields, row, @joined.bytes(), before, lowest, tally.lowest[0])
}

// Moves what's been gathered from the fields before `row` to `joined`. Returns false if it isn't
// valid UTF-8.
inline fn Joiner.flush<At: Offset>(
  edit self,
  edit tally: Tally,
  fields: ProofOnly<Fields<At>>,
  row: ProofOnly<Int>,
) -> Bool {
  proved require fields.are_laid_out() and 0 <= row <= fields.count and @is_at(tally, fields, row)

  claim if result { @is_at(tally, fields, row) and tally.size == 0 } else { not are_utf8(fields) }
  claim never panics

  proof joined_size(fields, row)
  size = replace(edit tally.size, 0)
  size == 0 or @joined.add(@gathered[..size])
}

// Adds a row's field that's too long to gather. Returns false if it finds invalid UTF-8.
inline fn Joiner.add_long<At: Offset>(
  edit self,
  edit tally: Tally,
  field: [u8],
  fields: ProofOnly<Fields<At>>,
  row: ProofOnly<Int>,
) -> Bool {
  proved require fields.are_laid_out() and 0 <= row < fields.count and field == fields.field(row)
  proved require @is_at(tally, fields, row)

  claim if result {
    @is_at(tally, fields, row + 1) and tally.size == 0
  } else {
    not are_utf8(fields)
  }

  claim never panics

  proof joined_size(fields, row + 1)
  @flush(edit tally, fields, row) and @joined.add(field)
}

simd fn bounds_of<Bound: Offset, At: Offset>(fields: Fields<At>) -> List<Bound> {
  proved require fields.are_valid()
    and fields.size_before(fields.count)
      <= if Bound.limit() < max_span { u32.max_value() } else { 2 * max_span }

  claim result.size == fields.count + 1
  claim every row in 0..=fields.count { result[row].to_int() == fields.size_before(row) }
  claim never panics

  simd512.enable()
  var bounds = List<Bound>(), before = 0
  bounds.reserve_exact(fields.count.round_up(lanes) + 1)
  bounds.push(Bound.of_size(0))
  for first in 0..fields.count by lanes {
    invariant bounds.size == first + 1 and before == fields.size_before(min(first, fields.count))

    ends = running_sizes(fields, first)
    var narrow = [Bound.of_size(0); lanes]
    for k in 0..lanes {
      invariant every i in 0..k { narrow[i].to_int() == before + ends[i] }

      proof sizes_grow(fields, min(first + k + 1, fields.count), fields.count)
      narrow[k] = Bound.of_size(before + ends[k])
    }

    bounds.extend(narrow)
    before += ends[lanes - 1]
  }

  bounds.truncate(fields.count + 1)
  bounds
}

// The total size of a group's fields up to each lane's, without those that only fill the group.
inline fn running_sizes<At: Offset>(fields: Fields<At>, first: Size) -> [Int; lanes] {
  proved require fields.are_laid_out() and fields.has_group(first)

  claim every k in 0..lanes { result[k] == size_between(fields, first, first + k + 1) }
  claim never panics

  var ones = fields.sizes(first)
  for k in 0..lanes {
    ones[k] = if k < fields.count - first { ones[k] } else { 0 }
  }

  prove are_sums(ones, fields, first, 1)
  twos = with_earlier<1>(ones)
  fours = with_earlier<2>(twos)
  eights = with_earlier<4>(fours)
  with_earlier<8>(eights)
}

// Adds to each lane the one that's `distance` before it.
inline fn with_earlier<distance>(row: [Int; lanes]) -> [Int; lanes] {
  proved require every item in row { 0 <= item <= 1 << 56 }

  claim every k in 0..lanes {
    result[k] == row[k] + if k >= distance { row[k - distance] } else { 0 }
  }

  claim never panics

  var earlier = [0; lanes], sums = row
  for k in 0..lanes {
    earlier[k] = if k >= distance { row[k - distance] } else { 0 }
  }

  for k in 0..lanes { sums[k] += earlier[k] }
  sums
}
