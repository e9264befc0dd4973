// Why a column of texts has each field's own bytes, and is refused just if one isn't UTF-8.

part of texts

pub spec fn part_of(bytes: [u8], from: Int, to: Int) -> [u8]? {
  if 0 <= from <= to <= bytes.size { bytes[from..to] } else { none }
}

spec fn bounded_part(bytes: [u8], bounds: [Int], row: Int) -> [u8]? {
  if 0 <= row < bounds.size - 1 { part_of(bytes, bounds[row], bounds[row + 1]) } else { none }
}

pub spec fn are_utf8<At: Offset>(fields: Fields<At>) -> Bool {
  every row in 0..fields.count { is_utf8(fields.field(row)) }
}

spec fn Joined.bytes(self) -> List<u8> {
  if @unicode.is_empty() { @ascii } else { @unicode.bytes }
}

spec fn joined_fields<At: Offset>(fields: Fields<At>, count: Int) -> List<u8> {
  if count <= 0 { [] } else { joined_fields(fields, count - 1) + fields.field(count - 1) }
}

// Whether the first `count` fields are `joined` and then `gathered`, and `lowest` shows whether any
// of them starts in the middle of a character.
spec fn has_gathered<At: Offset>(
  fields: Fields<At>,
  count: Int,
  joined: [u8],
  gathered: [u8],
  lowest: i8,
) -> Bool {
  joined + gathered == joined_fields(fields, count)
    and (lowest < least_start
      or every row in 0..count { not is_continuation_byte(fields.field(row), 0) })
    and (not are_utf8(fields) or (is_utf8(gathered) and lowest >= least_start))
}

// Whether it has the fields before this row.
spec fn Joiner.is_at<At: Offset>(self, tally: Tally, fields: Fields<At>, row: Int) -> Bool {
  0 <= tally.size <= buffer_size
    and has_gathered(fields, row, @joined.bytes(), @gathered[..tally.size], tally.lowest[0])
}

proof fn joined_size<At: Offset>(fields: Fields<At>, count: Int) {
  require fields.are_laid_out(), 0 <= count <= fields.count

  claim joined_fields(fields, count).size == fields.size_before(count)
  claim fields.size_before(count) <= 2 * max_span

  sizes_fit_the_text(fields, count)
  if count > 0 { joined_size(fields, count - 1) }
}

proof fn sizes_grow<At: Offset>(fields: Fields<At>, from: Int, to: Int) {
  require fields.are_laid_out(), 0 <= from <= to <= fields.count
  decreases to - from

  claim 0 <= fields.size_before(from) <= fields.size_before(to)

  if from < to { sizes_grow(fields, from, to - 1) }
}

proof fn joining_keeps_fields<At: Offset>(fields: Fields<At>, row: Int, count: Int) {
  require fields.are_laid_out(), 0 <= row < count <= fields.count

  claim part_of(joined_fields(fields, count), fields.size_before(row), fields.size_before(row + 1))
    == fields.field(row)

  joined_size(fields, count)
  if row < count - 1 { joining_keeps_fields(fields, row, count - 1) }
}

proof fn gathering_a_field<At: Offset>(
  fields: Fields<At>,
  row: Int,
  joined: [u8],
  gathered: [u8],
  lowest: i8,
  lower: i8,
) {
  require fields.are_laid_out(),
    0 <= row < fields.count,
    has_gathered(fields, row, joined, gathered, lowest)
  require lower == min(lowest, i8.wrap(fields.text[fields.start(row)]))

  claim has_gathered(fields, row + 1, joined, gathered + fields.field(row), lower)
}

proof fn skipping_empty_fields<At: Offset>(
  joiner: Joiner,
  tally: Tally,
  fields: Fields<At>,
  from: Int,
  to: Int,
) {
  require 0 <= from <= to, every row in from..to { fields.size(row) == 0 }
  require joiner.is_at(tally, fields, from)
  decreases to - from

  claim joiner.is_at(tally, fields, to)

  if from < to { skipping_empty_fields(joiner, tally, fields, from, to - 1) }
}

proof fn splitting_keeps_utf8<At: Offset>(fields: Fields<At>, count: Int) {
  require 0 <= count, is_utf8(joined_fields(fields, count))
  require every row in 0..count { not is_continuation_byte(fields.field(row), 0) }

  claim every row in 0..count { is_utf8(fields.field(row)) }

  if count > 0 {
    (all, front) = (joined_fields(fields, count), joined_fields(fields, count - 1))
    utf8_part(all, 0, front.size)
    splitting_keeps_utf8(fields, count - 1)
  }
}

proof fn whole_characters_are_utf8<At: Offset>(fields: Fields<At>, joined: [u8], lowest: i8) {
  require is_utf8(joined), has_gathered(fields, fields.count, joined, [], lowest)

  claim are_utf8(fields) == (lowest >= least_start)

  if lowest >= least_start { splitting_keeps_utf8(fields, fields.count) }
}

spec fn size_between<At: Offset>(fields: Fields<At>, from: Int, to: Int) -> Int {
  fields.size_before(min(to, fields.count)) - fields.size_before(min(from, fields.count))
}

// Whether each lane has the total size of the last `width` fields up to its own.
spec fn are_sums<At: Offset>(
  sums: [Int; lanes],
  fields: Fields<At>,
  first: Int,
  width: Int,
) -> Bool {
  every k in 0..lanes {
    sums[k] == size_between(fields, first + max(k + 1 - width, 0), first + k + 1)
      and 0 <= sums[k] <= width * 2 * max_span
  }
}
