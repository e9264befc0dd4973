// Takes the quoting off a span, and finds its fields and misplaced quotes, 64 bytes at a time.

import cpu/filters
import cpu/simd
import cpu/simd512
import ./blocks { Carry, block_size }
import ./offsets { Offset }
import ./quoting { Input, Separator, State }
import ./strips { BlockCount, Strip, lanes, strip_blocks, strip_size }
import ./vectors { each_bit, lane_mask }

// How many bytes can be read from the start of any field, however short it is.
pub const overread = 192

const spare_starts = 16

// `fields` is the number of fields up to the row's end. `line_feed` is an offset in the span.
pub data RowEnd<At: Offset> { fields: At, line_feed: At }

// The span is read as if a line feed followed it, so its last row needs no ending of its own.
// - `text`: the span without the quotes around fields, the second quote of each pair, and the CRs
//   outside quotes. It ends with `overread` spare bytes.
// - `starts`: field `i` is `text[starts[i]..starts[i + 1] - 1]`. It ends with `spare_starts`, so
//   that a whole vector can be read from anywhere.
// - `flaws`: the offset in the span of each stray quote, each byte that can't follow a closing
//   quote, and each byte but LF that follows a CR outside quotes.
// - `state`: it's `quoted` if the last row has a quote that's never closed. That row has no end.
pub data Marks<At: Offset> {
  text: List<u8>,
  starts: List<At>,
  row_ends: List<RowEnd<At>>,
  flaws: List<Size>,
  state: State,
}

pub fn Marks.of(bytes: [u8], separator: Separator) -> Marks<At> {
  spec span = Input { bytes, separator }

  var marks = Marks<At> {
    text: [],
    starts: [At.of_size(0)],
    row_ends: [],
    flaws: [],
    state: :may_open,
  }

  marks.text.reserve_exact(bytes.size + block_size + overread)

  // This is room for the fields of most spans. One that's very long is usually a few long fields.
  marks.starts.reserve(min(bytes.size / 4, 1 << 20))
  marks.row_ends.reserve(min(bytes.size / 64, 1 << 16))

  var marker = Marker {
    strip: Strip.new(Carry.of(:may_open)),
    starts: [At.of_size(0); strip_size + block_size],
  }

  cut = bytes.size - bytes.size % block_size
  var at: Size = 0
  while at < cut {
    invariant at <= cut and at % block_size == 0 and marker.strip.is_ready(span, at)

    count = min((cut - at) / block_size, strip_blocks)
    marker.add_strip(edit marks, bytes[at..], count, at, separator, proof_only(span))
    at += count * block_size
  }

  var last = [u8(' '); block_size]
  last[..bytes.size - cut].copy_from(bytes[cut..])
  last[bytes.size - cut] = '\n'
  marker.add_strip(edit marks, last, 1, cut, separator, proof_only(span))
  marks.text.grow_by(overread, 0)
  marks.starts.grow_by(spare_starts, At.of_size(0))
  marks.state = marker.strip.carry.state()
  marks
}

// What's worked out for one strip. Its `text` and `starts` are written here first, a whole vector
// at a time, so that the lists in Marks needn't be cleared. The rest have an item for each block.
type Marker<At: Offset> {
  strip: Strip,
  text: [u8; strip_size + block_size] = [0; strip_size + block_size],
  starts: [At; strip_size + block_size],
  kept: [u64; strip_blocks] = [0; strip_blocks],
  field_ends: [u64; strip_blocks] = [0; strip_blocks],
  row_ends: [u64; strip_blocks] = [0; strip_blocks],
  flaws: [u64; strip_blocks] = [0; strip_blocks],
  text_before: [u16; strip_blocks] = [0; strip_blocks],
  fields_before: [u16; strip_blocks] = [0; strip_blocks],
}

// The strip is the first `count` blocks of `bytes`, and starts at `offset` in the span.
simd fn Marker.add_strip(
  edit self,
  edit marks: Marks<At>,
  bytes: [u8],
  count: BlockCount,
  offset: Size,
  separator: Separator,
  span: ProofOnly<Input>,
) {
  require 0 < count, count * block_size <= bytes.size
  proved require separator == span.separator and @strip.is_ready(span, offset)
  proved require every i in 0..count * block_size { bytes[i] == span.byte(offset + i) }

  claim @strip.is_ready(span, offset + count * block_size)

  simd512.enable()
  @strip.read(bytes, count, separator, wants_returns: true, span, proof_only(offset))
  overview = @classify()
  if overview.may_have_flaws or @strip.has_strays { @push_flaws(edit marks.flaws, offset) }

  // Checking these once spares a check on each offset.
  (text_before, fields_before) = (marks.text.size, marks.starts.size - 1)
  if not (max(text_before, offset) <= At.limit() and 0 <= fields_before <= At.limit()) {
    panic("the span is too long for its offsets")
  }

  if overview.drops_bytes {
    text_size = @pack_text(bytes, count)
    marks.text.extend(@text[..text_size])
  } else {
    for k in 0..strip_blocks { @text_before[k] = u16(k * block_size) }
    marks.text.extend(bytes[..count * block_size])
  }

  fields = @find_starts(overview.with_fields, text_before)
  @push_row_ends(edit marks.row_ends, overview.with_rows, fields_before, offset)
  marks.starts.extend(@starts[..fields])
}

// `with_fields` has a bit for each block in which a field ends, and `with_rows` likewise.
data Overview { with_fields: u64, with_rows: u64, may_have_flaws: Bool, drops_bytes: Bool }

// Fills in the masks.
inline fn Marker.classify(edit self) -> Overview {
  var with_fields: u64 = 0, with_rows: u64 = 0
  var flawed = [u64(0); lanes], dropped = [u64(0); lanes]
  for first in 0..@strip.count by lanes {
    for k in 0..lanes {
      block = first + k
      (quotes, outside) = (@strip.quotes.at(block), ~@strip.inside.at(block))
      (ends, returns) = (@strip.ends_at(block) & outside, @strip.returns.at(block) & outside)
      row_ends = @strip.row_ends_at(block)
      was_outside = outside ^ quotes
      after_close = @strip.quotes.after(block) & was_outside
      after_return = @strip.returns.after(block) & was_outside
      flaws = (after_close & ~(quotes | ends | returns)) | (after_return & ~row_ends)
      @kept[block] = ~((quotes & ~after_close) | returns)
      (@field_ends[block], @row_ends[block], @flaws[block]) = (ends, row_ends, flaws)
      flawed[k] |= flaws
      dropped[k] |= quotes | returns
    }

    with_fields |= lane_mask<lanes>(k => @field_ends[first + k] != 0) << first
    with_rows |= lane_mask<lanes>(k => @row_ends[first + k] != 0) << first
  }

  Overview {
    with_fields,
    with_rows,
    may_have_flaws: lane_mask<lanes>(k => flawed[k] != 0) != 0,
    drops_bytes: lane_mask<lanes>(k => dropped[k] != 0) != 0,
  }
}

inline fn Marker.push_flaws(self, edit flaws: List<Size>, offset: Size) {
  for k in 0..@strip.count {
    strays = if @strip.has_strays { @strip.strays.at(k) } else { 0 }
    each_bit(@flaws[k] | strays, bit => flaws.push(offset + k * block_size + bit))
  }
}

// Returns the size of the strip's text.
inline fn Marker.pack_text(edit self, bytes: [u8], count: BlockCount) -> Size {
  var size: Size = 0
  for k in 0..count {
    var row = [u8(0); block_size]
    for i in 0..block_size { row[i] = bytes[k * block_size + i] }
    @text_before[k] = u16(size)
    size = filters.append_selected_u8(row, @kept[k], edit @text, size)
  }

  size
}

// Returns the number of fields that end in the strip. It writes 16 starts for a block however few
// it has, since a loop that ran once for each would nearly always mispredict its end.
inline fn Marker.find_starts(edit self, blocks: u64, text_before: Size) -> Size {
  var fields: Size = 0, positions = [u8(0); block_size]
  for i in 0..block_size { positions[i] = u8(i) }
  each_bit(blocks, k => {
    var ends = [u8(0); block_size]
    mask = simd.extract_bits(@field_ends[k], @kept[k])
    count = filters.append_selected_u8(positions, mask, edit ends, 0)
    base = text_before + @text_before[k] + 1
    edit starts = @starts[fields..fields + block_size]
    for i in 0..16 { starts[i] = At.of_size(base + ends[i]) }
    if count > 16 {
      for i in 16..block_size { starts[i] = At.of_size(base + ends[i]) }
    }

    @fields_before[k] = u16(fields)
    fields += count
  })

  fields
}

inline fn Marker.push_row_ends(
  self,
  edit row_ends: List<RowEnd<At>>,
  blocks: u64,
  fields_before: Size,
  offset: Size,
) {
  each_bit(blocks, k => each_bit(@row_ends[k], bit => {
    fields = Int(@fields_before[k]) + (@field_ends[k] <<% (63 - bit)).count_ones()
    row_ends.push(RowEnd {
      fields: At.of_size(fields_before + fields),
      line_feed: At.of_size(offset + k * block_size + bit),
    })
  }))
}
