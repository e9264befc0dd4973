// Splits a span into rows and fields, 64 bytes at a time. That takes the quoting off, and finds any
// misplaced quotes.

part split_laws

import cpu/filters
import cpu/simd { ones_below }
import cpu/simd512
import ./blocks { Carry, block_size, row_ends_are_outside }
import ./offsets { Offset, max_span }
import ./quoting {
  Dialect, Input, State, bits_count_bytes, counting_ones, nth_finds_it, nth_is_a_bit, quote,
  same_bits_are_equal, skipping_bits, skipping_blocks,
}
import ./strips { BlockCount, Strip, strip_blocks, strip_size, vector_blocks }
import ./vectors { is_rest, lane_mask, nothing_is_left, pop_bit }

// How many bytes can be read from the start of any field, however short it is.
pub const overread = 192

pub const spare_starts = 16

const positions = count_up()

fn count_up() -> [u8; block_size] {
  claim every i in 0..block_size { result[i] == i }

  var counted = [u8(0); block_size]
  for i in 0..block_size { counted[i] = u8(i) }
  counted
}

// `fields` is the number of fields up to the row's end. `line_feed` is an offset in the span.
pub data RowEnd<At: Offset> { fields: At, line_feed: At }

// The span is read as if a line feed followed it, so its last row needs no ending of its own.
// - `text`: the span without the quotes around fields, the second quote of each pair, and the CRs
//   outside quotes. It ends with `overread` spare bytes.
// - `starts`: field `i` is `text[starts[i]..starts[i + 1] - 1]`. It ends with `spare_starts`, so
//   that a whole vector can be read from anywhere.
// - `flaws`: the offset in the span of each stray quote, each byte that can't follow a closing
//   quote, and each byte but LF that follows a CR outside quotes.
// - `state`: it's `quoted` if the last row has a quote that's never closed. That row has no end.
pub data Split<At: Offset> {
  text: List<u8>,
  starts: List<At>,
  row_ends: List<RowEnd<At>>,
  flaws: List<Size>,
  state: State,
}

// Whether this is what a byte-at-a-time reader finds.
pub spec fn Split.is_of(self, span: Input) -> Bool {
  are_fields(@text, @starts, span)
    and are_row_ends(@row_ends, span, padded_size(span))
    and are_flaws(@flaws, span, padded_size(span))
    and @state == span.state(padded_size(span))
}

// A span is read on to the end of the block that has its added line feed.
pub spec fn padded_size(span: Input) -> Int {
  span.bytes.size + block_size - span.bytes.size % block_size
}

pub spec fn are_fields<At: Offset>(text: [u8], starts: [At], span: Input) -> Bool {
  (kept, fields) = (span.count(:kept, padded_size(span)), span.count(:field_end, padded_size(span)))
  text.size == kept + overread
    and starts.size == fields + 1 + spare_starts
    and (every i in 0..kept { text[i] == span.text(i) })
    and (every k in 0..=fields { starts[k].to_int() == span.field_start(k) })
}

// Whether these are the ends of all the rows in the first `size` bytes.
pub spec fn are_row_ends<At: Offset>(row_ends: [RowEnd<At>], span: Input, size: Int) -> Bool {
  row_ends.size == span.rows(size) and every k in 0..row_ends.size {
    row_ends[k].line_feed.to_int() == span.nth(:row_end, k)
      and row_ends[k].fields.to_int() == span.count(:field_end, span.nth(:row_end, k) + 1)
  }
}

pub spec fn are_flaws(flaws: [Size], span: Input, size: Int) -> Bool {
  flaws.size == span.count(:flaw, size)
    and every k in 0..flaws.size { flaws[k] == span.nth(:flaw, k) }
}

pub fn Split.of(bytes: [u8], dialect: Dialect) -> Split<At> {
  spec span = Input { bytes, dialect }
  proved require bytes.size <= At.limit()

  claim result.is_of(span)
  claim never panics

  var split = Split<At> {
    text: [],
    starts: [At.of_size(0)],
    row_ends: [],
    flaws: [],
    state: :row_start,
  }

  split.text.reserve_exact(bytes.size + block_size + overread)

  // This is room for the fields of most spans. One that's very long is usually a few long fields.
  split.starts.reserve(min(bytes.size / 4, 1 << 20))
  split.row_ends.reserve(min(bytes.size / 64, 1 << 16))

  var splitter = Splitter {
    strip: Strip.new(Carry.of(:row_start)),
    starts: [At.of_size(0); strip_size + block_size],
  }

  cut = bytes.size - bytes.size % block_size
  var at: Size = 0
  while at < cut {
    invariant at <= cut
      and at % block_size == 0
      and is_ready(splitter.strip, span, at)
      and split.is_at(span, at)

    count = min((cut - at) / block_size, strip_blocks)
    splitter.add_strip(edit split, bytes[at..], count, at, dialect, proof_only(span))
    at += count * block_size
  }

  var last = [u8(' '); block_size]
  last[..bytes.size - cut].copy_from(bytes[cut..])
  last[bytes.size - cut] = '\n'
  splitter.add_strip(edit split, last, 1, cut, dialect, proof_only(span))
  split.text.grow_by(overread, 0)
  split.starts.grow_by(spare_starts, At.of_size(0))
  split.state = splitter.strip.carry.state()
  split
}

// What's worked out for one strip. Its `text` and `starts` are written here first, a whole vector
// at a time, so that the lists in a Split needn't be cleared. The rest have an item for each block.
type Splitter<At: Offset> {
  strip: Strip,
  text: [u8; strip_size + block_size] = [0; strip_size + block_size],
  starts: [At; strip_size + block_size],
  kept: [u64; strip_blocks] = [0; strip_blocks],
  field_ends: [u64; strip_blocks] = [0; strip_blocks],
  row_ends: [u64; strip_blocks] = [0; strip_blocks],
  flaws: [u64; strip_blocks] = [0; strip_blocks],
  text_before: [u16; strip_blocks] = [0; strip_blocks],
  fields_before: [u16; strip_blocks] = [0; strip_blocks],
}

// The strip is the first `count` blocks of `bytes`, and starts at `offset` in the span.
simd fn Splitter.add_strip(
  edit self,
  edit split: Split<At>,
  bytes: [u8],
  count: BlockCount,
  offset: Size,
  dialect: Dialect,
  span: ProofOnly<Input>,
) {
  require 0 < count, count * block_size <= bytes.size
  proved require dialect == span.dialect
    and is_ready(@strip, span, offset)
    and split.is_at(span, offset)
  proved require offset <= span.bytes.size <= At.limit()
    and offset + count * block_size <= span.limit()
  proved require every i in 0..count * block_size { bytes[i] == span.byte(offset + i) }

  claim is_ready(@strip, span, offset + count * block_size)
    and split.is_at(span, offset + count * block_size)
  claim never panics

  simd512.enable()
  @strip.read(bytes, count, dialect, wants_returns: true, span, proof_only(offset))
  overview = @classify()
  prove every k in 0..count { @is_true_at(k, span, offset + k * block_size) } by {
    classes_are_true(@strip, k, span, offset + k * block_size)
  }

  if overview.may_have_flaws or @strip.may_have_strays {
    @push_flaws(edit split.flaws, offset, span)
  } else {
    proof skipping_blocks(span, :flaw, offset, 0, count)
  }

  // Checking these once spares a check on each offset.
  (text_before, fields_before) = (split.text.size, split.starts.size - 1)
  if not (max(text_before, offset) <= At.limit() and 0 <= fields_before <= At.limit()) {
    panic("the span is too long for its offsets")
  }

  @add_text(edit split.text, bytes, count, overview.drops_bytes, span, proof_only(offset))
  fields = @find_starts(overview.with_fields, text_before, span, proof_only(offset))
  prove every k in 0..count {
    if @row_ends[k] != 0 { @field_ends[k] != 0 }
  } by {
    prove @has_classes(k)
    rows_end_with_fields(@strip, k)
  }

  @push_row_ends(edit split.row_ends, overview.with_rows, fields_before, offset, span)
  split.starts.extend(@starts[..fields])
}

inline fn Splitter.add_text(
  edit self,
  edit text: List<u8>,
  bytes: [u8],
  count: BlockCount,
  drops_bytes: Bool,
  span: ProofOnly<Input>,
  offset: ProofOnly<Int>,
) {
  proved require @is_true(span, offset)
    and count == @strip.count
    and count * block_size <= bytes.size
  proved require every i in 0..count * block_size { bytes[i] == span.byte(offset + i) }
  proved require drops_bytes or every k in 0..count { @kept[k] == u64.max_value() }
  proved require is_text(text, span, offset)

  claim is_text(text, span, offset + count * block_size) and @has_text_before(span, offset, count)
  claim never panics

  if drops_bytes {
    size = @pack_text(bytes, count, span, offset)
    text.extend(@text[..size])
  } else {
    prove every i in 0..=count * block_size {
      span.count(:kept, offset + i) == span.count(:kept, offset) + i
    } by {
      keeping_every_byte(span, offset, count, i)
    }

    for k in 0..strip_blocks { @text_before[k] = u16(k * block_size) }
    text.extend(bytes[..count * block_size])
  }
}

// `with_fields` has a bit for each block in which a field ends, and `with_rows` likewise.
data Overview { with_fields: u64, with_rows: u64, may_have_flaws: Bool, drops_bytes: Bool }

// Fills in the masks.
inline fn Splitter.classify(edit self) -> Overview {
  proved require every k in @strip.count..@strip.count.round_up(vector_blocks) {
    @strip.ends_at(k) == 0
  }

  claim every k in 0..@strip.count { @has_classes(k) }
  claim every k in 0..64 {
    has_bit(result.with_fields, k) == (k < @strip.count and @field_ends[k] != 0)
  }

  claim every k in 0..64 {
    has_bit(result.with_rows, k) == (k < @strip.count and @row_ends[k] != 0)
  }

  claim result.may_have_flaws or every k in 0..@strip.count { @flaws[k] == 0 }
  claim result.drops_bytes or every k in 0..@strip.count { @kept[k] == u64.max_value() }
  claim never panics

  var with_fields: u64 = 0, with_rows: u64 = 0
  var flawed = [u64(0); vector_blocks], dropped = [u64(0); vector_blocks]
  for first in 0..@strip.count by vector_blocks {
    invariant every i in 0..64 {
      has_bit(with_fields, i) == (i < min(first, @strip.count) and @field_ends[i] != 0)
    }

    invariant every i in 0..64 {
      has_bit(with_rows, i) == (i < min(first, @strip.count) and @row_ends[i] != 0)
    }

    invariant if are_zeros(flawed) {
      every i in 0..first { @flaws[i] == 0 }
    }

    invariant if are_zeros(dropped) {
      every i in 0..first { @kept[i] == u64.max_value() }
    }

    spec (earlier_flawed, earlier_dropped) = (flawed, dropped)
    spec before = self
    for k in 0..vector_blocks {
      invariant every i in 0..first {
        @kept[i] == before.kept[i]
          and @flaws[i] == before.flaws[i]
          and @field_ends[i] == before.field_ends[i]
          and @row_ends[i] == before.row_ends[i]
      }

      invariant every i in first..first + k { @has_classes(i) }
      invariant every i in 0..vector_blocks {
        if flawed[i] == 0 { earlier_flawed[i] == 0 }
      }

      invariant every i in 0..vector_blocks {
        if dropped[i] == 0 { earlier_dropped[i] == 0 }
      }

      invariant every i in first..first + k {
        if flawed[i - first] == 0 { @flaws[i] == 0 }
      }

      invariant every i in first..first + k {
        if dropped[i - first] == 0 { @kept[i] == u64.max_value() }
      }

      block = first + k
      classes = classes_of(@strip, block)
      (@kept[block], @flaws[block]) = (classes.kept, classes.flaws)
      (@field_ends[block], @row_ends[block]) = (classes.field_ends, classes.row_ends)
      flawed[k] |= classes.flaws
      dropped[k] |= ~classes.kept
    }

    prove first % vector_blocks == 0
      and first + vector_blocks <= @strip.count.round_up(vector_blocks)
    prove every i in max(first, @strip.count)..first + vector_blocks {
      @field_ends[i] == 0 and @row_ends[i] == 0
    } by {
      rows_end_with_fields(@strip, i)
    }

    with_fields = with_vector(with_fields, @field_ends, first)
    with_rows = with_vector(with_rows, @row_ends, first)
  }

  Overview {
    with_fields,
    with_rows,
    may_have_flaws: has_any(flawed),
    drops_bytes: has_any(dropped),
  }
}

inline fn has_any(masks: [u64; vector_blocks]) -> Bool {
  claim result or are_zeros(masks)
  claim never panics

  found = lane_mask<vector_blocks>(k => masks[k] != 0)
  found != 0
}

// Sets the bit of each block in the vector from `first` whose mask isn't 0.
inline fn with_vector(blocks: u64, masks: [u64; strip_blocks], first: Size) -> u64 {
  proved require first + vector_blocks <= strip_blocks

  claim every k in 0..64 {
    has_bit(result, k)
      == (has_bit(blocks, k) or (first <= k < first + vector_blocks and masks[k] != 0))
  }

  claim never panics

  found = lane_mask<vector_blocks>(k => masks[first + k] != 0)
  blocks | (found <<% first)
}

// One block's masks. `flaws` leaves out the strays.
data Classes { kept: u64, field_ends: u64, row_ends: u64, flaws: u64 }

inline fn classes_of(strip: Strip, block: Int) -> Classes {
  (quotes, outside) = (strip.quotes.at(block), ~strip.inside.at(block))
  (field_ends, returns) = (strip.ends_at(block) & outside, strip.returns.at(block) & outside)
  row_ends = strip.row_ends_at(block)
  was_outside = outside ^ quotes
  after_close = strip.quotes.after(block) & was_outside
  after_return = strip.returns.after(block) & was_outside
  flaws = (after_close & ~(quotes | field_ends | returns)) | (after_return & ~row_ends)
  kept = ~((quotes & ~after_close) | returns)
  Classes { kept, field_ends, row_ends, flaws }
}

inline fn Splitter.push_flaws(self, edit flaws: List<Size>, offset: Size, span: ProofOnly<Input>) {
  proved require @is_true(span, offset) and are_flaws(flaws, span, offset)

  claim are_flaws(flaws, span, offset + @strip.count * block_size)
  claim never panics

  for k in 0..@strip.count {
    at = offset + k * block_size
    var left = @flaws[k] | (if @strip.may_have_strays { @strip.strays.at(k) } else { 0 })
    spec mask = span.mask(:flaw, at)
    spec var done = 0
    while left != 0 {
      invariant is_rest(left, mask, done) and are_flaws(flaws, span, at + done)

      bit = pop_bit(edit left, proof_only(mask), proof_only(done))
      proof skipping_bits(span, :flaw, at, done, bit)
      proof nth_finds_it(span, :flaw, at + bit)
      flaws.push(at + bit)
      spec done = bit + 1
    }

    proof skipping_bits(span, :flaw, at, done, 64)
  }
}

// Returns the size of the strip's text.
inline fn Splitter.pack_text(
  edit self,
  bytes: [u8],
  count: BlockCount,
  span: ProofOnly<Input>,
  offset: ProofOnly<Int>,
) -> Size {
  spec before = span.count(:kept, offset)
  proved require @is_true(span, offset)
    and count == @strip.count
    and count * block_size <= bytes.size
  proved require every i in 0..count * block_size { bytes[i] == span.byte(offset + i) }

  claim before + result == span.count(:kept, offset + count * block_size) and result <= strip_size
  claim every i in 0..result { @text[i] == span.text(before + i) }
  claim @has_text_before(span, offset, count)
  claim never panics

  var size: Size = 0
  for k in 0..count {
    invariant before + size == span.count(:kept, offset + k * block_size) and size <= k * block_size

    spec at = offset + k * block_size
    var row = [u8(0); block_size]
    for i in 0..block_size { row[i] = bytes[k * block_size + i] }
    @text_before[k] = u16(size)
    proof selecting_gives_text(row, span, at)
    size = filters.append_selected_u8(row, @kept[k], edit @text, size)
  }

  size
}

// Returns the number of fields that end in the strip.
inline fn Splitter.find_starts(
  edit self,
  blocks: u64,
  text_before: Size,
  span: ProofOnly<Input>,
  offset: ProofOnly<Int>,
) -> Size {
  spec before = span.count(:field_end, offset)
  proved require @is_true(span, offset) and @has_text_before(span, offset, @strip.count)
  proved require text_before == span.count(:kept, offset) and text_before <= At.limit()
  proved require every k in 0..64 {
    has_bit(blocks, k) == (k < @strip.count and @field_ends[k] != 0)
  }

  claim before + result == span.count(:field_end, offset + @strip.count * block_size)
    and result <= strip_size
  claim every i in 0..result { @starts[i].to_int() == span.field_start(before + i + 1) }
  claim every k in 0..@strip.count {
    if @field_ends[k] != 0 {
      before + @fields_before[k] == span.count(:field_end, offset + k * block_size)
    }
  }

  claim never panics

  var fields: Size = 0, left = blocks
  spec var done = 0
  while left != 0 {
    invariant is_rest(left, blocks, done) and done <= @strip.count
    invariant before + fields == span.count(:field_end, offset + done * block_size)
      and fields <= done * block_size
    invariant every k in 0..done {
      if @field_ends[k] != 0 {
        before + @fields_before[k] == span.count(:field_end, offset + k * block_size)
      }
    }

    k = pop_bit(edit left, proof_only(blocks), proof_only(done))
    proof skipping_blocks(span, :field_end, offset, done, k)
    @fields_before[k] = u16(fields)
    base = text_before + @text_before[k] + 1
    fields += write_starts(
      edit @starts,
      fields,
      @field_ends[k],
      @kept[k],
      base,
      span,
      proof_only(offset + k * block_size),
    )
    spec done = k + 1
  }

  proof nothing_is_left(blocks, done)
  proof skipping_blocks(span, :field_end, offset, done, @strip.count)
  fields
}

// Writes the start of the field after each that ends in the block at `at`, and returns how many do.
// It writes 16 however few there are, since a loop that ran once for each would nearly always
// mispredict its end.
inline fn write_starts<At: Offset>(
  edit starts: [At; strip_size + block_size],
  from: Size,
  field_ends: u64,
  kept: u64,
  base: Int,
  span: ProofOnly<Input>,
  at: ProofOnly<Int>,
) -> Size {
  spec before = span.count(:field_end, at)
  proved require 0 <= at and at + block_size <= span.limit() and from <= strip_size
  proved require field_ends == span.mask(:field_end, at) and kept == span.mask(:kept, at)
  proved require base == span.count(:kept, at) + 1 and base <= At.limit() + 0x1_0000

  claim before + result == span.count(:field_end, at + block_size) and result <= block_size
  claim every i in 0..from { starts[i] == (old starts)[i] }
  claim every i in from..from + result {
    starts[i].to_int() == span.field_start(before + i - from + 1)
  }

  claim never panics

  var ends = [u8(0); block_size]
  mask = simd.extract_bits(field_ends, kept)
  count = filters.append_selected_u8(positions, mask, edit ends, 0)
  proof selecting_gives_starts(mask, span, at)
  edit written = starts[from..from + block_size]
  for i in 0..16 { written[i] = At.of_size(base + ends[i]) }
  if count > 16 {
    for i in 16..block_size { written[i] = At.of_size(base + ends[i]) }
  }

  count
}

inline fn Splitter.push_row_ends(
  self,
  edit row_ends: List<RowEnd<At>>,
  blocks: u64,
  fields_before: Size,
  offset: Size,
  span: ProofOnly<Input>,
) {
  proved require @is_true(span, offset) and are_row_ends(row_ends, span, offset)
  proved require fields_before == span.count(:field_end, offset) and offset <= At.limit()
  proved require every k in 0..64 {
    has_bit(blocks, k) == (k < @strip.count and @row_ends[k] != 0)
  }

  proved require every k in 0..@strip.count {
    if @row_ends[k] != 0 {
      fields_before + @fields_before[k] == span.count(:field_end, offset + k * block_size)
    }
  }

  claim are_row_ends(row_ends, span, offset + @strip.count * block_size)
  claim never panics

  var left = blocks
  spec var done = 0
  while left != 0 {
    invariant is_rest(left, blocks, done) and done <= @strip.count
    invariant are_row_ends(row_ends, span, offset + done * block_size)

    k = pop_bit(edit left, proof_only(blocks), proof_only(done))
    proof skipping_blocks(span, :row_end, offset, done, k)
    push_block_rows(
      edit row_ends,
      @row_ends[k],
      @field_ends[k],
      fields_before + @fields_before[k],
      offset + k * block_size,
      span,
    )
    spec done = k + 1
  }

  proof nothing_is_left(blocks, done)
  proof skipping_blocks(span, :row_end, offset, done, @strip.count)
}

inline fn push_block_rows<At: Offset>(
  edit row_ends: List<RowEnd<At>>,
  mask: u64,
  field_ends: u64,
  fields_before: Int,
  at: Int,
  span: ProofOnly<Input>,
) {
  proved require 0 <= at <= At.limit() + strip_size and at + block_size <= span.limit()
  proved require mask == span.mask(:row_end, at) and field_ends == span.mask(:field_end, at)
  proved require fields_before == span.count(:field_end, at) and are_row_ends(row_ends, span, at)

  claim are_row_ends(row_ends, span, at + block_size)
  claim never panics

  var left = mask
  spec var done = 0
  while left != 0 {
    invariant is_rest(left, mask, done) and are_row_ends(row_ends, span, at + done)

    bit = pop_bit(edit left, proof_only(mask), proof_only(done))
    proof skipping_bits(span, :row_end, at, done, bit)
    proof nth_finds_it(span, :row_end, at + bit)
    proof counting_ones(field_ends, bit + 1)
    proof bits_count_bytes(span, :field_end, at, bit + 1)
    fields = fields_before + (field_ends <<% (63 - bit)).count_ones()
    row_ends.push(RowEnd { fields: At.of_size(fields), line_feed: At.of_size(at + bit) })
    spec done = bit + 1
  }

  proof skipping_bits(span, :row_end, at, done, 64)
}
