// Why a span's fields, rows and flaws are those that a byte-at-a-time reader finds.

part of splits

// Whether the lists are right for the first `size` bytes.
spec fn Split.is_at(self, span: Input, size: Int) -> Bool {
  is_text(@text, span, size)
    and @starts.size == span.count(:field_end, size) + 1
    and (every k in 0..@starts.size { @starts[k].to_int() == span.field_start(k) })
    and are_row_ends(@row_ends, span, size)
    and are_flaws(@flaws, span, size)
}

spec fn is_text(text: [u8], span: Input, size: Int) -> Bool {
  text.size == span.count(:kept, size) and every i in 0..text.size { text[i] == span.text(i) }
}

spec fn is_ready(strip: Strip, span: Input, at: Int) -> Bool {
  strip.is_ready(span, at) and follows(strip, strip.count, span, at)
}

// Whether the block before this one has the right top bits, for the byte before `at`.
spec fn follows(strip: Strip, block: Int, span: Input, at: Int) -> Bool {
  require 0 <= block <= strip_blocks

  has_bit(strip.quotes.at(block - 1), 63) == span.has(:live_quote, at - 1)
    and has_bit(strip.returns.at(block - 1), 63) == span.has(:literal('\r'), at - 1)
}

spec fn Splitter.has_classes(self, k: Int) -> Bool {
  require 0 <= k < strip_blocks

  classes = classes_of(@strip, k)
  @kept[k] == classes.kept
    and @field_ends[k] == classes.field_ends
    and @row_ends[k] == classes.row_ends
    and @flaws[k] == classes.flaws
}

spec fn strays_at(strip: Strip, k: Int) -> u64 {
  require 0 <= k < strip_blocks

  if strip.may_have_strays { strip.strays.at(k) } else { 0 }
}

spec fn Splitter.is_true_at(self, k: Int, span: Input, at: Int) -> Bool {
  require 0 <= k < strip_blocks

  @kept[k] == span.mask(:kept, at)
    and @field_ends[k] == span.mask(:field_end, at)
    and @row_ends[k] == span.mask(:row_end, at)
    and @flaws[k] | strays_at(@strip, k) == span.mask(:flaw, at)
}

// Whether all the masks are true, for a strip at `offset`.
spec fn Splitter.is_true(self, span: Input, offset: Int) -> Bool {
  0 <= offset
    and span.bytes.size <= max_span
    and offset + @strip.count * block_size <= span.limit()
    and every k in 0..@strip.count { @is_true_at(k, span, offset + k * block_size) }
}

spec fn Splitter.has_text_before(self, span: Input, offset: Int, count: Int) -> Bool {
  require count <= strip_blocks

  every k in 0..count {
    span.count(:kept, offset) + @text_before[k] == span.count(:kept, offset + k * block_size)
  }
}

spec fn are_zeros(masks: [u64; vector_blocks]) -> Bool {
  every k in 0..vector_blocks { masks[k] == 0 }
}

proof fn rows_end_with_fields(strip: Strip, block: Int) {
  require 0 <= block < strip_blocks

  spec classes = classes_of(strip, block)

  claim if strip.ends_at(block) == 0 { classes.field_ends == 0 }
  claim if classes.field_ends == 0 { classes.row_ends == 0 }
}

// What `classes_of` does to each bit.
proof fn classes_by_bit(strip: Strip, block: Int, k: Int) {
  require 0 <= block < strip_blocks, 0 <= k < 64

  spec classes = classes_of(strip, block)
  spec (is_quote, is_outside) =
    (has_bit(strip.quotes.at(block), k), not has_bit(strip.inside.at(block), k))
  spec is_row_end = has_bit(strip.line_feeds.at(block), k) and is_outside
  spec is_end = is_row_end or (has_bit(strip.separators.at(block), k) and is_outside)
  spec is_return = has_bit(strip.returns.at(block), k) and is_outside
  spec after_close = has_bit(strip.quotes.after(block), k) and is_outside != is_quote
  spec after_return = has_bit(strip.returns.after(block), k) and is_outside != is_quote

  claim has_bit(classes.field_ends, k) == is_end
  claim has_bit(classes.kept, k) == not ((is_quote and not after_close) or is_return)
  claim has_bit(classes.flaws, k)
    == ((after_close and not (is_quote or is_end or is_return))
      or (after_return and not is_row_end))
}

proof fn shifting_in(mask: u64, last: u64, k: Int) {
  require 0 <= k < 64

  claim has_bit((mask <<% 1) | (last >> 63), k)
    == if k == 0 { has_bit(last, 63) } else { has_bit(mask, k - 1) }
}

spec fn is_read(strip: Strip, block: Int, span: Input, at: Int) -> Bool {
  0 <= block < strip_blocks
    and 0 <= at
    and strip.is_true(block, span, at)
    and follows(strip, block, span, at)
    and strip.returns.at(block) == span.mask(:literal('\r'), at)
    and strays_at(strip, block) == span.mask(:literal(quote), at) ^ strip.quotes.at(block)
}

proof fn bit_is_true(strip: Strip, block: Int, span: Input, at: Int, k: Int) {
  require is_read(strip, block, span, at), 0 <= k < 64

  spec classes = classes_of(strip, block)
  spec strays = strays_at(strip, block)

  claim has_bit(classes.field_ends, k) == span.has(:field_end, at + k)
  claim has_bit(classes.kept, k) == span.has(:kept, at + k)
  claim has_bit(classes.flaws | strays, k) == span.has(:flaw, at + k)

  classes_by_bit(strip, block, k)
  shifting_in(strip.quotes.at(block), strip.quotes.at(block - 1), k)
  shifting_in(strip.returns.at(block), strip.returns.at(block - 1), k)
  prove has_bit(strip.quotes.after(block), k) == span.has(:live_quote, at + k - 1)
  prove has_bit(strip.returns.after(block), k) == (span.byte(at + k - 1) == '\r')
  prove has_bit(strip.inside.at(block), k)
    == (span.state(at + k).after(span.byte(at + k), span.dialect) is :quoted)
  prove has_bit(strays, k)
    == (has_bit(span.mask(:literal(quote), at), k) != has_bit(strip.quotes.at(block), k))
  prove has_bit(classes.flaws | strays, k) == (has_bit(classes.flaws, k) or has_bit(strays, k))
  prove if at + k > 0 {
    span.state(at + k) == span.state(at + k - 1).after(span.byte(at + k - 1), span.dialect)
  }
}

proof fn classes_are_true(strip: Strip, block: Int, span: Input, at: Int) {
  require is_read(strip, block, span, at)

  spec classes = classes_of(strip, block)
  spec flaws = classes.flaws | strays_at(strip, block)

  claim classes.kept == span.mask(:kept, at) and classes.field_ends == span.mask(:field_end, at)
  claim classes.row_ends == span.mask(:row_end, at) and flaws == span.mask(:flaw, at)

  prove every k in 0..64 {
    has_bit(classes.field_ends, k) == has_bit(span.mask(:field_end, at), k)
      and has_bit(classes.kept, k) == has_bit(span.mask(:kept, at), k)
      and has_bit(flaws, k) == has_bit(span.mask(:flaw, at), k)
  } by {
    bit_is_true(strip, block, span, at, k)
  }

  same_bits_are_equal(classes.field_ends, span.mask(:field_end, at))
  same_bits_are_equal(classes.kept, span.mask(:kept, at))
  same_bits_are_equal(flaws, span.mask(:flaw, at))
  row_ends_are_outside(span, at)
}

proof fn selecting_keeps_order(row: [u8], mask: u64, size: Int) {
  require 0 <= size <= 64, row.size == 64

  spec selected = filters.selected(row, mask, size)

  claim selected.size == ones_below(mask, size)
  claim every k in 0..size {
    if has_bit(mask, k) {
      ones_below(mask, k) < selected.size and selected[ones_below(mask, k)] == row[k]
    }
  }

  if size > 0 { selecting_keeps_order(row, mask, size - 1) }
}

proof fn selecting_gives_text(row: [u8], span: Input, at: Int) {
  require 0 <= at,
    at + 64 <= span.limit(),
    row.size == 64,
    every i in 0..64 { row[i] == span.byte(at + i) }

  spec (selected, before) = (filters.selected(row, span.mask(:kept, at), 64), span.count(:kept, at))

  claim before + selected.size == span.count(:kept, at + 64) and selected.size <= 64
  claim every i in 0..selected.size { selected[i] == span.text(before + i) }

  selecting_keeps_order(row, span.mask(:kept, at), 64)
  bits_count_bytes(span, :kept, at, 64)
  prove every i in 0..selected.size { selected[i] == span.text(before + i) } by {
    nth_is_a_bit(span, :kept, at, before + i)
  }
}

// Taking out bits that aren't set leaves the others in order.
proof fn extracting_keeps_order(ends: u64, kept: u64, size: Int) {
  require 0 <= size <= 64,
    every k in 0..64 {
      if has_bit(ends, k) { has_bit(kept, k) }
    }

  spec mask = simd.extract_bits(ends, kept)

  claim ones_below(mask, ones_below(kept, size)) == ones_below(ends, size)

  if size > 0 { extracting_keeps_order(ends, kept, size - 1) }
}

proof fn extracting_adds_no_bits(ends: u64, kept: u64, size: Int) {
  require ones_below(kept, 64) <= size <= 64

  spec mask = simd.extract_bits(ends, kept)

  claim ones_below(mask, size) == ones_below(mask, ones_below(kept, 64))

  if size > ones_below(kept, 64) { extracting_adds_no_bits(ends, kept, size - 1) }
}

proof fn selecting_gives_starts(mask: u64, span: Input, at: Int) {
  spec (ends, kept) = (span.mask(:field_end, at), span.mask(:kept, at))
  spec (selected, before) = (filters.selected(positions, mask, 64), span.count(:field_end, at))

  require 0 <= at, at + 64 <= span.limit(), mask == simd.extract_bits(ends, kept)

  claim before + selected.size == span.count(:field_end, at + 64) and selected.size <= 64
  claim every i in 0..selected.size {
    span.count(:kept, at) + 1 + selected[i] == span.field_start(before + i + 1)
  }

  selecting_keeps_order(positions, mask, 64)
  extracting_keeps_order(ends, kept, 64)
  extracting_adds_no_bits(ends, kept, 64)
  bits_count_bytes(span, :field_end, at, 64)
  prove every i in 0..selected.size {
    span.count(:kept, at) + 1 + selected[i] == span.field_start(before + i + 1)
  } by {
    bit = span.nth(:field_end, before + i) - at
    nth_is_a_bit(span, :field_end, at, before + i)
    extracting_keeps_order(ends, kept, bit)
    prove positions[ones_below(kept, bit)] == ones_below(kept, bit)
  }
}

proof fn keeping_every_byte(span: Input, at: Int, count: Int, size: Int) {
  require 0 <= at, 0 <= size <= 64 * count, at + size <= span.limit()
  require every k in 0..count { span.mask(:kept, at + 64 * k) == u64.max_value() }

  claim span.count(:kept, at + size) == span.count(:kept, at) + size
  claim if size > 0 {
    span.nth(:kept, span.count(:kept, at) + size - 1) == at + size - 1
  }

  if size > 0 {
    keeping_every_byte(span, at, count, size - 1)
    prove has_bit(span.mask(:kept, at + 64 * ((size - 1) / 64)), (size - 1) % 64)
    nth_finds_it(span, :kept, at + size - 1)
  }
}
