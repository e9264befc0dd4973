// The spellings that mean "no value", and which fields can't be one because they're quoted.

import cpu/simd512
import ./blocks {
  Block, Carry, block_is_true, block_size, comment_chars_are_true, comment_chars_at,
  field_ends_are_outside, quoting_is_true,
}
import ./offsets { max_span }
import ./quoting { Input, Dialect, nth_finds_it, quote, skipping_bits }
import ./vectors { has_lane, is_rest, pop_bit }

// `sizes` rules out most fields with one lookup. For each first byte, it has a bit for the size of
// each spelling that starts with it.
pub type Markers { pub readonly spellings: List<Text>, sizes: [u64; 256] }
  claim every spelling in @spellings { has_size(@sizes, spelling.bytes) }

spec fn has_size(sizes: [u64; 256], spelling: [u8]) -> Bool {
  spelling.is_empty() or has_bit(sizes[spelling[0]], spelling.size % 64)
}

pub fn Markers.of(take spellings: List<Text>) -> Markers {
  claim result.spellings == spellings

  var sizes = [u64(0); 256]
  for spelling in spellings {
    if spelling.bytes is [first, ..] { sizes[first] |= u64(1) << (spelling.size % 64) }
  }

  Markers { spellings, sizes }
}

pub spec fn is_spelled(field: [u8], spellings: [Text]) -> Bool {
  any spelling in spellings { spelling.bytes == field }
}

// What a field counts as.
pub spec fn unless_marker(field: [u8], spellings: [Text], has_quotes: Bool) -> [u8] {
  if is_spelled(field, spellings) and not has_quotes { [] } else { field }
}

// Whether `text[start..end]` is one of the spellings. An empty field is missing either way.
pub inline fn Markers.has(self, text: [u8], start: Int, end: Int) -> Bool {
  proved require 0 <= start <= end < text.size

  claim start == end or result == is_spelled(text[start..end], @spellings)
  claim never panics

  has_lane(@sizes[text[start]], (end - start) % 64)
    and @spellings.any(spelling => spelling.bytes == text[start..end])
}

// Whether `quoted` says which of the span's fields start with a quote.
pub spec fn are_quoted(quoted: [Bool], span: Input) -> Bool {
  every k in 0..span.count(:field_end, span.bytes.size + 1) {
    has_quote(quoted, k) == span.is_quoted(k)
  }
}

// Whether it has an item for each field that starts in the first `size` bytes, or just after them.
spec fn are_quoted_at(quoted: [Bool], span: Input, size: Int) -> Bool {
  quoted.size == span.count(:field_end, size) + 1
    and every k in 0..quoted.size { quoted[k] == span.is_quoted(k) }
}

pub spec fn has_quote(quoted: [Bool], field: Int) -> Bool {
  0 <= field < quoted.size and quoted[field]
}

pub inline fn is_quoted(quoted: [Bool], field: Size) -> Bool {
  claim result == has_quote(quoted, field)

  field < quoted.size and quoted[field]
}

// Has an item for each field of a span, or is empty if the span has no quote. This is apart from
// `Split.of`, so that a load with no markers doesn't pay for it.
pub simd fn quoted_fields(bytes: [u8], dialect: Dialect) -> List<Bool> {
  spec span = Input { bytes, dialect }
  proved require bytes.size <= max_span

  claim are_quoted(result, span)
  claim never panics

  simd512.enable()
  if bytes.find(quote) is none { return [] }

  var quoted: List<Bool> = [bytes[0] == quote], carry = Carry.of(:row_start), at: Size = 0
  while at + block_size < bytes.size {
    invariant at <= bytes.size
      and carry.state() == span.state(at)
      and are_quoted_at(quoted, span, at)

    block = Block.at(bytes, at, dialect)
    proof block_is_true(block, bytes, at, span, at)
    comment_chars = comment_chars_at(bytes, at, dialect)
    proof comment_chars_are_true(comment_chars, bytes, at, span, at)
    quoting = block.quoting(carry, comment_chars)
    proof quoting_is_true(block, carry, quoting, span, at)
    proof field_ends_are_outside(span, at)
    ends = ((block.separators & ~quoting.comments) | block.line_feeds) & ~quoting.inside
    var left = ends
    spec var done = 0
    while left != 0 {
      invariant is_rest(left, ends, done) and are_quoted_at(quoted, span, at + done)

      bit = pop_bit(edit left, proof_only(ends), proof_only(done))
      proof skipping_bits(span, :field_end, at, done, bit)
      proof nth_finds_it(span, :field_end, at + bit)
      quoted.push(bytes[at + bit + 1] == quote)
      spec done = bit + 1
    }

    proof skipping_bits(span, :field_end, at, done, 64)
    carry = quoting.carry
    at += block_size
  }

  var state = carry.state()
  for i in at..bytes.size {
    invariant state == span.state(i) and are_quoted_at(quoted, span, i)

    if state.ends_field(bytes[i], dialect) { quoted.push(bytes.get(i + 1) == quote) }

    state = state.after(bytes[i], dialect)
  }

  quoted
}
