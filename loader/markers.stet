// The spellings that mean "no value", and which fields can't be one because they're quoted.

import cpu/simd512
import ./blocks { Block, Carry, block_size }
import ./offsets { max_span }
import ./quoting { Input, Separator, quote }
import ./vectors { has_lane, pop_bit }

// `sizes` rules out most fields with one lookup. For each first byte, it has a bit for the size of
// each spelling that starts with it.
pub type Markers { pub readonly spellings: List<Text>, sizes: [u64; 256] }

pub fn Markers.of(take spellings: List<Text>) -> Markers {
  claim result.spellings == spellings

  var sizes = [u64(0); 256]
  for spelling in spellings {
    if spelling.bytes is [first, ..] { sizes[first] |= u64(1) << (spelling.size % 64) }
  }

  Markers { spellings, sizes }
}

pub spec fn is_spelled(field: [u8], spellings: [Text]) -> Bool {
  any spelling in spellings { spelling.bytes == field }
}

// Whether `text[start..end]` is one of the spellings. An empty field is missing either way.
pub inline fn Markers.has(self, text: [u8], start: Int, end: Int) -> Bool {
  proved require 0 <= start <= end < text.size

  claim start == end or result == is_spelled(text[start..end], @spellings)
  claim never panics

  has_lane(@sizes[text[start]], (end - start) % 64)
    and @spellings.any(spelling => spelling.bytes == text[start..end])
}

// Whether `quoted` says which of the span's fields start with a quote.
pub spec fn are_quoted(quoted: [Bool], span: Input) -> Bool {
  every k in 0..span.count(:field_end, span.bytes.size + 1) {
    (k < quoted.size and quoted[k]) == span.is_quoted(k)
  }
}

pub inline fn is_quoted(quoted: [Bool], field: Size) -> Bool {
  field < quoted.size and quoted[field]
}

// Has an item for each field of a span, or is empty if the span has no quote. This is apart from
// `Marks.of`, so that a load with no markers doesn't pay for it.
pub simd fn quoted_fields(bytes: [u8], separator: Separator) -> List<Bool> {
  spec span = Input { bytes, separator }
  proved require bytes.size <= max_span

  claim are_quoted(result, span)
  claim never panics

  simd512.enable()
  if bytes.find(quote) is none { return [] }

  var quoted: List<Bool> = [bytes[0] == quote], carry = Carry.of(:may_open), at: Size = 0
  while at + block_size < bytes.size {
    block = Block.at(bytes, at, separator)
    quoting = block.quoting(carry)
    ends = (block.separators | block.line_feeds) & ~quoting.inside
    var left = ends
    spec var done = 0
    while left != 0 {
      bit = pop_bit(edit left, proof_only(ends), proof_only(done))
      quoted.push(bytes[at + bit + 1] == quote)
      spec done = bit + 1
    }

    carry = quoting.carry
    at += block_size
  }

  var state = carry.state()
  for i in at..bytes.size {
    if state is not :quoted and (bytes[i] == separator or bytes[i] == '\n') {
      quoted.push(bytes.get(i + 1) == quote)
    }

    state = state.after(bytes[i], separator)
  }

  quoted
}
