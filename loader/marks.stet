// Finds every field and every misplaced quote in a span, 64 bytes at a time.

import masks
import ./blocks { Block, Carry, block_size, matching }
import ./quoting { Separator, State }

// The span is read as if line feeds followed it, so its last row needs no ending of its own.
// - `starts`: field `i` runs from `starts[i]` to its separator or line feed at `starts[i + 1] - 1`.
// - `row_ends`: for each row, the number of fields up to its end.
// - `flaws`: the offset of each stray quote, each byte that can't follow a closing quote, and each
//   byte but LF that follows a CR outside quotes.
// - `state`: it's `quoted` if the last row has a quote that's never closed. That row has no end.
pub type Marks {
  pub readonly starts: List<Size> = [0],
  pub readonly row_ends: List<Size> = [],
  pub readonly flaws: List<Size> = [],
  pub readonly state: State = :may_open,
  // These are 1 if the last block ended with a closing quote, or with a CR outside quotes.
  closed: u64 = 0,
  returned: u64 = 0,
}

pub simd fn Marks.of(bytes: [u8], separator: Separator) -> Marks {
  var marks = Marks {}, at: Size = 0

  // This is room for the fields of most spans. One that's very long is usually a few long fields.
  marks.starts.reserve(min(bytes.size / 4, 1 << 20))
  while at + block_size <= bytes.size {
    marks.add_block(bytes[at..at + block_size], at, separator)
    at += block_size
  }

  var last = [u8('\n'); block_size]
  last[..bytes.size - at].copy_from(bytes[at..])
  marks.add_block(last, at, separator)
  marks
}

inline fn Marks.add_block(edit self, bytes: [u8], offset: Size, separator: Separator) {
  require bytes.size == block_size

  block = Block.at(bytes, 0, separator)
  quoting = block.quoting(Carry.of(@state))
  outside = ~quoting.inside
  field_ends = (block.separators | block.line_feeds) & outside
  row_ends = block.line_feeds & outside
  closes = quoting.quotes & outside
  returns = matching(bytes, 0, '\r') & outside

  after_close = ((closes <<% 1) | @closed) & ~(block.quotes | field_ends | returns)
  after_return = ((returns <<% 1) | @returned) & ~row_ends
  each_bit(
    (block.quotes ^ quoting.quotes) | after_close | after_return,
    bit => @flaws.push(offset + bit),
  )
  (@state, @closed, @returned) = (quoting.carry.state(), closes >> 63, returns >> 63)

  fields = @starts.size - 1
  each_bit(row_ends, bit => @row_ends.push(fields + (field_ends <<% (63 - bit)).count_ones()))
  push_offsets(edit @starts, field_ends, offset + 1)
}

// Writes eight at a time and then drops the extra ones, since a loop that ran once for each bit
// would mispredict its end in nearly every block.
inline fn push_offsets(edit offsets: List<Size>, mask: u64, base: Size) {
  size = offsets.size + mask.count_ones()
  var left = mask, eight: [Size; 8] = [0; 8]
  while left != 0 {
    for k in 0..8 {
      eight[k] = base + left.trailing_zeros()
      left &= left -% 1
    }

    offsets.extend(eight)
  }

  offsets.truncate(size)
}

inline fn each_bit(mask: u64, visit: fn(Int)) {
  var left = mask
  while left != 0 {
    visit(masks.first_set_bit(left))
    left = masks.clear_first_set_bit(left)
  }
}
