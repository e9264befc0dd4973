// What a front-to-back reading finds, and the proof that joining two readings finds the same.

part of quoting

pub spec fn state_after(start: State, bytes: [u8], separator: Separator) -> State {
  last = bytes.last() else return start
  state_after(start, bytes[..bytes.size - 1], separator).after(last, separator)
}

pub spec fn ends_with_row_end(start: State, bytes: [u8], separator: Separator) -> Bool {
  bytes.last() == '\n' and state_after(start, bytes[..bytes.size - 1], separator) is not :quoted
}

pub spec fn row_count(start: State, bytes: [u8], separator: Separator) -> Int {
  claim result >= 0

  if bytes.is_empty() { return 0 }
  row_count(start, bytes[..bytes.size - 1], separator)
    + Int(ends_with_row_end(start, bytes, separator))
}

pub spec fn last_row_end(start: State, bytes: [u8], separator: Separator) -> Int {
  claim 0 <= result <= bytes.size

  if bytes.is_empty() or ends_with_row_end(start, bytes, separator) { return bytes.size }
  last_row_end(start, bytes[..bytes.size - 1], separator)
}

pub spec fn line_count(bytes: [u8]) -> Int { bytes.count(byte => byte == '\n') }

// Whether this is what a reader knows after going through `bytes` from the state `start`.
pub spec fn Reading.is_of(self, start: State, bytes: [u8], separator: Separator) -> Bool {
  @size == bytes.size
    and @state == state_after(start, bytes, separator)
    and @lines == line_count(bytes)
    and @boundary.rows == row_count(start, bytes, separator)
    and @boundary.offset == last_row_end(start, bytes, separator)
    and @boundary.lines == line_count(bytes[..@boundary.offset])
}

// Wherever the bytes are cut, joining the two halves' readings gives the reading of the whole.
pub proof fn joining_is_reading_through(
  before: Reading,
  later: Reading,
  front: [u8],
  back: [u8],
  separator: Separator,
) {
  require before.is_of(:may_open, front, separator)
  require later.is_of(before.state, back, separator)

  claim before.then(later).is_of(:may_open, front + back, separator)

  cutting_changes_nothing(:may_open, front, back, separator)
  prove (front + back)[..before.boundary.offset] == front[..before.boundary.offset]
  prove (front + back)[..front.size + later.boundary.offset]
    == front + back[..later.boundary.offset]
}

proof fn cutting_changes_nothing(start: State, front: [u8], back: [u8], separator: Separator) {
  spec middle = state_after(start, front, separator)

  claim state_after(start, front + back, separator) == state_after(middle, back, separator)
  claim row_count(start, front + back, separator)
    == row_count(start, front, separator) + row_count(middle, back, separator)
  claim last_row_end(start, front + back, separator)
    == if row_count(middle, back, separator) == 0 {
      last_row_end(start, front, separator)
    } else {
      front.size + last_row_end(middle, back, separator)
    }

  if not back.is_empty() {
    cutting_changes_nothing(start, front, back[..back.size - 1], separator)
  }
}
