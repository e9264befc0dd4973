import sim
import ../tests/samples { csv }
import ./fields { Grid }
import ./quoting { Boundary }
import ./rows { Rows, Shape }

fn texts_of(cells: [List<u8>]) -> Texts? {
  bytes = cells.flat_map(cell => concat(["\"", cell, "\"\n"]))
  rows = Rows<u32>.of(bytes, Boundary {}, Shape { dialect: csv, width: 1 }, checks: :layout)
  read_texts(Grid.of(rows, 1).column(0))
}

test "texts of any sizes are read back, with or without an accent in one" (count: u8) {
  longest = sim.one_of([1, 16, 17, 32, 33, 64, 65, 192, 193, 600])
  is_even = Sim.below(4) == 0
  var cells = List.filled_by(1 + 2 * Int(count), row => {
    "{row}.".repeat(longest)[..if is_even { longest } else { Sim.below(longest + 1) }] + ""
  })

  if Sim.below(2) == 1 { cells[Sim.below(cells.size)].add("é") }
  texts = try texts_of(cells.map(cell => copy cell.bytes))
  for row, cell in cells { expect texts.at(row) == cell }
}

test "ASCII texts of one size need no bounds" {
  expect (try texts_of([['a', 'b'], ['c', 'd']])).layout is :even(_)
}

test "a character can't be split between two fields" {
  front = concat(["a".repeat(each(0, 20, 40, 100, 300)), [0xc3]])
  back = concat([[0xa9], "a".repeat(each(0, 300))])
  expect texts_of([front, back]) is none and texts_of([front, [], back]) is none
  expect texts_of([front + back]) is not none
}

test "texts whose bounds are too large for u32s" {
  texts = Texts { layout: :unicode(Bounded { joined: "aébc", long_bounds: [0, 3, 5] }) }
  expect texts.at(0) == "aé" and texts.at(1) == "bc"
}
