fn expect_spelled(numbers: [Int]) {
  texts = spell_integers(numbers, [])
  for row, number in numbers { expect texts.at(row) == "{number}" }
}

test "any integers" (numbers: [Int]) { expect_spelled(numbers) }

test "each four digits, in each half of a word" {
  step = each(1, 10_000, 10_001)
  expect_spelled(List.filled_by(10_001, n => n * step))
}
