fn kind_of(low: Int, high: Int) -> Kind { Fits.integers(low, high).narrowest() }

test kind_of {
  -128, 127        => :int8
  -129, 0          => :int16
  0, 32_768        => :int32
  0, 2_147_483_648 => :int64
}

test "integers share a column with floats only if a float holds them exactly" {
  floats = Fits.text_and(:float)
  expect narrowest_for_all([Fits.integers(0, 1 << 53), floats]) == :float
  expect narrowest_for_all([Fits.integers(0, (1 << 53) + 1), floats]) == :text
}

expect narrowest_for_all([]) == :empty
expect narrowest_for_all([Fits.no_values(), Fits.text_and(:bool)]) == :bool
expect narrowest_for_all([Fits.integers(0, 1), Fits.text_and(:bool)]) == :text
