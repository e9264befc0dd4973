// Why a column's `Fits` are true, and why widening it gives what its fields spell.

part of columns

spec fn Values.are_of<At: Offset>(self, fields: Fields<At>) -> Bool {
  every row in 0..fields.count { @has_field(row, fields.field(row)) }
}

spec fn Values.has_number(self, row: Int, number: Int) -> Bool {
  0 <= row and match self {
    :int8(items) => row < items.size and items[row] == number
    :int16(items) => row < items.size and items[row] == number
    :int32(items) => row < items.size and items[row] == number
    :int64(items) => row < items.size and items[row] == number
    :empty | :bool(_) | :float(_) | :text(_) => false
  }
}

spec fn are_fits_of<At: Offset>(fits: Fits, fields: Fields<At>) -> Bool {
  every kind: Kind { fits.has(kind) == all_fit(fields, kind) }
}

spec fn are_fits_for(fits: Fits, numbers: [Int]) -> Bool {
  not fits.has(:empty) and not fits.has(:bool) and every kind: Kind {
    kind is :empty | :bool
      or fits.has(kind) == every number in numbers { is_in_range(number, kind) }
  }
}

proof fn fields_have_their_sizes<At: Offset>(fields: Fields<At>) {
  require fields.are_valid()

  claim every row in 0..fields.count {
    fields.field(row).size == fields.size(row) and fields.size(row) <= fields.longest
  }
}

proof fn integers_fit_by_range<At: Offset>(fields: Fields<At>, items: [Int], fits: Fits) {
  require items.size == fields.count,
    every row in 0..fields.count { is_int(fields.field(row), items[row]) }
  require are_fits_for(fits, items), not all_fit(fields, :empty)

  claim are_fits_of(fits, fields)
}

pub proof fn only_text_can_be_invalid<At: Offset>(fields: Fields<At>, kind: Kind) {
  require kind is not :text, all_fit(fields, kind)

  claim are_utf8(fields)
}
