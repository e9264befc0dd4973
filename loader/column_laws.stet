// Why a column's `Fits` are true, and why widening it gives what its fields spell.

part of columns

spec fn Values.are_of<At: Offset>(self, fields: Fields<At>) -> Bool {
  every row in 0..fields.count { @has_field(row, fields.field(row)) }
}

spec fn Values.has_number(self, row: Int, number: Int) -> Bool {
  0 <= row and match self {
    :int8(items) => row < items.size and items[row] == number
    :int16(items) => row < items.size and items[row] == number
    :int32(items) => row < items.size and items[row] == number
    :int64(items) => row < items.size and items[row] == number
    :empty | :bool(_) | :float(_) | :text(_) => false
  }
}

spec fn are_fits_of<At: Offset>(fits: Fits, fields: Fields<At>) -> Bool {
  every kind: Kind { fits.has(kind) == all_fit(fields, kind) }
}

spec fn are_fits_for(fits: Fits, numbers: [Int]) -> Bool {
  not fits.has(:empty) and not fits.has(:bool) and every kind: Kind {
    kind is :empty | :bool
      or fits.has(kind) == every number in numbers { is_in_range(number, kind) }
  }
}

proof fn fields_have_their_sizes<At: Offset>(fields: Fields<At>) {
  require fields.are_valid()

  claim every row in 0..fields.count {
    fields.field(row).size == fields.size(row) and fields.size(row) <= fields.longest
  }
}

// If it's an integer, it's no Bool, it's a float if that's exact, and it's spelled as it prints.
spec fn is_plain_integer(field: [u8]) -> Bool {
  number = int_of(field) else return true
  field.size > 0
    and bool_of(field) is none
    and (float_of(field) is not none) == is_in_range(number, :float)
    and (field == "-0"
      or (field == signed_decimal(number)
        and (float_of(field) is none or identical(float_of(field), some(F64(number))))))
}

proof fn integers_are_plain(field: [u8]) {
  claim is_plain_integer(field)

  exact_unless_lossy(field)
}

proof fn integers_fit_their_kind<At: Offset>(
  fields: Fields<At>,
  items: [Int],
  fits: Fits,
  kind: Kind,
) {
  require items.size == fields.count,
    every row in 0..fields.count { is_int(fields.field(row), items[row]) }
  require are_fits_for(fits, items), kind is not :empty | :bool

  claim fits.has(kind) == all_fit(fields, kind)

  prove every row in 0..fields.count {
    field_fits(fields.field(row), kind) == is_in_range(items[row], kind)
  } by {
    integers_are_plain(fields.field(row))
  }
}

proof fn integers_fit_by_range<At: Offset>(fields: Fields<At>, items: [Int], fits: Fits) {
  require items.size == fields.count,
    every row in 0..fields.count { is_int(fields.field(row), items[row]) }
  require are_fits_for(fits, items), not all_fit(fields, :empty)

  claim are_fits_of(fits, fields)

  prove every row in 0..fields.count {
    field_fits(fields.field(row), :bool) == field_fits(fields.field(row), :empty)
  } by {
    integers_are_plain(fields.field(row))
  }

  prove every kind: Kind { fits.has(kind) == all_fit(fields, kind) } by {
    if kind is not :empty | :bool { integers_fit_their_kind(fields, items, fits, kind) }
  }
}

proof fn floats_are_not_bools<At: Offset>(fields: Fields<At>) {
  require not all_fit(fields, :empty)

  claim not (all_fit(fields, :float) and all_fit(fields, :bool))
}

proof fn other_kinds_are_ascii(field: [u8], kind: Kind) {
  require kind is not :text, field_fits(field, kind)

  claim is_utf8(field)

  exact_unless_lossy(field)
  prove every i in 0..field.size { field[i] < 128 }
  utf8_ascii(field)
}

proof fn only_text_can_be_invalid<At: Offset>(fields: Fields<At>, kind: Kind) {
  require kind is not :text, all_fit(fields, kind)

  claim are_utf8(fields)

  prove every row in 0..fields.count { is_utf8(fields.field(row)) } by {
    other_kinds_are_ascii(fields.field(row), kind)
  }
}
