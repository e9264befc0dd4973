// Ties a column's fields to the span that they were cut from.

part of jobs

// Whether they're the cells that its `rules` are about.
spec fn Cells.are_ready(self) -> Bool {
  @rows.are_of(@rules)
    and @grid.rows == @rows
    and @grid.width == @rules.width
    and @markers.spellings == @rules.markers
}

spec fn are_cells<At: Offset>(fields: Fields<At>, rules: Rules, k: Int) -> Bool {
  fields.count == rules.records().size
    and every i in 0..fields.count { fields.field(i) == rules.cell(rules.records()[i], k) }
}

proof fn fields_are_cells<At: Offset>(fields: Fields<At>, rules: Rules, k: Int) {
  require are_cells(fields, rules, k)

  claim are_utf8(fields) == rules.has_utf8_column(k)
  claim every kind: Kind { all_fit(fields, kind) == cells_fit(rules, k, kind) }
  claim if every i in 0..fields.count { fields.field(i) != "-0" } {
    every row in rules.records() { rules.cell(row, k) != "-0" }
  }
}

proof fn records_fit(rules: Rules) {
  require rules.stated.size <= rules.width

  claim fit_stated(rules, rules.stated)
}

proof fn trusting_was_right(parsed: Parsed, trusting: Rules, shape: Shape) {
  spec rules = Rules { ..trusting, checks_utf8: true, stated: shape.stated }

  require parsed.is_of(trusting, shape), trusting.has_utf8_records()
  require trusting.stated.is_empty(), fit_stated(trusting, shape.stated)

  claim parsed.is_of(rules, shape)

  prove every row in trusting.records() {
    every k in 0..shape.width { rules.cell(row, k) == trusting.cell(row, k) }
  }

  prove every row in trusting.records() { rules.fits_before(row, rules.width) }
  checking_changes_nothing(trusting, rules, trusting.row_count())
  prove every k in 0..shape.width {
    every row in rules.records() { rules.cell(row, k) == trusting.cell(row, k) }
  }

  prove every k in 0..shape.width {
    every kind: Kind { cells_fit(rules, k, kind) == cells_fit(trusting, k, kind) }
  }
}
