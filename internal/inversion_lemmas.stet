// Why it's enough to try the corners, and why rounding can't invert a window.

part of inversion

// `a_up` and `b_up` are the fractions `a / a_unit` and `b / b_unit`, rounded up.
proof fn rounded_sum_is_near(a: Int, a_unit: Int, a_up: Int, b: Int, b_unit: Int, b_up: Int) {
  require a_unit >= 1, (a_up - 1) * a_unit < a <= a_up * a_unit
  require b_unit >= 1, (b_up - 1) * b_unit < b <= b_up * b_unit

  claim if a_up + b_up < 0 { a * b_unit + b * a_unit < 0 }
  claim if a_up + b_up > 1 { a * b_unit + b * a_unit >= 0 }
}

// Rounding up can't invert a window.
pub proof fn rounded_sum_is_not_negative(setup: Table, hold: Table, slews: Slews) {
  require grid.is_well_formed(setup), grid.is_well_formed(hold), is_never_inverted(setup, hold)

  claim grid.value_at(setup, slews).units + grid.value_at(hold, slews).units >= 0

  a = grid.patch_at(setup, slews)
  b = grid.patch_at(hold, slews)
  rounded_sum_is_near(
    a.numerator(),
    a.denominator(),
    a.value(),
    b.numerator(),
    b.denominator(),
    b.value(),
  )
}

// A sum that isn't negative at the corners isn't along the rows through them, and so it isn't along
// any column.
proof fn corners_are_enough(setup: Table, hold: Table, xs: [Time], ys: [Time], slews: Slews) {
  require grid.is_well_formed(setup), grid.is_well_formed(hold)
  require every x in setup.data_slews { xs.has(x) }, every x in hold.data_slews { xs.has(x) }
  require every y in setup.clock_slews { ys.has(y) }, every y in hold.clock_slews { ys.has(y) }
  require every x in xs {
    every y in ys { not is_inverted(setup, hold, Slews { data: x, clock: y }) }
  }

  claim not is_inverted(setup, hold, slews)

  prove every x in setup.data_slews {
    not is_inverted(setup, hold, Slews { data: x, clock: slews.clock })
  } by {
    holds_along_row(setup, hold, Slews { data: x, clock: slews.clock })
  }

  prove every x in hold.data_slews {
    not is_inverted(setup, hold, Slews { data: x, clock: slews.clock })
  } by {
    holds_along_row(setup, hold, Slews { data: x, clock: slews.clock })
  }

  holds_along_column(setup, hold, slews)
}

// In sorted axes, each corner that comes before (row, column) is in an earlier row, or earlier in
// the same one.
proof fn earlier_corners_were_tried(
  setup: Table,
  hold: Table,
  xs: [Time],
  ys: [Time],
  row: Size,
  column: Size,
) {
  require grid.is_well_formed(setup), grid.is_well_formed(hold)
  require xs.is_sorted(), ys.is_sorted(), row < xs.size, column < ys.size
  require every x in setup.data_slews { xs.has(x) }, every x in hold.data_slews { xs.has(x) }
  require every y in setup.clock_slews { ys.has(y) }, every y in hold.clock_slews { ys.has(y) }
  require every x in xs[..row] {
    every y in ys { not is_inverted(setup, hold, Slews { data: x, clock: y }) }
  }

  require every y in ys[..column] {
    not is_inverted(setup, hold, Slews { data: xs[row], clock: y })
  }

  spec here = Slews { data: xs[row], clock: ys[column] }

  claim is_sound_before(setup, hold, here)

  prove every other: Slews {
    if is_corner(setup, hold, other) and comes_before(other, here) {
      not is_inverted(setup, hold, other)
    }
  } by {
    if is_corner(setup, hold, other) and comes_before(other, here) {
      prove xs.has(other.data) and ys.has(other.clock)
      if other.data < here.data { prove xs[..row].has(other.data) }
    }
  }
}

spec fn entry(table: Table, row: Int, column: Int) -> Int {
  if 0 <= row < table.values.size and 0 <= column < table.values[row].size {
    table.values[row][column].units
  } else {
    0
  }
}

// The table's values by clock slew at one data slew, multiplied by `scale` and the row's span.
spec fn row_at(table: Table, row: Position, scale: Int) -> Polyline {
  heights = range_list(0, table.clock_slews.size)
    .map(j => bilinear.weighted(entry(table, row.low, j), entry(table, row.high, j), row) * scale)
  Polyline { axis: Axis { points: table.clock_slews }, heights }
}

// The same by data slew, at one clock slew.
spec fn column_at(table: Table, column: Position, scale: Int) -> Polyline {
  heights = range_list(0, table.data_slews.size).map(
    i => bilinear.weighted(entry(table, i, column.low), entry(table, i, column.high), column)
      * scale
  )
  Polyline { axis: Axis { points: table.data_slews }, heights }
}

proof fn row_matches(table: Table, slews: Slews, scale: Int) {
  require grid.is_well_formed(table)

  spec patch = grid.patch_at(table, slews)
  spec line = row_at(table, axis.locate(table.data_slews, slews.data), scale)

  claim line.is_valid()
  claim line.numerator(slews.clock) == patch.numerator() * scale
  claim line.denominator(slews.clock) == patch.column.span

  Patch { corners, row, column } = patch
  left = bilinear.weighted(corners.top_left, corners.bottom_left, row)
  right = bilinear.weighted(corners.top_right, corners.bottom_right, row)
  prove line.heights[column.low] == left * scale and line.heights[column.high] == right * scale
  prove bilinear.weighted(left, right, column) == patch.numerator()
  weighted_scales(left, right, column, scale)
}

proof fn column_matches(table: Table, slews: Slews, scale: Int) {
  require grid.is_well_formed(table)

  spec patch = grid.patch_at(table, slews)
  spec line = column_at(table, axis.locate(table.clock_slews, slews.clock), scale)

  claim line.is_valid()
  claim line.numerator(slews.data) == patch.numerator() * scale
  claim line.denominator(slews.data) == patch.row.span

  Patch { corners, row, column } = patch
  top = bilinear.weighted(corners.top_left, corners.top_right, column)
  bottom = bilinear.weighted(corners.bottom_left, corners.bottom_right, column)
  prove line.heights[row.low] == top * scale and line.heights[row.high] == bottom * scale
  weighted_scales(top, bottom, row, scale)
}

proof fn weighted_scales(low: Int, high: Int, at: Position, scale: Int) {
  claim bilinear.weighted(low * scale, high * scale, at) == bilinear.weighted(low, high, at) * scale
}

proof fn holds_along_row(setup: Table, hold: Table, slews: Slews) {
  require grid.is_well_formed(setup), grid.is_well_formed(hold)
  require every clock in setup.clock_slews {
    not is_inverted(setup, hold, Slews { data: slews.data, clock })
  }

  require every clock in hold.clock_slews {
    not is_inverted(setup, hold, Slews { data: slews.data, clock })
  }

  claim not is_inverted(setup, hold, slews)

  a = axis.locate(setup.data_slews, slews.data)
  b = axis.locate(hold.data_slews, slews.data)
  f = row_at(setup, a, b.span)
  g = row_at(hold, b, a.span)
  prove every clock: Time {
    (polyline.scaled_sum(f, g, clock) < 0)
      == is_inverted(setup, hold, Slews { data: slews.data, clock })
  } by {
    row_matches(setup, Slews { data: slews.data, clock }, b.span)
    row_matches(hold, Slews { data: slews.data, clock }, a.span)
  }

  polyline.sum_is_never_negative(f, g, slews.clock)
}

proof fn holds_along_column(setup: Table, hold: Table, slews: Slews) {
  require grid.is_well_formed(setup), grid.is_well_formed(hold)
  require every data in setup.data_slews {
    not is_inverted(setup, hold, Slews { data, clock: slews.clock })
  }

  require every data in hold.data_slews {
    not is_inverted(setup, hold, Slews { data, clock: slews.clock })
  }

  claim not is_inverted(setup, hold, slews)

  a = axis.locate(setup.clock_slews, slews.clock)
  b = axis.locate(hold.clock_slews, slews.clock)
  f = column_at(setup, a, b.span)
  g = column_at(hold, b, a.span)
  prove every data: Time {
    (polyline.scaled_sum(f, g, data) < 0)
      == is_inverted(setup, hold, Slews { data, clock: slews.clock })
  } by {
    column_matches(setup, Slews { data, clock: slews.clock }, b.span)
    column_matches(hold, Slews { data, clock: slews.clock }, a.span)
  }

  polyline.sum_is_never_negative(f, g, slews.data)
}
