// With one slew fixed, a table's exact value is a polyline in the other.
import ./axis_math { Position }
import ./bilinear
import ./exact { Patch }
import ./grid { Slews, Table }
import ./grid_math
import ./polyline_lemmas { Axis, Polyline }

spec fn entry(table: Table, row: Int, column: Int) -> Int {
  if 0 <= row < table.values.size and 0 <= column < table.values[row].size {
    table.values[row][column].units
  } else {
    0
  }
}

// The table's values by clock slew at one data slew, multiplied by `scale` and the row's span.
pub spec fn row_at(table: Table, row: Position, scale: Int) -> Polyline {
  heights = range_list(0, table.clock_slews.size)
    .map(j => bilinear.weighted(entry(table, row.low, j), entry(table, row.high, j), row) * scale)
  Polyline { axis: Axis { points: table.clock_slews }, heights }
}

// The same by data slew, at one clock slew.
pub spec fn column_at(table: Table, column: Position, scale: Int) -> Polyline {
  heights = range_list(0, table.data_slews.size).map(
    i => bilinear.weighted(entry(table, i, column.low), entry(table, i, column.high), column)
      * scale
  )
  Polyline { axis: Axis { points: table.data_slews }, heights }
}

pub proof fn row_matches(table: Table, slews: Slews, scale: Int) {
  require grid_math.is_well_formed(table)

  spec patch = grid_math.patch_at(table, slews)
  spec line = row_at(table, axis_math.locate(table.data_slews, slews.data), scale)

  claim line.is_valid()
  claim line.numerator(slews.clock) == patch.numerator() * scale
  claim line.denominator(slews.clock) == patch.column.span

  Patch { corners, row, column } = patch
  left = bilinear.weighted(corners.top_left, corners.bottom_left, row)
  right = bilinear.weighted(corners.top_right, corners.bottom_right, row)
  prove line.heights[column.low] == left * scale and line.heights[column.high] == right * scale
  prove bilinear.weighted(left, right, column) == patch.numerator()
  weighted_scales(left, right, column, scale)
}

pub proof fn column_matches(table: Table, slews: Slews, scale: Int) {
  require grid_math.is_well_formed(table)

  spec patch = grid_math.patch_at(table, slews)
  spec line = column_at(table, axis_math.locate(table.clock_slews, slews.clock), scale)

  claim line.is_valid()
  claim line.numerator(slews.data) == patch.numerator() * scale
  claim line.denominator(slews.data) == patch.row.span

  Patch { corners, row, column } = patch
  top = bilinear.weighted(corners.top_left, corners.top_right, column)
  bottom = bilinear.weighted(corners.bottom_left, corners.bottom_right, column)
  prove line.heights[row.low] == top * scale and line.heights[row.high] == bottom * scale
  weighted_scales(top, bottom, row, scale)
}

proof fn weighted_scales(low: Int, high: Int, at: Position, scale: Int) {
  claim bilinear.weighted(low * scale, high * scale, at) == bilinear.weighted(low, high, at) * scale
}
