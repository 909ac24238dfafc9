// For proofs: adding an amount to every entry of a table adds it to the value at any slews.
import ./axis { Position, Time }
import ./bilinear { Corners }
import ./grid { Slews, Table }

pub proof fn exact_value_moves(before: Table, amount: Time, after: Table, slews: Slews) {
  require grid.is_well_formed(before), grid.is_well_formed(after)
  require grid.is_shifted(before, amount, after)

  spec a = grid.patch_at(before, slews)
  spec b = grid.patch_at(after, slews)

  claim b.denominator() == a.denominator()
  claim b.numerator() == a.numerator() + amount.units * a.denominator()

  prove b.row == a.row and b.column == a.column
  weighted_sum_moves(a.corners, amount.units, b.corners, a.row, a.column)
}

proof fn weighted_sum_moves(a: Corners, amount: Int, b: Corners, row: Position, column: Position) {
  require b.top_left == a.top_left + amount, b.top_right == a.top_right + amount
  require b.bottom_left == a.bottom_left + amount, b.bottom_right == a.bottom_right + amount

  claim b.weighted_sum(row, column)
    == a.weighted_sum(row, column) + amount * (row.span * column.span)
}

// The amount is a whole number of femtoseconds, so it doesn't change how a value is rounded.
pub proof fn value_moves(before: Table, amount: Time, after: Table, slews: Slews) {
  require grid.is_well_formed(before), grid.is_well_formed(after)
  require grid.is_shifted(before, amount, after)

  claim grid.value_at(after, slews).units == grid.value_at(before, slews).units + amount.units

  exact_value_moves(before, amount, after, slews)
}
