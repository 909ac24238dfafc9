// Why adding an amount to every entry of a table adds it to the value at any slews, so that the old
// tables say whether a pin has room for negative margins.

part of shift

pub proof fn exact_value_moves(before: Table, amount: Time, after: Table, slews: Slews) {
  require grid_math.is_well_formed(before), grid_math.is_well_formed(after)
  require is_shifted(before, amount, after)

  spec a = grid_math.patch_at(before, slews)
  spec b = grid_math.patch_at(after, slews)

  claim b.denominator() == a.denominator()
  claim b.numerator() == a.numerator() + amount.units * a.denominator()

  prove b.row == a.row and b.column == a.column
  weighted_sum_moves(a.corners, amount.units, b.corners, a.row, a.column)
}

proof fn weighted_sum_moves(a: Corners, amount: Int, b: Corners, row: Position, column: Position) {
  require b.top_left == a.top_left + amount, b.top_right == a.top_right + amount
  require b.bottom_left == a.bottom_left + amount, b.bottom_right == a.bottom_right + amount

  claim b.weighted_sum(row, column)
    == a.weighted_sum(row, column) + amount * (row.span * column.span)
}

// The amount is a whole number of femtoseconds, so it doesn't change how a value is rounded.
pub proof fn value_moves(before: Table, amount: Time, after: Table, slews: Slews) {
  require grid_math.is_well_formed(before), grid_math.is_well_formed(after)
  require is_shifted(before, amount, after)

  claim grid_math.value_at(after, slews).units
    == grid_math.value_at(before, slews).units + amount.units

  exact_value_moves(before, amount, after, slews)
}

// True if the exact setup + hold at these slews, plus `margin` femtoseconds, is below zero.
spec fn is_inverted_with(margin: Int, setup: Table, hold: Table, slews: Slews) -> Bool {
  require grid_math.is_well_formed(setup), grid_math.is_well_formed(hold)

  a = grid_math.patch_at(setup, slews)
  b = grid_math.patch_at(hold, slews)
  sum = a.numerator() * b.denominator() + b.numerator() * a.denominator()
  sum + margin * (a.denominator() * b.denominator()) < 0
}

pub spec fn has_room_for(margin: Int, setup: Table, hold: Table) -> Bool {
  require grid_math.is_well_formed(setup), grid_math.is_well_formed(hold)

  every slews: Slews { not is_inverted_with(margin, setup, hold, slews) }
}

pub proof fn room_decides_inversion(
  setup: Table,
  setup_margin: Time,
  hold: Table,
  hold_margin: Time,
) {
  require grid_math.is_well_formed(setup), grid_math.is_well_formed(hold)

  // The prover infers these in this project, and doesn't in an importer's.
  require fits(setup_margin.units), fits(hold_margin.units)

  spec margin = setup_margin.units + hold_margin.units

  claim if shifted(setup, setup_margin) is some(new_setup)
      and shifted(hold, hold_margin) is some(new_hold) {
    inversion.is_never_inverted(new_setup, new_hold) == has_room_for(margin, setup, hold)
  }

  if shifted(setup, setup_margin) is some(new_setup)
      and shifted(hold, hold_margin) is some(new_hold) {
    prove every slews: Slews {
      inversion.is_inverted(new_setup, new_hold, slews)
        == is_inverted_with(margin, setup, hold, slews)
    } by {
      exact_value_moves(setup, setup_margin, new_setup, slews)
      exact_value_moves(hold, hold_margin, new_hold, slews)
    }
  }
}

pub proof fn widening_always_has_room(margin: Int, setup: Table, hold: Table) {
  require grid_math.is_well_formed(setup), grid_math.is_well_formed(hold)
  require inversion.is_never_inverted(setup, hold)

  claim if margin >= 0 { has_room_for(margin, setup, hold) }
}
