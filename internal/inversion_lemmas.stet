// Why it's enough to try the corners, and why rounding can't invert a window.

part of inversion

// Rounding up can't invert a window.
pub proof fn rounded_sum_is_not_negative(setup: Table, hold: Table, slews: Slews) {
  require grid_math.is_well_formed(setup),
    grid_math.is_well_formed(hold),
    is_never_inverted(setup, hold)

  claim grid_math.value_at(setup, slews).units + grid_math.value_at(hold, slews).units >= 0

  a = grid_math.patch_at(setup, slews)
  b = grid_math.patch_at(hold, slews)
  fraction_lemmas.rounding_decides_sign(a.fraction(), a.value(), b.fraction(), b.value())
}

// A sum that isn't negative at the corners isn't along the rows through them, and so it isn't along
// any column.
proof fn corners_are_enough(setup: Table, hold: Table, xs: [Time], ys: [Time], slews: Slews) {
  require grid_math.is_well_formed(setup), grid_math.is_well_formed(hold)
  require every x in setup.data_slews { xs.has(x) }, every x in hold.data_slews { xs.has(x) }
  require every y in setup.clock_slews { ys.has(y) }, every y in hold.clock_slews { ys.has(y) }
  require every x in xs {
    every y in ys { not is_inverted(setup, hold, Slews { data: x, clock: y }) }
  }

  claim not is_inverted(setup, hold, slews)

  prove every x in setup.data_slews {
    not is_inverted(setup, hold, Slews { data: x, clock: slews.clock })
  } by {
    holds_along_row(setup, hold, Slews { data: x, clock: slews.clock })
  }

  prove every x in hold.data_slews {
    not is_inverted(setup, hold, Slews { data: x, clock: slews.clock })
  } by {
    holds_along_row(setup, hold, Slews { data: x, clock: slews.clock })
  }

  holds_along_column(setup, hold, slews)
}

// In sorted axes, each corner that comes before (row, column) is in an earlier row, or earlier in
// the same one.
proof fn earlier_corners_were_tried(
  setup: Table,
  hold: Table,
  xs: [Time],
  ys: [Time],
  row: Size,
  column: Size,
) {
  require grid_math.is_well_formed(setup), grid_math.is_well_formed(hold)
  require xs.is_sorted(), ys.is_sorted(), row < xs.size, column < ys.size
  require every x in setup.data_slews { xs.has(x) }, every x in hold.data_slews { xs.has(x) }
  require every y in setup.clock_slews { ys.has(y) }, every y in hold.clock_slews { ys.has(y) }
  require every x in xs[..row] {
    every y in ys { not is_inverted(setup, hold, Slews { data: x, clock: y }) }
  }

  require every y in ys[..column] {
    not is_inverted(setup, hold, Slews { data: xs[row], clock: y })
  }

  spec here = Slews { data: xs[row], clock: ys[column] }

  claim is_sound_before(setup, hold, here)

  prove every other: Slews {
    if is_corner(setup, hold, other) and comes_before(other, here) {
      not is_inverted(setup, hold, other)
    }
  } by {
    if is_corner(setup, hold, other) and comes_before(other, here) {
      prove xs.has(other.data) and ys.has(other.clock)
      if other.data < here.data { prove xs[..row].has(other.data) }
    }
  }
}

proof fn holds_along_row(setup: Table, hold: Table, slews: Slews) {
  require grid_math.is_well_formed(setup), grid_math.is_well_formed(hold)
  require every clock in setup.clock_slews {
    not is_inverted(setup, hold, Slews { data: slews.data, clock })
  }

  require every clock in hold.clock_slews {
    not is_inverted(setup, hold, Slews { data: slews.data, clock })
  }

  claim not is_inverted(setup, hold, slews)

  a = axis_math.locate(setup.data_slews, slews.data)
  b = axis_math.locate(hold.data_slews, slews.data)
  f = section_lemmas.row_at(setup, a, b.span)
  g = section_lemmas.row_at(hold, b, a.span)
  prove every clock: Time {
    (polyline_lemmas.scaled_sum(f, g, clock) < 0)
      == is_inverted(setup, hold, Slews { data: slews.data, clock })
  } by {
    section_lemmas.row_matches(setup, Slews { data: slews.data, clock }, b.span)
    section_lemmas.row_matches(hold, Slews { data: slews.data, clock }, a.span)
  }

  polyline_lemmas.sum_is_never_negative(f, g, slews.clock)
}

proof fn holds_along_column(setup: Table, hold: Table, slews: Slews) {
  require grid_math.is_well_formed(setup), grid_math.is_well_formed(hold)
  require every data in setup.data_slews {
    not is_inverted(setup, hold, Slews { data, clock: slews.clock })
  }

  require every data in hold.data_slews {
    not is_inverted(setup, hold, Slews { data, clock: slews.clock })
  }

  claim not is_inverted(setup, hold, slews)

  a = axis_math.locate(setup.clock_slews, slews.clock)
  b = axis_math.locate(hold.clock_slews, slews.clock)
  f = section_lemmas.column_at(setup, a, b.span)
  g = section_lemmas.column_at(hold, b, a.span)
  prove every data: Time {
    (polyline_lemmas.scaled_sum(f, g, data) < 0)
      == is_inverted(setup, hold, Slews { data, clock: slews.clock })
  } by {
    section_lemmas.column_matches(setup, Slews { data, clock: slews.clock }, b.span)
    section_lemmas.column_matches(hold, Slews { data, clock: slews.clock }, a.span)
  }

  polyline_lemmas.sum_is_never_negative(f, g, slews.data)
}
