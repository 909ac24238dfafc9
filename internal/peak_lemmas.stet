// Why it's enough to try the corners, why a peak's rounded value is the largest too, and why a
// margin doesn't move a peak.

part of peak

pub proof fn rounded_peak_is_largest(
  table: Table,
  data_range: Range,
  clock_range: Range,
  best: Slews,
  other: Slews,
) {
  require grid_math.is_well_formed(table), is_peak(table, data_range, clock_range, best)
  require is_in(other.data, data_range), is_in(other.clock, clock_range)

  claim grid_math.value_at(table, other) <= grid_math.value_at(table, best)

  (a, b) = (grid_math.patch_at(table, other), grid_math.patch_at(table, best))
  fraction_lemmas.rounding_decides_sign(a.fraction(), a.value(), b.fraction(), b.value())
}

// Neither peak beats the other in its own table, and a shift doesn't change which of two wins.
pub proof fn shift_keeps_the_peak(
  before: Table,
  amount: Time,
  after: Table,
  data_range: Range,
  clock_range: Range,
  old_peak: Slews,
  new_peak: Slews,
) {
  require grid_math.is_well_formed(before), grid_math.is_well_formed(after)
  require shift.is_shifted(before, amount, after)
  require is_peak(before, data_range, clock_range, old_peak)
  require is_peak(after, data_range, clock_range, new_peak)

  claim new_peak == old_peak

  shift_keeps_difference(before, amount, after, old_peak, new_peak)
}

proof fn shift_keeps_difference(before: Table, amount: Time, after: Table, a: Slews, b: Slews) {
  require grid_math.is_well_formed(before), grid_math.is_well_formed(after)
  require shift.is_shifted(before, amount, after)

  claim scaled_difference(exact_value_at(after, a), exact_value_at(after, b))
    == scaled_difference(exact_value_at(before, a), exact_value_at(before, b))

  shift.exact_value_moves(before, amount, after, a)
  shift.exact_value_moves(before, amount, after, b)
}

// What didn't beat the old best doesn't beat the new one.
proof fn winner_takes_over(table: Table, winner: Slews, loser: Slews) {
  require grid_math.is_well_formed(table), not beats(table, loser, winner)

  claim every other: Slews {
    if not beats(table, other, loser) { not beats(table, other, winner) }
  } by {
    // It doesn't beat the loser, which doesn't beat the winner.
    if not beats(table, other, loser) { not_beating_is_transitive(table, other, loser, winner) }
  }
}

proof fn not_beating_is_transitive(table: Table, a: Slews, b: Slews, c: Slews) {
  require grid_math.is_well_formed(table), not beats(table, a, b), not beats(table, b, c)

  claim not beats(table, a, c)

  // The values are in order, and `a` only ties with `c` if both tie with `b`.
  fraction_lemmas.order_is_transitive(
    exact_value_at(table, a),
    exact_value_at(table, b),
    exact_value_at(table, c),
  )
}

// From any slews, going uphill by data slew and then by clock slew reaches a corner.
proof fn corners_are_enough(
  table: Table,
  data_range: Range,
  clock_range: Range,
  xs: [Time],
  ys: [Time],
  best: Slews,
) {
  require grid_math.is_well_formed(table),
    is_in(best.data, data_range),
    is_in(best.clock, clock_range)
  require every x: Time {
    if is_cut(x, table.data_slews, data_range) { xs.has(x) }
  }

  require every y: Time {
    if is_cut(y, table.clock_slews, clock_range) { ys.has(y) }
  }

  require every x in xs {
    every y in ys { not beats(table, Slews { data: x, clock: y }, best) }
  }

  claim is_peak(table, data_range, clock_range, best)

  prove every other: Slews {
    if is_in(other.data, data_range) and is_in(other.clock, clock_range) {
      not beats(table, other, best)
    }
  } by {
    side = uphill_by_data(table, data_range, other)
    data_step_is_no_worse(table, data_range, other)
    corner = uphill_by_clock(table, clock_range, side)
    clock_step_is_no_worse(table, clock_range, side)

    // That corner was tried, so it doesn't beat the best.
    prove xs.has(corner.data) and ys.has(corner.clock)
    not_beating_is_transitive(table, other, side, corner)
    not_beating_is_transitive(table, other, corner, best)
  }
}

spec fn uphill_by_data(table: Table, range: Range, slews: Slews) -> Slews {
  require grid_math.is_well_formed(table)

  line = section_lemmas.column_at(table, axis_math.locate(table.clock_slews, slews.clock), 1)
  Slews { ..slews, data: line.uphill(range, slews.data) }
}

spec fn uphill_by_clock(table: Table, range: Range, slews: Slews) -> Slews {
  require grid_math.is_well_formed(table)

  line = section_lemmas.row_at(table, axis_math.locate(table.data_slews, slews.data), 1)
  Slews { ..slews, clock: line.uphill(range, slews.clock) }
}

proof fn data_step_is_no_worse(table: Table, range: Range, slews: Slews) {
  require grid_math.is_well_formed(table), is_in(slews.data, range)

  spec next = uphill_by_data(table, range, slews)

  claim is_cut(next.data, table.data_slews, range) and not beats(table, slews, next)

  column = axis_math.locate(table.clock_slews, slews.clock)
  section_lemmas.column_matches(table, slews, 1)
  section_lemmas.column_matches(table, next, 1)
  polyline_lemmas.uphill_is_no_lower(section_lemmas.column_at(table, column, 1), range, slews.data)
  (a, b) = (grid_math.patch_at(table, slews), grid_math.patch_at(table, next))
  prove a.column == b.column
  fraction_lemmas.common_divisor_keeps_order(
    Fraction { numerator: a.numerator(), denominator: a.row.span },
    Fraction { numerator: b.numerator(), denominator: b.row.span },
    a.column.span,
  )
}

proof fn clock_step_is_no_worse(table: Table, range: Range, slews: Slews) {
  require grid_math.is_well_formed(table), is_in(slews.clock, range)

  spec next = uphill_by_clock(table, range, slews)

  claim is_cut(next.clock, table.clock_slews, range) and not beats(table, slews, next)

  row = axis_math.locate(table.data_slews, slews.data)
  section_lemmas.row_matches(table, slews, 1)
  section_lemmas.row_matches(table, next, 1)
  polyline_lemmas.uphill_is_no_lower(section_lemmas.row_at(table, row, 1), range, slews.clock)
  (a, b) = (grid_math.patch_at(table, slews), grid_math.patch_at(table, next))
  prove a.row == b.row
  fraction_lemmas.common_divisor_keeps_order(
    Fraction { numerator: a.numerator(), denominator: a.column.span },
    Fraction { numerator: b.numerator(), denominator: b.column.span },
    a.row.span,
  )
}
