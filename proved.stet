// SPEC.md's and NOTES.md's rules, as laws. This file is only here for its proofs.
// `PinTiming.window` claims that its setup and hold are `grid_math.value_at`'s, so the laws about
// that function hold for every window.
import ./internal/axis { Time }
import ./internal/axis_math { fits }
import ./internal/grid { Slews, Table }
import ./internal/grid_math
import ./internal/inversion
import ./internal/peak
import ./internal/shift
import ./setuphold { Pin, PinTables, PinTiming, Ranges, Rejected }

// Each of the four entries around the query is weighted by the area of the opposite rectangle.
pub proof fn value_is_bilinear_and_rounded_up(table: Table, slews: Slews) {
  require grid_math.is_well_formed(table)

  spec row = axis_math.locate(table.data_slews, slews.data)
  spec column = axis_math.locate(table.clock_slews, slews.clock)
  spec area = row.span * column.span
  spec sum = table.values[row.low][column.low].units * (row.span - row.offset)
      * (column.span - column.offset)
    + table.values[row.low][column.high].units * (row.span - row.offset) * column.offset
    + table.values[row.high][column.low].units * row.offset * (column.span - column.offset)
    + table.values[row.high][column.high].units * row.offset * column.offset
  spec value = grid_math.value_at(table, slews).units

  claim (value - 1) * area < sum <= value * area

  // `is_sound` judges setup + hold by this fraction, so it has to be the exact value too.
  spec patch = grid_math.patch_at(table, slews)

  claim patch.numerator() == sum and patch.denominator() == area
}

// This doesn't go by `axis_math.locate`, as the laws around it do.
pub proof fn value_on_the_grid_is_that_entry(table: Table, row: Size, column: Size) {
  require grid_math.is_well_formed(table),
    row < table.data_slews.size,
    column < table.clock_slews.size

  spec slews = Slews { data: table.data_slews[row], clock: table.clock_slews[column] }

  claim grid_math.value_at(table, slews) == table.values[row][column]

  // The offset is 0 along both axes, so the other three entries have no weight.
  point_is_located_at_itself(table.data_slews, row)
  point_is_located_at_itself(table.clock_slews, column)
}

proof fn point_is_located_at_itself(points: [Time], index: Size) {
  require axis_math.is_axis(points), index < points.size

  spec at = axis_math.locate(points, points[index])

  claim at.low == index and at.offset == 0
}

pub proof fn value_is_between_the_entries_around_it(table: Table, slews: Slews) {
  require grid_math.is_well_formed(table)

  spec row = axis_math.locate(table.data_slews, slews.data)
  spec column = axis_math.locate(table.clock_slews, slews.clock)
  spec a = table.values[row.low][column.low]
  spec b = table.values[row.low][column.high]
  spec c = table.values[row.high][column.low]
  spec d = table.values[row.high][column.high]

  claim min(min(a, b), min(c, d)) <= grid_math.value_at(table, slews) <= max(max(a, b), max(c, d))
}

pub proof fn data_slew_is_clamped(table: Table, slews: Slews) {
  require grid_math.is_well_formed(table)

  spec first = table.data_slews[0]
  spec last = table.data_slews[table.data_slews.size - 1]
  spec value = grid_math.value_at(table, slews)

  claim if slews.data < first {
    value == grid_math.value_at(table, Slews { ..slews, data: first })
  }

  claim if slews.data > last {
    value == grid_math.value_at(table, Slews { ..slews, data: last })
  }
}

pub proof fn clock_slew_is_clamped(table: Table, slews: Slews) {
  require grid_math.is_well_formed(table)

  spec first = table.clock_slews[0]
  spec last = table.clock_slews[table.clock_slews.size - 1]
  spec value = grid_math.value_at(table, slews)

  claim if slews.clock < first {
    value == grid_math.value_at(table, Slews { ..slews, clock: first })
  }

  claim if slews.clock > last {
    value == grid_math.value_at(table, Slews { ..slews, clock: last })
  }
}

// The next four laws judge the queries over ranges by `window` alone.
pub proof fn worst_window_contains_every_window(
  timing: PinTiming,
  ranges: Ranges,
  slews: Slews,
  edge: Time,
) {
  require ranges.has(slews, edge)

  claim if timing.worst_window(ranges) returns worst {
    timing.window(slews, edge) returns window
      and worst.start <= window.start <= window.end <= worst.end
      and window.setup <= worst.setup
      and window.hold <= worst.hold
  }

  if timing.worst_window(ranges) returns worst {
    // Neither value is above its peak, and the window between them isn't inverted, so it fits.
    Ranges { data_slew, clock_slew, .. } = ranges
    peak.rounded_peak_is_largest(
      timing.tables.setup, data_slew, clock_slew, worst.setup_slews, slews,
    )
    peak.rounded_peak_is_largest(timing.tables.hold, data_slew, clock_slew, worst.hold_slews, slews)
    inversion.rounded_sum_is_not_negative(timing.tables.setup, timing.tables.hold, slews)
  }
}

pub proof fn worst_window_is_no_wider_than_needed(timing: PinTiming, ranges: Ranges) {
  claim if timing.worst_window(ranges) returns worst {
    ranges.has(worst.setup_slews, ranges.edge.low)
      and timing.window(worst.setup_slews, ranges.edge.low) returns first
      and first.start == worst.start
      and first.setup == worst.setup
  }

  claim if timing.worst_window(ranges) returns worst {
    ranges.has(worst.hold_slews, ranges.edge.high)
      and timing.window(worst.hold_slews, ranges.edge.high) returns last
      and last.end == worst.end
      and last.hold == worst.hold
  }

  claim if timing.worst_window(ranges) returns worst { worst.start <= worst.end }

  if timing.worst_window(ranges) returns worst {
    // Both of those windows are in the ranges, so neither is refused.
    worst_window_contains_every_window(timing, ranges, worst.setup_slews, ranges.edge.low)
    worst_window_contains_every_window(timing, ranges, worst.hold_slews, ranges.edge.high)
  }
}

// `worst_window` claims that, for ordered ranges, it succeeds if this holds.
pub proof fn every_window_fits_means_none_is_refused(timing: PinTiming, ranges: Ranges) {
  claim timing.every_window_fits(ranges) == every slews: Slews {
    every edge: Time {
      if ranges.has(slews, edge) { timing.window(slews, edge) returns _ }
    }
  }
}

pub proof fn check_passes_exactly_when_data_is_stable(
  timing: PinTiming,
  ranges: Ranges,
  settles: Time,
  next_change: Time,
) {
  claim if timing.check(ranges, settles, next_change) returns check {
    (check.violated is :neither) == every slews: Slews {
      every edge: Time {
        if ranges.has(slews, edge) {
          timing.window(slews, edge) returns window
            and settles <= window.start
            and window.end <= next_change
        }
      }
    }
  }

  if timing.check(ranges, settles, next_change) returns check {
    worst_window_is_no_wider_than_needed(timing, ranges)
    prove every slews: Slews {
      every edge: Time {
        if ranges.has(slews, edge) {
          timing.window(slews, edge) returns window
            and check.window.start <= window.start
            and window.end <= check.window.end
        }
      }
    } by {
      worst_window_contains_every_window(timing, ranges, slews, edge)
    }
  }
}

pub proof fn margin_moves_only_its_own_end(
  timing: PinTiming,
  setup: Time,
  hold: Time,
  slews: Slews,
  edge: Time,
) {
  claim if timing.with_margins(setup, hold) returns adjusted
      and timing.window(slews, edge) returns before {
    if adjusted.window(slews, edge) returns after {
      after.start.units == before.start.units - setup.units
        and after.end.units == before.end.units + hold.units
        and after.setup.units == before.setup.units + setup.units
        and after.hold.units == before.hold.units + hold.units
    } else {
      not fits(before.start.units - setup.units) or not fits(before.end.units + hold.units)
    }
  }
}

pub proof fn margins_keep_the_worst_slews_and_clamping(
  timing: PinTiming,
  setup: Time,
  hold: Time,
  ranges: Ranges,
) {
  claim if timing.with_margins(setup, hold) returns adjusted
      and timing.worst_window(ranges) returns before
      and adjusted.worst_window(ranges) returns after {
    after.setup_slews == before.setup_slews
      and after.hold_slews == before.hold_slews
      and after.is_data_slew_clamped == before.is_data_slew_clamped
      and after.is_clock_slew_clamped == before.is_clock_slew_clamped
      and after.start.units == before.start.units - setup.units
      and after.end.units == before.end.units + hold.units
  }

  if timing.with_margins(setup, hold) returns adjusted
      and timing.worst_window(ranges) returns before
      and adjusted.worst_window(ranges) returns after {
    Ranges { data_slew, clock_slew, .. } = ranges
    peak.shift_keeps_the_peak(
      timing.tables.setup, setup, adjusted.tables.setup, data_slew, clock_slew, before.setup_slews,
      after.setup_slews,
    )
    peak.shift_keeps_the_peak(
      timing.tables.hold, hold, adjusted.tables.hold, data_slew, clock_slew, before.hold_slews,
      after.hold_slews,
    )
  }
}

// This judges a refusal by the tables that the caller started from. It has to make the call, and so
// isn't a proof function. One of those could only ask whether `with_margins` returns, and it might
// not even with room for the margins, since its copy of the tables could run out of memory.
pub fn margins_are_refused_exactly_when_needed(
  timing: PinTiming,
  setup: Time,
  hold: Time,
) -> PinTiming {
  spec tables = timing.tables
  spec entries_fit = shift.can_shift(tables.setup, setup) and shift.can_shift(tables.hold, hold)
  spec margin = setup.units + hold.units

  claim succeeds == (entries_fit and shift.has_room_for(margin, tables.setup, tables.hold))

  // Margins that don't narrow the window are never refused for inverting it.
  claim if entries_fit and margin >= 0 { succeeds }

  proof shift.room_decides_inversion(tables.setup, setup, tables.hold, hold)
  timing.with_margins(setup, hold)
}

// Only interpolating at the corners can take longer than a pass over the entries. This makes the
// call too, since its claim is about what that call does.
pub fn widening_never_interpolates(timing: PinTiming, setup: Time, hold: Time) -> PinTiming {
  claim if setup.units + hold.units >= 0 { grid_math.patch_at never called }

  timing.with_margins(setup, hold)
}

// A function that takes a closure is proved for the closures that it's given, so the next two give
// `load` one each. This one is real code, so it shows that `load` never panics with nothing assumed
// about the lookup. `load_from_any_library` claims more about the answer, but its lookup has no
// code, so it could only assume that the lookup doesn't panic.
pub fn load_from_map(library: Map<Pin, PinTables>, pin: Pin) -> PinTiming {
  claim if library.get(pin) is some(tables) and tables.is_sound() {
    succeeds and result.pin == pin and result.tables == tables
  } else {
    fails Rejected(rejected) and rejected.pin == pin
  }

  claim never panics

  setuphold.load(pin, wanted => library.get(wanted))
}

// A caller's library, which may give any answer or fail, and needn't do the same twice.
port Library {
  find(pin: Pin) readonly -> PinTables? fails Unreadable
}

data Unreadable { reason: Text }

pub fn load_from_any_library(pin: Pin) -> PinTiming {
  // The lookup is called once, for the pin that was asked for.
  claim Library.find.calls.size == 1
  claim before Library.find(asked) { asked == pin }

  claim every Library.find returned answer {
    match answer {
      none => fails Rejected(rejected) and rejected.pin == pin and rejected.problem is :no_tables
      some(tables) => if tables.is_sound() {
        succeeds and result.pin == pin and result.tables == tables
      } else {
        fails Rejected(rejected)
          and rejected.pin == pin
          and tables.has_first_problem(rejected.problem)
      }
    }
  }

  // The lookup's own failure is passed on unchanged.
  claim every Library.find failed failure { fails Unreadable(passed_on) and passed_on == failure }

  claim terminates

  setuphold.load(pin, wanted => Library.find(wanted))
}
