// The terms in which the five calls state their claims. None of this runs, and none of it may be
// merged with the code that it checks, or one slip would change both.

part of setuphold

// True if both tables have strictly increasing axes and values to match, and there are no slews at
// which the exact setup + hold is below zero.
pub spec fn PinTables.is_sound(self) -> Bool {
  grid_math.is_well_formed(@setup)
    and grid_math.is_well_formed(@hold)
    and inversion.is_never_inverted(@setup, @hold)
}

// True if the tables really have this problem, and none that comes before it. The order is the
// setup table, the hold table, and then their sum.
internal spec fn PinTables.has_first_problem(self, problem: Problem) -> Bool {
  match problem {
    :no_tables => false
    :bad_setup_table(flaw) => grid_math.is_first_flaw(flaw, @setup)
    :bad_hold_table(flaw) =>
      grid_math.is_well_formed(@setup) and grid_math.is_first_flaw(flaw, @hold)
    :ends_before_start(slews) => grid_math.is_well_formed(@setup)
      and grid_math.is_well_formed(@hold)
      and inversion.is_first_inverted(@setup, @hold, slews)
  }
}

// True if no range has its low end above its high end.
pub spec fn Ranges.is_ordered(self) -> Bool {
  @data_slew.low <= @data_slew.high
    and @clock_slew.low <= @clock_slew.high
    and @edge.low <= @edge.high
}

pub spec fn Ranges.has(self, slews: Slews, edge: Time) -> Bool {
  axis_math.is_in(slews.data, @data_slew)
    and axis_math.is_in(slews.clock, @clock_slew)
    and axis_math.is_in(edge, @edge)
}

// True if a query over these ranges, when it's refused, has to give this reason.
internal spec fn is_reason_for(reason: Reason, ranges: Ranges) -> Bool {
  Ranges { data_slew, clock_slew, edge } = ranges
  match reason {
    :reversed_range(:data_slew) => data_slew.low > data_slew.high
    :reversed_range(:clock_slew) =>
      data_slew.low <= data_slew.high and clock_slew.low > clock_slew.high
    :reversed_range(:edge) =>
      data_slew.low <= data_slew.high and clock_slew.low <= clock_slew.high and edge.low > edge.high
    :out_of_range => ranges.is_ordered()
  }
}

// True if a Time can hold both ends of the window. This doesn't call `window`, since an importer's
// proofs don't know that the call returns.
spec fn PinTiming.window_fits(self, slews: Slews, edge: Time) -> Bool {
  fits(edge.units - grid_math.value_at(@tables.setup, slews).units)
    and fits(edge.units + grid_math.value_at(@tables.hold, slews).units)
}

// True if `window` answers for all slews and edges in the ranges.
pub spec fn PinTiming.every_window_fits(self, ranges: Ranges) -> Bool {
  every slews: Slews {
    every edge: Time {
      if ranges.has(slews, edge) { @window_fits(slews, edge) }
    }
  }
}

internal spec fn PinTables.has_worst_window(self, ranges: Ranges, worst: WorstWindow) -> Bool {
  require @is_sound()

  Ranges { data_slew, clock_slew, edge } = ranges
  peak.is_peak(@setup, data_slew, clock_slew, worst.setup_slews)
    and peak.is_peak(@hold, data_slew, clock_slew, worst.hold_slews)
    and worst.setup == grid_math.value_at(@setup, worst.setup_slews)
    and worst.hold == grid_math.value_at(@hold, worst.hold_slews)
    and worst.start.units == edge.low.units - worst.setup.units
    and worst.end.units == edge.high.units + worst.hold.units
    and worst.is_data_slew_clamped
      == (axis_math.reaches_beyond(@setup.data_slews, data_slew)
        or axis_math.reaches_beyond(@hold.data_slews, data_slew))
    and worst.is_clock_slew_clamped
      == (axis_math.reaches_beyond(@setup.clock_slews, clock_slew)
        or axis_math.reaches_beyond(@hold.clock_slews, clock_slew))
}
