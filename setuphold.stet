// Computes the window around a clock edge in which a flip-flop's data must be stable.
//
// `load` gets a pin's setup and hold tables from the caller's lookup, and checks them once.
// A `PinTiming` then answers any number of queries: `window` for given slews and an edge, and
// `worst_window` and `check` for ranges of them. `with_margins` makes another `PinTiming` from it.

pub module

// This file has the five calls, and then their helpers. What they take, return, fail with and claim
// is in these parts.
part setuphold_types, setuphold_refusals, setuphold_specs

import json { Json }
import ./internal/axis
import ./internal/axis_math { fits }
import ./internal/grid
import ./internal/grid_math
import ./internal/inversion
import ./internal/peak
import ./internal/shift

must not panic

// A pin and its sound tables. Only `load` and `with_margins` make one, and it never changes.
pub type PinTiming { pub readonly pin: Pin, pub readonly tables: PinTables }
  claim @tables.is_sound()

// Calls `lookup` once, and checks the tables that it returns. If the lookup fails, its own failure
// is passed on.
pub fn load<E>(pin: Pin, lookup: readonly fn(Pin) -> PinTables? fails E) -> PinTiming
    fails Rejected | E {
  tables = lookup(pin) else fail Rejected { pin, problem: :no_tables }
  PinTiming.new(pin, tables)
}

// Returns the window from `edge - setup` to `edge + hold`. Each is interpolated bilinearly and
// rounded up to a femtosecond, and a slew that's beyond an axis counts as that axis's end.
pub fn PinTiming.window(self, slews: Slews, edge: Time) -> Window fails OutOfRange {
  claim succeeds == @window_fits(slews, edge)
  claim if fails {
    fails OutOfRange(refusal) and refusal == OutOfRange { pin: @pin, edge }
  }

  claim if succeeds {
    result.setup == grid_math.value_at(@tables.setup, slews)
      and result.hold == grid_math.value_at(@tables.hold, slews)
      and result.start.units == edge.units - result.setup.units
      and result.end.units == edge.units + result.hold.units
  }

  claim if succeeds { result.start <= result.end }
  claim never panics
  claim terminates

  proof inversion.rounded_sum_is_not_negative(@tables.setup, @tables.hold, slews)
  setup = grid_math.value_at(@tables.setup, slews)
  hold = grid_math.value_at(@tables.hold, slews)
  start = edge.checked_sub(setup) else fail OutOfRange { pin: @pin, edge }
  end = edge.checked_add(hold) else fail OutOfRange { pin: @pin, edge }
  Window { start, end, setup, hold }
}

// Returns the narrowest window that contains `window`'s answer for all slews and edges in the
// ranges. Setup and hold are reported at the slews where their exact values are largest, and a tie
// goes to the smallest data slew, and then the smallest clock slew.
pub fn PinTiming.worst_window(self, ranges: Ranges) -> WorstWindow fails Refused {
  // Importers prove these claims again, so the laws that follow from them are in proved.stet.
  claim if fails {
    fails Refused(refused) and refused.pin == @pin and is_reason_for(refused.reason, ranges)
  }

  claim if ranges.is_ordered() and @every_window_fits(ranges) { succeeds }
  claim if succeeds {
    ranges.is_ordered() and @tables.has_worst_window(ranges, result)
  }

  claim never panics
  claim terminates

  if first_reversed(ranges) is some(name) {
    fail Refused { pin: @pin, reason: :reversed_range(name) }
  }

  Ranges { data_slew, clock_slew, edge } = ranges
  setup_slews = peak.find(@tables.setup, data_slew, clock_slew)
  hold_slews = peak.find(@tables.hold, data_slew, clock_slew)
  prove if @every_window_fits(ranges) {
    @window_fits(setup_slews, edge.low) and @window_fits(hold_slews, edge.high)
  }

  setup = grid_math.value_at(@tables.setup, setup_slews)
  hold = grid_math.value_at(@tables.hold, hold_slews)
  start = edge.low.checked_sub(setup) else fail @out_of_range()
  end = edge.high.checked_add(hold) else fail @out_of_range()
  WorstWindow {
    start,
    end,
    setup,
    hold,
    setup_slews,
    hold_slews,
    is_data_slew_clamped: axis_math.clamps(@tables.setup.data_slews, data_slew)
      or axis_math.clamps(@tables.hold.data_slews, data_slew),
    is_clock_slew_clamped: axis_math.clamps(@tables.setup.clock_slews, clock_slew)
      or axis_math.clamps(@tables.hold.clock_slews, clock_slew),
  }
}

// Checks data against the worst window. `settles` is the latest time at which the data settles, and
// `next_change` is the earliest at which it changes again, which may come first.
pub fn PinTiming.check(self, ranges: Ranges, settles: Time, next_change: Time) -> Check
    fails Refused {
  claim if fails {
    fails Refused(refused) and refused.pin == @pin and is_reason_for(refused.reason, ranges)
  }

  claim succeeds
    == (@worst_window(ranges) returns worst
      and fits(worst.start.units - settles.units)
      and fits(next_change.units - worst.end.units))
  claim if succeeds {
    result.window == @worst_window(ranges)
      and result.setup_slack.units == result.window.start.units - settles.units
      and result.hold_slack.units == next_change.units - result.window.end.units
      and (result.violated is :setup | :both) == (result.setup_slack < 0)
      and (result.violated is :hold | :both) == (result.hold_slack < 0)
  }

  claim never panics
  claim terminates

  window = @worst_window(ranges)
  setup_slack = window.start.checked_sub(settles) else fail @out_of_range()
  hold_slack = next_change.checked_sub(window.end) else fail @out_of_range()
  Check { window, setup_slack, hold_slack, violated: violated(setup_slack < 0, hold_slack < 0) }
}

// Returns a new PinTiming for the same pin, whose setup and hold are larger by these margins at any
// slews. A negative margin narrows the window, and is refused if it would end before it starts.
pub fn PinTiming.with_margins(self, setup: Time, hold: Time) -> PinTiming fails MarginsRefused {
  claim if succeeds {
    result.pin == @pin
      and shift.is_shifted(@tables.setup, setup, result.tables.setup)
      and shift.is_shifted(@tables.hold, hold, result.tables.hold)
  }

  claim every slews: Slews {
    if succeeds {
      grid_math.value_at(result.tables.setup, slews).units
          == grid_math.value_at(@tables.setup, slews).units + setup.units
        and grid_math.value_at(result.tables.hold, slews).units
          == grid_math.value_at(@tables.hold, slews).units + hold.units
    }
  } by {
    // Each table's entries all move by its margin, and so its values do too.
    shift.value_moves(@tables.setup, setup, result.tables.setup, slews)
    shift.value_moves(@tables.hold, hold, result.tables.hold, slews)
  }

  claim if fails {
    fails MarginsRefused(refused) and refused.pin == @pin and match refused.problem {
      :setup_out_of_range => not shift.can_shift(@tables.setup, setup)
      :hold_out_of_range =>
        shift.can_shift(@tables.setup, setup) and not shift.can_shift(@tables.hold, hold)
      :ends_before_start(slews) => shift.shifted(@tables.setup, setup) is some(new_setup)
        and shift.shifted(@tables.hold, hold) is some(new_hold)
        and inversion.is_first_inverted(new_setup, new_hold, slews)
    }
  }

  claim never panics
  claim terminates

  tables = PinTables {
    setup: shift.shifted(@tables.setup, setup) else fail @margins_refused(:setup_out_of_range),
    hold: shift.shifted(@tables.hold, hold) else fail @margins_refused(:hold_out_of_range),
  }

  // Only a narrower window can be inverted, and looking for that takes as long as a load.
  if i128(setup.units) + hold.units >= 0 {
    proof shift.widening_always_has_room(setup.units + hold.units, @tables.setup, @tables.hold)
    proof shift.room_decides_inversion(@tables.setup, setup, @tables.hold, hold)
  } else if inversion.find(tables.setup, tables.hold) is some(slews) {
    fail @margins_refused(:ends_before_start(slews))
  }

  PinTiming { pin: @pin, tables }
}

fn PinTiming.new(pin: Pin, take tables: PinTables) -> PinTiming fails Rejected {
  claim if (old tables).is_sound() {
    succeeds and result.pin == pin and result.tables == old tables
  } else {
    fails Rejected(rejected)
      and rejected.pin == pin
      and (old tables).has_first_problem(rejected.problem)
  }

  if tables.problem() is some(problem) { fail Rejected { pin, problem } }
  PinTiming { pin, tables }
}

fn PinTables.problem(self) -> Problem? {
  claim (result is none) == @is_sound()
  claim if result is some(problem) { @has_first_problem(problem) }

  if grid_math.first_flaw(@setup) is some(flaw) { return :bad_setup_table(flaw) }
  if grid_math.first_flaw(@hold) is some(flaw) { return :bad_hold_table(flaw) }
  :ends_before_start(try inversion.find(@setup, @hold))
}

fn first_reversed(ranges: Ranges) -> RangeName? {
  if ranges.data_slew.low > ranges.data_slew.high { return :data_slew }
  if ranges.clock_slew.low > ranges.clock_slew.high { return :clock_slew }
  if ranges.edge.low > ranges.edge.high { return :edge }
  none
}

table violated(misses_setup: Bool, misses_hold: Bool) -> Violated {
  false | false => :neither
  true  | false => :setup
  false | true  => :hold
  true  | true  => :both
}

fn PinTiming.out_of_range(self) -> Refused { Refused { pin: @pin, reason: :out_of_range } }

fn PinTiming.margins_refused(self, problem: MarginProblem) -> MarginsRefused {
  MarginsRefused { pin: @pin, problem }
}
