// Computes the window around a clock edge in which a flip-flop's data must be stable.
//
// `load` gets a pin's setup and hold tables from the caller's lookup, and checks them once.
// A `PinTiming` then answers any number of queries: `window` for given slews and an edge, and
// `worst_window` and `check` for ranges of them. `with_margins` makes another `PinTiming` from it.

pub module

import json { Json }
import ./internal/axis
import ./internal/axis_math
import ./internal/grid
import ./internal/grid_math
import ./internal/inversion
import ./internal/peak
import ./internal/shift

must not panic

// A time in nanoseconds, exact to the femtosecond.
pub type Time = axis.Time
pub type Range = axis.Range
pub type Slews = grid.Slews
pub type Table = grid.Table
pub type Flaw = grid.Flaw
pub type AxisName = grid.AxisName

// A pin of a library cell, such as D of DFF_X1.
pub data Pin { cell: Text, name: Text }

// A type that's Shown needs this line, or a caller couldn't put it in JSON.
pub Pin is Json

pub Pin is Shown {
  fn text(self) -> Text { "{@cell}/{@name}" }
}

// The two tables needn't have the same axes.
pub data PinTables { setup: Table, hold: Table }

// True if both tables have strictly increasing axes and values to match, and there are no slews at
// which the exact setup + hold is below zero.
pub spec fn PinTables.is_sound(self) -> Bool {
  grid_math.is_well_formed(@setup)
    and grid_math.is_well_formed(@hold)
    and inversion.is_never_inverted(@setup, @hold)
}

pub type Problem =
  | no_tables
  | bad_setup_table(Flaw)
  | bad_hold_table(Flaw)
  | ends_before_start(Slews)

// True if the tables really have this problem, and none that comes before it. The order is the
// setup table, the hold table, and then their sum.
internal spec fn PinTables.has_first_problem(self, problem: Problem) -> Bool {
  match problem {
    :no_tables => false
    :bad_setup_table(flaw) => grid_math.is_first_flaw(flaw, @setup)
    :bad_hold_table(flaw) =>
      grid_math.is_well_formed(@setup) and grid_math.is_first_flaw(flaw, @hold)
    :ends_before_start(slews) => grid_math.is_well_formed(@setup)
      and grid_math.is_well_formed(@hold)
      and inversion.is_first_inverted(@setup, @hold, slews)
  }
}

pub data Rejected { pin: Pin, problem: Problem }

pub Rejected is Json

pub Rejected is Shown {
  fn text(self) -> Text {
    match @problem {
      :no_tables => "pin {@pin} has no setup and hold tables"
      :bad_setup_table(flaw) => "pin {@pin} has a bad setup table: {flaw}"
      :bad_hold_table(flaw) => "pin {@pin} has a bad hold table: {flaw}"
      :ends_before_start(slews) => {
        place = "data slew {slews.data} ns and clock slew {slews.clock} ns"
        "pin {@pin} has a window that would end before it starts, at {place}"
      }
    }
  }
}

// The window around this edge would start or end beyond what a Time can hold.
pub data OutOfRange { pin: Pin, edge: Time }

pub OutOfRange is Json

pub OutOfRange is Shown {
  fn text(self) -> Text {
    "pin {@pin}'s window at {@edge} ns is beyond the range of a Time"
  }
}

// The data has to be stable from `start` to `end`. Neither has to be on its usual side of the edge,
// since `setup` and `hold` can be negative.
pub data Window { start: Time, end: Time, setup: Time, hold: Time }

// A pin's tables, which have passed `load`'s checks.
pub type PinTiming { pub readonly pin: Pin, pub readonly tables: PinTables }
  claim @tables.is_sound()

// Calls `lookup` once, and checks the tables that it returns. If the lookup fails, its own failure
// is passed on.
pub fn load<E>(pin: Pin, lookup: readonly fn(Pin) -> PinTables? fails E) -> PinTiming
    fails Rejected | E {
  tables = lookup(pin) else fail Rejected { pin, problem: :no_tables }
  PinTiming.new(pin, tables)
}

fn PinTiming.new(pin: Pin, take tables: PinTables) -> PinTiming fails Rejected {
  claim if (old tables).is_sound() {
    succeeds and result.pin == pin and result.tables == old tables
  } else {
    fails Rejected(rejected)
      and rejected.pin == pin
      and (old tables).has_first_problem(rejected.problem)
  }

  if tables.problem() is some(problem) { fail Rejected { pin, problem } }
  PinTiming { pin, tables }
}

fn PinTables.problem(self) -> Problem? {
  claim (result is none) == @is_sound()
  claim if result is some(problem) { @has_first_problem(problem) }

  if grid_math.first_flaw(@setup) is some(flaw) { return :bad_setup_table(flaw) }
  if grid_math.first_flaw(@hold) is some(flaw) { return :bad_hold_table(flaw) }
  :ends_before_start(try inversion.find(@setup, @hold))
}

// Returns the window from `edge - setup` to `edge + hold`. Each is interpolated bilinearly and
// rounded up to a femtosecond, and a slew that's beyond an axis counts as that axis's end.
pub fn PinTiming.window(self, slews: Slews, edge: Time) -> Window fails OutOfRange {
  spec earliest = edge.units - grid_math.value_at(@tables.setup, slews).units
  spec latest = edge.units + grid_math.value_at(@tables.hold, slews).units

  claim fails
    == (min(earliest, latest) < Int.min_value() or max(earliest, latest) > Int.max_value())
  claim if fails {
    fails OutOfRange(refusal) and refusal == OutOfRange { pin: @pin, edge }
  }

  claim if succeeds {
    result.setup == grid_math.value_at(@tables.setup, slews)
      and result.hold == grid_math.value_at(@tables.hold, slews)
      and result.start.units == edge.units - result.setup.units
      and result.end.units == edge.units + result.hold.units
  }

  claim if succeeds { result.start <= result.end }
  claim never panics
  claim terminates

  proof inversion.rounded_sum_is_not_negative(@tables.setup, @tables.hold, slews)
  setup = grid_math.value_at(@tables.setup, slews)
  hold = grid_math.value_at(@tables.hold, slews)
  start = edge.checked_sub(setup) else fail OutOfRange { pin: @pin, edge }
  end = edge.checked_add(hold) else fail OutOfRange { pin: @pin, edge }
  Window { start, end, setup, hold }
}

// What a worst window covers. `edge` is when the clock's edge may arrive.
pub data Ranges { data_slew: Range, clock_slew: Range, edge: Range }

// True if no range has its low end above its high end.
pub spec fn Ranges.is_ordered(self) -> Bool {
  @data_slew.low <= @data_slew.high
    and @clock_slew.low <= @clock_slew.high
    and @edge.low <= @edge.high
}

pub spec fn Ranges.has(self, slews: Slews, edge: Time) -> Bool {
  axis_math.is_in(slews.data, @data_slew)
    and axis_math.is_in(slews.clock, @clock_slew)
    and axis_math.is_in(edge, @edge)
}

pub table RangeName | label: Str {
  data_slew         | "data slew"
  clock_slew        | "clock slew"
  edge              | "edge"
}

pub type Reason =
  | reversed_range(RangeName)  // Its low end is above its high end.
  | out_of_range  // An end of the worst window, or a slack, is beyond what a Time can hold.

// A query over ranges that has no answer.
pub data Refused { pin: Pin, reason: Reason }

pub Refused is Json

pub Refused is Shown {
  fn text(self) -> Text {
    match @reason {
      :reversed_range(name) => "pin {@pin}'s {name.label} range has its low end above its high end"
      :out_of_range => "pin {@pin}'s worst window or slack is beyond the range of a Time"
    }
  }
}

// `setup` and `hold` are each the largest in the ranges, so they may come from different slews. A
// slew is clamped if any of its range is beyond that axis of either table.
pub data WorstWindow {
  start: Time,
  end: Time,
  setup: Time,
  hold: Time,
  setup_slews: Slews,
  hold_slews: Slews,
  is_data_slew_clamped: Bool,
  is_clock_slew_clamped: Bool,
}

// True if a query over these ranges, when it's refused, has to give this reason.
internal spec fn is_reason_for(reason: Reason, ranges: Ranges) -> Bool {
  Ranges { data_slew, clock_slew, edge } = ranges
  match reason {
    :reversed_range(:data_slew) => data_slew.low > data_slew.high
    :reversed_range(:clock_slew) =>
      data_slew.low <= data_slew.high and clock_slew.low > clock_slew.high
    :reversed_range(:edge) =>
      data_slew.low <= data_slew.high and clock_slew.low <= clock_slew.high and edge.low > edge.high
    :out_of_range => ranges.is_ordered()
  }
}

internal spec fn fits(femtoseconds: Int) -> Bool {
  Int.min_value() <= femtoseconds <= Int.max_value()
}

// This doesn't call `window`, since an importer's proofs don't know that the call returns.
spec fn PinTiming.window_fits(self, slews: Slews, edge: Time) -> Bool {
  fits(edge.units - grid_math.value_at(@tables.setup, slews).units)
    and fits(edge.units + grid_math.value_at(@tables.hold, slews).units)
}

// True if `window` answers for all slews and edges in the ranges.
pub spec fn PinTiming.every_window_fits(self, ranges: Ranges) -> Bool {
  every slews: Slews {
    every edge: Time {
      if ranges.has(slews, edge) { @window_fits(slews, edge) }
    }
  }
}

internal spec fn PinTables.has_worst_window(self, ranges: Ranges, worst: WorstWindow) -> Bool {
  require @is_sound()

  Ranges { data_slew, clock_slew, edge } = ranges
  peak.is_peak(@setup, data_slew, clock_slew, worst.setup_slews)
    and peak.is_peak(@hold, data_slew, clock_slew, worst.hold_slews)
    and worst.setup == grid_math.value_at(@setup, worst.setup_slews)
    and worst.hold == grid_math.value_at(@hold, worst.hold_slews)
    and worst.start.units == edge.low.units - worst.setup.units
    and worst.end.units == edge.high.units + worst.hold.units
    and worst.is_data_slew_clamped
      == (axis_math.reaches_beyond(data_slew, @setup.data_slews)
        or axis_math.reaches_beyond(data_slew, @hold.data_slews))
    and worst.is_clock_slew_clamped
      == (axis_math.reaches_beyond(clock_slew, @setup.clock_slews)
        or axis_math.reaches_beyond(clock_slew, @hold.clock_slews))
}

// Returns the narrowest window that contains `window`'s answer for all slews and edges in the
// ranges. Setup and hold are reported at the slews where their exact values are largest, and a tie
// goes to the smallest data slew, and then the smallest clock slew.
pub fn PinTiming.worst_window(self, ranges: Ranges) -> WorstWindow fails Refused {
  // Importers prove these claims again, so the laws that follow from them are in proved.stet.
  claim if fails {
    fails Refused(refused) and refused.pin == @pin and is_reason_for(refused.reason, ranges)
  }

  claim if ranges.is_ordered() and @every_window_fits(ranges) { succeeds }
  claim if succeeds {
    ranges.is_ordered() and @tables.has_worst_window(ranges, result)
  }

  claim never panics
  claim terminates

  if first_reversed(ranges) is some(name) {
    fail Refused { pin: @pin, reason: :reversed_range(name) }
  }

  Ranges { data_slew, clock_slew, edge } = ranges
  setup_slews = peak.find(@tables.setup, data_slew, clock_slew)
  hold_slews = peak.find(@tables.hold, data_slew, clock_slew)
  prove if @every_window_fits(ranges) {
    @window_fits(setup_slews, edge.low) and @window_fits(hold_slews, edge.high)
  }

  setup = grid_math.value_at(@tables.setup, setup_slews)
  hold = grid_math.value_at(@tables.hold, hold_slews)
  start = edge.low.checked_sub(setup) else fail @out_of_range()
  end = edge.high.checked_add(hold) else fail @out_of_range()
  WorstWindow {
    start,
    end,
    setup,
    hold,
    setup_slews,
    hold_slews,
    is_data_slew_clamped: axis_math.clamps(@tables.setup.data_slews, data_slew)
      or axis_math.clamps(@tables.hold.data_slews, data_slew),
    is_clock_slew_clamped: axis_math.clamps(@tables.setup.clock_slews, clock_slew)
      or axis_math.clamps(@tables.hold.clock_slews, clock_slew),
  }
}

fn first_reversed(ranges: Ranges) -> RangeName? {
  if ranges.data_slew.low > ranges.data_slew.high { return :data_slew }
  if ranges.clock_slew.low > ranges.clock_slew.high { return :clock_slew }
  if ranges.edge.low > ranges.edge.high { return :edge }
  none
}

// Which of setup and hold has a negative slack. A slack of zero passes.
pub type Violated = neither | setup | hold | both

// A slack is how much time the data has to spare, on that side of the window.
pub data Check { window: WorstWindow, setup_slack: Time, hold_slack: Time, violated: Violated }

// Checks data against the worst window. `settles` is the latest time at which the data settles, and
// `next_change` is the earliest at which it changes again, which may come first.
pub fn PinTiming.check(self, ranges: Ranges, settles: Time, next_change: Time) -> Check
    fails Refused {
  claim if fails {
    fails Refused(refused) and refused.pin == @pin and is_reason_for(refused.reason, ranges)
  }

  claim succeeds
    == (@worst_window(ranges) returns worst
      and fits(worst.start.units - settles.units)
      and fits(next_change.units - worst.end.units))
  claim if succeeds {
    result.window == @worst_window(ranges)
      and result.setup_slack.units == result.window.start.units - settles.units
      and result.hold_slack.units == next_change.units - result.window.end.units
      and (result.violated is :setup | :both) == (result.setup_slack < 0)
      and (result.violated is :hold | :both) == (result.hold_slack < 0)
  }

  claim never panics
  claim terminates

  window = @worst_window(ranges)
  setup_slack = window.start.checked_sub(settles) else fail @out_of_range()
  hold_slack = next_change.checked_sub(window.end) else fail @out_of_range()
  Check { window, setup_slack, hold_slack, violated: violated(setup_slack < 0, hold_slack < 0) }
}

table violated(misses_setup: Bool, misses_hold: Bool) -> Violated {
  false | false => :neither
  true  | false => :setup
  false | true  => :hold
  true  | true  => :both
}

fn PinTiming.out_of_range(self) -> Refused { Refused { pin: @pin, reason: :out_of_range } }

pub type MarginProblem =
  | setup_out_of_range  // An entry of that table plus its margin is beyond what a Time can hold.
  | hold_out_of_range
  | ends_before_start(Slews)  // With the margins, the exact setup + hold is negative there.

pub data MarginsRefused { pin: Pin, problem: MarginProblem }

pub MarginsRefused is Json

pub MarginsRefused is Shown {
  fn text(self) -> Text {
    match @problem {
      :setup_out_of_range =>
        "pin {@pin}'s setup table would be beyond the range of a Time with its margin"
      :hold_out_of_range =>
        "pin {@pin}'s hold table would be beyond the range of a Time with its margin"
      :ends_before_start(slews) => {
        place = "data slew {slews.data} ns and clock slew {slews.clock} ns"
        "pin {@pin}'s margins would make its window end before it starts, at {place}"
      }
    }
  }
}

// Returns a new PinTiming for the same pin, whose setup and hold are larger by these margins at any
// slews. A negative margin narrows the window, and is refused if it would end before it starts.
pub fn PinTiming.with_margins(self, setup: Time, hold: Time) -> PinTiming fails MarginsRefused {
  claim if succeeds {
    result.pin == @pin
      and grid_math.is_shifted(@tables.setup, setup, result.tables.setup)
      and grid_math.is_shifted(@tables.hold, hold, result.tables.hold)
  }

  claim every slews: Slews {
    if succeeds {
      grid_math.value_at(result.tables.setup, slews).units
          == grid_math.value_at(@tables.setup, slews).units + setup.units
        and grid_math.value_at(result.tables.hold, slews).units
          == grid_math.value_at(@tables.hold, slews).units + hold.units
    }
  } by {
    // Each table's entries all move by its margin, and so its values do too.
    shift.value_moves(@tables.setup, setup, result.tables.setup, slews)
    shift.value_moves(@tables.hold, hold, result.tables.hold, slews)
  }

  claim if fails {
    fails MarginsRefused(refused) and refused.pin == @pin and match refused.problem {
      :setup_out_of_range => not grid_math.can_shift(@tables.setup, setup)
      :hold_out_of_range =>
        grid_math.can_shift(@tables.setup, setup) and not grid_math.can_shift(@tables.hold, hold)
      :ends_before_start(slews) => grid_math.shifted(@tables.setup, setup) is some(new_setup)
        and grid_math.shifted(@tables.hold, hold) is some(new_hold)
        and inversion.is_first_inverted(new_setup, new_hold, slews)
    }
  }

  claim never panics
  claim terminates

  tables = PinTables {
    setup: grid_math.shifted(@tables.setup, setup) else fail @margins_refused(:setup_out_of_range),
    hold: grid_math.shifted(@tables.hold, hold) else fail @margins_refused(:hold_out_of_range),
  }

  // Only a narrower window can be inverted, and looking for that takes as long as a load.
  if i128(setup.units) + hold.units >= 0 {
    proof shift.widening_always_has_room(setup.units + hold.units, @tables.setup, @tables.hold)
    proof shift.room_decides_inversion(@tables.setup, setup, @tables.hold, hold)
  } else if inversion.find(tables.setup, tables.hold) is some(slews) {
    fail @margins_refused(:ends_before_start(slews))
  }

  PinTiming { pin: @pin, tables }
}

fn PinTiming.margins_refused(self, problem: MarginProblem) -> MarginsRefused {
  MarginsRefused { pin: @pin, problem }
}
