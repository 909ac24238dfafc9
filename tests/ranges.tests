// The queries over ranges, as an importer sees them.
import setuphold {
  Check, PinTables, PinTiming, Range, RangeName, Ranges, Reason, Refused, Slews, Table, Time,
  Violated, WorstWindow,
}
import ./samples {
  constant_timing, d_pin, dff, earliest, latest, ranges_of, scalar, timing_of, usual,
}

const out_of_range = Refused { pin: d_pin, reason: Reason.out_of_range }

fn with_edge(low: Time, high: Time) -> Ranges { Ranges { ..usual, edge: Range { low, high } } }
fn reversed(name: RangeName) -> Refused { Refused { pin: d_pin, reason: :reversed_range(name) } }

// Returns the worst window's refusal, and expects a check to get the same one.
fn refusal_of(timing: PinTiming, ranges: Ranges) -> Refused? {
  _ = timing.worst_window(ranges) catch Refused(refused) {
    expect check_refusal_of(timing, ranges, settles: 9, next_change: 11) == refused
    return refused
  }

  none
}

fn check_refusal_of(
  timing: PinTiming,
  ranges: Ranges,
  settles: Time,
  next_change: Time,
) -> Refused? {
  _ = timing.check(ranges, settles, next_change) catch Refused(refused) { return refused }
  none
}

fn usual_check(settles: Time, next_change: Time) -> (Time, Time, Violated) {
  timing = timing_of(dff)
  Check { window, setup_slack, hold_slack, violated } = timing.check(usual, settles, next_change)
  expect window == timing.worst_window(usual)
  (setup_slack, hold_slack, violated)
}

test "setup and hold can each peak inside the ranges, at different slews" {
  expect timing_of(dff).worst_window(usual) == WorstWindow {
    start: 9.78,
    end: 10.0675,
    setup: 0.2,
    hold: 0.0475,
    setup_slews: Slews { data: 0.3, clock: 0.6 },
    hold_slews: Slews { data: 0.2, clock: 0.4 },
    is_data_slew_clamped: false,
    is_clock_slew_clamped: false,
  }
}

test "ranges of no width give the window at those slews" {
  timing = timing_of(dff)
  slews = Slews { data: 0.4, clock: 0.7 }
  window = timing.window(slews, edge: 10)
  expect window.start == 9.8575 and window.end == 10.01125
  expect timing.worst_window(ranges_of((0.4, 0.4), (0.7, 0.7), (10, 10))) == WorstWindow {
    start: window.start,
    end: window.end,
    setup: window.setup,
    hold: window.hold,
    setup_slews: slews,
    hold_slews: slews,
    is_data_slew_clamped: false,
    is_clock_slew_clamped: false,
  }
}

test "data is checked around an edge near zero, for data slews that start below the axes" {
  ranges = ranges_of((0, 0.2), (0.3, 0.8), (-0.02, 0.02))
  check = timing_of(dff).check(ranges, settles: -0.18, next_change: 0.07)
  expect check.window == WorstWindow {
    start: -0.16,
    end: 0.08,
    setup: 0.14,
    hold: 0.06,
    setup_slews: Slews { data: 0.2, clock: 0.6 },
    hold_slews: Slews { data: 0, clock: 0.4 },
    is_data_slew_clamped: true,
    is_clock_slew_clamped: false,
  }

  expect (check.setup_slack, check.hold_slack, check.violated) == (0.02, -0.01, :hold)
}

test "a range that's beyond only the hold table's axis is clamped" {
  expect timing_of(dff).worst_window(ranges_of((0.35, 0.45), (0.3, 0.9), (10, 10))) == WorstWindow {
    start: 9.82,
    end: 10.02875,
    setup: 0.18,
    hold: 0.02875,
    setup_slews: Slews { data: 0.35, clock: 0.6 },
    hold_slews: Slews { data: 0.35, clock: 0.4 },
    is_data_slew_clamped: false,
    is_clock_slew_clamped: true,
  }
}

test "ranges that are wholly beyond the axes are reported at their low ends" {
  expect timing_of(dff).worst_window(ranges_of((0.6, 0.9), (0, 0.1), (10, 10))) == WorstWindow {
    start: 9.84,
    end: 9.98,
    setup: 0.16,
    hold: -0.02,
    setup_slews: Slews { data: 0.6, clock: 0 },
    hold_slews: Slews { data: 0.6, clock: 0 },
    is_data_slew_clamped: true,
    is_clock_slew_clamped: true,
  }
}

test "the slews are chosen before rounding, and an axis of one point is never clamped" {
  setup = Table { data_slews: [0, 3], clock_slews: [1], values: [[0], [0.000001]] }
  timing = timing_of(PinTables { setup, hold: scalar(0.08) })
  expect timing.worst_window(ranges_of((1, 2), (4, 5), (10, 10))) == WorstWindow {
    start: 9.999999,
    end: 10.08,
    setup: 0.000001,
    hold: 0.08,
    setup_slews: Slews { data: 2, clock: 4 },
    hold_slews: Slews { data: 1, clock: 4 },
    is_data_slew_clamped: false,
    is_clock_slew_clamped: false,
  }
}

test "only the first reversed range is reported, in the order data slew, clock slew, edge" {
  timing = timing_of(dff)
  expect refusal_of(timing, ranges_of((0.4, 0.2), (0.8, 0.3), (11, 10))) == reversed(:data_slew)
  expect refusal_of(timing, ranges_of((0.2, 0.4), (0.8, 0.3), (11, 10))) == reversed(:clock_slew)
  expect refusal_of(timing, with_edge(10.000001, 10)) == reversed(:edge)
}

test "a reversed range is reported even if the window wouldn't fit" {
  expect refusal_of(timing_of(dff), with_edge(latest, latest - 0.000001)) == reversed(:edge)
}

test "a worst window is refused only if a Time can't hold one of its ends" {
  timing = timing_of(dff)
  window = timing.worst_window(with_edge(earliest + 0.2, latest - 0.0475))
  expect window.start == earliest and window.end == latest

  expect refusal_of(timing, with_edge(0, each(latest, latest - 0.047499))) == out_of_range
  expect refusal_of(timing, with_edge(earliest + 0.199999, 0)) == out_of_range
}

test "a negative setup or hold can push the worst window out of range on the other side" {
  expect refusal_of(constant_timing(setup: -1, hold: 1), with_edge(latest, latest)) == out_of_range
  expect refusal_of(constant_timing(setup: 1, hold: -1), with_edge(earliest, earliest))
    == out_of_range
}

test "a refusal's message names the pin" {
  expect "{reversed(:data_slew)}"
    == "pin DFF_X1/D's data slew range has its low end above its high end"
  expect "{reversed(:clock_slew)}"
    == "pin DFF_X1/D's clock slew range has its low end above its high end"
  expect "{reversed(:edge)}" == "pin DFF_X1/D's edge range has its low end above its high end"
  expect "{out_of_range}" == "pin DFF_X1/D's worst window or slack is beyond the range of a Time"
}

test "a slack of zero passes, and a femtosecond less doesn't" {
  expect usual_check(9.78, 10.0675) == (0, 0, :neither)
  expect usual_check(9.780001, 10.0675) == (-0.000001, 0, :setup)
  expect usual_check(9.78, 10.067499) == (0, -0.000001, :hold)
}

test "setup and hold are each violated on their own" {
  expect usual_check(9.8, 10.1) == (-0.02, 0.0325, :setup)
  expect usual_check(9.7, 10.06) == (0.08, -0.0075, :hold)
}

test "data that next changes before it settles is checked as usual" {
  expect usual_check(10.1, 9.7) == (-0.32, -0.3675, :both)
}

test "with a negative setup, data can settle after the edge and pass" {
  check = constant_timing(setup: -0.05, hold: 0.08)
    .check(ranges_of((1, 2), (1, 2), (10, 10.01)), settles: 10.03, next_change: 10.09)
  expect check.window.start == 10.05 and check.window.end == 10.09
  expect check.setup_slack == 0.02 and check.hold_slack == 0 and check.violated == :neither
}

test "a check is refused if a Time can't hold a slack" {
  timing = timing_of(dff)
  expect check_refusal_of(timing, usual, settles: earliest, next_change: 11) == out_of_range
  expect check_refusal_of(timing, usual, settles: 9, next_change: earliest) == out_of_range

  // Around a negative edge, each slack overflows the other way.
  expect check_refusal_of(timing, with_edge(-10, -10), latest, 0) == out_of_range
  expect check_refusal_of(timing, with_edge(-10, -10), 0, latest) == out_of_range
}

test "a slack can be the largest or the smallest Time" {
  expect usual_check(9.78 - latest, earliest + 10.0675) == (latest, earliest, :hold)
}
