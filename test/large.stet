// Runs checks and adds margins on large tables, in an optimized build.
import setuphold { PinTables, PinTiming, Range, Ranges, Slews, Table, Time, Window }
import /tests/samples { d_pin, earliest, latest }

data WrongAnswer { setup_slews: Slews }
data WrongWindow { window: Window }
data TooSlow { checks_done: Int }

// The axes have a point at each whole nanosecond. Every entry is 0, apart from a 1 in the middle.
fn timing_of(rows: Size, columns: Size) -> PinTiming {
  var values = List.filled(rows, List.filled(columns, Time(0)))
  values[rows / 2][columns / 2] = 1
  table = Table {
    data_slews: List.filled_by(rows, i => Time(i)),
    clock_slews: List.filled_by(columns, i => Time(i)),
    values,
  }

  setuphold.load(d_pin, _ => PinTables { setup: table, hold: table })
}

fn expect_peak(timing: PinTiming, range: Range, peak: Slews) {
  ranges = Ranges { data_slew: range, clock_slew: range, edge: Range { low: 0, high: 0 } }
  check = timing.check(ranges, settles: -1, next_change: 1)
  if check.window.setup_slews != peak or check.setup_slack != 0 or check.hold_slack != 0 {
    fail WrongAnswer { setup_slews: check.window.setup_slews }
  }
}

// These take well under a second. Scanning or copying the axis for each would take minutes.
fn expect_narrow_checks_are_quick(timing: PinTiming, peak: Slews) {
  deadline = Clock.monotonic() + 20s
  for checks_done in 0..100_000 {
    expect_peak(timing, Range { low: 499_999.5, high: 500_000.5 }, peak)
    if Clock.monotonic() > deadline { fail TooSlow { checks_done } }
  }
}

// Both ways give margins that add up to 0, so the window is closed at nearly every corner. The
// second is the slowest case, since it ends by narrowing the window, and each of those is tested
// exactly.
fn expect_margins(timing: PinTiming, peak: Slews) {
  at_once = timing.with_margins(setup: 0.25, hold: -0.25)
  in_turn = timing.with_margins(setup: 0.25, hold: 0).with_margins(setup: 0, hold: -0.25)
  for window in [at_once.window(peak, edge: 0), in_turn.window(peak, edge: 0)] {
    if window.start != -1.25 or window.end != 0.75 { fail WrongWindow { window } }
  }
}

fn main() {
  every_time = Range { low: earliest, high: latest }
  square = timing_of(1000, 1000)
  expect_peak(square, every_time, Slews { data: 500, clock: 500 })
  expect_margins(square, Slews { data: 500, clock: 500 })

  tall = timing_of(1_000_000, 1)
  expect_narrow_checks_are_quick(tall, Slews { data: 500_000, clock: 499_999.5 })
  expect_margins(tall, Slews { data: 500_000, clock: 0 })

  wide = timing_of(1, 1_000_000)
  expect_narrow_checks_are_quick(wide, Slews { data: 499_999.5, clock: 500_000 })
  expect_margins(wide, Slews { data: 0, clock: 500_000 })
}
