// Uses only what an importer can see. setuphold.tests would still pass if one of these names
// stopped being public.
import setuphold { AxisName, Flaw, OutOfRange, PinTables, Problem, Rejected, Slews, Table, Window }
import ./samples { d_pin, latest }

const negative_slews = Table {
  data_slews: [-3, -1],
  clock_slews: [-1, 1],
  values: [[0, 1], [2, 7]],
}

const tables = PinTables { setup: negative_slews, hold: negative_slews }

test "a negative slew is like any other, on an axis or in a query" {
  timing = setuphold.load(d_pin, _ => tables)
  expect timing.window(Slews { data: -2, clock: -0.5 }, edge: -10)
    == Window { start: -11.75, end: -8.25, setup: 1.75, hold: 1.75 }
  expect timing.window(Slews { data: 0, clock: -9 }, edge: 0).setup == 2
}

test "a caller can take a rejection apart" {
  hold = Table { ..negative_slews, data_slews: [-1, -3] }
  _ = setuphold.load(d_pin, _ => PinTables { ..tables, hold }) catch Rejected(rejected) {
    expect rejected.pin == d_pin
    expect rejected.problem == Problem.bad_hold_table(Flaw.not_increasing(AxisName.data_slew, 1))
    return
  }

  expect false
}

test "a caller can catch and print a window that's out of range" {
  timing = setuphold.load(d_pin, _ => tables)
  _ = timing.window(Slews { data: 0, clock: 0 }, edge: latest) catch OutOfRange(refusal) {
    expect refusal.pin == d_pin and refusal.edge == latest
    expect "{refusal}"
      == "pin DFF_X1/D's window at 9223372036854.775807 ns is beyond the range of a Time"
    return
  }

  expect false
}
