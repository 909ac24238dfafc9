import ./tests/samples { constant_timing, d_pin, earliest, latest, mid_slews, scalar, timing_of }

const sample = PinTables {
  setup: Table {
    data_slews: [0.1, 0.5],
    clock_slews: [0.2, 1.0],
    values: [[0.10, 0.02], [0.30, 0.14]],
  },
  hold: Table {
    data_slews: [0.0, 0.4, 0.8],
    clock_slews: [0.0, 0.8],
    values: [[0.04, 0.08], [0.00, 0.02], [-0.04, -0.02]],
  },
}

fn rejection_of(tables: PinTables) -> Text {
  _ = timing_of(tables) catch e { return "{e}" }
  "accepted"
}

fn refusal_of(timing: PinTiming, edge: Time) -> OutOfRange? {
  _ = timing.window(mid_slews, edge) catch e { return e }
  none
}

test "the window runs from edge minus setup to edge plus hold" {
  window = timing_of(sample).window(mid_slews, edge: 10)
  expect window == Window { start: 9.875, end: 10.035, setup: 0.125, hold: 0.035 }
}

test "each table is clamped to its own axes" {
  window = timing_of(sample).window(Slews { data: 0.6, clock: 5 }, edge: 0)
  expect window == Window { start: -0.14, end: 0, setup: 0.14, hold: 0 }
}

test "a negative setup puts the whole window after the edge" {
  window = constant_timing(setup: -0.02, hold: 0.05).window(mid_slews, edge: 10)
  expect window.start == 10.02 and window.end == 10.05
}

test "a negative hold puts the whole window before the edge" {
  window = constant_timing(setup: 0.05, hold: -0.02).window(mid_slews, edge: 10)
  expect window.start == 9.95 and window.end == 9.98
}

test "a window that a Time can't hold is refused" {
  timing = constant_timing(setup: 1, hold: 1)
  expect timing.window(mid_slews, earliest + 1).start == earliest
  expect timing.window(mid_slews, latest - 1).end == latest

  edge = each(earliest + 0.999999, latest - 0.999999)
  expect refusal_of(timing, edge) == OutOfRange { pin: d_pin, edge }
}

test "a negative setup or hold can push the window out of range on the other side" {
  after = constant_timing(setup: -1, hold: 1)
  expect after.window(mid_slews, latest - 1).start == latest
  expect refusal_of(after, latest) == OutOfRange { pin: d_pin, edge: latest }

  before = constant_timing(setup: 1, hold: -1)
  expect before.window(mid_slews, earliest + 1).end == earliest
  expect refusal_of(before, earliest) == OutOfRange { pin: d_pin, edge: earliest }
}

test "the lookup is asked for the pin" {
  library = Map.of_pairs([(d_pin, sample)])
  expect load(d_pin, pin => library.get(pin)).tables == sample

  scan_in = Pin { cell: "DFF_X1", name: "SI" }
  _ = load(scan_in, pin => library.get(pin)) catch e {
    expect e == Rejected { pin: scan_in, problem: :no_tables }
    expect "{e}" == "pin DFF_X1/SI has no setup and hold tables"
    return
  }

  expect false
}

port Cells {
  find(pin: Pin) readonly -> PinTables?
}

test "the lookup is called once, whatever it returns" {
  Cells.find.answer_next(each(some(sample), none, some(PinTables { ..sample, hold: scalar(-1) })))
  _ = load(d_pin, pin => Cells.find(pin)) catch Rejected(_) {}
  expect Cells.find.calls.map(call => call.args.pin) == [d_pin]
}

test "a PinTiming doesn't see later changes to the library" {
  var library = Map.of_pairs([(d_pin, sample)])
  timing = load(d_pin, pin => library.get(pin))
  library[d_pin].hold = scalar(1)
  expect timing.window(mid_slews, edge: 10).hold == 0.035
  expect load(d_pin, pin => library.get(pin)).window(mid_slews, edge: 10).hold == 1
}

type LibraryError = unreadable

fn unreadable_library(_pin: Pin) -> PinTables? { fail LibraryError.unreadable }

test "the lookup's own failure is passed on" {
  expect load(d_pin, unreadable_library) fails LibraryError.unreadable
}

test "a bad axis in either table is rejected with the pin named" {
  repeated = PinTables { ..sample, setup: Table { ..sample.setup, clock_slews: [0.2, 0.2] } }
  expect rejection_of(repeated)
    == "pin DFF_X1/D has a bad setup table: the clock slew axis doesn't strictly increase at index 1"

  falling = PinTables { ..sample, hold: Table { ..sample.hold, data_slews: [0, 0.8, 0.4] } }
  expect rejection_of(falling)
    == "pin DFF_X1/D has a bad hold table: the data slew axis doesn't strictly increase at index 2"
}

test "tables whose window would end before it starts are rejected with the pin named" {
  expect rejection_of(PinTables { ..sample, hold: scalar(-0.020001) })
    == "pin DFF_X1/D has a window that would end before it starts, at data slew 0.000000 ns and clock slew 1.000000 ns"
}

test "the setup table's problem is reported first, then the hold table's, and then their sum's" {
  ragged = Table { ..scalar(-1), values: [[-1, -1]] }
  empty = Table { ..scalar(-1), data_slews: [] }
  expect rejection_of(PinTables { setup: ragged, hold: empty })
    == "pin DFF_X1/D has a bad setup table: row 0 has 2 values for 1 clock slew"
  expect rejection_of(PinTables { setup: scalar(-1), hold: ragged })
    == "pin DFF_X1/D has a bad hold table: row 0 has 2 values for 1 clock slew"
}

test "a window of no width is allowed" {
  window = constant_timing(setup: -0.02, hold: 0.02).window(mid_slews, edge: 10)
  expect window.start == 10.02 and window.end == 10.02
}

test "a window that's out of range names its pin and edge" {
  expect "{OutOfRange { pin: d_pin, edge: 1.5 }}"
    == "pin DFF_X1/D's window at 1.500000 ns is beyond the range of a Time"
}
