// A caller's report, written as JSON.
import json { Json }
import setuphold {
  Check, MarginsRefused, OutOfRange, Pin, PinTables, Range, Ranges, Refused, Rejected, Slews, Table,
}
import ./samples { d_pin, dff, scalar, timing_of }

const flat = scalar(0.1)

data Report is Json {
  pin: Pin,
  check: Check,
  rejected: Rejected,
  out_of_range: OutOfRange,
  refused: Refused,
  margins_refused: MarginsRefused,
}

fn rejection_of(tables: PinTables) -> Rejected? {
  _ = timing_of(tables) catch Rejected(rejected) { return rejected }
  none
}

fn report_for(reported: Pin) -> Report? {
  timing = timing_of(PinTables { setup: flat, hold: flat })
  range = Range { low: 0.2, high: 0.4 }
  ranges = Ranges { data_slew: range, clock_slew: range, edge: range }
  repeated = Table { ..flat, clock_slews: [1, 1], values: [[0, 0]] }
  Report {
    pin: reported,
    check: timing.check(ranges, settles: 0, next_change: 1),
    rejected: try rejection_of(PinTables { setup: repeated, hold: flat }),
    out_of_range: OutOfRange { pin: d_pin, edge: 9223372036854.775807 },
    refused: Refused { pin: d_pin, reason: :reversed_range(:edge) },
    margins_refused: MarginsRefused {
      pin: d_pin,
      problem: :ends_before_start(Slews { data: 0.5, clock: 1 }),
    },
  }
}

test "a report is read back equal, even if its pin's names have a slash" {
  report =
    try report_for(each(d_pin, Pin { cell: "A/B", name: "C" }, Pin { cell: "A", name: "B/C" }))
  expect json.decode<Report>(json.encode(report)) == report
}

test "a pin and each refusal are written as their parts" {
  report = try report_for(d_pin)
  start = `{"pin":{"cell":"DFF_X1","name":"D"},`
  expect json.encode(d_pin) == `{"cell":"DFF_X1","name":"D"}`
  expect json.encode(report.rejected)
    == start + `"problem":{"bad_setup_table":{"not_increasing":["clock_slew",1]}}}`
  expect json.encode(report.out_of_range) == start + `"edge":9223372036854.775807}`
  expect json.encode(report.refused) == start + `"reason":{"reversed_range":"edge"}}`
  expect json.encode(report.margins_refused)
    == start + `"problem":{"ends_before_start":{"data":0.500000,"clock":1.000000}}}`
}

data KeptPin is Json { pin: Pin, tables: PinTables }

test "a pin with margins is kept by writing its name and tables, and loading them again" {
  aged = timing_of(dff).with_margins(setup: 0.02, hold: 0.005)
  kept = json.decode<KeptPin>(json.encode(KeptPin { pin: aged.pin, tables: aged.tables }))
  loaded = setuphold.load(kept.pin, _ => kept.tables)
  expect loaded.pin == d_pin and loaded.tables == aged.tables

  window = loaded.window(Slews { data: 0.4, clock: 0.7 }, edge: 10)
  expect window.start == 9.8375 and window.end == 10.01625
}
