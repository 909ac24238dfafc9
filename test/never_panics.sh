#!/bin/sh
# Releases and runs a new program that makes each public call under `claim never panics`. That claim
# asks more than `must not panic`, since it allows no recursion, however shallow.
. test/common.sh

new_project tool empty
cat > src/main.stet <<'END'
import chip/setuphold {
  Check, Pin, PinTables, PinTiming, Range, Ranges, Slews, Table, Time, Window, WorstWindow,
}

fn timing_of(library: Map<Pin, PinTables>, pin: Pin) -> PinTiming {
  claim never panics

  setuphold.load(pin, wanted => library.get(wanted))
}

fn window_of(timing: PinTiming, slews: Slews, edge: Time) -> Window {
  claim never panics

  timing.window(slews, edge)
}

fn worst_window_of(timing: PinTiming, ranges: Ranges) -> WorstWindow {
  claim never panics

  timing.worst_window(ranges)
}

fn check_of(timing: PinTiming, ranges: Ranges, settles: Time, next_change: Time) -> Check {
  claim never panics

  timing.check(ranges, settles, next_change)
}

fn margins_on(timing: PinTiming, setup: Time, hold: Time) -> PinTiming {
  claim never panics

  timing.with_margins(setup, hold)
}

const d_pin = Pin { cell: "DFF_X1", name: "D" }

const dff = PinTables {
  setup: Table {
    data_slews: [0.1, 0.3, 0.5],
    clock_slews: [0.2, 0.6, 1.0],
    values: [[0.10, 0.08, 0.06], [0.14, 0.20, 0.10], [0.16, 0.12, 0.08]],
  },
  hold: Table {
    data_slews: [0.1, 0.5],
    clock_slews: [0.2, 0.4, 0.8],
    values: [[0.02, 0.06, 0.03], [-0.02, 0.01, 0.00]],
  },
}

const usual = Ranges {
  data_slew: Range { low: 0.2, high: 0.4 },
  clock_slew: Range { low: 0.3, high: 0.8 },
  edge: Range { low: 9.98, high: 10.02 },
}

fn main() {
  timing = timing_of(Map.of_pairs([(d_pin, dff)]), d_pin)
  window = window_of(timing, Slews { data: 0.2, clock: 0.4 }, edge: 10)
  Console.print("{window.start} to {window.end}")

  worst = worst_window_of(timing, usual)
  Console.print("{worst.start} to {worst.end}")

  check = check_of(margins_on(timing, setup: -0.01, hold: 0), usual, 9.77, 10.08)
  Console.print("{check.setup_slack} and {check.hold_slack}")
}
END

stet release
out/main > printed
diff - printed <<'END'
9.870000 to 10.047500
9.780000 to 10.067500
0.020000 and 0.012500
END
