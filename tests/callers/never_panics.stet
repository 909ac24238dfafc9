// Makes each public call under `claim never panics`, and prints the answers.
import setuphold { Check, Pin, PinTables, PinTiming, Ranges, Slews, Time, Window, WorstWindow }
import ./samples { d_pin, dff, mid_slews, usual }

fn timing_of(library: Map<Pin, PinTables>, pin: Pin) -> PinTiming {
  claim never panics

  setuphold.load(pin, wanted => library.get(wanted))
}

fn window_of(timing: PinTiming, slews: Slews, edge: Time) -> Window {
  claim never panics

  timing.window(slews, edge)
}

fn worst_window_of(timing: PinTiming, ranges: Ranges) -> WorstWindow {
  claim never panics

  timing.worst_window(ranges)
}

fn check_of(timing: PinTiming, ranges: Ranges, settles: Time, next_change: Time) -> Check {
  claim never panics

  timing.check(ranges, settles, next_change)
}

fn margins_on(timing: PinTiming, setup: Time, hold: Time) -> PinTiming {
  claim never panics

  timing.with_margins(setup, hold)
}

fn main() {
  timing = timing_of(Map.of_pairs([(d_pin, dff)]), d_pin)
  window = window_of(timing, mid_slews, edge: 10)
  Console.print("{window.start} to {window.end}")

  worst = worst_window_of(timing, usual)
  Console.print("{worst.start} to {worst.end}")

  check = check_of(margins_on(timing, setup: -0.01, hold: 0), usual, 9.77, 10.08)
  Console.print("{check.setup_slack} and {check.hold_slack}")
}
