// Makes every public call, and relies on what each one promises.
import setuphold {
  Check, MarginsRefused, OutOfRange, Pin, PinTables, PinTiming, Range, Ranges, Refused, Rejected,
  Slews, Time, Window, WorstWindow,
}
import ./samples { d_pin }

must not panic
must terminate

pub fn timing_of(library: Map<Pin, PinTables>, pin: Pin) -> PinTiming {
  claim if library.get(pin) is some(tables) and tables.is_sound() {
    succeeds and result.pin == pin and result.tables == tables
  } else {
    fails Rejected(rejected) and rejected.pin == pin
  }

  setuphold.load(pin, wanted => library.get(wanted))
}

pub fn window_of(timing: PinTiming, slews: Slews, edge: Time) -> Window {
  claim if succeeds {
    result.start == edge - result.setup
      and result.end == edge + result.hold
      and result.start <= result.end
  } else {
    fails OutOfRange(refusal) and refusal == OutOfRange { pin: timing.pin, edge }
  }

  timing.window(slews, edge)
}

pub fn worst_window_of(timing: PinTiming, ranges: Ranges) -> WorstWindow {
  claim if ranges.is_ordered() and timing.every_window_fits(ranges) { succeeds }
  claim if succeeds {
    ranges.is_ordered()
      and result.start == ranges.edge.low - result.setup
      and result.end == ranges.edge.high + result.hold
      and ranges.has(result.setup_slews, ranges.edge.low)
  } else {
    fails Refused(refused) and refused.pin == timing.pin
  }

  timing.worst_window(ranges)
}

pub fn check_of(timing: PinTiming, ranges: Ranges, settles: Time, next_change: Time) -> Check {
  claim if succeeds {
    (result.violated is :neither)
      == (settles <= result.window.start and result.window.end <= next_change)
  } else {
    fails Refused(refused) and refused.pin == timing.pin
  }

  timing.check(ranges, settles, next_change)
}

pub fn margins_on(timing: PinTiming, setup: Time, hold: Time) -> PinTiming {
  claim if succeeds {
    result.pin == timing.pin and result.tables.is_sound()
  } else {
    fails MarginsRefused(refused) and refused.pin == timing.pin
  }

  timing.with_margins(setup, hold)
}

pub fn windows_of(timing: PinTiming, setup: Time, hold: Time, slews: Slews) -> (Window, Window) {
  claim if succeeds {
    result.1.start.units == result.0.start.units - setup.units
      and result.1.end.units == result.0.end.units + hold.units
  }

  (timing.window(slews, edge: 0), timing.with_margins(setup, hold).window(slews, edge: 0))
}

fn main() {
  timing = timing_of(Map(), d_pin)
  _ = window_of(timing, Slews { data: 0, clock: 0 }, edge: 0)

  range = Range { low: 0, high: 1 }
  ranges = Ranges { data_slew: range, clock_slew: range, edge: range }
  _ = worst_window_of(timing, ranges)
  _ = check_of(timing, ranges, settles: 0, next_change: 1)
  _ = margins_on(timing, setup: 1, hold: 0)
  _ = windows_of(timing, setup: 1, hold: 0, slews: Slews { data: 0, clock: 0 })
}
