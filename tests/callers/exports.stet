// A library whose exports take, return and fail with the package's types.
import setuphold {
  Check, MarginsRefused, OutOfRange, Pin, PinTables, Ranges, Refused, Rejected, Slews, Time, Window,
}
import ./samples

export fn sample_tables() -> PinTables { samples.dff }

export fn check(
  pin: Pin,
  tables: PinTables,
  ranges: Ranges,
  settles: Time,
  next_change: Time,
) -> Check fails Rejected | Refused {
  setuphold.load(pin, _ => tables).check(ranges, settles, next_change)
}

export fn window(pin: Pin, tables: PinTables, slews: Slews, edge: Time) -> Window
    fails Rejected | OutOfRange {
  setuphold.load(pin, _ => tables).window(slews, edge)
}

export fn window_with_margins(
  pin: Pin,
  tables: PinTables,
  setup: Time,
  hold: Time,
  slews: Slews,
) -> Window fails Rejected | MarginsRefused | OutOfRange {
  setuphold.load(pin, _ => tables).with_margins(setup, hold).window(slews, edge: 10)
}
