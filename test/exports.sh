#!/bin/sh
# Wraps the package in a new library, releases that for Python, Rust and Go, and calls it.
. test/common.sh

new_project package empty --name flow
cat > flow.stet <<'END'
import chip/setuphold {
  Check, MarginsRefused, OutOfRange, Pin, PinTables, Ranges, Refused, Rejected, Slews, Time, Window,
}

export fn check(pin: Pin, tables: PinTables, ranges: Ranges, settles: Time, next_change: Time)
    -> Check fails Rejected | Refused {
  setuphold.load(pin, _ => tables).check(ranges, settles, next_change)
}

export fn window(pin: Pin, tables: PinTables, slews: Slews, edge: Time) -> Window
    fails Rejected | OutOfRange {
  setuphold.load(pin, _ => tables).window(slews, edge)
}

export fn window_with_margins(pin: Pin, tables: PinTables, setup: Time, hold: Time, slews: Slews)
    -> Window fails Rejected | MarginsRefused | OutOfRange {
  setuphold.load(pin, _ => tables).with_margins(setup, hold).window(slews, edge: 10)
}
END

for language in python rust go; do
  stet release flow.stet --lib "$language" -o "dist/$language"
done

python3 -m zipfile -e dist/python/*.whl wheel
PYTHONPATH=wheel python3 - <<'END'
from decimal import Decimal
import stet_flow as flow


def times(text):
    return [Decimal(word) for word in text.split()]


def table(data_slews, clock_slews, *rows):
    return flow.Table(times(data_slews), times(clock_slews), [times(row) for row in rows])


def expect_failure(kind, message, call, *arguments):
    try:
        call(*arguments)
    except kind as failure:
        assert failure.pin == pin and str(failure) == message, failure
    else:
        raise AssertionError(f"This wasn't refused: {message}")


pin = flow.Pin("DFF_X1", "D")
dff = flow.PinTables(
    table("0.1 0.3 0.5", "0.2 0.6 1.0", "0.10 0.08 0.06", "0.14 0.20 0.10", "0.16 0.12 0.08"),
    table("0.1 0.5", "0.2 0.4 0.8", "0.02 0.06 0.03", "-0.02 0.01 0.00"),
)
ranges = flow.Ranges(*(flow.Range(*times(ends)) for ends in ["0.2 0.4", "0.3 0.8", "9.98 10.02"]))
slews = flow.Slews(*times("0.2 0.4"))

check = flow.check(pin, dff, ranges, *times("9.77 10.08"))
assert [check.setup_slack, check.hold_slack] == times("0.01 0.0125"), check
assert check.violated == flow.Violated.neither, check

window = flow.window(pin, dff, slews, Decimal(10))
assert [window.start, window.end] == times("9.87 10.0475"), window

window = flow.window_with_margins(pin, dff, *times("-0.1 0.1"), slews)
assert [window.start, window.end] == times("9.97 10.1475"), window

expect_failure(
    flow.Rejected,
    "pin DFF_X1/D has a bad hold table: the clock slew axis doesn't strictly increase at index 1",
    flow.window, pin, dff._replace(hold=table("0", "1 1", "0 0")), slews, Decimal(10),
)
expect_failure(
    flow.Refused,
    "pin DFF_X1/D's edge range has its low end above its high end",
    flow.check, pin, dff, ranges._replace(edge=flow.Range(*times("2 1"))), *times("0 0"),
)
expect_failure(
    flow.OutOfRange,
    "pin DFF_X1/D's window at 9223372036854.775807 ns is beyond the range of a Time",
    flow.window, pin, dff, slews, Decimal("9223372036854.775807"),
)
expect_failure(
    flow.MarginsRefused,
    "pin DFF_X1/D's margins would make its window end before it starts,"
    " at data slew 0.500000 ns and clock slew 1.000000 ns",
    flow.window_with_margins, pin, dff, *times("-0.080001 0"), slews,
)
END
