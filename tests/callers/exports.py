# Calls exports.stet, once it's been released for Python.
from decimal import Decimal
import stet_flow as flow


def times(text):
    return [Decimal(word) for word in text.split()]


def table(data_slews, clock_slews, *rows):
    return flow.Table(times(data_slews), times(clock_slews), [times(row) for row in rows])


def expect_failure(kind, message, call, *arguments):
    try:
        call(*arguments)
    except kind as failure:
        assert failure.pin == pin and str(failure) == message, failure
    else:
        raise AssertionError(f"This wasn't refused: {message}")


pin = flow.Pin("DFF_X1", "D")
dff = flow.sample_tables()
ranges = flow.Ranges(*(flow.Range(*times(ends)) for ends in ["0.2 0.4", "0.3 0.8", "9.98 10.02"]))
slews = flow.Slews(*times("0.2 0.4"))

check = flow.check(pin, dff, ranges, *times("9.77 10.08"))
assert [check.setup_slack, check.hold_slack] == times("0.01 0.0125"), check
assert check.violated == flow.Violated.neither, check

window = flow.window(pin, dff, slews, Decimal(10))
assert [window.start, window.end] == times("9.87 10.0475"), window

window = flow.window_with_margins(pin, dff, *times("-0.1 0.1"), slews)
assert [window.start, window.end] == times("9.97 10.1475"), window

expect_failure(
    flow.Rejected,
    "pin DFF_X1/D has a bad hold table: the clock slew axis doesn't strictly increase at index 1",
    flow.window, pin, flow.PinTables(dff.setup, table("0", "1 1", "0 0")), slews, Decimal(10),
)
expect_failure(
    flow.Refused,
    "pin DFF_X1/D's edge range has its low end above its high end",
    flow.check, pin, dff, ranges._replace(edge=flow.Range(*times("2 1"))), *times("0 0"),
)
expect_failure(
    flow.OutOfRange,
    "pin DFF_X1/D's window at 9223372036854.775807 ns is beyond the range of a Time",
    flow.window, pin, dff, slews, Decimal("9223372036854.775807"),
)
expect_failure(
    flow.MarginsRefused,
    "pin DFF_X1/D's margins would make its window end before it starts,"
    " at data slew 0.500000 ns and clock slew 1.000000 ns",
    flow.window_with_margins, pin, dff, *times("-0.080001 0"), slews,
)
