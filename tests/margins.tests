// Margins, as an importer sees them.
import setuphold {
  MarginProblem, MarginsRefused, Pin, PinTables, PinTiming, Slews, Table, Time, Window, WorstWindow,
}
import ./samples { d_pin, dff, earliest, latest, mid_slews, ranges_of, scalar, timing_of, usual }

// Returns why the margins were refused, and expects the refusal to name the pin.
fn problem_of(timing: PinTiming, setup: Time, hold: Time) -> MarginProblem? {
  _ = timing.with_margins(setup, hold) catch MarginsRefused(refused) {
    expect refused.pin == d_pin
    return refused.problem
  }

  none
}

fn inverted_at(data: Time, clock: Time) -> MarginProblem {
  :ends_before_start(Slews { data, clock })
}

port Cells {
  find(wanted: Pin) readonly -> PinTables?
}

test "margins give a new pin, without changing the old one or calling the lookup again" {
  Cells.find.answer_next(some(dff))
  timing = setuphold.load(d_pin, wanted => Cells.find(wanted))
  aged = timing.with_margins(setup: 0.02, hold: 0.005)
  expect aged.pin == d_pin
  expect aged.window(mid_slews, edge: 10)
    == Window { start: 9.85, end: 10.0525, setup: 0.15, hold: 0.0525 }
  expect timing.window(mid_slews, edge: 10)
    == Window { start: 9.87, end: 10.0475, setup: 0.13, hold: 0.0475 }
  expect timing.tables == dff
  expect Cells.find.calls.size == 1
}

test "a negative margin narrows its own end, and a zero one leaves its end alone" {
  window = timing_of(dff).with_margins(setup: -0.03, hold: 0).window(mid_slews, edge: 10)
  expect window.start == 9.9 and window.end == 10.0475
}

test "margins add up" {
  aged = timing_of(dff).with_margins(setup: 0.02, hold: 0.005)
  window = aged.with_margins(setup: -0.02, hold: 0.01).window(mid_slews, edge: 10)
  expect window.start == 9.87 and window.end == 10.0625
}

test "the worst window and the check use the margins" {
  timing = timing_of(dff)
  aged = timing.with_margins(setup: 0.02, hold: 0.005)
  expect aged.worst_window(usual) == WorstWindow {
    start: 9.76,
    end: 10.0725,
    setup: 0.22,
    hold: 0.0525,
    setup_slews: Slews { data: 0.3, clock: 0.6 },
    hold_slews: Slews { data: 0.2, clock: 0.4 },
    is_data_slew_clamped: false,
    is_clock_slew_clamped: false,
  }

  after = aged.check(usual, settles: 9.77, next_change: 10.08)
  expect (after.setup_slack, after.hold_slack, after.violated) == (-0.01, 0.0075, :setup)

  before = timing.check(usual, settles: 9.77, next_change: 10.08)
  expect (before.setup_slack, before.hold_slack, before.violated) == (0.01, 0.0125, :neither)
}

test "a value that a margin makes negative is still rounded up" {
  setup = Table { data_slews: [0, 3], clock_slews: [1], values: [[0], [0.000001]] }
  timing = timing_of(PinTables { setup, hold: scalar(0.08) }).with_margins(setup: -0.01, hold: 0)
  window = timing.window(Slews { data: 1, clock: 1 }, edge: 10)
  expect window.start == 10.009999 and window.end == 10.08
}

test "a margin that doesn't fit is refused with its table named, and the setup table if it's both" {
  timing = timing_of(dff)
  expect problem_of(timing, setup: latest, hold: each(latest, 0)) == :setup_out_of_range
  expect problem_of(timing, setup: 0, hold: latest) == :hold_out_of_range
}

test "a margin can take an entry to the largest or the smallest Time, and no further" {
  timing = timing_of(dff)
  widest = timing.with_margins(setup: latest - 0.2, hold: latest - 0.06)
  expect widest.tables.setup.values[1][1] == latest and widest.tables.hold.values[0][1] == latest
  expect problem_of(widest, setup: 0.000001, hold: 0) == :setup_out_of_range
  expect problem_of(widest, setup: 0, hold: 0.000001) == :hold_out_of_range

  // At the smallest Time, an entry fits, but no setup is large enough to make up for it.
  expect problem_of(timing, setup: latest - 0.2, hold: earliest + 0.02) == inverted_at(0.1, 0.2)
  expect problem_of(timing, setup: latest - 0.2, hold: earliest + 0.019999) == :hold_out_of_range
}

test "margins can close a window, but not make it end before it starts" {
  timing = timing_of(dff)
  (setup, hold) = each((Time(-0.08), Time(0)), (0, -0.08), (-0.05, -0.03), (1, -1.08))
  window = timing.with_margins(setup, hold).window(Slews { data: 0.5, clock: 1 }, edge: 10)
  expect window.start == window.end
  expect problem_of(timing, setup, hold - 0.000001) == inverted_at(0.5, 1)
}

test "data passes a worst window that margins have closed, with no slack" {
  closed = timing_of(dff).with_margins(setup: -0.08, hold: 0)
  check = closed.check(ranges_of((0.6, 0.9), (1.0, 1.2), (10, 10)), settles: 10, next_change: 10)
  expect check.window == WorstWindow {
    start: 10,
    end: 10,
    setup: 0,
    hold: 0,
    setup_slews: Slews { data: 0.6, clock: 1 },
    hold_slews: Slews { data: 0.6, clock: 1 },
    is_data_slew_clamped: true,
    is_clock_slew_clamped: true,
  }

  expect (check.setup_slack, check.hold_slack, check.violated) == (0, 0, :neither)
}

test "further margins can move a closed window, but not narrow it" {
  closed = timing_of(dff).with_margins(setup: -0.08, hold: 0)
  moved = closed.with_margins(setup: 0.3, hold: -0.3)
  window = moved.window(Slews { data: 0.5, clock: 1 }, edge: 10)
  expect window.start == 9.7 and window.end == 9.7
  expect problem_of(closed, setup: 0.3, hold: -0.300001) == inverted_at(0.5, 1)
}

test "margins that add up to zero move the whole window" {
  window = timing_of(dff).with_margins(setup: -0.1, hold: 0.1).window(mid_slews, edge: 10)
  expect window.start == 9.97 and window.end == 10.1475
}

test "one corner is enough to refuse a margin" {
  expect problem_of(timing_of(dff), setup: -0.08, hold: 0) is none
  expect problem_of(timing_of(dff), setup: -0.080001, hold: 0) == inverted_at(0.5, 1)
}

test "margins are judged although a Time can't hold their sum" {
  timing = timing_of(PinTables { setup: scalar(0), hold: scalar(0) })
  expect problem_of(timing, setup: latest, hold: latest) is none
  expect problem_of(timing, setup: earliest, hold: each(earliest, -0.000001, latest))
    == inverted_at(0, 0)
}

test "a window that would end before it starts is reported at its first corner" {
  expect problem_of(timing_of(dff), setup: -0.1, hold: 0) == inverted_at(0.1, 1)
  expect problem_of(timing_of(dff), setup: -1, hold: -1) == inverted_at(0.1, 0.2)
}

test "each pair of margins is judged with the ones before it" {
  narrowed = timing_of(dff).with_margins(setup: -0.05, hold: 0)
  expect problem_of(narrowed, setup: 0, hold: -0.05) == inverted_at(0.1, 1)

  widened = timing_of(dff).with_margins(setup: 1, hold: 0)
  expect problem_of(widened, setup: 0, hold: -1) is none
}

test "a refusal's message names the pin, and the table or the slews" {
  expect "{MarginsRefused { pin: d_pin, problem: :setup_out_of_range }}"
    == "pin DFF_X1/D's setup table would be beyond the range of a Time with its margin"
  expect "{MarginsRefused { pin: d_pin, problem: :hold_out_of_range }}"
    == "pin DFF_X1/D's hold table would be beyond the range of a Time with its margin"
  expect "{MarginsRefused { pin: d_pin, problem: inverted_at(0.5, 1) }}"
    == "pin DFF_X1/D's margins would make its window end before it starts, at data slew 0.500000 ns and clock slew 1.000000 ns"
}
