// Tests the conversions that test/floats.sh reads from README.md and writes to floats.stet.
import random
import setuphold { Check, PinTables, Range, Ranges, Table, Violated }
import ./samples { dff, timing_of, usual }

fn usual_check(settles: F64, changes: F64) -> (Time, Time, Violated) {
  check = timing_of(dff).check(usual, settling_time(settles), next_change(changes))
  (check.setup_slack, check.hold_slack, check.violated)
}

test "data that changes just inside the window violates hold" {
  expect usual_check(9.7, 10.0674999) == (0.08, -0.000001, :hold)
}

test "a violation may be only rounding" {
  expect usual_check(9.38 + 0.4, 10.08) == (-0.000001, 0.0125, :setup)
}

// Each time is drawn in attoseconds. Most are whole femtoseconds, so that one safe rounding seldom
// makes up for an unsafe one.
fn draw(edit rng: random.Rng, least: Int, count: Int) -> Int {
  (least + rng.below(count)) * 1000 + if rng.below(6) == 0 { rng.below(1000) } else { 0 }
}

// The model has every time 1,000 times as large, so that it needn't round them.
fn time_of(attoseconds: Int, is_model: Bool, convert: fn(F64) -> Time) -> Time {
  if is_model { Time.units(attoseconds) } else { convert(F64(attoseconds) / 1e9) }
}

fn random_table(edit rng: random.Rng, is_model: Bool) -> Table {
  // An axis has no safe direction, so these need no rounding.
  points: List<Time> = if is_model { [-0.004, 0.004] } else { [-0.000004, 0.000004] }
  var values = List.filled(2, List.filled(2, Time(0)))
  for edit row in values {
    for edit value in row { value = time_of(draw(edit rng, -5, 40), is_model, entry) }
  }

  Table { data_slews: points, clock_slews: points, values }
}

fn random_range(edit rng: random.Rng, is_model: Bool) -> Range {
  (a, b) = (draw(edit rng, -5, 10), draw(edit rng, -5, 10))
  Range { low: time_of(min(a, b), is_model, low_end), high: time_of(max(a, b), is_model, high_end) }
}

fn random_check(seed: Int, is_model: Bool) -> Check {
  var rng = random.new(seed)
  setup = random_table(edit rng, is_model)
  hold = random_table(edit rng, is_model)
  setup_margin = time_of(draw(edit rng, -5, 10), is_model, margin)
  hold_margin = time_of(draw(edit rng, -5, 10), is_model, margin)
  data_slew = random_range(edit rng, is_model)
  clock_slew = random_range(edit rng, is_model)
  edge = random_range(edit rng, is_model)
  settles = time_of(draw(edit rng, -50, 60), is_model, settling_time)
  changes = time_of(draw(edit rng, -10, 60), is_model, next_change)
  timing_of(PinTables { setup, hold })
    .with_margins(setup_margin, hold_margin)
    .check(Ranges { data_slew, clock_slew, edge }, settles, changes)
}

test "converting floats never adds to a slack, and so never hides a violation" {
  rounds = 10_000
  var compared = 0
  for seed in 0..rounds {
    model = random_check(seed, is_model: true) catch _ { continue }
    check = random_check(seed, is_model: false)
    expect check.setup_slack * 1000 <= model.setup_slack
    expect check.hold_slack * 1000 <= model.hold_slack
    compared += 1
  }

  // Only tables whose window would end before it starts are left out.
  expect compared > rounds / 2
}
