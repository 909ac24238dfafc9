// Compares the package with a slow model that's written from SPEC.md and NOTES.md, and shares no
// code with it.
//
// The tables are a few femtoseconds across, so that every possible query can be tried and rounding
// matters in most of them.
import random
import setuphold {
  MarginsRefused, PinTables, PinTiming, Range, Ranges, Rejected, Slews, Table, Time, Window,
  WorstWindow,
}
import ./samples { d_pin, timing_of }

// Axis points are below this many femtoseconds.
const extent = 9

data Fraction { numerator: Int, denominator: Int }

// How much the point at `index` counts: 1 at the point itself, falling to 0 at its neighbors.
fn weight(points: [Time], index: Int, slew: Time) -> Fraction {
  x = slew.clamp(points[0], points[points.size - 1])
  if x == points[index] { return Fraction { numerator: 1, denominator: 1 } }

  neighbor = points[if x < points[index] { index - 1 } else { index + 1 }]
  gap = (neighbor - points[index]).units.abs()
  Fraction { numerator: max(0, gap - (x - points[index]).units.abs()), denominator: gap }
}

fn Fraction.plus(self, other: Fraction) -> Fraction {
  numerator = @numerator * other.denominator + other.numerator * @denominator
  denominator = @denominator * other.denominator
  common = numerator.gcd(denominator)
  Fraction { numerator: numerator / common, denominator: denominator / common }
}

fn Fraction.rounded_up(self) -> Time { Time.units(-(-@numerator).floor_div(@denominator)) }

fn exact_value(table: Table, slews: Slews) -> Fraction {
  var total = Fraction { numerator: 0, denominator: 1 }
  for i, row in table.values {
    for j, entry in row {
      a = weight(table.data_slews, i, slews.data)
      b = weight(table.clock_slews, j, slews.clock)
      numerator = entry.units * a.numerator * b.numerator
      total = total.plus(Fraction { numerator, denominator: a.denominator * b.denominator })
    }
  }

  total
}

fn is_inverted(tables: PinTables, slews: Slews) -> Bool {
  exact_value(tables.setup, slews).plus(exact_value(tables.hold, slews)).numerator < 0
}

fn every_query() -> List<Slews> {
  var queries = List<Slews>()
  for data in -1..=extent {
    for clock in -1..=extent {
      queries.push(Slews { data: Time.units(data), clock: Time.units(clock) })
    }
  }

  queries
}

fn random_axis(edit rng: random.Rng) -> List<Time> {
  var points = List.filled_by(extent, i => Time.units(i))
  rng.shuffle(edit points)
  points.truncate(1 + rng.below(4))
  points.sorted()
}

// Each entry is one of the six femtoseconds from `least` up.
fn random_table(edit rng: random.Rng, least: Int) -> Table {
  data_slews = random_axis(edit rng)
  clock_slews = random_axis(edit rng)
  values = data_slews.map(_ => clock_slews.map(_ => Time.units(least + rng.below(6))))
  Table { data_slews, clock_slews, values }
}

fn random_tables(edit rng: random.Rng) -> PinTables {
  bias = rng.below(21) - 10
  PinTables {
    setup: random_table(edit rng, least: bias),
    hold: random_table(edit rng, least: -bias - 2),
  }
}

// Returns true if the tables were accepted.
fn check_against_model(tables: PinTables, edge: Time) -> Bool {
  timing = timing_of(tables) catch Rejected(rejected) {
    expect rejected.pin == d_pin
    expect rejected.problem is :ends_before_start(slews) and is_inverted(tables, slews)
    return false
  }

  for slews in every_query() {
    expect not is_inverted(tables, slews)

    window = timing.window(slews, edge)
    expect window.setup == exact_value(tables.setup, slews).rounded_up()
    expect window.hold == exact_value(tables.hold, slews).rounded_up()
    expect window.start == edge - window.setup and window.end == edge + window.hold
    expect window.start <= window.end
  }

  true
}

test "tables are rejected, and windows computed, as the model says" {
  rounds = 2000
  var rng = random.new(1), accepted = 0
  for _ in 0..rounds {
    tables = random_tables(edit rng)
    if check_against_model(tables, edge: Time.units(rng.below(41) - 20)) { accepted += 1 }
  }

  // Both outcomes have to be common, or the test would show little.
  expect rounds / 4 < accepted < rounds * 3 / 4
}

fn times_in(range: Range) -> List<Time> {
  List.filled_by((range.high - range.low).units + 1, i => range.low + Time.units(i))
}

// They're in order of data slew, and then clock slew.
fn slews_in(ranges: Ranges) -> List<Slews> {
  times_in(ranges.data_slew)
    .flat_map(data => times_in(ranges.clock_slew).map(clock => Slews { data, clock }))
}

fn Fraction.is_above(self, other: Fraction) -> Bool {
  @numerator * other.denominator > other.numerator * @denominator
}

fn first_largest(table: Table, queries: [Slews]) -> Slews {
  var best = queries[0]
  for slews in queries {
    if exact_value(table, slews).is_above(exact_value(table, best)) { best = slews }
  }

  best
}

fn is_clamped(range: Range, axes: [List<Time>]) -> Bool {
  times_in(range).any(slew => axes.any(points => is_beyond(points, slew)))
}

fn is_beyond(points: [Time], slew: Time) -> Bool {
  points.size > 1 and (points.all(point => point < slew) or points.all(point => point > slew))
}

// Each end is one of `count` femtoseconds from `least` up.
fn random_range(edit rng: random.Rng, least: Int, count: Int) -> Range {
  a = Time.units(least + rng.below(count))
  b = Time.units(least + rng.below(count))
  Range { low: min(a, b), high: max(a, b) }
}

fn random_ranges(edit rng: random.Rng) -> Ranges {
  Ranges {
    data_slew: random_range(edit rng, least: -2, count: extent + 4),
    clock_slew: random_range(edit rng, least: -2, count: extent + 4),
    edge: random_range(edit rng, least: -2, count: 5),
  }
}

fn every_window(timing: PinTiming, ranges: Ranges) -> List<Window> {
  slews_in(ranges).flat_map(slews => times_in(ranges.edge).map(edge => timing.window(slews, edge)))
}

fn check_ranges_against_model(timing: PinTiming, ranges: Ranges) {
  PinTables { setup, hold } = timing.tables
  windows = every_window(timing, ranges)
  worst = timing.worst_window(ranges)
  expect worst.start == windows.map(window => window.start).min()
  expect worst.end == windows.map(window => window.end).max()
  expect worst.setup == windows.map(window => window.setup).max()
  expect worst.hold == windows.map(window => window.hold).max()
  expect worst.setup_slews == first_largest(setup, slews_in(ranges))
  expect worst.hold_slews == first_largest(hold, slews_in(ranges))
  expect worst.is_data_slew_clamped
    == is_clamped(ranges.data_slew, [setup.data_slews, hold.data_slews])
  expect worst.is_clock_slew_clamped
    == is_clamped(ranges.clock_slew, [setup.clock_slews, hold.clock_slews])

  for early in -1..=1 {
    for late in -1..=1 {
      (settles, next_change) = (worst.start - Time.units(early), worst.end + Time.units(late))
      check = timing.check(ranges, settles, next_change)
      expect check.window == worst
      expect check.setup_slack.units == early and check.hold_slack.units == late
      expect (check.violated is :setup | :both) == windows.any(window => settles > window.start)
      expect (check.violated is :hold | :both) == windows.any(window => next_change < window.end)
    }
  }
}

test "worst windows and checks agree with trying every slew and edge in the ranges" {
  rounds = 2000
  var rng = random.new(2), accepted = 0
  for _ in 0..rounds {
    tables = random_tables(edit rng)
    timing = timing_of(tables) catch Rejected(_) { continue }
    accepted += 1
    for _ in 0..3 { check_ranges_against_model(timing, random_ranges(edit rng)) }
  }

  expect accepted > rounds / 4
}

data Margins { setup: Time, hold: Time }

fn value_with(margin: Time, table: Table, slews: Slews) -> Fraction {
  exact_value(table, slews).plus(Fraction { numerator: margin.units, denominator: 1 })
}

fn is_inverted_with(margins: Margins, tables: PinTables, slews: Slews) -> Bool {
  setup = value_with(margins.setup, tables.setup, slews)
  setup.plus(value_with(margins.hold, tables.hold, slews)).numerator < 0
}

// `total` is the sum of all the margins that lead from `loaded` to `adjusted`.
fn check_margins_against_model(
  loaded: PinTiming,
  total: Margins,
  adjusted: PinTiming,
  ranges: Ranges,
) {
  for slews in every_query() {
    expect not is_inverted_with(total, loaded.tables, slews)

    setup = value_with(total.setup, loaded.tables.setup, slews).rounded_up()
    hold = value_with(total.hold, loaded.tables.hold, slews).rounded_up()
    expect adjusted.window(slews, edge: 0) == Window { start: -setup, end: hold, setup, hold }
  }

  worst = loaded.worst_window(ranges)
  expect adjusted.worst_window(ranges) == WorstWindow {
    ..worst,
    start: worst.start - total.setup,
    end: worst.end + total.hold,
    setup: worst.setup + total.setup,
    hold: worst.hold + total.hold,
  }

  check_ranges_against_model(adjusted, ranges)
}

test "margins are refused, or add up and move every window, as the model says" {
  var rng = random.new(3), accepted = 0, refused = 0
  for _ in 0..1000 {
    tables = random_tables(edit rng)
    loaded = timing_of(tables) catch Rejected(_) { continue }
    var adjusted = loaded, total = Margins { setup: 0, hold: 0 }
    for _ in 0..3 {
      (setup, hold) = (Time.units(rng.below(9) - 5), Time.units(rng.below(9) - 4))
      next_total = Margins { setup: total.setup + setup, hold: total.hold + hold }
      adjusted = adjusted.with_margins(setup, hold) catch MarginsRefused(refusal) {
        expect refusal.pin == d_pin
        expect refusal.problem is :ends_before_start(slews)
          and is_inverted_with(next_total, tables, slews)
        refused += 1
        continue
      }

      total = next_total
      accepted += 1
      check_margins_against_model(loaded, total, adjusted, random_ranges(edit rng))
    }
  }

  // Both outcomes have to be common, or the test would show little.
  expect accepted > 400 and refused > 400
}
