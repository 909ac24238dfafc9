// Compares the package with a slow model that's written from SPEC.md, and shares no code with it.
//
// The tables are a few femtoseconds across, so that every possible query can be tried and rounding
// matters in most of them.
import random
import setuphold { Pin, PinTables, Rejected, Slews, Table, Time }

const pin = Pin { cell: "DFF_X1", name: "D" }

// Axis points are below this many femtoseconds.
const extent = 9

data Fraction { numerator: Int, denominator: Int }

// How much the point at `index` counts: 1 at the point itself, falling to 0 at its neighbors.
fn weight(points: [Time], index: Int, slew: Time) -> Fraction {
  x = slew.clamp(points[0], points[points.size - 1])
  if x == points[index] { return Fraction { numerator: 1, denominator: 1 } }

  neighbor = points[if x < points[index] { index - 1 } else { index + 1 }]
  gap = (neighbor - points[index]).units.abs()
  Fraction { numerator: max(0, gap - (x - points[index]).units.abs()), denominator: gap }
}

fn Fraction.plus(self, other: Fraction) -> Fraction {
  numerator = @numerator * other.denominator + other.numerator * @denominator
  denominator = @denominator * other.denominator
  common = numerator.gcd(denominator)
  Fraction { numerator: numerator / common, denominator: denominator / common }
}

fn Fraction.rounded_up(self) -> Time { Time.units(-(-@numerator).floor_div(@denominator)) }

fn exact_value(table: Table, slews: Slews) -> Fraction {
  var total = Fraction { numerator: 0, denominator: 1 }
  for i, row in table.values {
    for j, entry in row {
      a = weight(table.data_slews, i, slews.data)
      b = weight(table.clock_slews, j, slews.clock)
      numerator = entry.units * a.numerator * b.numerator
      total = total.plus(Fraction { numerator, denominator: a.denominator * b.denominator })
    }
  }

  total
}

fn is_inverted(tables: PinTables, slews: Slews) -> Bool {
  exact_value(tables.setup, slews).plus(exact_value(tables.hold, slews)).numerator < 0
}

fn every_query() -> List<Slews> {
  var queries = List<Slews>()
  for data in -1..=extent {
    for clock in -1..=extent {
      queries.push(Slews { data: Time.units(data), clock: Time.units(clock) })
    }
  }

  queries
}

fn random_axis(edit rng: random.Rng) -> List<Time> {
  var points = List.filled_by(extent, i => Time.units(i))
  rng.shuffle(edit points)
  points.truncate(1 + rng.below(4))
  points.sorted()
}

// Each entry is one of the six femtoseconds from `least` up.
fn random_table(edit rng: random.Rng, least: Int) -> Table {
  data_slews = random_axis(edit rng)
  clock_slews = random_axis(edit rng)
  values = data_slews.map(_ => clock_slews.map(_ => Time.units(least + rng.below(6))))
  Table { data_slews, clock_slews, values }
}

// Returns true if the tables were accepted.
fn check_against_model(tables: PinTables, edge: Time) -> Bool {
  timing = setuphold.load(pin, _ => tables) catch Rejected(rejected) {
    expect rejected.pin == pin
    expect rejected.problem is :ends_before_start(slews) and is_inverted(tables, slews)
    return false
  }

  for slews in every_query() {
    expect not is_inverted(tables, slews)

    window = timing.window(slews, edge)
    expect window.setup == exact_value(tables.setup, slews).rounded_up()
    expect window.hold == exact_value(tables.hold, slews).rounded_up()
    expect window.start == edge - window.setup and window.end == edge + window.hold
    expect window.start <= window.end
  }

  true
}

test "tables are rejected, and windows computed, as the model says" {
  rounds = 2000
  var rng = random.new(1), accepted = 0
  for _ in 0..rounds {
    bias = rng.below(21) - 10
    tables = PinTables {
      setup: random_table(edit rng, least: bias),
      hold: random_table(edit rng, least: -bias - 2),
    }

    if check_against_model(tables, edge: Time.units(rng.below(41) - 20)) { accepted += 1 }
  }

  // Both outcomes have to be common, or the test would show little.
  expect rounds / 4 < accepted < rounds * 3 / 4
}
