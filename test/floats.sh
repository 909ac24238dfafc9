#!/bin/sh
# Converts floats as README.md says to, and tests the checks that come of it.
set -eu

package=$PWD
project=$(mktemp -d)
trap 'rm -rf "$project"' EXIT
cd "$project"

stet new . package empty --name floats > /dev/null
stet add "$package" chip/setuphold > /dev/null

# Declares a function that converts as README.md's line with these words says. If no line has them,
# its last advice applies.
advice() {
  lines=$(grep 'from_float(x, ' "$package/README.md")
  line=$(echo "$lines" | grep -m 1 "$2" || echo "$lines" | tail -n 1)
  call=$(echo "$line" | grep -o 'Time.from_float(x, :[a-z_]*)')
  echo "pub fn $1(x: F64) -> Time { $call else panic(\"not a Time\") }"
}

{
  echo "import chip/setuphold { Time }"
  advice settling_time "settling time"
  advice next_change "next change"
} > floats.stet

cat > floats.tests <<'END'
import chip/setuphold { Pin, PinTables, Range, Ranges, Table, Violated }

const pin = Pin { cell: "DFF_X1", name: "D" }

const dff = PinTables {
  setup: Table {
    data_slews: [0.1, 0.3, 0.5],
    clock_slews: [0.2, 0.6, 1.0],
    values: [[0.10, 0.08, 0.06], [0.14, 0.20, 0.10], [0.16, 0.12, 0.08]],
  },
  hold: Table {
    data_slews: [0.1, 0.5],
    clock_slews: [0.2, 0.4, 0.8],
    values: [[0.02, 0.06, 0.03], [-0.02, 0.01, 0.00]],
  },
}

// The worst window is 9.78 to 10.0675.
const usual = Ranges {
  data_slew: Range { low: 0.2, high: 0.4 },
  clock_slew: Range { low: 0.3, high: 0.8 },
  edge: Range { low: 9.98, high: 10.02 },
}

fn usual_check(settles: F64, changes: F64) -> (Time, Time, Violated) {
  check = setuphold.load(pin, _ => dff).check(usual, settling_time(settles), next_change(changes))
  (check.setup_slack, check.hold_slack, check.violated)
}

test "data that changes just inside the window violates hold" {
  expect usual_check(9.7, 10.0674999) == (0.08, -0.000001, :hold)
}

test "a violation may be only rounding" {
  expect usual_check(9.38 + 0.4, 10.08) == (-0.000001, 0.0125, :setup)
}
END

stet test
