import /tests/samples { earliest, latest, scalar, tall }

fn at(table: Table, data: Time, clock: Time) -> Time { value_at(table, Slews { data, clock }) }

test "a query on the grid gives that entry" {
  for i, data in tall.data_slews {
    for j, clock in tall.clock_slews { expect at(tall, data, clock) == tall.values[i][j] }
  }
}

test "a query between entries is interpolated along both axes" {
  expect at(tall, 0.2, 0.2) == 0.15
  expect at(tall, 0.1, 0.4) == 0.08
  expect at(tall, 0.2, 0.4) == 0.125
  expect at(tall, 1.0, 0.6) == 0.135
}

test "each axis is clamped by itself" {
  expect at(tall, each(-5, 0), 0.4) == 0.08
  expect at(tall, 9, 0.6) == 0.05
  expect at(tall, 0.2, 0) == 0.15
  expect at(tall, 1.0, 9) == -0.13
  expect at(tall, 9, 9) == -0.40
}

test "the widest table doesn't overflow" {
  saddle = Table {
    data_slews: [earliest, latest],
    clock_slews: [earliest, latest],
    values: [[earliest, latest], [latest, earliest]],
  }

  expect at(saddle, 0, 0) == 0
  expect at(saddle, earliest, 123) == 123
  expect at(saddle, earliest, latest) == latest and at(saddle, latest, latest) == earliest
}

test "a table of one entry gives it for any slews" (slews: Slews) {
  table = scalar(-0.25)
  expect first_flaw(table) is none
  expect value_at(table, slews) == -0.25
}

test "an axis has to have points that strictly increase" {
  expect first_flaw(tall) is none
  expect first_flaw(Table { ..tall, data_slews: [0.1, 0.5, 0.5] }) == :not_increasing(:data_slew, 2)
  expect first_flaw(Table { ..tall, clock_slews: [1.0, 0.2] }) == :not_increasing(:clock_slew, 1)
  expect first_flaw(Table { ..tall, data_slews: [] }) == :empty_axis(:data_slew)
  expect first_flaw(Table { ..tall, clock_slews: [] }) == :empty_axis(:clock_slew)
}

test "the values have to match the axes" {
  short = Table { ..tall, values: [[1, 2], [3, 4]] }
  expect first_flaw(short) == :wrong_row_count(expected: 3, found: 2)

  ragged = Table { ..tall, values: [[1, 2], [3, 4, 5], [6]] }
  expect first_flaw(ragged) == :wrong_row_size(row: 1, expected: 2, found: 3)
}

test "flaws are reported in the order data slews, clock slews, row count and rows" {
  var table = Table { data_slews: [1, 1, 0], clock_slews: [], values: [[1], []] }
  expect first_flaw(table) == :not_increasing(:data_slew, 1)
  table.data_slews = [1, 2, 3]
  expect first_flaw(table) == :empty_axis(:clock_slew)
  table.clock_slews = [1, 2]
  expect first_flaw(table) == :wrong_row_count(expected: 3, found: 2)
  table.values.push([1, 2])
  expect first_flaw(table) == :wrong_row_size(row: 0, expected: 2, found: 1)
}

test "a flaw says where it is" {
  expect "{Flaw.empty_axis(:clock_slew)}" == "the clock slew axis is empty"
  expect "{Flaw.wrong_row_count(expected: 3, found: 1)}" == "it has 1 row for 3 data slews"
  expect "{Flaw.wrong_row_size(row: 1, expected: 2, found: 3)}"
    == "row 1 has 3 values for 2 clock slews"
  expect "{Flaw.wrong_row_count(expected: 1, found: 0)}" == "it has 0 rows for 1 data slew"
  expect "{Flaw.wrong_row_size(row: 0, expected: 1, found: 2)}"
    == "row 0 has 2 values for 1 clock slew"
  expect "{Flaw.wrong_row_size(row: 0, expected: 2, found: 1)}"
    == "row 0 has 1 value for 2 clock slews"
}
