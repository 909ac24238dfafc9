fn by_data_slew(slews: [Time], values: [Time]) -> Table {
  Table { data_slews: slews, clock_slews: [0], values: values.map(value => [value]) }
}

fn by_clock_slew(slews: [Time], values: [Time]) -> Table {
  Table { data_slews: [0], clock_slews: slews, values: [values] }
}

test "one bad entry is found" {
  setup = Table { data_slews: [1, 2], clock_slews: [3, 4], values: [[5, 5], [5, 5]] }
  hold = Table { ..setup, values: [[0, 0], [-5.000001, 0]] }
  expect find(setup, hold) == Slews { data: 2, clock: 3 }
}

test "of several bad corners, the smallest data slew is reported, and then clock slew" {
  setup = Table { data_slews: [2, 3], clock_slews: [5, 6], values: [[0, 0], [0, 0]] }
  hold = Table {
    data_slews: [0, 1, 4],
    clock_slews: [1, 2, 7],
    values: [[0, 0, 0], [0, -1, -9], [-9, -9, -9]],
  }

  expect find(setup, hold) == Slews { data: 1, clock: 2 }
  expect find(hold, setup) == Slews { data: 1, clock: 2 }
}

test "a window of no width isn't inverted, even where the values are fractions" {
  expect find(by_data_slew([0, 3], [0, 1]), by_data_slew([0, 3], [0, -1])) is none

  setup = Table { data_slews: [0, 3], clock_slews: [0, 1], values: [[0, 0], [1, 1]] }
  hold = Table { data_slews: [0, 1, 3], clock_slews: [0], values: [[0], [-0.333333], [-1]] }
  expect find(setup, hold) is none
}

test "a dip at a point that only one table has is found" {
  flat = by_data_slew([0, 2], [1, 1])
  dip = by_data_slew([0, 1, 2], [0, -2, 0])
  expect find(flat, dip) == Slews { data: 1, clock: 0 }
  expect find(dip, flat) == Slews { data: 1, clock: 0 }
}

test "a dip at a point that neither table has is found" {
  setup = by_data_slew([0, 1, 2], [5, -1, 5])
  hold = by_clock_slew([0, 3, 6], [5, 0, 5])
  expect find(setup, hold) == Slews { data: 1, clock: 3 }
}

test "a dip beyond the other table's range is found" {
  expect find(by_clock_slew([0, 1], [0, 1]), by_clock_slew([1, 2], [0, -1.5]))
    == Slews { data: 0, clock: 2 }
}

test "a dip of less than a femtosecond is found" {
  setup = by_data_slew([0, 3], [0, 1])
  hold = by_data_slew([0, 1, 3], [0, -0.333334, -1])
  expect find(setup, hold) == Slews { data: 1, clock: 0 }
}

test "two fractions are added before they're judged" {
  // Each table is interpolated at (1, 1), where setup is 1/3 fs and hold is -1/2 fs or -1/4 fs.
  setup = Table {
    data_slews: [0, 3],
    clock_slews: [0, 1, 4],
    values: [[9, 0, 9], [9, 0.000001, 9]],
  }

  for (last_clock, is_found) in [(2, true), (4, false)] {
    hold = Table {
      data_slews: [0, 1, 3],
      clock_slews: [0, Time(last_clock)],
      values: [[0, 0], [0, -0.000001], [0, 0]],
    }

    expect find(setup, hold) == if is_found { Slews { data: 1, clock: 1 } } else { none }
  }
}
