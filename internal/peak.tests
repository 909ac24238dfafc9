import /tests/samples { earliest, latest }

const hill = Table {
  data_slews: [1, 3, 5],
  clock_slews: [2, 6, 10],
  values: [[10, 8, 6], [14, 20, 10], [16, 12, 8]],
}

fn range(low: Time, high: Time) -> Range { Range { low, high } }
fn at(data: Time, clock: Time) -> Slews { Slews { data, clock } }

test "a peak can be inside both ranges, on a side or at a corner" {
  expect find(hill, range(2, 4), range(3, 8)) == at(3, 6)
  expect find(hill, range(3.5, 4.5), range(3, 9)) == at(3.5, 6)
  expect find(hill, range(2, 4), range(7, 9)) == at(3, 7)
  expect find(hill, range(1.5, 2.5), range(3, 5)) == at(2.5, 5)
  expect find(hill, range(4, 4), range(7, 7)) == at(4, 7)
}

test "a tie goes to the smallest data slew, and then the smallest clock slew" {
  twins = Table { ..hill, values: [[0, 0, 0], [0, 1, 1], [1, 0, 0]] }
  expect find(twins, range(0, 9), range(0, 11)) == at(3, 6)
}

test "beyond an axis, a tie goes to the smallest slew that's in the range" {
  expect find(hill, range(6, 9), range(-1, 1)) == at(6, -1)
  expect find(hill, range(4, 9), range(-1, 2)) == at(5, -1)
}

test "values that round to the same femtosecond aren't a tie" {
  rising = Table { data_slews: [0, 3], clock_slews: [1], values: [[0], [0.000001]] }
  expect find(rising, range(1, 2), range(4, 5)) == at(2, 4)
}

test "equal values are a tie, although their fractions have different denominators" {
  ridge = Table { data_slews: [0], clock_slews: [0, 3, 9], values: [[0.000001, 0, 0.000001]] }
  expect find(ridge, range(0, 0), range(2, 5)) == at(0, 2)
  expect find(ridge, range(0, 0), range(2, 5.000001)) == at(0, 5.000001)
}

test "the widest ranges are searched at once" {
  expect find(hill, range(earliest, latest), range(earliest, latest)) == at(3, 6)
}

test "the smallest rise in the widest table is seen" {
  widest = Table {
    data_slews: [earliest, latest],
    clock_slews: [earliest, latest],
    values: [[latest - 0.000001, latest - 0.000001], [latest - 0.000001, latest]],
  }

  expect find(widest, range(0, 0.000001), range(0, 0.000001)) == at(0.000001, 0.000001)
}

test "a range is cut only at the points that are strictly inside it" {
  expect cuts([1, 3, 5, 7], range(2, 6)) == [2, 3, 5, 6]
  expect cuts([1, 3, 5, 7], range(3, 5)) == [3, 5]
  expect cuts([1, 3, 5, 7], range(3, 3)) == [3]
  expect cuts([1, 3, 5, 7], range(8, 9)) == [8, 9]
}
