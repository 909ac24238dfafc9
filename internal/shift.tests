import /tests/samples { earliest, latest, tall }

test "shifting a table moves every entry, and neither axis" {
  expect shifted(tall, -0.1) == Table { ..tall, values: [[0, -0.08], [0.2, 0.04], [0.4, -0.5]] }
  expect shifted(tall, 0) == tall
}

test "a table can be shifted until its largest or smallest entry reaches the end of a Time" {
  expect shifted(tall, latest - 0.5) is some(raised) and raised.values[2][0] == latest
  expect shifted(tall, earliest + 0.4) is some(lowered) and lowered.values[2][1] == earliest
  expect shifted(tall, each(latest - 0.499999, earliest + 0.399999)) is none
}
