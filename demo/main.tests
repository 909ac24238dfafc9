import system { FakeStdout }

test "the demo prints each pin's windows, or why it was rejected" {
  var stdout = FakeStdout.new()
  code = with Console = edit stdout { main() }
  expect code == 0
  expect stdout.out.utf8_lossy().lines() == [
    "DFF_X1/D at 0.200000, 0.400000: 9.875000 to 10.035000 ns",
    "DFF_X1/D at 3.000000, 0.000000: 9.700000 to 9.980000 ns",
    "PULSED_X1/D at 0.200000, 0.400000: 10.045000 to 10.130000 ns",
    "PULSED_X1/D at 3.000000, 0.000000: 10.020000 to 10.080000 ns",
    "rejected: pin BROKEN_X1/D has a window that would end before it starts, at data slew 0.500000 ns and clock slew 1.000000 ns",
  ]
}
