import /tests/samples { earliest, latest }
import ./axis { Time }
import ./grid { Slews, Table }
import ./grid_math

test "the smallest dip in the widest tables is seen" {
  widest: List<Time> = [earliest, latest]
  rising = Table { data_slews: widest, clock_slews: widest, values: [[0, 0], [0, 0.000001]] }
  falling = Table { ..rising, values: [[0, 0], [0, -0.000001]] }

  // These two products of offsets differ by 1, in denominators of nearly 2^128.
  larger = Slews { data: 0, clock: 0 }
  smaller = Slews { data: -0.000001, clock: 0.000001 }
  for (up, down, is_negative) in [
    (smaller, larger, true),
    (larger, larger, false),
    (larger, smaller, false),
  ] {
    expect adds_below_zero(grid_math.patch_at(rising, up), grid_math.patch_at(falling, down))
      == is_negative
  }
}
