// Proofs about clamped, piecewise linear functions. If the sum of two isn't negative at any point
// of either one's axis, then it isn't negative anywhere. Within a range, one is highest at an end
// of the range or at a point of its axis.
import ./axis { Range, Time }
import ./axis_math { is_axis, is_in, locate }
import ./bilinear { weighted }
import ./fraction_lemmas { Fraction }

// This isn't a spec type, so its points are known to be Times that `locate` can take.
pub data Axis { points: List<Time> }

// A Time in proof code has no limits, but `locate` needs one that code can hold. The prover infers
// that in this project, and doesn't in an importer's. This has to repeat `axis_math.fits`, since a
// `where` can't call a spec function. With a `require fits(…)` on each function instead, an
// importer can't prove `piece_is_straight`.
type Slew = Time where Int.min_value() <= it.units <= Int.max_value()

pub spec data Polyline { axis: Axis, heights: List<Int> }

pub spec fn Polyline.is_valid(self) -> Bool {
  is_axis(@axis.points) and @heights.size == @axis.points.size
}

// The function's value at x is `numerator(x) / denominator(x)`.
pub spec fn Polyline.numerator(self, x: Slew) -> Int {
  require @is_valid()

  at = locate(@axis.points, x)
  weighted(@heights[at.low], @heights[at.high], at)
}

pub spec fn Polyline.denominator(self, x: Slew) -> Int {
  require @is_valid()

  locate(@axis.points, x).span
}

inline spec fn Polyline.value(self, x: Slew) -> Fraction {
  require @is_valid()

  Fraction { numerator: @numerator(x), denominator: @denominator(x) }
}

// The sum of the two functions at x, multiplied by both denominators.
pub spec fn scaled_sum(f: Polyline, g: Polyline, x: Slew) -> Int {
  require f.is_valid(), g.is_valid()

  fraction_lemmas.scaled_sum(f.value(x), g.value(x))
}

// The function's slope at x is `rise(x) / denominator(x)`.
spec fn Polyline.rise(self, x: Slew) -> Int {
  require @is_valid()

  at = locate(@axis.points, x)
  @heights[at.high] - @heights[at.low]
}

// The value that x's straight piece would have, `step` femtoseconds further on.
inline spec fn Polyline.extended(self, x: Slew, step: Int) -> Fraction {
  require @is_valid()

  Fraction { numerator: @numerator(x) + @rise(x) * step, denominator: @denominator(x) }
}

// True if z is on the same straight piece as x, counting both of its ends.
spec fn Polyline.is_same_piece(self, x: Slew, z: Slew) -> Bool {
  require @is_valid()

  at = locate(@axis.points, x)
  first = @axis.points[0]
  last = @axis.points[@axis.points.size - 1]
  if x <= first {
    z <= first
  } else if x >= last {
    z >= last
  } else {
    @axis.points[at.low] <= z <= @axis.points[at.high]
  }
}

// The sum is linear around x, so going downhill from x reaches a point of one of the axes.
pub proof fn sum_is_never_negative(f: Polyline, g: Polyline, x: Slew) {
  require f.is_valid(), g.is_valid()
  require every z in f.axis.points { scaled_sum(f, g, z) >= 0 }
  require every z in g.axis.points { scaled_sum(f, g, z) >= 0 }

  claim scaled_sum(f, g, x) >= 0

  slope = f.rise(x) * g.denominator(x) + g.rise(x) * f.denominator(x)
  on_f = locate(f.axis.points, x)
  on_g = locate(g.axis.points, x)
  (a, b) = if slope >= 0 {
    (f.axis.points[on_f.low], g.axis.points[on_g.low])
  } else {
    (f.axis.points[on_f.high], g.axis.points[on_g.high])
  }

  a_fits =
    g.is_same_piece(x, a) and (slope == 0 or (slope > 0 and a <= x) or (slope < 0 and a >= x))
  z = if a_fits { a } else { b }

  // z is a point of one axis that isn't uphill from x, and neither function bends on the way.
  prove f.is_same_piece(x, z) and g.is_same_piece(x, z)
  piece_is_straight(f, x, z)
  piece_is_straight(g, x, z)
  step = z.units - x.units
  fraction_lemmas.equal_sum_is_not_negative(
    f.value(z),
    g.value(z),
    f.extended(x, step),
    g.extended(x, step),
  )
  prove scaled_sum(f, g, x) + slope * step >= 0
}

// The higher end of x's straight piece, or its left end if it's level, cut short at the range.
pub spec fn Polyline.uphill(self, range: Range, x: Slew) -> Slew {
  require @is_valid()

  at = locate(@axis.points, x)
  if @rise(x) > 0 {
    min(@axis.points[at.high], range.high)
  } else if x <= @axis.points[0] {
    range.low
  } else {
    max(@axis.points[at.low], range.low)
  }
}

pub proof fn uphill_is_no_lower(f: Polyline, range: Range, x: Slew) {
  require f.is_valid(), is_in(x, range)

  spec z = f.uphill(range, x)
  spec gain = f.numerator(z) * f.denominator(x) - f.numerator(x) * f.denominator(z)

  claim is_in(z, range) and (z == range.low or z == range.high or f.axis.points.has(z))
  claim gain > 0 or (gain == 0 and z <= x)

  // z is on x's piece, so the gain is the piece's slope times the step.
  piece_is_straight(f, x, z)
  prove gain == f.rise(x) * (z.units - x.units) * f.denominator(z)
}

proof fn piece_is_straight(f: Polyline, x: Slew, z: Slew) {
  require f.is_valid(), f.is_same_piece(x, z)

  claim f.numerator(z) * f.denominator(x)
    == (f.numerator(x) + f.rise(x) * (z.units - x.units)) * f.denominator(z)

  points_increase(f.axis.points)
}

proof fn points_increase(points: [Time]) {
  require is_axis(points)

  claim every j in 0..points.size {
    every i in 0..j { points[i] < points[j] }
  }
}
