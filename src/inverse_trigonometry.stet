// Angles from slopes, sines and cosines. All of them come from atan2, and are in radians.

part of doubledouble

// The arctangent of j / 128, for j from 0 to 128.
const slope_steps = 128

const step_angles: List<Pair> =
  List.filled_by(slope_steps + 1, j => nearest(constants.atan(j, slope_steps)))

// Called as y.atan2(x), it returns the angle of the point (x, y), from -π to π. Relative error at
// most 3e-31.
pub fn DoubleDouble.atan2(self, x: DoubleDouble) -> DoubleDouble {
  if not is_ordinary(@high) or not is_ordinary(x.high) { return atan2_at_limits(@high, x.high) }
  (rise, run) = (@abs(), x.abs())

  var angle = if rise <= run {
    shallow_angle(rise, run)
  } else {
    half_pi.pair().sub(shallow_angle(run, rise))
  }

  if x.high < 0.0 { angle = pi.pair().sub(angle) }
  from_pair(if @high < 0.0 { angle.neg() } else { angle })
}

// The arctangent, from -π/2 to π/2. Relative error at most 3e-31.
pub fn DoubleDouble.atan(self) -> DoubleDouble { @atan2(one) }

// The arcsine, from -π/2 to π/2. Relative error at most 4e-31, for numbers from -1 to 1. Others
// give NaN.
pub fn DoubleDouble.asin(self) -> DoubleDouble { @atan2(other_side(self)) }

// The arccosine, from 0 to π. Relative error at most 4e-31, for numbers from -1 to 1. Others give
// NaN.
pub fn DoubleDouble.acos(self) -> DoubleDouble { other_side(self).atan2(self) }

// Returns √(1 - x²), in a form that loses nothing when x is beside 1 or -1.
fn other_side(x: DoubleDouble) -> DoubleDouble {
  x.neg().add_float(1.0).mul(x.add_float(1.0)).sqrt()
}

// Returns atan(rise / run), for 0 < rise <= run. With c as the nearest slope in the table, that's
// atan(c) + atan(t), where t = (rise - c run) / (run + c rise).
fn shallow_angle(rise: DoubleDouble, run: DoubleDouble) -> Pair {
  j = nearest_whole(rise.high / run.high * slope_steps)
  slope = j / slope_steps

  // With the run near 2^500 nothing overflows, and the rise only underflows if the answer does.
  shift = 500 - run.high.frexp().1
  (y, x) = (rise.pair().ldexp(shift), run.pair().ldexp(shift))
  t = y.sub(x.mul_float(slope)).div(x.add(y.mul_float(slope)))
  step_angles[Int(j)].add(odd_sum(t, t.mul(t).neg()))
}

// If either side is zero or infinite, the angle is a multiple of π/4, and the floats say which.
fn atan2_at_limits(y: F64, x: F64) -> DoubleDouble {
  pi.mul_float((y.atan2(x) / pi.high * 4.0).round() / 4.0)
}
