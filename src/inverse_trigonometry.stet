// Angles from slopes, sines and cosines. All of them come from atan2, and are in radians.

part of doubledouble

// The arctangent of j / 128, for j from 0 to 128.
const slope_steps = 128

const step_angles: List<Pair> =
  List.filled_by(slope_steps + 1, j => constants.atan(j, slope_steps).nearest_pair())

// Called as y.atan2(x), it returns the angle of the point (x, y), from -π to π. Relative error at
// most 3e-31.
pub fn DoubleDouble.atan2(self, x: DoubleDouble) -> DoubleDouble {
  if not is_ordinary(@high) or not is_ordinary(x.high) { return atan2_at_limits(@high, x.high) }

  var angle = if @high.abs() <= x.high.abs() {
    shallow_angle(self, x)
  } else {
    half_pi.pair().sub(shallow_angle(x, self))
  }

  if x.high < 0.0 { angle = pi.pair().sub(angle) }
  from_pair(if @high < 0.0 { angle.neg() } else { angle })
}

// The arctangent, from -π/2 to π/2. Relative error at most 3e-31.
pub fn DoubleDouble.atan(self) -> DoubleDouble { @atan2(one) }

// The arcsine, from -π/2 to π/2. Relative error at most 4e-31, for numbers from -1 to 1. Others
// give NaN.
pub fn DoubleDouble.asin(self) -> DoubleDouble { @atan2(other_side(self)) }

// The arccosine, from 0 to π. Relative error at most 4e-31, for numbers from -1 to 1. Others give
// NaN.
pub fn DoubleDouble.acos(self) -> DoubleDouble { other_side(self).atan2(self) }

// Returns √(1 - x²), in a form that loses nothing when x is beside 1 or -1.
fn other_side(x: DoubleDouble) -> DoubleDouble {
  x.neg().add_float(1.0).mul(x.add_float(1.0)).sqrt()
}

// Returns atan(|rise / run|).
fn shallow_angle(rise: DoubleDouble, run: DoubleDouble) -> Pair {
  proved require is_shallow(rise, run)

  (y, x) = scaled_sides(rise, run)
  split = split_slope(y, x, rough_slope(rise, run))
  step_angles[split.step].add(odd_sum(split.t, split.w))
}

spec fn is_shallow(rise: DoubleDouble, run: DoubleDouble) -> Bool {
  0.0 < rise.high.abs() <= run.high.abs() <= F64.max_value()
}

inline fn rough_slope(rise: DoubleDouble, run: DoubleDouble) -> F64 {
  rise.high.abs() / run.high.abs()
}

// Returns the sizes of both sides, times one power of two. With the run near 2^150 nothing
// overflows, and the rise only underflows if the answer does.
inline fn scaled_sides(rise: DoubleDouble, run: DoubleDouble) -> (Pair, Pair) {
  proved require is_shallow(rise, run)

  // The prover can't follow ldexp.
  tested claim are_scaled(result.0, result.1, rough_slope(rise, run))

  shift = 150 - run.high.frexp().1
  (rise.abs().pair().ldexp(shift), run.abs().pair().ldexp(shift))
}

spec fn are_scaled(y: Pair, x: Pair, slope: F64) -> Bool {
  7e44 <= x.high <= 1.5e45
    and 0.0 <= y.high <= x.high
    and (y.high - slope * x.high).abs() <= 1e30
    and x.low.abs() <= 1e30
    and y.low.abs() <= 1e30
}

// With c as the nearest slope in the table, atan(y / x) is atan(c) + atan(t), where
// t = (y - c x) / (x + c y).
inline fn split_slope(y: Pair, x: Pair, slope: F64) -> OddSplit {
  proved require 0.0 <= slope <= 1.0

  claim 0 <= result.step < step_angles.size
  claim if are_scaled(y, x, slope) { is_within(result.w, odd_reach) }

  j = (slope * slope_steps).round_half_even()
  c = j / slope_steps
  (across, along) = (y.sub(x.mul_float(c)), x.add(y.mul_float(c)))
  t = across.div(along)

  // The nearest slope is half a step away at most, and t is hardly larger than that.
  prove (slope - c).abs() <= 0.0039063
  prove if are_scaled(y, x, slope) { is_within(t.mul(t).neg(), odd_reach) } by {
    across_is_small(y, x, slope, c)
    along_is_large(y, x, slope, c)
    quotient_is_small(across, along, x.high)
    square_is_in_reach(t)
  }

  OddSplit { step: Int(j), t, w: t.mul(t).neg() }
}

// If either side is zero or infinite, the angle is a multiple of π/4, and the floats say which.
fn atan2_at_limits(y: F64, x: F64) -> DoubleDouble {
  pi.mul_float((y.atan2(x) / pi.high * 4.0).round() / 4.0)
}
