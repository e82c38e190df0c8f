// Sines, cosines and tangents. An angle is split into quarter turns, a step from a table and a
// small remainder, whose sine and cosine are short Taylor series.

part of doubledouble

// Relative error at most 1e-32, for all three.
pub const half_pi: DoubleDouble = from_pair(nearest(quarter_turn))
pub const pi: DoubleDouble = half_pi.ldexp(1)
pub const tau: DoubleDouble = half_pi.ldexp(2)

// The size of the largest angle that's accepted, in radians. Around here, one rounding of the angle
// leaves its sine with no more correct digits than a plain float has.
pub const max_angle: DoubleDouble = DoubleDouble.from_float(1e15)

// The failure for an angle whose size is over `max_angle`, including an infinite one.
pub data AngleTooLarge { angle: DoubleDouble }

pub AngleTooLarge is Shown {
  fn text(self) -> Text {
    "an angle of {@angle.high} radians is too large to reduce accurately (the limit is {max_angle})"
  }
}

const quarter_turn: Ratio = constants.half_pi()
const quarter_turn_pieces: [F64; 4] = pieces<4>(quarter_turn)

// The table has angles of j / 128 radians. It reaches past π/4, because the count of quarter turns
// is found with floats, and near max_angle can be 0.65 of one from the truth.
const angle_steps = 128
const last_angle_step = 136

// The sine and cosine of each step.
const step_waves: List<[Pair; 2]> = List.filled_by(2 * last_angle_step + 1, i => {
  j = i - last_angle_step
  [nearest(constants.sin(j, angle_steps)), nearest(constants.cos(j, angle_steps))]
})

// The series for (r - sin(r)) / r^3 and (1 - cos(r)) / r^2, in powers of -r^2.
const sin_series: List<Pair> = [3, 5, 7, 9, 11].map(n => nearest(inverse_factorial(n)))
const cos_series: List<Pair> = [2, 4, 6, 8, 10].map(n => nearest(inverse_factorial(n)))

// Whether high + low is over 1e15 in size, said without the code's order or its constant.
spec fn is_past_limit(high: F64, low: F64) -> Bool {
  high > 1e15 or high < -1e15 or (high == 1e15 and low > 0.0) or (high == -1e15 and low < 0.0)
}

// The sine of an angle in radians. Relative error at most 2e-31, even beside a multiple of π, for
// angles up to 1e15 in size. A larger one is refused, and NaN gives NaN.
pub fn DoubleDouble.sin(self) -> DoubleDouble fails AngleTooLarge {
  claim fails == is_past_limit(@high, @low)

  if @high == 0.0 or @is_nan() { return self }
  split_angle(self).sin_after(0)
}

// The cosine, with the same bound and range as `sin`.
pub fn DoubleDouble.cos(self) -> DoubleDouble fails AngleTooLarge {
  claim fails == is_past_limit(@high, @low)

  if @is_nan() { return self }
  split_angle(self).sin_after(1)
}

// Returns what `sin` and `cos` do, in little more than the time of one.
pub fn DoubleDouble.sin_cos(self) -> (DoubleDouble, DoubleDouble) fails AngleTooLarge {
  claim fails == is_past_limit(@high, @low)

  if @is_nan() { return (self, self) }
  if @high == 0.0 { return (self, one) }
  angle = split_angle(self)
  (angle.sin_after(0), angle.sin_after(1))
}

// The tangent. Relative error at most 4e-31, even beside a pole, with the same range as `sin`.
pub fn DoubleDouble.tan(self) -> DoubleDouble fails AngleTooLarge {
  claim fails == is_past_limit(@high, @low)

  (sine, cosine) = @sin_cos()
  sine.div(cosine)
}

// Stands for `quarters` quarter turns, plus the table's angle at `step`, plus a remainder r.
data Angle { quarters: Int, step: Int, sin_r: Pair, cos_r_minus_one: Pair }

inline fn split_angle(angle: DoubleDouble) -> Angle fails AngleTooLarge {
  if angle > max_angle or angle < max_angle.neg() { fail AngleTooLarge { angle } }
  quarters = nearest_whole(angle.high * (1.0 / quarter_turn_pieces[0]))
  rest = without_quarter_turns(angle, quarters)
  j = nearest_whole(rest.high * angle_steps)
  r = fast_two_sum(rest.high - j / angle_steps, rest.low)
  w = r.mul(r).neg()
  Angle {
    quarters: Int(quarters),
    step: Int(j) + last_angle_step,
    sin_r: polynomial(w, sin_series, 2).mul_add(r.mul(w), r),
    cos_r_minus_one: polynomial(w, cos_series, 2).mul(w),
  }
}

// Returns angle - count * π/2, with a small relative error however much cancels.
inline fn without_quarter_turns(angle: DoubleDouble, count: F64) -> Pair {
  // The first piece cancels exactly.
  rest = two_sum(count.mul_add(-quarter_turn_pieces[0], angle.high), angle.low)
    .sub(two_product(count, quarter_turn_pieces[1]))
    .sub(two_product(count, quarter_turn_pieces[2]).add_float(count * quarter_turn_pieces[3]))

  // That can be off by count * 2^-210, which matters for an angle such as `pi` itself.
  if rest.high.abs() >= count.abs() * 1e-30 { rest } else { exactly_without(angle, count) }
}

fn exactly_without(angle: DoubleDouble, count: F64) -> Pair {
  nearest(exact_value(angle).add(quarter_turn.mul(Ratio.from_float(-count))))
}

// Returns the sine after some more quarter turns, by sin(a + r) = sin(a) cos(r) + cos(a) sin(r).
inline fn Angle.sin_after(self, more_quarters: Int) -> DoubleDouble {
  sin_a = sin_of_step(@step, @quarters + more_quarters)
  cos_a = sin_of_step(@step, @quarters + more_quarters + 1)
  from_pair(cos_a.mul_add(@sin_r, sin_a.mul_add(@cos_r_minus_one, sin_a)).normalized())
}

// Each quarter turn takes sine to cosine, and each half turn changes the sign.
inline fn sin_of_step(step: Int, quarters: Int) -> Pair {
  step_waves[step][quarters & 1].times_power(F64(1 - (quarters & 2)))
}
