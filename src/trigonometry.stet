// Sines, cosines, tangents and wrapped angles. An angle is split into quarter turns, a step from a
// table and a small remainder, whose sine and cosine are short Taylor series.

part of doubledouble

// Relative error at most 1e-32, for all three.
pub const half_pi: DoubleDouble = from_pair(quarter_turn.nearest_pair())
pub const pi: DoubleDouble = half_pi.ldexp(1)
pub const tau: DoubleDouble = half_pi.ldexp(2)

// The size of the largest angle that's accepted, in radians. Around here, one rounding of the angle
// leaves its sine with no more correct digits than a plain float has.
pub const max_angle: DoubleDouble = DoubleDouble.from_float(1e15)

// The failure for an angle whose size is over `max_angle`, including an infinite one. It holds the
// whole angle, but its text gives just the leading float.
pub data AngleTooLarge { angle: DoubleDouble }

pub AngleTooLarge is Shown {
  fn text(self) -> Text {
    // It has to be readable in a log.
    claim result.size <= 120

    (high, limit) = (@angle.high, max_angle.high)

    // If only the correction takes the angle past the limit, "of" would name one that's accepted.
    relation = if high.abs() == limit { "just past" } else { "of" }
    "an angle {relation} {high} radians is too large to reduce accurately (the limit is {limit})"
  }
}

const quarter_turn: Ratio = constants.half_pi()
const quarter_turn_pieces: [F64; 4] = pieces(quarter_turn)

// The table has angles of j / 128 radians. It reaches well past π/4, because the count of quarter
// turns is found with floats. Near max_angle that can leave about 1.03, and what's proved is 1.25.
const angle_steps = 128
const last_angle_step = 160

// The sine and cosine of each step.
const step_waves: List<[Pair; 2]> = List.filled_by(2 * last_angle_step + 1, i => {
  j = i - last_angle_step
  [constants.sin(j, angle_steps).nearest_pair(), constants.cos(j, angle_steps).nearest_pair()]
})

// The series for (r - sin(r)) / r^3 and (1 - cos(r)) / r^2, in powers of -r^2, and the size of r
// that they have enough terms for.
const sin_series: List<Pair> = [3, 5, 7, 9, 11].map(n => inverse_factorial(n).nearest_pair())
const cos_series: List<Pair> = [2, 4, 6, 8, 10].map(n => inverse_factorial(n).nearest_pair())
const wave_reach = 0.003907

// Whether high + low is over 1e15 in size, said without the code's order or its constant.
spec fn is_past_limit(high: F64, low: F64) -> Bool {
  high > 1e15 or high < -1e15 or (high == 1e15 and low > 0.0) or (high == -1e15 and low < 0.0)
}

// Whether high + low is from -pi to pi, also without the code's order or its constant.
spec fn is_within_pi(high: F64, low: F64) -> Bool {
  (end_high, end_low) = (3.141592653589793, 1.2246467991473532e-16)
  outward = if high < 0.0 { -low } else { low }
  high.abs() < end_high or (high.abs() == end_high and outward <= end_low)
}

// The sine of an angle in radians. Relative error at most 2e-31, even beside a multiple of π, for
// angles up to 1e15 in size. A larger one is refused, and NaN gives NaN.
pub fn DoubleDouble.sin(self) -> DoubleDouble fails AngleTooLarge {
  claim fails == is_past_limit(@high, @low)

  if @high == 0.0 or @is_nan() { return self }
  split_angle(self).sin_after(0)
}

// The cosine, with the same bound and range as `sin`.
pub fn DoubleDouble.cos(self) -> DoubleDouble fails AngleTooLarge {
  claim fails == is_past_limit(@high, @low)

  if @is_nan() { return self }
  split_angle(self).sin_after(1)
}

// Returns what `sin` and `cos` do, in little more than the time of one.
pub fn DoubleDouble.sin_cos(self) -> (DoubleDouble, DoubleDouble) fails AngleTooLarge {
  claim fails == is_past_limit(@high, @low)

  if @is_nan() { return (self, self) }
  if @high == 0.0 { return (self, one) }
  angle = split_angle(self)
  (angle.sin_after(0), angle.sin_after(1))
}

// The tangent. Relative error at most 4e-31, even beside a pole, with the same range as `sin`.
pub fn DoubleDouble.tan(self) -> DoubleDouble fails AngleTooLarge {
  claim fails == is_past_limit(@high, @low)

  (sine, cosine) = @sin_cos()
  sine.div(cosine)
}

// Returns the angle that points the same way and lies from -pi to pi. One that's already there,
// either end included, comes back unchanged. Any other loses the whole number of true turns that
// leaves it nearest to zero. Relative error at most 2e-31, even if the answer is tiny, with the
// same range as `sin`.
pub fn DoubleDouble.wrap_angle(self) -> DoubleDouble fails AngleTooLarge {
  claim fails == is_past_limit(@high, @low)
  claim if @is_nan() or is_within_pi(@high, @low) { succeeds and identical(result, self) }
  claim if succeeds { result.is_nan() or is_within_pi(result.high, result.low) }

  if @is_nan() or is_wrapped(self) { return self }
  check_size(self)
  (quarters, rough) = without_quarter_turns(self)
  rest = if is_accurate(rough, quarters) { rough } else { exactly_without(self, quarters) }

  // The quarters that don't make a whole turn go back on. Two of them could go either way, so they
  // oppose the rest. Scaling by so few is exact.
  spare = ((Int(quarters) + 1) & 3) - 1
  kept = if spare == 2 and rest.high > 0.0 { -2 } else { spare }
  wrapped = from_pair(rest.add(half_pi.pair().times_power(F64(kept))))

  // The prover can't follow the last bits of an answer beside an end. As in from_pair, only a slip
  // could lead to this NaN.
  if is_wrapped(wrapped) { wrapped } else { DoubleDouble.from_float(F64.nan()) }
}

pub proof fn wrapping_again_changes_nothing(angle: DoubleDouble) {
  require not is_past_limit(angle.high, angle.low)

  claim identical(angle.wrap_angle().wrap_angle(), angle.wrap_angle())
}

inline fn is_wrapped(angle: DoubleDouble) -> Bool { pi.neg() <= angle <= pi }

// A position in `step_waves`.
type AngleStep = Int where 0 <= it <= 2 * last_angle_step

// Stands for `quarters` quarter turns, plus the table's angle at `step`, plus a remainder r.
data Angle { quarters: u8, step: AngleStep, sin_r: Pair, cos_r_minus_one: Pair }

inline fn split_angle(angle: DoubleDouble) -> Angle fails AngleTooLarge {
  proved require not angle.is_nan()

  check_size(angle)
  (quarters, rest) = without_quarter_turns(angle)
  (step, r) = if is_accurate(rest, quarters) {
    without_angle_steps(rest)
  } else {
    (last_angle_step, exactly_without(angle, quarters))
  }

  (sin_r, cos_r_minus_one) = waves_near_zero(r)
  Angle { quarters: u8(Int(quarters) & 3), step, sin_r, cos_r_minus_one }
}

inline fn check_size(angle: DoubleDouble) fails AngleTooLarge {
  if angle > max_angle or angle < max_angle.neg() { fail AngleTooLarge { angle } }
}

// What `without_quarter_turns` leaves can be off by quarters * 2^-210, which matters for an angle
// such as `pi` itself.
inline fn is_accurate(rest: Pair, quarters: F64) -> Bool {
  rest.high.abs() >= quarters.abs() * 1e-30
}

// Returns a whole count, and angle - count * π/2.
inline fn without_quarter_turns(angle: DoubleDouble) -> (F64, Pair) {
  proved require angle.high.abs() <= max_angle.high

  claim result.0.abs() <= 7e14
  claim is_within(result.1, 1.25)

  count = nearest_whole(angle.high * (1.0 / quarter_turn_pieces[0]))

  // The first piece cancels exactly.
  leading = count.mul_add(-quarter_turn_pieces[0], angle.high)
  prove angle.low.abs() <= 0.112
  prove count.abs() <= 6.37e14
  prove leading.abs() <= 1.09
  first = two_sum(leading, angle.low)
  prove is_within(first, 1.203)
  second = first.sub(two_product(count, quarter_turn_pieces[1]))
  prove is_within(second, 1.245)
  tail = two_product(count, quarter_turn_pieces[2]).add_float(count * quarter_turn_pieces[3])
  prove tail.high.abs() <= 1e-17 and tail.low.abs() <= 1e-17
  proof tail_changes_little(second, tail)
  (count, second.sub(tail))
}

// Either way of rounding a tie will do. The first is faster, but the prover can't follow it all the
// way to the largest angle.
inline fn nearest_whole(x: F64) -> F64 {
  if x.abs() <= 1e9 { x.round_half_even() } else { x.round() }
}

proof fn tail_changes_little(rest: Pair, tail: Pair) {
  require is_within(rest, 1.245), tail.high.abs() <= 1e-17, tail.low.abs() <= 1e-17

  claim is_within(rest.sub(tail), 1.25)
}

// Returns the table's nearest angle, and the remainder.
inline fn without_angle_steps(rest: Pair) -> (AngleStep, Pair) {
  proved require is_within(rest, 1.25)

  claim is_within(result.1, wave_reach)

  j = (rest.high * angle_steps).round_half_even()
  (Int(j) + last_angle_step, fast_two_sum(rest.high - j / angle_steps, rest.low))
}

// Returns sin(r) and cos(r) - 1, for an r up to `wave_reach` in size.
inline fn waves_near_zero(r: Pair) -> (Pair, Pair) {
  w = r.mul(r).neg()
  (polynomial(w, sin_series, 2).mul_add(r.mul(w), r), polynomial(w, cos_series, 2).mul(w))
}

// Only called when the answer is under 1e-15 in size, so the table's nearest angle is zero.
fn exactly_without(angle: DoubleDouble, count: F64) -> Pair {
  proved require angle.is_finite(), count.is_finite()

  exact_value(angle).add(quarter_turn.mul(Ratio.from_float(-count))).nearest_pair()
}

// Returns the sine after some more quarter turns, by sin(a + r) = sin(a) cos(r) + cos(a) sin(r).
inline fn Angle.sin_after(self, more_quarters: u8) -> DoubleDouble {
  sin_a = sin_of_step(@step, Int(@quarters) + more_quarters)
  cos_a = sin_of_step(@step, Int(@quarters) + more_quarters + 1)
  from_pair(cos_a.mul_add(@sin_r, sin_a.mul_add(@cos_r_minus_one, sin_a)).normalized())
}

// Each quarter turn takes sine to cosine, and each half turn changes the sign.
inline fn sin_of_step(step: AngleStep, quarters: Int) -> Pair {
  step_waves[step][quarters & 1].times_power(F64(1 - (quarters & 2)))
}
