// Exponentials. An argument is split into n steps of ln(2) / 256 and a small remainder. The steps
// come from a table and a power of two, and the remainder from a short Taylor series.

part of doubledouble

// The base of natural logarithms. Relative error at most 1e-32.
pub const e: DoubleDouble = from_pair(nearest(constants.e()))

// The natural logarithm of 2. Relative error at most 1e-32.
pub const ln_2: DoubleDouble = from_pair(nearest(constants.ln(2, 1)))

const steps_per_doubling = 256
const exp_step: [F64; 3] = pieces<3>(constants.ln(2, 1).mul(fraction(1, steps_per_doubling)))

// Past this size, e^x is certain to overflow or to underflow to zero.
const max_exp_argument = 746.0

// `minus_one` has digits that subtracting 1 from `power` would lose.
data StepPower { power: Pair, minus_one: Pair }

// 2^(j / 256), for j from -128 to 127.
const step_powers: List<StepPower> = List.filled_by(steps_per_doubling, i => {
  power = constants.exp2(i - steps_per_doubling / 2, steps_per_doubling)
  StepPower { power: nearest(power), minus_one: nearest(power.add(fraction(-1, 1))) }
})

// The series for (e^r - 1 - r) / r^2.
const exp_series: List<Pair> = [2, 3, 4, 5, 6, 7, 8, 9, 10].map(n => nearest(inverse_factorial(n)))

// Returns e^x. Relative error at most 1e-31. It overflows above 709.78, and is zero below -745.14.
pub fn DoubleDouble.exp(self) -> DoubleDouble {
  if not (@high.abs() <= max_exp_argument) { return DoubleDouble.from_float(@high.exp()) }
  split = split_exponential(@pair())
  power = split.step.power
  from_scaled_pair(power.mul_add(split.growth, power).normalized(), split.doublings)
}

// Returns e^x - 1, keeping the digits that subtracting would lose when x is small. Relative error
// at most 2e-31.
pub fn DoubleDouble.expm1(self) -> DoubleDouble {
  if @high == 0.0 { return self }

  // 0.34 is less than half a doubling, so the power of two is 1.
  if not (@high.abs() <= 0.34) { return @exp().sub_float(1.0) }
  split = split_exponential(@pair())
  from_pair(split.step.power.mul_add(split.growth, split.step.minus_one).normalized())
}

// Stands for 2^doublings * step.power * (1 + growth).
data Exponential { doublings: Int, step: StepPower, growth: Pair }

inline fn split_exponential(x: Pair) -> Exponential {
  n = nearest_whole(x.high * (1.0 / exp_step[0]))

  // The first piece of the step cancels exactly, and the others make up for its rounding.
  first = two_sum(n.mul_add(-exp_step[0], x.high), x.low)
  second = two_product(n, -exp_step[1])
  both = two_sum(first.high, second.high)
  r = Pair { high: both.high, low: (first.low + both.low) + n.mul_add(-exp_step[2], second.low) }

  position = Int(n) + steps_per_doubling / 2
  Exponential {
    doublings: position.floor_div(steps_per_doubling),
    step: step_powers[position.floor_mod(steps_per_doubling)],
    growth: polynomial(r, exp_series, 4).mul_add(r.mul(r), r),
  }
}
