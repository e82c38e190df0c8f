// Exponentials. An argument is split into n steps of ln(2) / 256 and a small remainder. The steps
// come from a table and a power of two, and the remainder from a short Taylor series.

part of doubledouble

// The base of natural logarithms. Relative error at most 1e-32.
pub const e: DoubleDouble = from_pair(constants.e().nearest_pair())

// The natural logarithm of 2. Relative error at most 1e-32.
pub const ln_2: DoubleDouble = from_pair(constants.ln(2, 1).nearest_pair())

const steps_per_doubling = 256
const exp_step: [F64; 4] = pieces(constants.ln(2, 1).mul(fraction(1, steps_per_doubling)))

// Past this size, e^x is certain to overflow or to underflow to zero.
const max_exp_argument = 746.0

// This is less than half a doubling, so up to this size, the power of two is 1.
const max_undoubled_argument = 0.34

// `minus_one` has digits that subtracting 1 from `power` would lose.
data StepPower { power: Pair, minus_one: Pair }

// 2^(j / 256), for j from -128 to 127.
const step_powers: List<StepPower> = List.filled_by(steps_per_doubling, i => {
  power = constants.exp2(i - steps_per_doubling / 2, steps_per_doubling)
  StepPower { power: power.nearest_pair(), minus_one: power.add(fraction(-1, 1)).nearest_pair() }
})

// The series for (e^r - 1 - r) / r^2, and the size of r that it has enough terms for.
const exp_series: List<Pair> =
  [2, 3, 4, 5, 6, 7, 8, 9, 10].map(n => inverse_factorial(n).nearest_pair())

const exp_reach = 0.001354

// Returns e^x. Relative error at most 1e-31. It overflows above 709.78, and is zero below -745.14.
pub fn DoubleDouble.exp(self) -> DoubleDouble {
  if not (@high.abs() <= max_exp_argument) { return DoubleDouble.from_float(@high.exp()) }
  split = split_exponential(self)
  power = split.step.power
  from_scaled_pair(power.mul_add(split.growth, power).normalized(), split.doublings)
}

// Returns e^x - 1, keeping the digits that subtracting would lose when x is small. Relative error
// at most 2e-31.
pub fn DoubleDouble.expm1(self) -> DoubleDouble {
  if @high == 0.0 { return self }

  if not (@high.abs() <= max_undoubled_argument) { return @exp().sub_float(1.0) }
  split = split_exponential(self)
  from_pair(split.step.power.mul_add(split.growth, split.step.minus_one).normalized())
}

// Stands for 2^doublings * step.power * (1 + growth).
data Exponential { doublings: Int, step: StepPower, growth: Pair }

inline fn split_exponential(x: DoubleDouble) -> Exponential {
  proved require x.high.abs() <= max_exp_argument

  // expm1 leaves out the doublings.
  claim if x.high.abs() <= max_undoubled_argument { result.doublings == 0 }

  (steps, r) = without_exp_steps(x)
  position = steps + steps_per_doubling / 2
  Exponential {
    doublings: position.floor_div(steps_per_doubling),
    step: step_powers[position.floor_mod(steps_per_doubling)],
    growth: expm1_near_zero(r),
  }
}

// Returns the nearest whole number of steps, and the remainder.
inline fn without_exp_steps(x: DoubleDouble) -> (Int, Pair) {
  proved require x.high.abs() <= max_exp_argument

  claim is_within(result.1, exp_reach)
  claim result.0.abs() <= 300_000
  claim if x.high.abs() <= max_undoubled_argument { result.0.abs() <= 127 }

  n = (x.high * (1.0 / exp_step[0])).round_half_even()

  // The first piece of the step cancels exactly, and the others make up for its rounding.
  first = two_sum(n.mul_add(-exp_step[0], x.high), x.low)
  second = two_product(n, -exp_step[1])
  both = two_sum(first.high, second.high)
  prove x.low.abs() <= 1e-13
  prove first.high.abs() <= 0.001354
  prove first.low.abs() <= 2e-18
  prove second.high.abs() <= 1e-13
  prove both.low.abs() <= 2e-18
  prove second.low.abs() <= 1e-28
  (
    Int(n),
    Pair { high: both.high, low: (first.low + both.low) + n.mul_add(-exp_step[2], second.low) },
  )
}

inline fn expm1_near_zero(r: Pair) -> Pair {
  proved require is_within(r, exp_reach)

  polynomial(r, exp_series, 4).mul_add(r.mul(r), r)
}
