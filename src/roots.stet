// Roots and whole powers.

part of doubledouble

// Relative error at most 4e-32. A negative number gives NaN.
pub inline fn DoubleDouble.sqrt(self) -> DoubleDouble {
  claim if not (@high >= 0.0) { result.is_nan() }

  if least_with_full_correction <= @high <= F64.max_value() { return from_pair(@pair().sqrt()) }
  sqrt_at_limits(self)
}

// The cube root, which has the number's sign. Relative error at most 1e-31.
pub fn DoubleDouble.cbrt(self) -> DoubleDouble {
  if not is_ordinary(@high) { return self }
  third = @high.frexp().1 / 3
  (root, step) = rough_cube_root(@ldexp(-3 * third))

  // One step of Halley's method triples the digits of the float's root.
  from_scaled_pair(fast_two_sum(root, step - step * step / root), third)
}

// Returns a float's cube root, and Newton's step from there, for a number from 1/8 to 4 in size.
inline fn rough_cube_root(x: DoubleDouble) -> (F64, F64) {
  // The step is only a float, so cbrt's bound rests on its being this small. That's up to F64.cbrt,
  // which promises no accuracy, and which the prover can't follow.
  tested claim if 0.125 <= x.high.abs() <= 4.0 { result.1.abs() <= 1.7e-16 * result.0.abs() }

  root = x.high.cbrt()
  square = two_product(root, root)
  (root, x.pair().sub(square.mul_float(root)).high / (3.0 * square.high))
}

// Raises this number to a whole power. Relative error at most n × 5e-32, or |n| × 2e-31 if n is
// negative. Anything to the power 0 is 1.
pub fn DoubleDouble.powi(self, n: Int) -> DoubleDouble {
  // Dividing last would lose an answer whose reciprocal overflows or underflows.
  var base = if n < 0 { one.div(self) } else { self }
  var power = one, left = u64(i128(n).abs())
  while left > 0 {
    if left % 2 == 1 { power = power.mul(base) }
    left /= 2
    if left > 0 { base = base.mul(base) }
  }

  power
}

fn sqrt_at_limits(x: DoubleDouble) -> DoubleDouble {
  if not is_ordinary(x.high) or x.high < 0.0 { return DoubleDouble.from_float(x.high.sqrt()) }
  from_scaled_pair(x.ldexp(400).pair().sqrt(), -200)
}
