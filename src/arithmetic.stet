// Sums, products and quotients. Each tries the plain steps first, and keeps their answer if it's
// finite and isn't zero. Whatever is left goes to a slower function that takes care.

part of doubledouble

// From here up, the rounding error of a product of this size is itself a float, with bits to spare.
const least_with_full_correction = 1e-280

// Relative error at most 4e-32, however much cancels.
pub inline fn DoubleDouble.add(self, other: DoubleDouble) -> DoubleDouble {
  claim if not (@is_finite() and other.is_finite()) { not result.is_finite() }

  sum = @pair().add(other.pair())
  if is_ordinary(sum.high) { from_pair(sum) } else { add_at_limits(self, other) }
}

// Relative error at most 4e-32, however much cancels.
pub inline fn DoubleDouble.sub(self, other: DoubleDouble) -> DoubleDouble {
  claim if not (@is_finite() and other.is_finite()) { not result.is_finite() }

  difference = @pair().sub(other.pair())
  if is_ordinary(difference.high) {
    from_pair(difference)
  } else {
    add_at_limits(self, other.neg())
  }
}

// Relative error at most 5e-32. The product of two floats is exact, if it's 1e-290 or more in size.
pub inline fn DoubleDouble.mul(self, other: DoubleDouble) -> DoubleDouble {
  claim if not (@is_finite() and other.is_finite()) { not result.is_finite() }

  product = @pair().mul(other.pair())
  if is_ordinary(product.high) { from_pair(product) } else { mul_at_limits(self, other) }
}

// Relative error at most 1.5e-31. Dividing by zero gives an infinity, or NaN for 0 / 0.
pub inline fn DoubleDouble.div(self, other: DoubleDouble) -> DoubleDouble {
  claim if not @is_finite() or other.is_nan() or other.high == 0.0 { not result.is_finite() }

  quotient = @pair().div(other.pair())
  if is_good_quotient(self, quotient) { from_pair(quotient) } else { div_at_limits(self, other) }
}

// A faster `add`. Relative error at most 4e-32.
pub inline fn DoubleDouble.add_float(self, x: F64) -> DoubleDouble {
  claim if not (@is_finite() and x.is_finite()) { not result.is_finite() }

  sum = @pair().add_float(x)
  if is_ordinary(sum.high) { return from_pair(sum) }
  add_at_limits(self, DoubleDouble.from_float(x))
}

// A faster `sub`. Relative error at most 4e-32.
pub inline fn DoubleDouble.sub_float(self, x: F64) -> DoubleDouble {
  claim if not (@is_finite() and x.is_finite()) { not result.is_finite() }

  @add_float(-x)
}

// A faster `mul`. Relative error at most 5e-32.
pub inline fn DoubleDouble.mul_float(self, x: F64) -> DoubleDouble {
  claim if not (@is_finite() and x.is_finite()) { not result.is_finite() }

  product = @pair().mul_float(x)
  if is_ordinary(product.high) { return from_pair(product) }
  mul_at_limits(self, DoubleDouble.from_float(x))
}

// A faster `div`. Relative error at most 4e-32.
pub inline fn DoubleDouble.div_float(self, x: F64) -> DoubleDouble {
  claim if not @is_finite() or x.is_nan() or x == 0.0 { not result.is_finite() }

  quotient = @pair().div_float(x)
  if is_good_quotient(self, quotient) { return from_pair(quotient) }
  div_at_limits(self, DoubleDouble.from_float(x))
}

inline fn is_good_quotient(dividend: DoubleDouble, quotient: Pair) -> Bool {
  is_ordinary(quotient.high) and dividend.high.abs() >= least_with_full_correction
}

fn add_at_limits(a: DoubleDouble, b: DoubleDouble) -> DoubleDouble {
  plain = a.high + b.high

  // The plain sum has the right infinity, NaN or sign of zero.
  if not a.is_finite() or not b.is_finite() or (a.high == -b.high and a.low == -b.low) {
    return DoubleDouble.from_float(plain)
  }

  // A step overflowed, though the sum itself may not.
  from_scaled_pair(a.pair().times_power(0.25).add(b.pair().times_power(0.25)), 2)
}

fn mul_at_limits(a: DoubleDouble, b: DoubleDouble) -> DoubleDouble {
  if not is_ordinary(a.high) or not is_ordinary(b.high) {
    return DoubleDouble.from_float(a.high * b.high)
  }

  (a_fraction, a_exponent) = a.pair().frexp()
  (b_fraction, b_exponent) = b.pair().frexp()
  from_scaled_pair(a_fraction.mul(b_fraction), a_exponent + b_exponent)
}

fn div_at_limits(a: DoubleDouble, b: DoubleDouble) -> DoubleDouble {
  if not is_ordinary(a.high) or not is_ordinary(b.high) {
    return DoubleDouble.from_float(a.high / b.high)
  }

  (a_fraction, a_exponent) = a.pair().frexp()
  (b_fraction, b_exponent) = b.pair().frexp()
  from_scaled_pair(a_fraction.div(b_fraction), a_exponent - b_exponent)
}
