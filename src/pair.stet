// The steps that capture rounding errors, on bare pairs of floats. Nothing here looks out for
// overflow, infinities or the sign of zero. The public operations do that once, at their end.
//
// The order of the float operations is the whole point, so don't simplify them by algebra.

// Stands for high + low. It's *normalized* if high is the float nearest to that sum.
pub data Pair { high: F64, low: F64 }

// Whether a pair is at most `reach` in size, give or take a correction that's far smaller.
pub spec fn is_within(x: Pair, reach: F64) -> Bool {
  x.high.abs() <= reach and x.low.abs() <= reach * 1e-13
}

// Returns a + b exactly, normalized (Knuth).
pub inline fn two_sum(a: F64, b: F64) -> Pair {
  high = a + b
  b_share = high - a
  Pair { high, low: (a - (high - b_share)) + (b - b_share) }
}

// Like two_sum in half the steps, if `large` is zero or has at least the exponent of `small`
// (Dekker).
pub inline fn fast_two_sum(large: F64, small: F64) -> Pair {
  high = large + small
  Pair { high, low: small - (high - large) }
}

// Returns a * b exactly, normalized, unless the correction underflows.
pub inline fn two_product(a: F64, b: F64) -> Pair {
  high = a * b
  Pair { high, low: a.mul_add(b, -high) }
}

pub inline fn Pair.neg(self) -> Pair { Pair { high: -@high, low: -@low } }

// Multiplies by a power of two, which is exact unless a part leaves the range.
pub inline fn Pair.times_power(self, power: F64) -> Pair {
  Pair { high: @high * power, low: @low * power }
}

// Like times_power, by 2^n, which needn't itself be in range.
pub inline fn Pair.ldexp(self, n: Int) -> Pair { Pair { high: @high.ldexp(n), low: @low.ldexp(n) } }

// Splits a finite pair into a fraction and a power of two, as F64.frexp does for its leading float.
pub inline fn Pair.frexp(self) -> (Pair, Int) {
  (high, exponent) = @high.frexp()
  (Pair { high, low: @low.ldexp(-exponent) }, exponent)
}

// The operations below take normalized pairs and return one. Their bounds are on the relative
// error, in units of u² = 2^-106. Apart from div's, they're from Joldes, Muller and Popescu, "Tight
// and rigorous error bounds for basic building blocks of double-word arithmetic" (2017), and Muller
// and Rideau's formalization of it (2022).

// Within 3 u², however much cancels.
pub inline fn Pair.add(self, other: Pair) -> Pair {
  highs = two_sum(@high, other.high)
  lows = two_sum(@low, other.low)
  sum = fast_two_sum(highs.high, highs.low + lows.high)
  fast_two_sum(sum.high, lows.low + sum.low)
}

pub inline fn Pair.sub(self, other: Pair) -> Pair { @add(other.neg()) }

// Within 2 u².
pub inline fn Pair.add_float(self, x: F64) -> Pair {
  highs = two_sum(@high, x)
  fast_two_sum(highs.high, @low + highs.low)
}

// Within 4 u².
pub inline fn Pair.mul(self, other: Pair) -> Pair {
  highs = two_product(@high, other.high)
  crossed = @low.mul_add(other.high, @high.mul_add(other.low, @low * other.low))
  fast_two_sum(highs.high, highs.low + crossed)
}

// Within 2 u².
pub inline fn Pair.mul_float(self, x: F64) -> Pair {
  highs = two_product(@high, x)
  fast_two_sum(highs.high, @low.mul_add(x, highs.low))
}

// Within 11 u², unless the dividend is so small that the remainder underflows. The remainder's
// first step is exact, its other two cost 2 u² and 3 u², and the last division costs 3 u² for its
// rounding and 3 u² for leaving out the divisor's correction.
pub inline fn Pair.div(self, other: Pair) -> Pair {
  quotient = @high / other.high
  remainder = quotient.mul_add(-other.low, quotient.mul_add(-other.high, @high) + @low)
  fast_two_sum(quotient, remainder / other.high)
}

// Within 3 u², with the same exception as div.
pub inline fn Pair.div_float(self, x: F64) -> Pair {
  quotient = @high / x
  fast_two_sum(quotient, (quotient.mul_add(-x, @high) + @low) / x)
}

// Within 25/8 u², for a pair above zero, with the same exception as div. The bound is from Lefèvre
// and others, "Accurate calculation of Euclidean norms using double-word arithmetic" (2023).
pub inline fn Pair.sqrt(self) -> Pair {
  root = @high.sqrt()
  fast_two_sum(root, (root.mul_add(-root, @high) + @low) / (2.0 * root))
}

pub inline fn Pair.normalized(self) -> Pair { fast_two_sum(@high, @low) }

// Returns self * x + plus, where `plus` is zero or is at least the size of the product. That makes
// it much quicker than mul and add. The pairs needn't be quite normalized, and the answer isn't.
pub inline fn Pair.mul_add(self, x: Pair, plus: Pair) -> Pair {
  product = two_product(@high, x.high)
  sum = fast_two_sum(plus.high, product.high)
  crossed = @low.mul_add(x.high, @high.mul_add(x.low, product.low))
  Pair { high: sum.high, low: (crossed + plus.low) + sum.low }
}

// Returns the polynomial's value at an x so small that each term is far less than the one before.
// The terms from `rough_from` on only reach the correction, so plain floats are enough for them.
pub inline fn polynomial(x: Pair, coefficients: [Pair], rough_from: Size) -> Pair {
  require rough_from < coefficients.size

  last = coefficients.size - 1
  var rough = coefficients[last].high
  for i in reverse rough_from..last { rough = rough.mul_add(x.high, coefficients[i].high) }
  var sum = Pair { high: rough, low: 0.0 }
  for i in reverse 0..rough_from { sum = sum.mul_add(x, coefficients[i]) }
  sum
}
