// The steps that capture rounding errors, on bare pairs of floats. Nothing here looks out for
// overflow, infinities or the sign of zero. The public operations do that once, at their end.
//
// The order of the float operations is the whole point, so don't simplify them by algebra.

// Stands for high + low. It's *normalized* if high is the float nearest to that sum.
pub data Pair { high: F64, low: F64 }

// Returns a + b exactly, normalized (Knuth).
pub inline fn two_sum(a: F64, b: F64) -> Pair {
  high = a + b
  b_share = high - a
  Pair { high, low: (a - (high - b_share)) + (b - b_share) }
}

// Like two_sum in half the steps, if `large` is zero or has at least the exponent of `small`
// (Dekker).
pub inline fn fast_two_sum(large: F64, small: F64) -> Pair {
  high = large + small
  Pair { high, low: small - (high - large) }
}

// Returns a * b exactly, normalized, unless the correction underflows.
pub inline fn two_product(a: F64, b: F64) -> Pair {
  high = a * b
  Pair { high, low: a.mul_add(b, -high) }
}
