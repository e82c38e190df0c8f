// Numbers held as the sum of two floats, which gives about 31 decimal digits.
//
// **Errors.** Each operation's comment bounds its *relative error*: the distance from the exact
// answer for the arguments as they're held, divided by the size of that answer. Unless the comment
// gives a range, the bound is for all finite arguments whose answer doesn't overflow. Nothing finer
// than 5e-324 can be held, so every bound allows a further absolute error of 2e-323. That only
// matters for answers smaller than about 1e-290.
//
// **Limits.** Infinities, NaN and the sign of zero come and go as they do for an F64.

pub module

// No DoubleDouble, float or text can crash or hang a caller.
must not panic
must terminate

part src/arithmetic, src/integers, src/reading, src/printing, src/saving
part src/roots, src/exponentials, src/logarithms, src/trigonometry
part src/inverse_trigonometry, src/odd_series
part src/totals, src/lists, src/tallies
part src/proofs/orders, src/proofs/slopes

import big { Integer, power }
import bytes { Bytes }
import csv
import format { Reader, Writer }
import json { Json }
import ./src/constants { inverse_factorial, pieces }
import ./src/fixed_point { FixedPoint, smallest_floats, unit_exponent }
import ./src/pair { Pair, fast_two_sum, is_within, polynomial, two_product, two_sum }
import ./src/ratio { Exponent, Positive, Ratio, fraction }
import ./src/whole_floats { two_to_53, two_to_64 }

// The number high + low, where `high` is the leading float and `low` is its correction.
//
// Adding the correction to the leading float doesn't change it, which means that the correction is
// at most half a unit in its last place. So each number has just one form, and comparing the fields
// in order compares the numbers. An infinity or a NaN is in `high`, and has no correction.
//
// `is_rounded_whole` allows no further numbers. It's the same rule in integers, which is the form
// that can be proved of a converted Int or u64.
pub type DoubleDouble { pub readonly high: F64, pub readonly low: F64 }
  where if high.is_finite() {
    high + low == high or whole_floats.is_rounded_whole(high, low)
  } else {
    low == 0.0
  }

DoubleDouble is Ordered

pub const zero: DoubleDouble = DoubleDouble.from_float(0.0)
pub const one: DoubleDouble = DoubleDouble.from_float(1.0)

// Returns exactly the float's value. The float 0.1 is only within 6e-18 of a tenth, so use `parse`
// for a decimal fraction.
pub inline fn DoubleDouble.from_float(x: F64) -> DoubleDouble { DoubleDouble { high: x, low: 0.0 } }

// Returns exactly a + b, for two floats of any sizes and in either order, unless it overflows.
pub fn DoubleDouble.from_sum(a: F64, b: F64) -> DoubleDouble {
  // two_sum can overflow on the way to a finite sum, and fast_two_sum can't.
  from_pair(if a.abs() >= b.abs() { fast_two_sum(a, b) } else { fast_two_sum(b, a) })
}

// Returns the nearest float.
pub inline fn DoubleDouble.to_float(self) -> F64 { @high }

pub inline fn DoubleDouble.is_finite(self) -> Bool { @high.is_finite() }

pub inline fn DoubleDouble.is_nan(self) -> Bool { @high.is_nan() }

// Exact.
pub inline fn DoubleDouble.neg(self) -> DoubleDouble { from_pair(@pair().neg()) }

// Exact.
pub inline fn DoubleDouble.abs(self) -> DoubleDouble {
  if @has_minus_sign() { @neg() } else { self }
}

// Returns this number times 2^n. It's exact unless a part overflows or underflows.
pub fn DoubleDouble.ldexp(self, n: Int) -> DoubleDouble { from_scaled_pair(@pair(), n) }

// This is true of -0 too.
inline fn DoubleDouble.has_minus_sign(self) -> Bool { F64(1).copysign(@high) < 0.0 }

inline fn DoubleDouble.pair(self) -> Pair { Pair { high: @high, low: @low } }

// Returns high + low as an exact fraction.
fn exact_value(x: DoubleDouble) -> Ratio {
  proved require x.is_finite()

  Ratio.from_float(x.high).add(Ratio.from_float(x.low))
}

// Takes a normalized pair, or one that has overflowed. Every step ends with a sum that normalizes,
// but the prover can't follow a rounding that's exact, so that's tested here. A slip would give
// NaN, which no caller takes for an answer, and which doesn't end the caller's program.
inline fn from_pair(pair: Pair) -> DoubleDouble {
  if not pair.high.is_finite() { return DoubleDouble.from_float(pair.high) }
  if pair.high + pair.low != pair.high { return DoubleDouble.from_float(F64.nan()) }
  DoubleDouble { high: pair.high, low: pair.low }
}

// Returns a normalized pair times 2^n.
inline fn from_scaled_pair(pair: Pair, n: Int) -> DoubleDouble {
  high = pair.high.ldexp(n)
  if not is_ordinary(high) { return DoubleDouble.from_float(high) }

  // A correction that underflows can round up to half a unit, so the pair is normalized again.
  from_pair(fast_two_sum(high, pair.low.ldexp(n)))
}

// Whether a float is finite and isn't zero.
inline fn is_ordinary(x: F64) -> Bool { 0.0 < x.abs() <= F64.max_value() }
