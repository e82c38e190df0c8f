// Whole numbers: converting to and from them, and rounding to them. All of this is exact.

part of doubledouble

const two_to_32 = 4_294_967_296.0
const two_to_64 = two_to_32 * two_to_32

// Exact for every Int.
pub fn DoubleDouble.from_int(n: Int) -> DoubleDouble {
  tested claim result.to_int() == n

  from_halves(n >> 32, u32.wrap(n))
}

// Exact for every u64.
pub fn DoubleDouble.from_u64(n: u64) -> DoubleDouble {
  tested claim result.to_u64() == n

  from_halves(Int(n >> 32), u32.wrap(n))
}

// Drops the fraction, as F64.to_int does. Returns none for NaN, or if the rest doesn't fit.
pub fn DoubleDouble.to_int(self) -> Int? { Int.of(try @whole_part()) }

// Drops the fraction, so -0.9 gives 0. Returns none for NaN, or if the rest doesn't fit.
pub fn DoubleDouble.to_u64(self) -> u64? { u64.of(try @whole_part()) }

// Rounds down to a whole number. Exact.
pub fn DoubleDouble.floor(self) -> DoubleDouble {
  // The correction is too small to carry a leading float that has a fraction past a whole number.
  high = @high.floor()
  if high != @high or @low == 0.0 { return DoubleDouble.from_float(high) }
  from_pair(fast_two_sum(high, @low.floor()))
}

// Rounds up to a whole number. Exact.
pub fn DoubleDouble.ceil(self) -> DoubleDouble { @neg().floor().neg() }

// Rounds toward zero. Exact.
pub fn DoubleDouble.trunc(self) -> DoubleDouble {
  if @has_minus_sign() { @ceil() } else { @floor() }
}

// Rounds to the nearest whole number, with halves going away from zero. Exact.
pub fn DoubleDouble.round(self) -> DoubleDouble {
  if @has_minus_sign() { round_half_up(@neg()).neg() } else { round_half_up(self) }
}

// Takes a number that isn't negative.
fn round_half_up(x: DoubleDouble) -> DoubleDouble {
  high = x.high.round()
  if high == x.high {
    return from_pair(fast_two_sum(high, x.low.round_half_ceiling()))
  }

  is_just_under_half = high - x.high == 0.5 and x.low < 0.0
  DoubleDouble.from_float(if is_just_under_half { high - 1.0 } else { high })
}

// Returns upper * 2^32 + lower. Each half fits in a float, so nothing is rounded.
fn from_halves(upper: Int, lower: u32) -> DoubleDouble {
  from_pair(fast_two_sum(F64(upper) * two_to_32, F64(lower)))
}

// Returns none if the number is past every 64-bit integer. The parts are added as i128s, because
// the leading float of the largest Int or u64 is itself one too large for that type.
fn DoubleDouble.whole_part(self) -> i128? {
  whole = @trunc()
  if whole.high.abs() <= two_to_64 { i128(whole.high) + i128(whole.low) } else { none }
}
