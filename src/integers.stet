// Whole numbers: converting to and from them, and rounding to them. All of this is exact.

part of doubledouble

// Exact for every Int.
pub inline fn DoubleDouble.from_int(n: Int) -> DoubleDouble {
  claim result.to_int() == n

  from_size(u64(i128(n).abs()), n < 0)
}

// Exact for every u64.
pub inline fn DoubleDouble.from_u64(n: u64) -> DoubleDouble {
  claim result.to_u64() == n

  from_size(n, false)
}

// Drops the fraction, as F64.to_int does. Returns none for NaN, or if the rest doesn't fit.
pub fn DoubleDouble.to_int(self) -> Int? { Int.of(try @whole_part()) }

// Drops the fraction, so -0.9 gives 0. Returns none for NaN, or if the rest doesn't fit.
pub fn DoubleDouble.to_u64(self) -> u64? { u64.of(try @whole_part()) }

// Rounds down to a whole number. Exact.
pub fn DoubleDouble.floor(self) -> DoubleDouble {
  // The correction is too small to carry a leading float that has a fraction past a whole number.
  high = @high.floor()
  if high != @high or @low == 0.0 { return DoubleDouble.from_float(high) }
  from_pair(fast_two_sum(high, @low.floor()))
}

// Rounds up to a whole number. Exact.
pub fn DoubleDouble.ceil(self) -> DoubleDouble { @neg().floor().neg() }

// Rounds toward zero. Exact.
pub fn DoubleDouble.trunc(self) -> DoubleDouble {
  if @has_minus_sign() { @ceil() } else { @floor() }
}

// Rounds to the nearest whole number, with halves going away from zero. Exact.
pub fn DoubleDouble.round(self) -> DoubleDouble {
  if @has_minus_sign() { round_half_up(@neg()).neg() } else { round_half_up(self) }
}

// Takes a number that isn't negative.
fn round_half_up(x: DoubleDouble) -> DoubleDouble {
  high = x.high.round()
  if high == x.high {
    return from_pair(fast_two_sum(high, x.low.round_half_ceiling()))
  }

  is_just_under_half = high - x.high == 0.5 and x.low < 0.0
  DoubleDouble.from_float(if is_just_under_half { high - 1.0 } else { high })
}

inline fn from_size(size: u64, is_negative: Bool) -> DoubleDouble {
  if size >= two_to_53 { return from_large_size(size, is_negative) }
  DoubleDouble.from_float(F64(if is_negative { -Int(size) } else { Int(size) }))
}

// The leading float is the nearest one, and the correction is the small integer that it leaves.
fn from_large_size(size: u64, is_negative: Bool) -> DoubleDouble {
  require size >= two_to_53

  claim result.whole_part() == if is_negative { -i128(size) } else { i128(size) }

  (bits, rest) = whole_floats.nearest_to(size)
  high = F64.from_bits(bits | (u64(is_negative) << 63))
  low = F64(if is_negative { -rest } else { rest })
  prove rest.abs() <= 1024
  prove high.abs().bits() == bits
  prove (high < 0.0) == is_negative
  prove low.abs() <= 2048.0
  prove Int(low) == if is_negative { -rest } else { rest }
  prove whole_floats.is_rounded_whole(high, low)
  DoubleDouble { high, low }
}

// Returns none if the number is past every 64-bit integer. The parts are added as i128s, because
// the leading float of the largest Int or u64 is itself one too large for that type.
fn DoubleDouble.whole_part(self) -> i128? {
  leading = try whole_floats.truncated(@high)
  prove @high.abs() <= two_to_64
  prove @low.abs() <= 4096.0
  sum = leading + Int(@low)

  // A fraction in the correction matters if it takes a whole leading float toward zero.
  is_just_short =
    F64(Int(@low)) != @low and @high.floor() == @high and (@low < 0.0) != (@high < 0.0)
  if not is_just_short { sum } else if @high < 0.0 { sum + 1 } else { sum - 1 }
}
