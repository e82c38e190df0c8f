// The plain arithmetic that the package is judged by. It works on big integers, and shares no code
// with the package.
import big { Integer }
import doubledouble { DoubleDouble }
import ./bounds

// How many bits are kept by the operations that can't be exact.
pub const precision = 320

// The number whole * 2^exponent.
pub data Real { whole: Integer, exponent: Int }

pub fn integer(n: i128) -> Real { Real { whole: Integer.from_i128(n), exponent: 0 } }

pub fn float(x: F64) -> Real {
  (fraction, exponent) = x.frexp()
  whole = fraction.ldexp(53).to_int() else panic("{x} isn't finite")
  integer(whole).scaled(exponent - 53)
}

pub fn exact(x: DoubleDouble) -> Real { float(x.high).add(float(x.low)) }

pub fn Real.scaled(self, n: Int) -> Real { Real { whole: @whole, exponent: @exponent + n } }

pub fn Real.neg(self) -> Real { Real { whole: @whole.neg(), exponent: @exponent } }

pub fn Real.abs(self) -> Real { Real { whole: @whole.abs(), exponent: @exponent } }

pub fn Real.sign(self) -> Int { @whole.sign() }

pub fn Real.add(self, other: Real) -> Real {
  exponent = min(@exponent, other.exponent)
  whole = @whole.shl(@exponent - exponent).add(other.whole.shl(other.exponent - exponent))
  Real { whole, exponent }
}

pub fn Real.sub(self, other: Real) -> Real { @add(other.neg()) }

pub fn Real.mul(self, other: Real) -> Real {
  Real { whole: @whole.mul(other.whole), exponent: @exponent + other.exponent }
}

pub fn Real.compare(self, other: Real) -> Int { @sub(other).sign() }

pub fn Real.is_exactly(self, x: DoubleDouble) -> Bool { @compare(exact(x)) == 0 }

pub fn Real.div(self, other: Real) -> Real {
  shift = max(precision + other.whole.magnitude.bit_length() - @whole.magnitude.bit_length(), 0)
  division = @whole.shl(shift).div_rem_truncated(other.whole) else panic("division by zero")
  Real { whole: division.quotient, exponent: @exponent - other.exponent - shift }
}

// Keeps the leading `bits` bits.
pub fn Real.shortened(self, bits: Int = precision) -> Real {
  extra = max(@whole.magnitude.bit_length() - bits, 0)
  Real { whole: @whole.shr(extra), exponent: @exponent + extra }
}

pub fn Real.to_float(self) -> F64 {
  short = @shortened(62)
  F64(short.whole.to_int() else panic("62 bits fit in an Int")).ldexp(short.exponent)
}

pub fn closest_to(x: Real) -> DoubleDouble {
  high = x.to_float()
  DoubleDouble.from_sum(high, x.sub(float(high)).to_float())
}

// Returns the relative error of an answer, as the documentation defines it: after the absolute
// error that's allowed for underflow. An infinity stands for any number that overflows.
pub fn error(answer: DoubleDouble, truth: Real) -> F64 {
  if answer.is_nan() { return F64.infinity() }
  distance = if answer.is_finite() {
    exact(answer).sub(truth).abs().sub(float(bounds.underflow))
  } else {
    overflow = float(F64.max_value()).add(integer(1).scaled(970))
    if answer.high > 0.0 { overflow.sub(truth) } else { overflow.add(truth) }
  }

  if distance.sign() <= 0 { return 0.0 }
  if truth.sign() == 0 { F64.infinity() } else { distance.div(truth.abs()).to_float() }
}

pub fn Real.floor(self) -> Real {
  whole = if @exponent >= 0 { @whole.shl(@exponent) } else { @whole.shr(-@exponent) }
  Real { whole, exponent: 0 }
}

// Reads a number such as "-1.25e-3".
pub fn decimal(text: Str) -> Real {
  (mantissa, power) = text.cut('e')
  (whole, fraction) = mantissa.cut('.')
  digits = Integer.parse_decimal("{whole}{fraction else ""}") else panic("{text} has bad digits")
  written = (power else "0").to_int() else panic("{text} has a bad exponent")
  exponent = written - (fraction else "").size
  scale = Real { whole: Integer.from_int(10).pow(exponent.abs()), exponent: 0 }
  unscaled = Real { whole: digits, exponent: 0 }
  if exponent >= 0 { unscaled.mul(scale) } else { unscaled.div(scale) }
}
