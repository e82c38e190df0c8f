// Exact fractions, and the pair that's nearest to one. They're slow, so they're kept off the paths
// that a simulation spends its time in.
import big { Integer }
import ./pair { Pair, fast_two_sum }

// It isn't kept in lowest terms.
pub type Ratio { numerator: Integer, denominator: Integer } where not denominator.is_zero()

// This has room for one place for each digit of the longest text.
pub type Exponent = Int where -(1 << 50) <= it <= 1 << 50
pub type Positive = Int where it > 0

pub fn fraction(numerator: Int, denominator: Positive) -> Ratio {
  Ratio { numerator: Integer.from_int(numerator), denominator: Integer.from_int(denominator) }
}

// Returns whole * base^exponent.
pub fn Ratio.from_scaled(whole: Integer, base: Positive, exponent: Exponent) -> Ratio {
  one = Integer.from_int(1)
  count = exponent.abs()
  power = if base == 2 { one.shl(count) } else { Integer.from_int(base).pow(count) }
  if exponent < 0 { return Ratio { numerator: whole, denominator: power } }
  Ratio { numerator: whole.mul(power), denominator: one }
}

pub fn Ratio.from_float(x: F64) -> Ratio {
  proved require x.is_finite()

  (mantissa, exponent) = x.frexp()
  prove mantissa.abs() <= 1.0
  Ratio.from_scaled(Integer.from_int(Int(mantissa * F64(1 << 53))), 2, exponent - 53)
}

pub fn Ratio.add(self, other: Ratio) -> Ratio {
  Ratio {
    numerator: @numerator.mul(other.denominator).add(other.numerator.mul(@denominator)),
    denominator: @denominator.mul(other.denominator),
  }
}

pub fn Ratio.mul(self, other: Ratio) -> Ratio {
  Ratio {
    numerator: @numerator.mul(other.numerator),
    denominator: @denominator.mul(other.denominator),
  }
}

pub fn Ratio.reciprocal(self) -> Ratio {
  require not @numerator.is_zero()

  Ratio { numerator: @denominator, denominator: @numerator }
}

// Returns this divided by 10^exponent, and rounded to a whole number.
pub fn Ratio.in_units_of_ten_to(self, exponent: Exponent, rounding: Round) -> Integer {
  scaled = Ratio.from_scaled(@numerator, 10, -exponent)
  divisor = @denominator.mul(scaled.denominator)
  scaled.numerator.div_rounded(divisor, rounding) else never
}

// Returns the nearest float, and the float nearest to what that leaves, normalized. An overflow
// gives an infinity.
pub fn Ratio.nearest_pair(self) -> Pair {
  high = @nearest_float()
  if not high.is_finite() { return Pair { high, low: 0.0 } }
  low = @add(Ratio.from_float(-high)).nearest_float()

  // The correction may have rounded up to half a unit, which would tip the largest float over.
  fast_two_sum(high, if (high + low).is_finite() { low } else { low.nextafter(0.0) })
}

pub fn Ratio.nearest_float(self) -> F64 {
  if @numerator.divide_to_float(@denominator) is some(x) { return x }
  if @numerator.negative == @denominator.negative { F64.infinity() } else { -F64.infinity() }
}
