// Exact fractions, and the pair that's nearest to one. They're slow, so they're kept off the paths
// that a simulation spends its time in.
import big { Integer }
import ./pair { Pair, fast_two_sum }

// It isn't kept in lowest terms.
pub data Ratio { numerator: Integer, denominator: Integer }

// Returns whole * base^exponent.
pub fn Ratio.from_scaled(whole: Integer, base: Int, exponent: Int) -> Ratio {
  one = Integer.from_int(1)
  count = exponent.abs()
  power = if base == 2 { one.shl(count) } else { Integer.from_int(base).pow(count) }
  if exponent < 0 { return Ratio { numerator: whole, denominator: power } }
  Ratio { numerator: whole.mul(power), denominator: one }
}

// Takes a finite float.
pub fn Ratio.from_float(x: F64) -> Ratio {
  (fraction, exponent) = x.frexp()
  Ratio.from_scaled(Integer.from_int(Int(fraction.ldexp(53))), 2, exponent - 53)
}

pub fn Ratio.add(self, other: Ratio) -> Ratio {
  Ratio {
    numerator: @numerator.mul(other.denominator).add(other.numerator.mul(@denominator)),
    denominator: @denominator.mul(other.denominator),
  }
}

pub fn Ratio.mul(self, other: Ratio) -> Ratio {
  Ratio {
    numerator: @numerator.mul(other.numerator),
    denominator: @denominator.mul(other.denominator),
  }
}

pub fn Ratio.reciprocal(self) -> Ratio {
  Ratio { numerator: @denominator, denominator: @numerator }
}

// Returns this divided by 10^exponent, and rounded to a whole number.
pub fn Ratio.in_units_of_ten_to(self, exponent: Int, rounding: Round) -> Integer {
  scaled = Ratio.from_scaled(@numerator, 10, -exponent)
  divisor = @denominator.mul(scaled.denominator)
  scaled.numerator.div_rounded(divisor, rounding) else panic("a denominator is never zero")
}

// Returns the nearest float, and the float nearest to what that leaves, normalized. Returns none if
// the first would be infinite.
pub fn Ratio.nearest_pair(self) -> Pair? {
  high = try @nearest_float()
  low = try @add(Ratio.from_float(-high)).nearest_float()

  // The correction may have rounded up to half a unit, which would tip the largest float over.
  fast_two_sum(high, if (high + low).is_finite() { low } else { low.nextafter(0.0) })
}

fn Ratio.nearest_float(self) -> F64? { @numerator.divide_to_float(@denominator) }
