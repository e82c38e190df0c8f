// Random numbers that lean toward the bit patterns where rounding goes wrong.
import doubledouble { DoubleDouble }
import random { Rng }

pub const infinity = DoubleDouble.from_float(F64.infinity())
pub const nan = DoubleDouble.from_float(F64.nan())
pub const largest = DoubleDouble.from_sum(F64.max_value(), F64(2).powi(970).nextafter(0.0))

pub fn number(x: F64) -> DoubleDouble { DoubleDouble.from_float(x) }

// Returns a float of either sign, whose size is from 2^exponent up to twice that.
pub fn draw_float(edit rng: Rng, exponent: Int) -> F64 {
  fraction = match rng.below(8) {
    0 => rng.below(4)
    1 => (1 << 52) - 1 - rng.below(4)
    2 => rng.below(256) << 44
    3 => rng.below(1 << 46)
    else => rng.below(1 << 52)
  }

  size = F64((1 << 52) + fraction).ldexp(exponent - 52)
  if rng.chance(0.5) { size } else { -size }
}

// Returns `high` with a correction, which is usually about as large as one can be.
pub fn draw_around(edit rng: Rng, high: F64) -> DoubleDouble {
  half_unit = high.frexp().1 - 54
  gap = rng.below(200)
  low = match rng.below(8) {
    0 => 0.0
    1 => draw_float(edit rng, 0).sign().ldexp(half_unit)
    2 => draw_float(edit rng, half_unit - 1 - gap)
    else => draw_float(edit rng, half_unit - 1 - gap % 2)
  }

  sum = DoubleDouble.from_sum(high, low)
  if sum.is_finite() { sum } else { number(high) }
}

// Returns a number of either sign, with a binary exponent from `least` to `most`.
pub fn draw(edit rng: Rng, least: Int, most: Int) -> DoubleDouble {
  exponent = least + rng.below(most - least + 1)
  high = draw_float(edit rng, exponent)
  draw_around(edit rng, high)
}

// Returns a finite number that isn't zero, and is often at one end of the range.
pub fn draw_any(edit rng: Rng) -> DoubleDouble {
  match rng.below(6) {
    0 => draw(edit rng, -1074, -940)
    1 => draw(edit rng, 1020, 1023)
    2 => draw(edit rng, -1074, 1023)
    else => draw(edit rng, -60, 60)
  }
}

// The floats at which functions have special cases.
pub const landmarks: List<F64> = [
  0.0,
  -0.0,
  1.0,
  -1.0,
  2.0,
  -2.0,
  0.5,
  -0.5,
  3.0,
  -3.0,
  F64.infinity(),
  -F64.infinity(),
  F64.nan(),
]

// Like ==, but the two zeros differ, and NaN is the same as NaN.
pub fn is_same(a: DoubleDouble, b: DoubleDouble) -> Bool {
  if a.is_nan() { b.is_nan() } else { a.high.bits() == b.high.bits() and a.low == b.low }
}

// Whether an answer is the same zero, infinity or NaN as a float's, or else is close to it.
pub fn is_like(answer: DoubleDouble, plain: F64) -> Bool {
  if plain == 0.0 or not plain.is_finite() {
    return answer.high.bits() == plain.bits() and answer.low == 0.0
  }

  (answer.high - plain).abs() <= 1e-15 * plain.abs()
}
