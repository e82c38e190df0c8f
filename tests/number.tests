import doubledouble { DoubleDouble, one, zero }
import random
import ./real { exact, float }
import ./samples { draw, draw_any, draw_around, infinity, largest, nan, number }

test "the sum of two floats is held exactly" (a: F64, b: F64) {
  sum = DoubleDouble.from_sum(a, b)
  expect sum.high.bits() == (a + b).bits()
  if sum.is_finite() { expect float(a).add(float(b)).is_exactly(sum) }
}

test "a sum beside the largest float doesn't overflow on the way" {
  small = F64(-3).ldexp(970)
  expect float(small)
    .add(float(F64.max_value()))
    .is_exactly(DoubleDouble.from_sum(small, F64.max_value()))
}

// This works from the bits, and not from the type's own rule.
test "the correction is at most half a unit in the last place" (seed: u64) {
  var rng = random.new(seed)
  for _ in 0..20 {
    x = draw_any(edit rng).ldexp(-rng.below(60))
    unit = max(Int(x.high.abs().bits() >> 52), 1) - 1075
    expect float(x.low).abs().compare(float(0.5).scaled(unit)) <= 0
  }
}

test "numbers are ordered by their values" (seed: u64) {
  var rng = random.new(seed)
  for _ in 0..20 {
    x = draw_any(edit rng)
    y = if rng.chance(0.8) { draw_around(edit rng, x.high) } else { draw_any(edit rng) }
    order = exact(x).compare(exact(y))
    expect (x < y, x == y, x > y) == (order < 0, order == 0, order > 0)
  }
}

test "zeros, infinities and NaN compare as floats do" {
  expect zero.neg() == zero and not (zero.neg() < zero)
  expect infinity.neg() < largest.neg() and largest < infinity
  expect nan != nan and not (nan < one or nan >= one)
}

test "changing the sign and scaling by a power of two are exact" (seed: u64) {
  var rng = random.new(seed)
  x = draw(edit rng, -300, 300)
  n = rng.below(800) - 400
  expect exact(x).neg().is_exactly(x.neg()) and exact(x).abs().is_exactly(x.abs())
  expect exact(x).scaled(n).is_exactly(x.ldexp(n))
}

test "scaling past the range gives an infinity or a zero" {
  expect largest.ldexp(1) == infinity and one.ldexp(Int.max_value()) == infinity
  expect largest.ldexp(Int.min_value()) == zero
  expect number(-1.0).ldexp(-2000).high.bits() == F64(-0.0).bits()
}
