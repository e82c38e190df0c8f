import doubledouble { DoubleDouble, half_pi, one, pi, zero }
import random
import ./bounds
import ./functions { acos, asin, atan, atan2 }
import ./real { decimal, error, exact }
import ./samples { draw, draw_any, draw_around, is_like, landmarks, largest, number }

fn expect_angle(y: DoubleDouble, x: DoubleDouble) {
  expect error(y.atan2(x), atan2(exact(y), exact(x))) <= bounds.atan2
  expect y.atan2(x).abs() <= pi
}

test "atan2 keeps its bound in every direction and at every distance" (seed: u64) {
  var rng = random.new(seed)
  y = draw_any(edit rng)
  expect_angle(y, draw_any(edit rng))
  expect error(y.atan(), atan(exact(y))) <= bounds.atan

  x = y.mul(draw(edit rng, -9, 9))
  if x.is_finite() and x != zero { expect_angle(y, x) }
}

test "atan2 keeps its bound at each table entry, and halfway between two" {
  var rng = random.new(1)
  for n in 1..=256 { expect_angle(draw_around(edit rng, F64(n)), number(256.0)) }
}

test "atan2 keeps its bound at the ends of the range" {
  edges = [largest, largest.neg(), number(5e-324), number(-1.5e-323), one]
  for y in edges {
    for x in edges { expect_angle(y, x) }
  }
}

fn expect_arcs(x: DoubleDouble) {
  expect error(x.acos(), acos(exact(x))) <= bounds.acos
  expect error(x.asin(), asin(exact(x))) <= bounds.asin
}

test "asin and acos keep their bounds, even beside 1 and -1" (seed: u64) {
  var rng = random.new(seed)
  near_one = one.sub(draw(edit rng, -150, -2).abs())
  for x in [draw(edit rng, -8, -1), draw(edit rng, -1074, -8), near_one, near_one.neg()] {
    if x.abs() < one { expect_arcs(x) }
  }
}

test "asin and acos end exactly at 1 and -1" {
  expect one.asin() == half_pi and one.acos() == zero and one.neg().acos() == pi
  expect_arcs(DoubleDouble.from_sum(1.0, -5e-324))
  outside = DoubleDouble.from_sum(1.0, 5e-324).mul_float(each(1.0, -1.0, 1e308))
  expect outside.asin().is_nan() and outside.acos().is_nan()
}

// The digits are from mpmath.
test "an arctangent has its known digits" {
  expect error(
    number(3.0).atan2(number(-4.0)),
    decimal("2.498091544796508851659834154562180246156"),
  ) <= bounds.atan2
}

test "zeros, infinities and NaN come out as they do for floats" {
  for a in landmarks {
    x = number(a)
    expect is_like(x.atan(), a.atan()) and is_like(x.asin(), a.asin())
    expect is_like(x.acos(), a.acos())
    for b in landmarks { expect is_like(x.atan2(number(b)), a.atan2(b)) }
  }
}
