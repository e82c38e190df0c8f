import doubledouble { AngleTooLarge, DoubleDouble, half_pi, max_angle, one, pi, tau, zero }
import random
import ./bounds
import ./functions { cos, sin, true_pi }
import ./real { closest_to, decimal, error, exact, integer }
import ./samples { draw, draw_around, infinity, is_like, largest, nan, number }

fn expect_accurate(x: DoubleDouble) {
  (sine, cosine) = (sin(exact(x)), cos(exact(x)))
  expect error(x.sin(), sine) <= bounds.sin
  expect error(x.cos(), cosine) <= bounds.cos
  expect error(x.tan(), sine.div(cosine)) <= bounds.tan
  expect x.sin_cos() == (x.sin(), x.cos())
  expect x.neg().sin_cos() == (x.sin().neg(), x.cos())
  expect x.sin().abs() <= one and x.cos().abs() <= one
}

test "the bounds hold for angles of every size that's accepted" (seed: u64) {
  var rng = random.new(seed)
  expect_accurate(draw(edit rng, -10, 4))
  expect_accurate(draw(edit rng, 0, 48))
  expect_accurate(draw(edit rng, -1074, -10))
  high = 1e15 - 1.0 - F64(rng.below(1 << 51)) / 8.0
  expect_accurate(draw_around(edit rng, high))
}

test "the bounds hold at each table entry, and halfway between two" {
  var rng = random.new(1)
  for n in 0..=410 { expect_accurate(draw_around(edit rng, F64(n) / 256.0)) }
}

test "the bounds hold at and beside multiples of a quarter turn" (seed: u64) {
  var rng = random.new(seed)
  quarters = 1 + (rng.below(636_000_000_000_000) >> rng.below(50))
  x = closest_to(true_pi.scaled(-1).mul(integer(quarters)))
  expect_accurate(x)
  expect_accurate(number(x.high))
  expect_accurate(x.add(x.mul(draw(edit rng, -106, -85))))
}

test "an angle at the limit has a sine, and anything larger is reported" {
  expect_accurate(max_angle)
  expect_accurate(max_angle.sub_float(1e-300))
  size =
    each(max_angle.add_float(5e-324), number(1.1e15), number(1e16), number(1e22), largest, infinity)
  angle = size.mul_float(each(1.0, -1.0))
  expect angle.sin() fails AngleTooLarge { .. }
  expect angle.cos() fails AngleTooLarge { .. }
  expect angle.sin_cos() fails AngleTooLarge { .. }
  expect angle.tan() fails AngleTooLarge { .. }
  expect angle.wrap_angle() fails AngleTooLarge { .. }
}

// Returns the report that sin, cos, tan, sin_cos and wrap_angle all give.
fn report(angle: DoubleDouble) -> Text {
  text = "{angle.sin()}" catch problem { "{problem}" }
  expect ("{angle.cos()}" catch problem { "{problem}" }) == text
  expect ("{angle.tan()}" catch problem { "{problem}" }) == text
  expect ("{angle.sin_cos()}" catch problem { "{problem}" }) == text
  expect ("{angle.wrap_angle()}" catch problem { "{problem}" }) == text
  text
}

const why = "radians is too large to reduce accurately (the limit is 1000000000000000)"

test "the report gives the angle's leading float and the limit" {
  expect report(number(-1e22)) == "an angle of -1e+22 {why}"
  expect report(number(1e300)) == "an angle of 1e+300 {why}"
  expect report(DoubleDouble.from_sum(1e15, 0.125)) == "an angle of 1000000000000000.1 {why}"
}

test "the report shows that an angle just past the limit is past it" {
  above = DoubleDouble.from_sum(1e15, 0.03125)
  expect report(above) == "an angle just past 1000000000000000 {why}"
  below = DoubleDouble.from_sum(-1e15, -1e-300)
  expect report(below) == "an angle just past -1000000000000000 {why}"
}

// This reads the report as a user would, and tries the angle that it names.
fn expect_short_and_true(angle: DoubleDouble) {
  text = report(angle)
  expect text.size <= 120 and text.ends_with(why)
  words = text.trim_suffix(why).words().list()
  named = DoubleDouble.read_saved(words[words.size - 1]) else panic("{text} names no angle")
  expect named.high == angle.high
  if text.starts_with("an angle just past ") {
    expect named.abs() == max_angle and angle.abs() > named.abs()
  } else {
    expect text.starts_with("an angle of ")
    expect named.sin() fails AngleTooLarge { .. }
  }
}

test "a report is short, and never names an accepted angle as the refused one" (seed: u64) {
  var rng = random.new(seed)
  sign = each(1.0, -1.0)
  expect_short_and_true(draw(edit rng, 50, 1023))
  for steps in 0..4 {
    angle = draw_around(edit rng, 1e15 + F64(steps) / 8.0)
    if angle > max_angle { expect_short_and_true(angle.mul_float(sign)) }
  }
}

test "that holds at both ends of the angles that are refused" {
  size = each(max_angle.add_float(5e-324), max_angle.add_float(0.0625), largest, infinity)
  expect_short_and_true(size.mul_float(each(1.0, -1.0)))
}

test "the failure holds the whole angle" {
  angle = DoubleDouble.from_sum(1e15, 0.03125)
  expect (angle.cos() catch problem { problem.angle }) == angle
}

// The digits are from mpmath.
test "sines and cosines have their known digits" {
  expect error(pi, true_pi) <= bounds.constant and tau == pi.add(pi) and pi == half_pi.add(half_pi)
  expect error(one.cos(), decimal("0.5403023058681397174009366074429766037323")) <= bounds.cos
  expect error(max_angle.sin(), decimal("0.8582727931702358355238863908484066466002")) <= bounds.sin
  expect error(pi.sin(), decimal("-2.994769809718339554641594267875450189973e-33")) <= bounds.sin
}

test "zeros and NaN come out as they do for floats" {
  x = each(zero, zero.neg(), nan)
  expect is_like(x.sin(), x.high.sin()) and is_like(x.cos(), x.high.cos())
  expect is_like(x.tan(), x.high.tan())
}
