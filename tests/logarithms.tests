import doubledouble { DoubleDouble, ln_10, ln_2, one, zero }
import random
import ./bounds
import ./functions { exp, ln, log1p, true_ln_10, true_ln_2 }
import ./real { decimal, error, exact, integer }
import ./samples { draw, draw_any, draw_around, infinity, is_like, landmarks, largest, number }

fn expect_accurate(x: DoubleDouble) {
  truth = ln(exact(x))
  expect error(x.ln(), truth) <= bounds.ln
  expect error(x.log2(), truth.div(true_ln_2)) <= bounds.log2
  expect error(x.log10(), truth.div(true_ln_10)) <= bounds.log10
}

test "logarithms keep their bounds over the whole range, and beside 1" (seed: u64) {
  var rng = random.new(seed)
  expect_accurate(draw_any(edit rng).abs())
  expect_accurate(draw(edit rng, -2, 1).abs())
  expect_accurate(draw(edit rng, -120, -2).add(one))
}

test "logarithms keep their bounds at each table entry, and halfway between two" {
  var rng = random.new(1)
  for n in 355..=730 { expect_accurate(draw_around(edit rng, F64(n) / 512.0)) }
}

test "logarithms keep their bounds at the ends of the range" {
  expect_accurate(each(largest, number(5e-324), DoubleDouble.from_sum(1.0, 5e-324)))
  expect error(largest.log1p(), log1p(exact(largest))) <= bounds.log1p
  expect number(5e-324).log1p() == number(5e-324)
}

test "log1p keeps its bound for everything above -1" (seed: u64) {
  var rng = random.new(seed)
  near_minus_one = draw(edit rng, -300, -2).abs().sub(one)
  for x in [draw_any(edit rng).abs(), draw(edit rng, -12, -2), near_minus_one] {
    expect error(x.log1p(), log1p(exact(x))) <= bounds.log1p
  }
}

// The digits here and below are from mpmath.
test "the logarithms of 2 and 10 that the tests work out have their known digits" {
  (worked_out, digits) = each(
    (true_ln_2, "0.69314718055994530941723212145817656807550013436025"),
    (true_ln_10, "2.3025850929940456840179914546843642076011014886288"),
  )

  expect worked_out.sub(decimal(digits)).abs().to_float() < 1e-49
}

test "logarithms have their known digits" {
  expect error(ln_10, true_ln_10) <= bounds.constant
  expect error(number(2.0).ln(), true_ln_2) <= bounds.ln
  expect error(number(1.25).ln(), decimal("0.2231435513142097557662950903098345033746"))
    <= bounds.ln
}

test "a power of the base gives its exponent exactly" {
  for n in -1074..=1023 { expect one.ldexp(n).log2() == DoubleDouble.from_int(n) }
  for n in -290..=308 {
    expect DoubleDouble.parse("1e{n}").log10() == DoubleDouble.from_int(n)
  }

  expect number(1000.0).sub_float(1e-25).log10().floor() == number(2.0)
}

test "powers keep their bound, into overflow and underflow" (seed: u64) {
  var rng = random.new(seed)
  for x in [draw_any(edit rng).abs(), draw(edit rng, -100, -2).add(one)] {
    if x == one { continue }
    y = draw(edit rng, -8, 9).div(x.ln())
    if not y.is_finite() { continue }
    exponent = exact(y).mul(ln(exact(x)))
    expect error(x.pow(y), exp(exponent)) <= bounds.pow(y, exponent.to_float())
  }
}

// Multiplying these out would lose far more than the bound allows.
test "a whole exponent past 1024 has the bound of any other" (seed: u64) {
  var rng = random.new(seed)
  for length in [11, 12, 16, 32, 63, 90] {
    x = draw(edit rng, -length - 8, -length).add(one)
    y = draw(edit rng, length - 1, length - 1).round()
    if y.high.abs() <= 1024.0 { continue }
    exponent = exact(y).mul(ln(exact(x)))
    expect error(x.pow(y), exp(exponent)) <= bounds.pow(y, exponent.to_float())
  }
}

test "a small whole power is exact" {
  expect number(2.0).pow(number(10.0)) == number(1024.0)
  expect number(-1.5).pow(number(3.0)) == number(-3.375)
}

test "a negative number's power has its sign from the exponent's last digit" {
  base = DoubleDouble.from_sum(-1.0, -1e-20)
  high = each(1e20, -1e20, 2000.0)
  for last in -3..=3 {
    y = DoubleDouble.from_sum(high, F64(last))
    size = base.abs().pow(y)
    expect base.pow(y) == if last % 2 == 0 { size } else { size.neg() }
  }

  expect base.pow(DoubleDouble.from_sum(3.0, 1e-40)).is_nan()
  expect base.pow(infinity) == infinity and base.pow(infinity.neg()) == zero
}

test "zeros, infinities and NaN come out as they do for floats" {
  for a in landmarks {
    x = number(a)
    expect is_like(x.ln(), a.ln()) and is_like(x.log1p(), a.log1p())
    expect is_like(x.log2(), a.log2()) and is_like(x.log10(), a.log10())
    for b in landmarks + [2001.0, -2001.0, 2000.0] { expect is_like(x.pow(number(b)), a.pow(b)) }
  }

  expect DoubleDouble.from_sum(-1.0, -1e-40).log1p().is_nan()
}
