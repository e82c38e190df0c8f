// Wrapping an angle. The angles that it reports are tested with the sine's, in trigonometry.tests.
import doubledouble { DoubleDouble, max_angle, pi, tau, zero }
import random
import ./bounds
import ./functions { true_pi, wrap_angle }
import ./real { closest_to, error, exact, integer }
import ./samples { draw, draw_around, is_same, nan, number }

fn is_in_range(x: DoubleDouble) -> Bool { exact(x).abs().compare(exact(pi)) <= 0 }

fn is_unchanged(a: DoubleDouble, b: DoubleDouble) -> Bool {
  a.high.bits() == b.high.bits() and a.low.bits() == b.low.bits()
}

// An answer at the wrong end of the range has an error of 2.
fn expect_wrapped(x: DoubleDouble) {
  wrapped = x.wrap_angle()
  if is_in_range(x) {
    expect is_unchanged(wrapped, x)
  } else {
    expect error(wrapped, wrap_angle(exact(x))) <= bounds.wrap_angle
  }

  expect is_in_range(wrapped)
  expect is_unchanged(wrapped.wrap_angle(), wrapped)
  expect is_same(x.neg().wrap_angle(), wrapped.neg())
}

test "wrapped angles have their known digits" {
  expect number(7.0).wrap_angle().to_fixed(28) == "0.7168146928204135230747132334"
  expect number(4.0).wrap_angle().to_fixed(28) == "-2.2831853071795864769252867666"
  expect number(-4.0).wrap_angle().to_fixed(28) == "2.2831853071795864769252867666"
  expect number(1e12).wrap_angle().to_fixed(28) == "-0.6576247591367864674792517289"
}

test "a tiny answer keeps its digits, and a turn is the true 2π" {
  expect number(710.0).wrap_angle().to_scientific(28) == "6.028870672810744259537883235e-5"
  expect tau.wrap_angle().to_scientific(28) == "5.989539619436679109283188536e-33"
}

test "an angle in the range comes back as the very same number, and NaN gives NaN" {
  x = each(pi, pi.neg(), number(3.0), number(1e-300), zero, zero.neg())
  expect is_unchanged(x.wrap_angle(), x)
  expect nan.wrap_angle().is_nan()
}

test "beside an odd multiple of π, the exact answer settles the end" {
  under = DoubleDouble.parse("9.42477796076937971538793014983")
  expect under.wrap_angle().to_fixed(25) == "3.1415926535897932384626434"
  over = DoubleDouble.parse("9.42477796076937971538793014984")
  expect over.wrap_angle().to_fixed(25) == "-3.1415926535897932384626434"
}

test "a phase that's wrapped at each of a million steps stays in the range, and doesn't drift" {
  step = DoubleDouble.parse("0.1")
  var phase = zero
  for _ in 0..1_000_000 {
    phase = phase.add(step).wrap_angle()
    expect phase.abs() <= pi
  }

  expect phase.to_fixed(22) == "3.1058362368812197340611"
}

test "angles of every size that's accepted are wrapped" (seed: u64) {
  var rng = random.new(seed)
  expect_wrapped(draw(edit rng, -1074, 0))
  expect_wrapped(draw(edit rng, 1, 4))
  expect_wrapped(draw(edit rng, 1, 48))
  high = 1e15 - 1.0 - F64(rng.below(1 << 51)) / 8.0
  expect_wrapped(draw_around(edit rng, high))
}

test "so is an angle at the limit" { expect_wrapped(each(max_angle, max_angle.sub_float(1e-300))) }

// Returns the number that's `count` floats further on in its correction.
fn stepped(x: DoubleDouble, count: Int) -> DoubleDouble {
  DoubleDouble.from_sum(x.high, x.low + F64(count).ldexp(x.low.frexp().1 - 53))
}

test "so are the nearest numbers to each early multiple of π/4, and so to the range's ends" {
  for eighths in 1..=240 {
    x = closest_to(true_pi.scaled(-2).mul(integer(eighths)))
    for count in -4..=4 { expect_wrapped(stepped(x, count)) }
  }
}

test "so are angles at every distance from any multiple of a quarter turn" (seed: u64) {
  var rng = random.new(seed)
  first = 1 + (rng.below(636_000_000_000_000) >> rng.below(50))
  for quarters in first..first + 4 {
    x = closest_to(true_pi.scaled(-1).mul(integer(quarters)))
    expect_wrapped(x)
    expect_wrapped(number(x.high))
    expect_wrapped(x.add(x.mul(draw(edit rng, -106, -85))))
    expect_wrapped(x.add(draw(edit rng, -85, -1)))
  }
}

// Continued fractions gave these counts. For each, some number is within 6e-33 of that many half
// turns, and for 29 it's within 2e-35.
test "so are the numbers that come unusually close to a multiple of π" {
  odd = [29, 11_129_021, 2_555_908_289, 517_037_453_535, 206_497_956_490_337]
  even = [50, 100, 5_111_816_578, 10_223_633_156, 2_068_149_814_140]
  for half_turns in odd[..] + even {
    multiple = true_pi.mul(integer(half_turns))
    numbers = [-1, 0, 1].map(count => stepped(closest_to(multiple), count))
    expect numbers.any(x => exact(x).sub(multiple).to_float().abs() < 6e-33)
    for x in numbers { expect_wrapped(x) }
  }
}
