import doubledouble { DoubleDouble }
import random
import ./real { exact, float, integer }
import ./samples { draw, draw_around, infinity, is_like, landmarks, largest, nan, number }

fn expect_unchanged(n: i128) {
  if Int.of(n) is some(signed) {
    x = DoubleDouble.from_int(signed)
    expect integer(n).is_exactly(x) and x.to_int() == signed and x.to_u64() == u64.of(n)
    expect x.to_float() == F64(signed)
  }

  if u64.of(n) is some(unsigned) {
    x = DoubleDouble.from_u64(unsigned)
    expect integer(n).is_exactly(x) and x.to_u64() == unsigned and x.to_int() == Int.of(n)
    expect x.to_float() == F64(unsigned)
  }
}

test "a 64-bit integer converts in and back out unchanged" (seed: u64) {
  var rng = random.new(seed)
  for shift in 0..64 {
    n = i128(rng.next() >> shift)
    expect_unchanged(n)
    expect_unchanged(-n)
  }
}

// From 2^53 up, these have every remainder that a float rounds away, including the ties.
test "so does every integer near a power of two" {
  for power in [0, 31, 32, 33, 52, 53, 54, 55, 62, 63, 64] {
    for offset in -4100..=4100 {
      expect_unchanged((i128(1) << power) + offset)
      expect_unchanged(-(i128(1) << power) + offset)
    }
  }
}

test "a number that doesn't fit gives none, and a fraction is dropped first" {
  top = DoubleDouble.from_int(Int.max_value())
  bottom = DoubleDouble.from_int(Int.min_value())
  unsigned_top = DoubleDouble.from_u64(u64.max_value())
  expect top.add_float(0.9).to_int() == Int.max_value() and top.add_float(1.0).to_int() is none
  expect bottom.sub_float(0.9).to_int() == Int.min_value()
  expect bottom.sub_float(1.0).to_int() is none
  expect unsigned_top.add_float(0.9).to_u64() == u64.max_value()
  expect unsigned_top.add_float(1.0).to_u64() is none
  expect number(-0.9).to_u64() == 0 and number(-1.0).to_u64() is none
  expect DoubleDouble.from_sum(3.0, -1e-40).to_int() == 2
  for x in [nan, infinity, infinity.neg(), largest] {
    expect x.to_int() is none and x.to_u64() is none
  }
}

fn expect_rounded(x: DoubleDouble) {
  value = exact(x)
  sign = integer(value.sign())
  expect value.floor().is_exactly(x.floor())
  expect value.neg().floor().neg().is_exactly(x.ceil())
  expect value.abs().floor().mul(sign).is_exactly(x.trunc())
  expect value.abs().add(float(0.5)).floor().mul(sign).is_exactly(x.round())

  whole = value.abs().floor().mul(sign).floor().whole
  expect x.to_int() == whole.to_int()
  expect x.to_u64() == if whole.negative { none } else { whole.magnitude.to_u64() }
}

test "rounding to a whole number is exact" (seed: u64) {
  var rng = random.new(seed)
  for _ in 0..20 {
    expect_rounded(draw(edit rng, -3, 112))
    half = F64(rng.below(20) - 10) / 2.0
    expect_rounded(draw_around(edit rng, half))
  }
}

test "a half in the correction goes away from zero" {
  high = each(1e20, -1e20, 4_503_599_627_370_496.0)
  expect_rounded(DoubleDouble.from_sum(high, each(0.5, -0.5, 1.5, -1.5, 0.49999999999999994)))
}

test "the largest number is already whole" { expect_rounded(largest) }

test "zeros, infinities and NaN are rounded as floats are" {
  for a in landmarks {
    x = number(a)
    expect is_like(x.floor(), a.floor()) and is_like(x.ceil(), a.ceil())
    expect is_like(x.trunc(), a.trunc()) and is_like(x.round(), a.round())
  }
}
