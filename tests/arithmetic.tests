import doubledouble { DoubleDouble, one, zero }
import random
import ./bounds
import ./real { error, exact, float }
import ./samples { draw, draw_any, draw_around, infinity, is_like, landmarks, largest, number }

fn expect_accurate(x: DoubleDouble, y: DoubleDouble) {
  expect error(x.add(y), exact(x).add(exact(y))) <= bounds.add
  expect error(x.sub(y), exact(x).sub(exact(y))) <= bounds.sub
  expect error(x.mul(y), exact(x).mul(exact(y))) <= bounds.mul
  expect error(x.div(y), exact(x).div(exact(y))) <= bounds.div

  expect error(x.add_float(y.high), exact(x).add(float(y.high))) <= bounds.add_float
  expect error(x.sub_float(y.high), exact(x).sub(float(y.high))) <= bounds.sub_float
  expect error(x.mul_float(y.high), exact(x).mul(float(y.high))) <= bounds.mul_float
  expect error(x.div_float(y.high), exact(x).div(float(y.high))) <= bounds.div_float
}

test "arithmetic keeps its bounds over the whole range" (seed: u64) {
  var rng = random.new(seed)
  for _ in 0..20 {
    x = draw_any(edit rng)
    expect_accurate(x, draw_any(edit rng))
  }
}

test "arithmetic keeps its bounds when the leading floats cancel" (seed: u64) {
  var rng = random.new(seed)
  for _ in 0..20 {
    x = draw_any(edit rng)
    high = x.high * (1.0 - F64(rng.below(3)) * F64.epsilon())
    expect_accurate(x, draw_around(edit rng, high))
    expect_accurate(x, draw_around(edit rng, -high))
  }
}

test "arithmetic keeps its bounds beside overflow and underflow" {
  edges = [
    largest,
    number(F64.max_value()),
    DoubleDouble.from_sum(F64.max_value(), -largest.low),
    number(F64(3).ldexp(970)),
    number(F64(1).ldexp(970)),
    DoubleDouble.from_sum(1.0 + F64.epsilon(), -1.1e-16),
    DoubleDouble.from_sum(1.0, -1e-30),
    DoubleDouble.from_sum(1.0, 5e-324),
    number(3.0),
    number(F64.smallest_normal()),
    number(5e-324),
  ]

  for x in edges {
    for y in edges {
      expect_accurate(x, y)
      expect_accurate(x.neg(), y)
    }
  }
}

test "the product of two floats is exact, and dividing undoes it" (seed: u64) {
  var rng = random.new(seed)
  a = draw(edit rng, -400, 400).high
  b = draw(edit rng, -400, 400).high
  product = number(a).mul(number(b))
  expect float(a).mul(float(b)).is_exactly(product)
  expect number(a).mul_float(b) == product
  expect error(product.div_float(b), float(a)) <= bounds.div_float
}

test "a small term survives beside a large one" {
  expect number(1e16).add_float(0.25).sub_float(1e16) == number(0.25)
  expect one.add_float(1e-200).sub(one) == number(1e-200)
}

test "an overflow gives an infinity of the right sign" {
  expect largest.add(largest) == infinity and largest.neg().sub(largest) == infinity.neg()
  expect largest.mul_float(-1.5) == infinity.neg() and largest.div_float(0.5) == infinity
  expect largest.sub(largest) == zero and largest.div(largest) == one
}

test "zeros, infinities and NaN come out as they do for floats" {
  for a in landmarks {
    for b in landmarks {
      x = number(a)
      y = number(b)
      expect is_like(x.add(y), a + b) and is_like(x.add_float(b), a + b)
      expect is_like(x.sub(y), a - b) and is_like(x.sub_float(b), a - b)
      expect is_like(x.mul(y), a * b) and is_like(x.mul_float(b), a * b)
      expect is_like(x.div(y), a / b) and is_like(x.div_float(b), a / b)
    }
  }
}
