import doubledouble { DoubleDouble, one, zero }
import random
import ./bounds
import ./functions { exp, ln, power, root }
import ./real { decimal, error, exact, integer }
import ./samples { draw, draw_any, infinity, is_like, landmarks, largest, number }

fn expect_roots(x: DoubleDouble) {
  expect error(x.sqrt(), root(exact(x), 2)) <= bounds.sqrt
  expect error(x.cbrt(), root(exact(x), 3)) <= bounds.cbrt
  expect x.neg().cbrt() == x.cbrt().neg() and x.neg().sqrt().is_nan()
}

test "roots keep their bounds over the whole range" (seed: u64) {
  var rng = random.new(seed)
  for _ in 0..5 { expect_roots(draw_any(edit rng).abs()) }
}

test "roots keep their bounds at the ends of the range" {
  expect_roots(each(number(F64.max_value()), number(5e-324), number(1e-280), number(9e-281)))
  expect error(largest.sqrt(), root(exact(largest).scaled(-6), 2).scaled(3)) <= bounds.sqrt
  expect error(largest.cbrt(), root(exact(largest).scaled(-6), 3).scaled(2)) <= bounds.cbrt
}

test "the root of two has its known digits" {
  expect error(number(2.0).sqrt(), decimal("1.41421356237309504880168872420969807857"))
    <= bounds.sqrt
}

test "the root of a whole square or cube is exact" (n: u32) {
  x = DoubleDouble.from_int(n)
  expect x.powi(2).sqrt() == x and x.powi(3).cbrt() == x
}

test "whole powers keep their bound, into overflow and underflow" (seed: u64) {
  var rng = random.new(seed)
  for (x, n) in [(draw(edit rng, -12, 12), rng.below(120)), (draw_any(edit rng), rng.below(4))] {
    expect error(x.powi(n), power(exact(x), n)) <= bounds.powi(n)
    expect error(x.powi(-n), power(exact(x), -n)) <= bounds.powi(-n)
  }
}

// Only a number this near 1 has such a power in range.
test "whole powers keep their bound for exponents of every length" (seed: u64) {
  var rng = random.new(seed)
  for length in 7..=63 by 4 {
    n = Int((rng.next() | (1 << 63)) >> (64 - length))
    x = draw(edit rng, -length - 8, -length + 4).add(one)
    exponent = integer(n).mul(ln(exact(x)))
    expect error(x.powi(n), exp(exponent)) <= bounds.powi(n)
    expect error(x.powi(-n), exp(exponent.neg())) <= bounds.powi(-n)
  }
}

test "the largest exponents are handled" {
  expect one.neg().powi(Int.max_value()) == one.neg() and one.neg().powi(Int.min_value()) == one
  expect number(2.0).powi(Int.max_value()) == infinity and number(2.0).powi(Int.min_value()) == zero
  expect number(2.0).powi(-1074) == number(5e-324)
}

test "zeros, infinities and NaN come out as they do for floats" {
  for a in landmarks {
    x = number(a)
    expect is_like(x.sqrt(), a.sqrt()) and is_like(x.cbrt(), a.cbrt())
    for n in -3..=3 { expect is_like(x.powi(n), a.powi(n)) }
  }
}
