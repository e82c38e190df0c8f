import doubledouble { DoubleDouble, e, ln_2, one, zero }
import random
import ./bounds
import ./functions { exp, expm1, true_ln_2 }
import ./real { decimal, error, exact }
import ./samples { draw, draw_around, infinity, is_like, landmarks, largest, number }

fn expect_accurate(x: DoubleDouble) {
  expect error(x.exp(), exp(exact(x))) <= bounds.exp
  expect error(x.expm1(), expm1(exact(x))) <= bounds.expm1
}

test "exponentials keep their bounds over the whole range" (seed: u64) {
  var rng = random.new(seed)
  expect_accurate(draw(edit rng, -12, 9))
  expect_accurate(draw(edit rng, -120, 0))
  expect_accurate(draw(edit rng, -1074, -100))
}

test "exponentials keep their bounds at each table entry, and halfway between two" {
  var rng = random.new(1)
  for n in -300..=300 {
    expect_accurate(draw_around(edit rng, F64(n) * ln_2.high / 512.0))
  }
}

test "exponentials keep their bounds beside overflow and underflow" {
  expect_accurate(number(each(709.782712893384, 709.7827128933841, -708.4, -745.13, -746.0, 746.0)))
  expect_accurate(ln_2.mul_float(each(1024.0, 1023.0, -1022.0, -1074.0, -1075.0)))
  expect largest.exp() == infinity and largest.expm1() == infinity
  expect largest.neg().exp() == zero and largest.neg().expm1() == one.neg()
}

// The digits are from mpmath.
test "exponentials have their known digits" {
  expect error(e, decimal("2.718281828459045235360287471352662497757")) <= bounds.constant
  expect error(ln_2, true_ln_2) <= bounds.constant
  expect error(number(-600.0).exp(), decimal("2.650396553004310816338679447269582701529e-261"))
    <= bounds.exp
  expect zero.exp() == one
}

test "zeros, infinities and NaN come out as they do for floats" {
  for a in landmarks {
    expect is_like(number(a).exp(), a.exp()) and is_like(number(a).expm1(), a.expm1())
  }
}
