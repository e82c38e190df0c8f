import doubledouble { DoubleDouble, zero }
import random
import ./bounds
import ./exact_sums { draw_terms }
import ./functions { root }
import ./real { error, exact, integer }
import ./samples { draw, draw_any, infinity, is_same, largest, number }

fn expect_accurate(norm: DoubleDouble, items: [DoubleDouble]) {
  var squares = integer(0)
  for x in items { squares = squares.add(exact(x).mul(exact(x))) }
  if squares.sign() == 0 {
    expect is_same(norm, zero)
    return
  }

  // The reference starts from a float, so it needs a number that's in range.
  half = (squares.exponent + squares.whole.magnitude.bit_length()) / 2
  expect error(norm, root(squares.scaled(-2 * half), 2).scaled(half)) <= bounds.norm
}

fn expect_accurate_norms(items: [DoubleDouble]) {
  expect_accurate(DoubleDouble.norm(items), items)
  expect_accurate(DoubleDouble.norm(items.map(x => x.high)), items.map(x => number(x.high)))
}

test "a norm keeps its bound, for items of mixed sizes" (seed: u64) {
  var rng = random.new(seed)
  expect_accurate_norms(draw_terms(edit rng).filter(x => x.is_finite()))
}

test "a norm keeps its bound, for items of one size anywhere in the range" (seed: u64) {
  var rng = random.new(seed)
  for exponent in [-1074, -1020, -970, -540, rng.below(2095) - 1074, 510, 1020] {
    expect_accurate_norms(List.filled_by(1 + rng.below(9), _ => {
      draw(edit rng, exponent, exponent + 3)
    }))
  }
}

test "a norm is the same in any order" (seed: u64) {
  var rng = random.new(seed)
  var items = draw_terms(edit rng)
  norm = DoubleDouble.norm(items)
  rng.shuffle(edit items)
  expect is_same(DoubleDouble.norm(items), norm)
}

test "the norm of one number is its size" (seed: u64) {
  var rng = random.new(seed)
  for x in [draw_any(edit rng), largest.neg(), number(5e-324)] {
    expect DoubleDouble.norm([x]) == x.abs()
  }
}

test "squares that are out of range do no harm" {
  expect DoubleDouble.norm([3e200, 4e200]).to_scientific(25) == "4.999999999999999848665611e+200"
  expect DoubleDouble.norm([3e-200, -4e-200]).to_scientific(25) == "4.999999999999999910501312e-200"
  expect DoubleDouble.norm([1.5e308, -1.5e308]) == infinity
}

test "a norm is NaN if any item is, then Infinity, and never -0" {
  expect DoubleDouble.norm([-F64.infinity(), 1.0]) == infinity
  expect DoubleDouble.norm([-F64.infinity(), 0.0, F64.infinity()]) == infinity
  expect DoubleDouble.norm([F64.infinity(), F64.nan()]).is_nan()
  expect "{DoubleDouble.norm([-0.0])} {DoubleDouble.norm(List<F64>())}" == "0 0"
}
