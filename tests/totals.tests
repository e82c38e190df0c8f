// Running totals.
import doubledouble { DoubleDouble, Total, max_terms, one, zero }
import random
import ./exact_sums { ExactTerm, draw_factors, draw_terms, expected_sum, product, term }
import ./real { exact, integer }
import ./samples { draw_any, infinity, is_same, landmarks, largest, number }

fn total_of(terms: [DoubleDouble]) -> Total {
  var total = Total.new()
  for x in terms { total.add(x) }
  total
}

test "a total reads as the exact sum, rounded once, after each term" (seed: u64) {
  var rng = random.new(seed), total = Total.new()
  terms = draw_terms(edit rng)
  expect is_same(total.value(), zero)
  for i, x in terms {
    total.add(x)
    expect is_same(total.value(), expected_sum(terms[..i + 1].map(term)))
  }
}

test "a float of every exponent is held exactly" {
  for n in -1074..=1023 {
    for x in [F64(1).ldexp(n), -F64(2).nextafter(0.0).ldexp(n)] {
      var total = Total.new()
      total.add(x)
      expect is_same(total.value(), number(x))
    }
  }
}

test "zeros, infinities and NaN add up as they do for floats" {
  for a in landmarks {
    for b in landmarks {
      for c in landmarks {
        expect is_same(total_of([a, b, c].map(number)).value(), number(a + b + c))
      }
    }
  }
}

test "a term however small breaks a tie" {
  // This is halfway between two corrections of 1.
  tie = [one, one.ldexp(-60), one.ldexp(-113)].list()
  expect total_of(tie).value().low == F64(1).ldexp(-60)
  expect total_of(tie + [number(5e-324)]).value().low == F64(1).ldexp(-60).nextafter(1.0)
}

test "a total overflows just where reading its digits would, and comes back" {
  var total = total_of([number(F64.max_value()), one.ldexp(970)])
  expect total.value() == infinity
  total.add(-5e-324)
  expect total.value() == largest
}

test "products of floats and double-doubles are added exactly" (seed: u64) {
  var rng = random.new(seed), total = Total.new(), terms = List<ExactTerm>()
  for (x, y) in draw_factors(edit rng) {
    match rng.below(6) {
      0 => {
        total.add_product(x.high, y.high)
        terms.push(product(number(x.high), number(y.high)))
      }
      1 => {
        total.add_product(x.high, y)
        terms.push(product(number(x.high), y))
      }
      2 => {
        total.add_product(x, y.high)
        terms.push(product(x, number(y.high)))
      }
      else => {
        total.add_product(x, y)
        terms.push(product(x, y))
      }
    }

    expect is_same(total.value(), expected_sum(terms))
  }
}

test "the product of two corrections isn't lost" (seed: u64) {
  var rng = random.new(seed), total = Total.new()
  (x, y) = (draw_any(edit rng), draw_any(edit rng))
  total.add_product(x, y)
  total.add_product(-x.high, y)
  total.add_product(x.low, -y.high)
  expect total.value() == expected_sum([product(number(x.low), number(y.low))])
}

test "a product with a zero, an infinity or NaN is what it is for floats" {
  for a in landmarks {
    for b in landmarks {
      var total = Total.new()
      total.add_product(a, number(b))
      expect is_same(total.value(), number(a * b))
    }
  }
}

test "the smallest product is kept beside the largest" {
  var total = Total.new()
  total.add_product(largest, largest)
  total.add_product(-5e-324, 5e-324)
  expect total.value() == infinity
  total.add_product(largest, largest.neg())
  expect is_same(total.value(), zero.neg())
  total.add_product(5e-324, 5e-324)
  expect is_same(total.value(), zero)

  // Half the smallest float is a tie, which that product breaks.
  total.add_product(5e-324, 0.5)
  expect is_same(total.value(), zero)
  total.add_product(5e-324, 5e-324)
  expect total.value() == number(5e-324)
}

test "the answer is the same in any order, and however the terms are shared" (seed: u64) {
  var rng = random.new(seed), totals = List.filled(1 + rng.below(6), Total.new())
  var terms = draw_terms(edit rng)
  expected = total_of(terms).value()
  rng.shuffle(edit terms)
  for x in terms { totals[rng.below(totals.size)].add(x) }
  while totals.size > 1 {
    taken = totals.swap_remove(rng.below(totals.size))
    totals[rng.below(totals.size)].add_total(taken)
  }

  expect is_same(totals[0].value(), expected)
    and totals[0].value().low.bits() == expected.low.bits()
}

test "totals of zeros, infinities, NaN or nothing join as their terms would" {
  lists = [List<DoubleDouble>()].list() + landmarks.map(x => [number(x)].list())
  for first in lists {
    for second in lists {
      var total = total_of(first)
      total.add_total(total_of(second))
      expect is_same(total.value(), expected_sum((first + second).map(term)))
    }
  }
}

// Returns a total that has taken `part` that many times, by doubling.
fn repeated(part: Total, times: Int) -> Total {
  var total = Total.new()
  for bit in reverse 0..63 {
    total.add_total(total)
    if (times >> bit) % 2 == 1 { total.add_total(part) }
  }

  total
}

test "a total is exact for 10^18 terms" (seed: u64) {
  var rng = random.new(seed), part = Total.new()
  (x, y) = (draw_any(edit rng), draw_any(edit rng))
  part.add_product(x, y)
  expect is_same(
    repeated(part, 1_000_000_000_000_000_000).value(),
    expected_sum([:ordinary(exact(x).mul(exact(y)).mul(integer(1_000_000_000_000_000_000)))]),
  )
}

test "half of 10^18 of the largest products cancel the other half" {
  var up = Total.new(), down = Total.new()
  up.add_product(largest, largest)
  down.add_product(largest.neg(), largest)
  var total = repeated(up, max_terms / 2 - 1)
  total.add(0.1)
  total.add_product(0.5, 0.0)
  total.add_total(repeated(down, max_terms / 2 - 1))
  expect total.value() == number(0.1)
}

test "one term past the limit gives NaN for good, whichever way it comes" {
  first = number(each(1.0, -0.0, F64.infinity()))
  var total = repeated(total_of([first]), max_terms)
  total.add_total(Total.new())
  expect is_same(total.value(), first.mul_float(1e18))
  match each(0..4) {
    0 => total.add(0.0)
    1 => total.add_product(one, 1.0)
    2 => total.add_total(total_of([one]))
    else => total.add_total(total)
  }

  var other = Total.new()
  other.add_total(total)
  expect total.value().is_nan() and other.value().is_nan()
  expect repeated(total, Int.max_value()).value().is_nan()
}
