// Running totals.
import doubledouble { DoubleDouble, Total, one, zero }
import random
import ./exact_sums { draw_terms, expected_sum, term }
import ./samples { infinity, is_same, landmarks, largest, number }

fn total_of(terms: [DoubleDouble]) -> Total {
  var total = Total.new()
  for x in terms { total.add(x) }
  total
}

test "a total reads as the exact sum, rounded once, after each term" (seed: u64) {
  var rng = random.new(seed), total = Total.new()
  terms = draw_terms(edit rng)
  expect is_same(total.value(), zero)
  for i, x in terms {
    total.add(x)
    expect is_same(total.value(), expected_sum(terms[..i + 1].map(term)))
  }
}

test "a float of every exponent is held exactly" {
  for n in -1074..=1023 {
    for x in [F64(1).ldexp(n), -F64(2).nextafter(0.0).ldexp(n)] {
      var total = Total.new()
      total.add(x)
      expect is_same(total.value(), number(x))
    }
  }
}

test "zeros, infinities and NaN add up as they do for floats" {
  for a in landmarks {
    for b in landmarks {
      for c in landmarks {
        expect is_same(total_of([a, b, c].map(number)).value(), number(a + b + c))
      }
    }
  }
}

test "a term however small breaks a tie" {
  // This is halfway between two corrections of 1.
  tie = [one, one.ldexp(-60), one.ldexp(-113)].list()
  expect total_of(tie).value().low == F64(1).ldexp(-60)
  expect total_of(tie + [number(5e-324)]).value().low == F64(1).ldexp(-60).nextafter(1.0)
}

test "a total overflows just where reading its digits would, and comes back" {
  var total = total_of([number(F64.max_value()), one.ldexp(970)])
  expect total.value() == infinity
  total.add(-5e-324)
  expect total.value() == largest
}
