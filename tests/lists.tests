// Sums, means and dot products of lists.
import doubledouble { DoubleDouble, LengthsDiffer, Total, one, zero }
import random
import ./exact_sums { draw_factors, draw_terms, expected_sum, product, term }
import ./samples { draw, infinity, is_same, landmarks, largest, number }

const no_floats: List<F64> = []

test "a sum and a mean are the exact answers, rounded once" (seed: u64) {
  var rng = random.new(seed)
  numbers = draw_terms(edit rng)
  floats = numbers.map(x => x.high)
  (terms, float_terms) = (numbers.map(term), floats.map(x => term(number(x))))
  expect is_same(DoubleDouble.sum(numbers), expected_sum(terms))
  expect is_same(DoubleDouble.sum(floats), expected_sum(float_terms))
  if numbers.is_empty() { return }
  expect is_same(DoubleDouble.mean(numbers), expected_sum(terms, terms.size))
  expect is_same(DoubleDouble.mean(floats), expected_sum(float_terms, terms.size))
}

test "a dot product is the exact answer, rounded once, for each kind of list" (seed: u64) {
  var rng = random.new(seed)
  pairs = draw_factors(edit rng)
  (a, b) = (pairs.map(pair => pair.0), pairs.map(pair => pair.1))
  (a_floats, b_floats) = (a.map(x => x.high), b.map(x => x.high))
  both = expected_sum(pairs.map(((x, y)) => product(x, y)))
  mixed = expected_sum(pairs.map(((x, y)) => product(x, number(y.high))))
  neither = expected_sum(pairs.map(((x, y)) => product(number(x.high), number(y.high))))
  expect is_same(DoubleDouble.dot(a, b), both)
  expect is_same(DoubleDouble.dot(a, b_floats), mixed)
  expect is_same(DoubleDouble.dot(b_floats, a), mixed)
  expect is_same(DoubleDouble.dot(a_floats, b_floats), neither)
}

test "any floats have the right sum and dot product" (pairs: [(F64, F64)]) {
  (a, b) = (pairs.map(pair => pair.0), pairs.map(pair => pair.1))
  expect is_same(DoubleDouble.sum(a), expected_sum(a.map(x => term(number(x)))))
  products = pairs.map(((x, y)) => product(number(x), number(y)))
  expect is_same(DoubleDouble.dot(a, b), expected_sum(products))
}

test "forces that cancel add up to 0 in any order" (seed: u64) {
  var rng = random.new(seed)
  pushes = List.filled_by(50, _ => draw(edit rng, -200, 200))
  var forces = pushes + pushes.map(x => x.neg())
  rng.shuffle(edit forces)
  expect is_same(DoubleDouble.sum(forces), zero)
}

// Returns the nth of the items' orders.
fn in_order(n: Int, take items: List<F64>) -> List<F64> {
  var left = n, ordered = List<F64>()
  for size in reverse 1..=items.size {
    ordered.push(items.remove(left % size))
    left /= size
  }

  ordered
}

test "a small term survives large ones that cancel, in each order" {
  for n in 0..120 {
    expect DoubleDouble.sum(in_order(n, [1e40, 1e20, 1.0, -1e40, -1e20])) == one
  }
}

test "the largest integers add up exactly" {
  signed = DoubleDouble.from_int(Int.max_value())
  unsigned = DoubleDouble.from_u64(18_446_744_073_709_551_615)
  expect "{DoubleDouble.sum([signed, signed, unsigned])}" == "36893488147419103229"
}

test "sums and means have their known digits" {
  tenths = List.filled(10, 0.1)
  expect DoubleDouble.sum(tenths).to_fixed(30) == "1.000000000000000055511151231258"
  expect DoubleDouble.mean(tenths) == number(0.1)
  expect DoubleDouble.mean([1.0, 2.0, 4.0]) == DoubleDouble.parse("2.{"3".repeat(60)}")
}

test "only the answer can overflow" {
  expect DoubleDouble.sum([1e308, 1e308, -1e308]) == number(1e308)
  expect DoubleDouble.sum([1e308, 1e308]) == infinity
  expect DoubleDouble.sum([-1e308, -1e308]) == infinity.neg()
  expect DoubleDouble.mean([1e308, 1e308]) == number(1e308)
  expect DoubleDouble.mean([largest, largest, largest]) == largest
  expect DoubleDouble.dot([1e200, 1e200, 3.0], [1e200, -1e200, 0.5]) == number(1.5)
}

test "an infinite term outweighs the finite ones" {
  expect DoubleDouble.sum([1e308, 1e308, -F64.infinity()]) == infinity.neg()
  expect DoubleDouble.sum([F64.infinity(), 1.0, -F64.infinity()]).is_nan()
  expect DoubleDouble.dot([1e200, -1.0], [1e200, F64.infinity()]) == infinity.neg()
  expect DoubleDouble.dot([0.0], [F64.infinity()]).is_nan()
}

test "a dot product keeps what's left when all else cancels" {
  tiny = F64(1).ldexp(-80)
  expect DoubleDouble.dot([one.add_float(tiny), one], [one.sub_float(tiny), one.neg()])
    == one.ldexp(-160).neg()
  expect DoubleDouble.dot([3.0, -1.0], [one.div_float(3.0), one]) == one.ldexp(-108).neg()
}

test "lists of different lengths have no dot product" {
  expect DoubleDouble.dot([1.0, 2.0, 3.0], [1.0, 2.0]) fails LengthsDiffer { first: 3, second: 2 }
  expect DoubleDouble.dot(no_floats, [one]) fails LengthsDiffer { first: 0, second: 1 }
  expect "{LengthsDiffer { first: 3, second: 2 }}" == "lists of lengths 3 and 2 have no dot product"
}

test "an answer is -0 only if every term is, or if it's negative and too small to hold" {
  expect "{DoubleDouble.sum([-0.0, -0.0])}" == "-0"
  expect "{DoubleDouble.dot([0.0], [-5.0])}" == "-0"
  expect "{DoubleDouble.dot([1e-200], [-1e-200])}" == "-0"
  expect "{DoubleDouble.mean([-5e-324, 0.0, 0.0])}" == "-0"
  expect "{DoubleDouble.sum([-0.0, 0.0])}" == "0"
  expect "{DoubleDouble.sum([-1.0, 1.0, -0.0])}" == "0"
  expect "{DoubleDouble.dot([1e-200, -1e-200, 0.0], [-1e-200, -1e-200, -1.0])}" == "0"
}

test "the mean of zeros, infinities and NaN is what it is for floats" {
  for a in landmarks {
    for b in landmarks {
      expect is_same(DoubleDouble.mean([a, b]), number((a + b) / 2.0))
    }
  }
}

test "with no terms, a sum and a dot product are 0, and a mean is NaN" {
  expect "{DoubleDouble.sum(no_floats)} {DoubleDouble.dot(no_floats, no_floats)}" == "0 0"
  expect DoubleDouble.mean(no_floats).is_nan()
}

test "a million terms give the same answer from seven totals as from one list" {
  terms = List.filled_by(1_000_000, i => 1.0 / F64(i + 1))
  var parts = List.filled(7, Total.new()), whole = Total.new()
  for i, x in terms { parts[i % 7].add(x) }
  for part in reverse parts { whole.add_total(part) }
  expect is_same(whole.value(), DoubleDouble.sum(terms))
  expect whole.value().to_fixed(29) == "14.39272672286572357721839938516"
}
