// What the claims about sums mean. None of this runs.

part of doubledouble

// All that an answer may depend on, of some terms. No part of it depends on their order.
spec data Tally {
  count: Int,

  // The exact sum of the finite terms, in units of 2^-2148.
  units: Int,

  // Whether any term is Infinity, and whether any is -Infinity. A NaN counts as both.
  rises: Bool,
  falls: Bool,
  is_all_negative_zero: Bool,
}

spec fn Tally.plus(self, other: Tally) -> Tally {
  Tally {
    count: @count + other.count,
    units: @units + other.units,
    rises: @rises or other.rises,
    falls: @falls or other.falls,
    is_all_negative_zero: @is_all_negative_zero and other.is_all_negative_zero,
  }
}

// Whether x is what the terms come to, once their sum is divided and then rounded.
spec fn Tally.gives(self, x: DoubleDouble, divisor: Positive) -> Bool {
  if @rises and @falls { return is_just(x, F64.nan()) }
  if @rises { return is_just(x, F64.infinity()) }
  if @falls { return is_just(x, -F64.infinity()) }
  if @count == 0 { return is_just(x, 0.0) }
  if @is_all_negative_zero { return is_just(x, -0.0) }
  any sum: Integer {
    sum.value() == @units and identical(x, nearest_to_units(sum, divisor))
  }
}

spec fn is_just(x: DoubleDouble, float: F64) -> Bool {
  identical(x, DoubleDouble.from_float(float))
}

spec fn term_tally(x: DoubleDouble) -> Tally {
  one_term(x.high, finite_smallest_floats(x) * power(2, 1074))
}

spec fn product_tally(x: DoubleDouble, y: DoubleDouble) -> Tally {
  is_special = not x.is_finite() or not y.is_finite() or x.high == 0.0 or y.high == 0.0
  if is_special { return one_term(x.high * y.high, 0) }
  one_term(1.0, finite_smallest_floats(x) * finite_smallest_floats(y))
}

// A term that's a zero, an infinity or NaN just if `like` is.
spec fn one_term(like: F64, units: Int) -> Tally {
  Tally {
    count: 1,
    units,
    rises: like.is_nan() or like == F64.infinity(),
    falls: like.is_nan() or like == -F64.infinity(),
    is_all_negative_zero: identical(like, -0.0),
  }
}

// A number as a multiple of the smallest float, or 0 if it isn't finite.
spec fn finite_smallest_floats(x: DoubleDouble) -> Int {
  if x.is_finite() { smallest_floats(x.high) + smallest_floats(x.low) } else { 0 }
}

spec fn tally_of_all(terms: [Tally]) -> Tally {
  Tally {
    count: terms.sum(term => term.count),
    units: terms.sum(term => term.units),
    rises: terms.any(term => term.rises),
    falls: terms.any(term => term.falls),
    is_all_negative_zero: terms.all(term => term.is_all_negative_zero),
  }
}

spec fn items_tally<T: Term>(items: [T]) -> Tally {
  tally_of_all(items.map(item => term_tally(item.widened())))
}

spec fn products_tally<A: Term, B: Term>(a: [A], b: [B], count: Int) -> Tally {
  require 0 <= count <= a.size, count <= b.size

  tally_of_all(range_list(0, count).map(i => product_tally(a[i].widened(), b[i].widened())))
}

spec fn Total.tally(self) -> Tally {
  Tally {
    count: @terms,
    units: @finite_sum.units(),
    rises: @kind is :infinity | :nan,
    falls: @kind is :negative_infinity | :nan,
    is_all_negative_zero: @kind is :empty | :negative_zero,
  }
}

// Whether a total has just these terms, or else they're too many and it reads NaN.
spec fn Total.holds(self, terms: Tally) -> Bool {
  if terms.count <= 1_000_000_000_000_000_000 { @tally() == terms } else { @kind is :nan }
}
