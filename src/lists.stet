// Sums over lists, whose items are floats or double-doubles. Each is read from a total, so its
// answer doesn't depend on the order, and only that answer can overflow or underflow.

part of doubledouble

// The exact sum, rounded once. It's what a Total that took the items would read, so an empty list
// gives 0.
pub fn DoubleDouble.sum<T: Term>(items: [T]) -> DoubleDouble {
  claim items_tally(items).gives(result, 1)

  total_of(items).value()
}

// The exact mean, rounded once. Zeros, infinities and NaN come out as they do in `sum`, but an
// empty list gives NaN.
pub fn DoubleDouble.mean<T: Term>(items: [T]) -> DoubleDouble {
  claim if items.is_empty() {
    result.is_nan()
  } else {
    items_tally(items).gives(result, items.size)
  }

  if items.is_empty() { return DoubleDouble.from_float(F64.nan()) }
  total_of(items).divided_by(items.size)
}

// The square root of the sum of the squares. Relative error at most 5e-32. It's NaN if any item is,
// and otherwise Infinity if any item is infinite. It's never -0, and an empty list gives 0.
pub fn DoubleDouble.norm<T: Term>(items: [T]) -> DoubleDouble {
  squares = total_of_products(items, items)
  if squares.kind is not :finite { return squares.value() }

  // The whole-number root is rounded down, but only 64 bits past the smallest float.
  root = squares.finite_sum.to_integer().magnitude.shl(2 * 64).sqrt().to_integer()
  from_pair(Ratio.from_scaled(root, 2, unit_exponent / 2 - 64).nearest_pair())
}

// The failure for a dot product of two lists whose lengths aren't the same.
pub data LengthsDiffer { first: Size, second: Size }

pub LengthsDiffer is Shown {
  fn text(self) -> Text {
    "lists of lengths {@first} and {@second} have no dot product"
  }
}

// The exact sum of each a[i] * b[i], rounded once. It's what a Total that took those products would
// read. One list may be of floats and the other of double-doubles.
pub fn DoubleDouble.dot<A: Term, B: Term>(a: [A], b: [B]) -> DoubleDouble fails LengthsDiffer {
  claim if a.size == b.size {
    succeeds and products_tally(a, b, a.size).gives(result, 1)
  } else {
    fails LengthsDiffer { first: a.size, second: b.size }
  }

  if a.size != b.size { fail LengthsDiffer { first: a.size, second: b.size } }
  total_of_products(a, b).value()
}

fn total_of<T: Term>(items: [T]) -> Total {
  claim result.tally() == items_tally(items)

  var total = Total.new()
  for i, item in items {
    invariant total.terms == i and total.tally() == items_tally(items[..i])

    total.add(item)
  }

  total
}

fn total_of_products<A: Term, B: Term>(a: [A], b: [B]) -> Total {
  // A user's release proves the guards of generic code itself, and only the plain one tells it that
  // `b[i]` is in range.
  require a.size == b.size
  proved require a.size == b.size

  claim result.tally() == products_tally(a, b, a.size)

  var total = Total.new()
  for i in 0..a.size {
    invariant total.terms == i and total.tally() == products_tally(a, b, i)

    total.add_product(a[i], b[i])
  }

  total
}
