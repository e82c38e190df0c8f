// Why an answer doesn't depend on the terms' order, on how they're shared, or on saving.

part of doubledouble

// With the claims of `sum`, `mean` and `dot`, this says that order changes no bit of their answers.
pub proof fn order_is_ignored(a: [Tally], x: DoubleDouble, b: [Tally], y: DoubleDouble, n: Size) {
  require n > 0, tally_of_all(a).gives(x, n), tally_of_all(b).gives(y, n), is_permutation(a, b)

  claim identical(x, y)

  // Both orders have one tally, and a tally has one answer.
  reordered_tallies(a, b)
  one_answer(tally_of_all(a), x, y, n)
}

// The same, from end to end and with no spec in between, for a sum of floats.
pub proof fn floats_add_up_in_any_order(a: [F64], b: [F64]) {
  require is_permutation(a, b)

  claim identical(DoubleDouble.sum(a), DoubleDouble.sum(b))

  permutation_map(a, b, item => term_tally(item.widened()))
  order_is_ignored(
    a.map(item => term_tally(item.widened())),
    DoubleDouble.sum(a),
    b.map(item => term_tally(item.widened())),
    DoubleDouble.sum(b),
    1,
  )
}

// Two totals read the same if they hold the same terms, in any order.
pub proof fn same_terms_read_the_same(a: Total, a_terms: [Tally], b: Total, b_terms: [Tally]) {
  require a.holds(tally_of_all(a_terms)), b.holds(tally_of_all(b_terms))
  require is_permutation(a_terms, b_terms)

  claim identical(a.value(), b.value())

  reordered_tallies(a_terms, b_terms)
  if a.kind is not :nan { one_answer(a.tally(), a.value(), b.value(), 1) }
}

// A total that has taken another holds the terms of both, even past the limit.
pub proof fn shares_add_up(a: Total, a_terms: [Tally], b: Total, b_terms: [Tally], both: Total) {
  require every term in a_terms + b_terms { term.count == 1 }
  require a.holds(tally_of_all(a_terms)), b.holds(tally_of_all(b_terms))
  require both.holds(a.tally().plus(b.tally()))

  claim both.holds(tally_of_all(a_terms + b_terms))
}

// Either format gives back the very same total, so no later answer can differ.
pub proof fn saving_changes_nothing(total: Total) {
  claim json.try_decode<Total>(json.encode(total)) == total
  claim bytes.try_decode<Total>(bytes.encode(total)) == total
}

proof fn reordered_tallies(a: [Tally], b: [Tally]) {
  require is_permutation(a, b)

  claim tally_of_all(a) == tally_of_all(b)
}

proof fn one_answer(terms: Tally, x: DoubleDouble, y: DoubleDouble, divisor: Positive) {
  require terms.gives(x, divisor), terms.gives(y, divisor)

  claim identical(x, y)

  prove every m: Integer {
    every n: Integer {
      if m.value() == n.value() { m == n }
    }
  } by {
    m.equals_by_value(n)
  }
}
