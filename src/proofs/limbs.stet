// Why adding to the limbs adds the right number of units.

part of fixed_point

proof fn one_limb_changes(before: [i128], after: [i128], at: Int, by_how_much: Int, end: Int) {
  require before.size == after.size, 0 <= at < before.size, 0 <= end <= before.size
  require every i in 0..before.size {
    after[i] == before[i] + if i == at { by_how_much } else { 0 }
  }

  decreases end

  claim limbs_below(after, end)
    == limbs_below(before, end) + if at < end { by_how_much * power(2, 64 * at) } else { 0 }

  if end > 0 { one_limb_changes(before, after, at, by_how_much, end - 1) }
}

proof fn limbs_add_up(a: [i128], b: [i128], sum: [i128], end: Int) {
  require a.size == b.size, a.size == sum.size, 0 <= end <= a.size
  require every i in 0..a.size { sum[i] == a[i] + b[i] }
  decreases end

  claim limbs_below(sum, end) == limbs_below(a, end) + limbs_below(b, end)

  if end > 0 { limbs_add_up(a, b, sum, end - 1) }
}

proof fn word_in_place(word: Int, place: Int, low: Int, high: Int) {
  require place >= 0, low + high * (1 << 64) == word << (place % 64)

  claim low * power(2, 64 * (place / 64)) + high * power(2, 64 * (place / 64 + 1))
    == word * power(2, place)

  big.power_of_two_is_shift(place % 64)
  halves_in_place(low, high, 64 * (place / 64))
  big.exponents_add(2, place % 64, 64 * (place / 64))
}

proof fn halves_in_place(low: Int, high: Int, place: Int) {
  require place >= 0

  claim low * power(2, place) + high * power(2, place + 64)
    == (low + high * (1 << 64)) * power(2, place)
}

proof fn parts_make_float(x: F64) { claim smallest_floats(x) == mantissa(x) * power(2, scale(x)) }

proof fn float_in_place(x: F64) {
  claim mantissa(x) * power(2, scale(x) + 1074) == smallest_floats(x) * power(2, 1074)

  parts_make_float(x)
  big.exponents_add(2, scale(x), 1074)
}

proof fn product_in_place(a: F64, b: F64, low: Int, high: Int) {
  require low + high * (1 << 64) == mantissa(a) * mantissa(b)

  spec place = scale(a) + scale(b)
  claim low * power(2, place) + high * power(2, place + 64)
    == smallest_floats(a) * smallest_floats(b)

  // The mantissas multiply, and their scales add.
  parts_make_float(a)
  parts_make_float(b)
  halves_in_place(low, high, place)
  big.exponents_add(2, scale(a), scale(b))
}
