// What can only be tested from inside the module. The tests in tests/ see just what a user does.

test "a pair whose correction is too large gives NaN, and doesn't panic" {
  half_unit = F64.epsilon() / 2.0
  expect from_pair(Pair { high: 1.0, low: half_unit }).low == half_unit
  expect from_pair(Pair { high: 1.0, low: each(half_unit.nextafter(1.0), -half_unit, F64.nan()) })
    .is_nan()
}
