// Why the t that `split_slope` works out is little more than half a step of its table, 1/256.

part of doubledouble

proof fn across_is_small(y: Pair, x: Pair, slope: F64, c: F64) {
  require are_scaled(y, x, slope),
    0.0 <= slope <= 1.0,
    0.0 <= c <= 1.0,
    (slope - c).abs() <= 0.0039063

  spec across = y.sub(x.mul_float(c))
  claim across.high.abs() <= 0.0039065 * x.high and across.low.abs() <= 1e32
  prove (y.high - c * x.high).abs() <= 0.0039064 * x.high
}

proof fn along_is_large(y: Pair, x: Pair, slope: F64, c: F64) {
  require are_scaled(y, x, slope), 0.0 <= c <= 1.0

  spec along = x.add(y.mul_float(c))
  claim 0.999999 * x.high <= along.high <= 4e45 and along.low.abs() <= 1e32
  spec part = y.mul_float(c)
  prove two_product(y.high, c).low.abs() <= 1e30
  prove -1e31 <= part.high
  prove part.high <= 1.6e45
  prove part.low.abs() <= 1e31
  sum_is_near(x, part)
}

proof fn quotient_is_small(across: Pair, along: Pair, run: F64) {
  require 7e44 <= run <= 1.5e45
  require across.high.abs() <= 0.0039065 * run, across.low.abs() <= 1e32
  require 0.999999 * run <= along.high <= 4e45, along.low.abs() <= 1e32
  claim across.div(along).high.abs() <= 0.003908 and across.div(along).low.abs() <= 1e-17
  prove along.high >= 6e44
  prove across.high.abs() <= 1e43
  prove (across.high / along.high).abs() <= 0.003907
}

proof fn square_is_in_reach(t: Pair) {
  require t.high.abs() <= 0.003908, t.low.abs() <= 1e-17
  claim is_within(t.mul(t).neg(), odd_reach)
}

proof fn sum_is_near(a: Pair, b: Pair) {
  require a.high.abs() <= 2e45, b.high.abs() <= 2e45, a.low.abs() <= 1e31, b.low.abs() <= 1e31
  claim (a.add(b).high - (a.high + b.high)).abs() <= 1e33
  claim a.add(b).low.abs() <= 1e32
}
