// Slow, plain versions of the package's functions, good to about 90 digits.
import ./real { Real, float, integer, precision }

// Returns the nth root of a number above zero, by Newton's method.
pub fn root(x: Real, n: Int) -> Real {
  var y = float(x.to_float().pow(1.0 / F64(n)))
  for _ in 0..6 {
    y = y.mul(integer(n - 1)).add(x.div(power(y, n - 1))).div(integer(n))
  }

  y.shortened()
}

pub fn power(x: Real, n: Int) -> Real {
  var product = integer(1)
  for _ in 0..n.abs() { product = product.mul(x).shortened() }
  if n < 0 { integer(1).div(product) } else { product }
}

// Whether adding the term no longer makes a difference to the sum.
fn is_negligible(term: Real, sum: Real) -> Bool {
  term.abs().scaled(precision).compare(sum.abs()) <= 0
}

pub fn exp(x: Real) -> Real {
  if x.to_float().abs() <= 0.01 { return expm1(x).add(integer(1)).shortened() }
  power(exp(x.scaled(-1)), 2)
}

pub fn expm1(x: Real) -> Real {
  if x.to_float().abs() > 0.01 { return exp(x).sub(integer(1)) }
  var term = x.shortened(), sum = term, k = 1
  while not is_negligible(term, sum) {
    k += 1
    term = term.mul(x).div(integer(k)).shortened()
    sum = sum.add(term).shortened()
  }

  sum
}

// Newton's method, on exp.
pub fn ln(x: Real) -> Real {
  if (x.to_float() - 1.0).abs() <= 0.5 { return log1p(x.sub(integer(1))) }
  size = x.whole.magnitude.bit_length() + x.exponent
  var y = float(x.scaled(-size).to_float().ln() + F64(size) * F64(2).ln())
  for _ in 0..3 { y = y.add(x.div(exp(y))).sub(integer(1)).shortened() }
  y
}

// Newton's method, on expm1.
pub fn log1p(x: Real) -> Real {
  if x.to_float().abs() > 0.75 { return ln(x.add(integer(1))) }
  var y = float(x.to_float().log1p())
  for _ in 0..3 {
    grown = expm1(y)
    y = y.add(x.sub(grown).div(grown.add(integer(1)))).shortened()
  }

  y
}
