// Slow, plain versions of the package's functions, good to about 90 digits.
import ./real { Real, float, integer, precision }

// Returns the nth root of a number above zero, by Newton's method.
pub fn root(x: Real, n: Int) -> Real {
  var y = float(x.to_float().pow(1.0 / F64(n)))
  for _ in 0..6 {
    y = y.mul(integer(n - 1)).add(x.div(power(y, n - 1))).div(integer(n))
  }

  y.shortened()
}

pub fn power(x: Real, n: Int) -> Real {
  var product = integer(1)
  for _ in 0..n.abs() { product = product.mul(x).shortened() }
  if n < 0 { integer(1).div(product) } else { product }
}

// Whether adding the term no longer makes a difference to the sum.
fn is_negligible(term: Real, sum: Real) -> Bool {
  term.abs().scaled(precision).compare(sum.abs()) <= 0
}

pub fn exp(x: Real) -> Real {
  if x.to_float().abs() <= 0.01 { return expm1(x).add(integer(1)).shortened() }
  power(exp(x.scaled(-1)), 2)
}

pub fn expm1(x: Real) -> Real {
  if x.to_float().abs() > 0.01 { return exp(x).sub(integer(1)) }
  var term = x.shortened(), sum = term, k = 1
  while not is_negligible(term, sum) {
    k += 1
    term = term.mul(x).div(integer(k)).shortened()
    sum = sum.add(term).shortened()
  }

  sum
}
