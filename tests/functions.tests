// Slow, plain versions of the package's functions, good to about 90 digits.
import ./real { Real, float, integer }

// Returns the nth root of a number above zero, by Newton's method.
pub fn root(x: Real, n: Int) -> Real {
  var y = float(x.to_float().pow(1.0 / F64(n)))
  for _ in 0..6 {
    y = y.mul(integer(n - 1)).add(x.div(power(y, n - 1))).div(integer(n))
  }

  y.shortened()
}

pub fn power(x: Real, n: Int) -> Real {
  var product = integer(1)
  for _ in 0..n.abs() { product = product.mul(x).shortened() }
  if n < 0 { integer(1).div(product) } else { product }
}
