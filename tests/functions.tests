// Slow, plain versions of the package's functions, good to about 90 digits.
import ./real { Real, decimal, float, integer, precision }

// Returns the nth root of a number above zero, by Newton's method.
pub fn root(x: Real, n: Int) -> Real {
  var y = float(x.to_float().pow(1.0 / F64(n)))
  for _ in 0..6 {
    y = y.mul(integer(n - 1)).add(x.div(power(y, n - 1))).div(integer(n))
  }

  y.shortened()
}

pub fn power(x: Real, n: Int) -> Real {
  var product = integer(1)
  for _ in 0..n.abs() { product = product.mul(x).shortened() }
  if n < 0 { integer(1).div(product) } else { product }
}

// Whether adding the term no longer makes a difference to the sum.
fn is_negligible(term: Real, sum: Real) -> Bool {
  term.abs().scaled(precision).compare(sum.abs()) <= 0
}

pub fn exp(x: Real) -> Real {
  if x.to_float().abs() <= 0.01 { return expm1(x).add(integer(1)).shortened() }
  power(exp(x.scaled(-1)), 2)
}

pub fn expm1(x: Real) -> Real {
  if x.to_float().abs() > 0.01 { return exp(x).sub(integer(1)) }
  var term = x.shortened(), sum = term, k = 1
  while not is_negligible(term, sum) {
    k += 1
    term = term.mul(x).div(integer(k)).shortened()
    sum = sum.add(term).shortened()
  }

  sum
}

// Newton's method, on exp.
pub fn ln(x: Real) -> Real {
  if (x.to_float() - 1.0).abs() <= 0.5 { return log1p(x.sub(integer(1))) }
  size = x.whole.magnitude.bit_length() + x.exponent
  var y = float(x.scaled(-size).to_float().ln() + F64(size) * F64(2).ln())
  for _ in 0..3 { y = y.add(x.div(exp(y))).sub(integer(1)).shortened() }
  y
}

// logarithms.tests checks these against typed digits.
pub const true_ln_2: Real = ln(integer(2))
pub const true_ln_10: Real = ln(integer(10))

// Newton's method, on expm1.
pub fn log1p(x: Real) -> Real {
  if x.to_float().abs() > 0.75 { return ln(x.add(integer(1))) }
  var y = float(x.to_float().log1p())
  for _ in 0..3 {
    grown = expm1(y)
    y = y.add(x.sub(grown).div(grown.add(integer(1)))).shortened()
  }

  y
}

// The digits are from mpmath. There are enough to reduce any angle that the package accepts.
pub const true_pi: Real = decimal(
  "3.14159265358979323846264338327950288419716939937510582097494459230781640628620899862803482534"
)

// Takes off the whole number of turns that leaves the angle nearest to zero.
pub fn wrap_angle(x: Real) -> Real {
  turn = true_pi.scaled(1)
  x.sub(x.div(turn).add(float(0.5)).floor().mul(turn))
}

pub fn sin(x: Real) -> Real {
  half_turns = x.div(true_pi).add(float(0.5)).floor()
  r = x.sub(half_turns.mul(true_pi)).shortened()
  var term = r, sum = r, k = 1
  while not is_negligible(term, sum) {
    k += 2
    term = term.mul(r).mul(r).div(integer(-k * (k - 1))).shortened()
    sum = sum.add(term).shortened()
  }

  if half_turns.whole.magnitude.is_odd() { sum.neg() } else { sum }
}

pub fn cos(x: Real) -> Real { sin(x.add(true_pi.scaled(-1))) }

// Halves the angle until it's small, and then sums Gregory's series.
pub fn atan(x: Real) -> Real {
  if x.to_float().abs() > 2.0 {
    return true_pi.scaled(-1).mul(integer(x.sign())).sub(atan(integer(1).div(x)))
  }

  square = x.mul(x).shortened()
  if x.to_float().abs() > 0.1 {
    return atan(x.div(root(square.add(integer(1)), 2).add(integer(1)))).scaled(1)
  }

  var odd_power = x.shortened(), sum = odd_power, k = 1
  while not is_negligible(odd_power, sum) {
    k += 2
    odd_power = odd_power.mul(square).neg().shortened()
    sum = sum.add(odd_power.div(integer(k))).shortened()
  }

  sum
}

// Neither side may be zero.
pub fn atan2(y: Real, x: Real) -> Real {
  angle = atan(y.div(x))
  if x.sign() > 0 { angle } else { angle.add(true_pi.mul(integer(y.sign()))) }
}

// For a number that's strictly between -1 and 1, as is `acos`.
pub fn asin(x: Real) -> Real {
  atan(x.div(root(integer(1).sub(x), 2).mul(root(integer(1).add(x), 2))))
}

// The tangent of half the arccosine is √((1 - x) / (1 + x)).
pub fn acos(x: Real) -> Real {
  atan(root(integer(1).sub(x), 2).div(root(integer(1).add(x), 2))).scaled(1)
}
