// Works out constants to far more digits than a pair holds. The tables are made from these while
// the package is built, so none of their digits is typed in.
import big { Integer }
import ./pair { Pair }
import ./ratio { Ratio }

// Each term of a series is cut off after this many binary places.
const places = 384

pub fn fraction(numerator: Int, denominator: Int) -> Ratio {
  Ratio { numerator: Integer.from_int(numerator), denominator: Integer.from_int(denominator) }
}

pub fn nearest(value: Ratio) -> Pair { value.nearest_pair() else panic("a constant is finite") }

// Returns floats whose sum is nearly the value. Each is the nearest to what those before it leave.
pub fn pieces<n>(value: Ratio) -> [F64; n] {
  var floats = [0.0; n], rest = value
  for edit piece in floats {
    piece = nearest(rest).high
    rest = rest.add(Ratio.from_float(-piece))
  }

  floats
}

pub fn inverse_factorial(n: Int) -> Ratio {
  var factorial = 1
  for k in 1..=n { factorial *= k }
  fraction(1, factorial)
}

pub fn e() -> Ratio { series(1, 1, k => (1, k)) }

// Returns 2^(p / q), by the binomial series for (1 - 1/2)^(-p / q).
pub fn exp2(p: Int, q: Int) -> Ratio { series(1, 1, k => (p + q * (k - 1), 2 * q * k)) }

// Returns ln(p / q), as 2 atanh((p - q) / (p + q)).
pub fn ln(p: Int, q: Int) -> Ratio {
  (gap, sum) = (p - q, p + q)
  series(2 * gap, sum, k => (gap * gap * (2 * k - 1), sum * sum * (2 * k + 1)))
}

pub fn sin(p: Int, q: Int) -> Ratio { series(p, q, k => (-p * p, q * q * 2 * k * (2 * k + 1))) }

pub fn cos(p: Int, q: Int) -> Ratio { series(1, 1, k => (-p * p, q * q * 2 * k * (2 * k - 1))) }

// Returns atan(p / q), by Euler's series.
pub fn atan(p: Int, q: Int) -> Ratio {
  square = p * p + q * q
  series(p * q, square, k => (2 * k * p * p, (2 * k + 1) * square))
}

pub fn half_pi() -> Ratio { atan(1, 1).mul(fraction(2, 1)) }

// Adds up a series that starts with p / q. Term k is the one before it times the fraction step(k).
fn series(p: Int, q: Int, step: fn(Int) -> (Int, Int)) -> Ratio {
  one = Integer.from_int(1).shl(places)
  var term = times_fraction(one, p, q), sum = Integer.from_int(0), k = 0
  while not term.is_zero() {
    sum = sum.add(term)
    k += 1
    (up, down) = step(k)
    term = times_fraction(term, up, down)
  }

  Ratio { numerator: sum, denominator: one }
}

// This rounds toward zero, so that shrinking terms get there.
fn times_fraction(x: Integer, p: Int, q: Int) -> Integer {
  (x.mul_int(p).div_rem_truncated(Integer.from_int(q)) else panic("q is never zero")).quotient
}
