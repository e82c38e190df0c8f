// Works out constants to far more digits than a pair holds. The tables are made from these while
// the package is built, so none of their digits is typed in.
import big { Integer }
import ./ratio { Positive, Ratio, fraction }

// Each term of a series is cut off after this many binary places.
const places = 384

// The slowest series here, that of ln(10), is down to zero after about 660 terms.
const max_terms = 1000

// These ranges cover the tables, and keep the fraction between two terms from overflowing.
type TermNumber = Int where 1 <= it <= max_terms
type Top = Int where -1000 <= it <= 1000
type Bottom = Int where 1 <= it <= 1000
type Squares = Int where 1 <= it <= 2_000_000

// Returns floats whose sum is nearly the value. Each is the nearest to what those before it leave.
pub fn pieces(value: Ratio) -> [F64; 4] {
  var floats = [0.0; 4], rest = value
  for edit piece in floats {
    piece = rest.nearest_pair().high
    if piece.is_finite() { rest = rest.add(Ratio.from_float(-piece)) }
  }

  floats
}

pub fn inverse_factorial(n: Int) -> Ratio {
  var product = fraction(1, 1)
  for k in 1..=n { product = product.mul(fraction(1, k)) }
  product
}

pub fn e() -> Ratio { series(1, 1, k => (1, k)) }

// Returns 2^(p / q), by the binomial series for (1 - 1/2)^(-p / q).
pub fn exp2(p: Top, q: Bottom) -> Ratio { series(1, 1, k => (p + q * (k - 1), 2 * q * k)) }

// Returns ln(p / q), as 2 atanh((p - q) / (p + q)).
pub fn ln(p: Bottom, q: Bottom) -> Ratio {
  series(
    2 * (p - q),
    p + q,
    k => ((p - q) * (p - q) * (2 * k - 1), (p + q) * (p + q) * (2 * k + 1)),
  )
}

pub fn sin(p: Top, q: Bottom) -> Ratio { series(p, q, k => (-p * p, q * q * 2 * k * (2 * k + 1))) }

pub fn cos(p: Top, q: Bottom) -> Ratio { series(1, 1, k => (-p * p, q * q * 2 * k * (2 * k - 1))) }

// Returns atan(p / q), by Euler's series.
pub fn atan(p: Top, q: Bottom) -> Ratio {
  square: Squares = p * p + q * q
  series(p * q, square, k => (2 * k * p * p, (2 * k + 1) * square))
}

pub fn half_pi() -> Ratio { atan(1, 1).mul(fraction(2, 1)) }

// Adds up a series that starts with p / q. Term k is the one before it times the fraction step(k).
fn series(p: Int, q: Positive, step: fn(TermNumber) -> (Int, Positive)) -> Ratio {
  var term = times_fraction(Integer.from_int(1).shl(places), p, q), sum = Integer.from_int(0)
  for k in 1..=max_terms {
    if term.is_zero() { break }
    sum = sum.add(term)
    (up, down) = step(k)
    term = times_fraction(term, up, down)
  }

  Ratio.from_scaled(sum, 2, -places)
}

// This rounds toward zero, so that shrinking terms get there.
fn times_fraction(x: Integer, p: Int, q: Positive) -> Integer {
  (x.mul_int(p).div_rem_truncated(Integer.from_int(q)) else never).quotient
}
