// The plain version that sums are judged by. It adds big integers, writes the answer's decimal
// digits, and reads those back.
import big { Integer }
import doubledouble { DoubleDouble, zero }
import random { Rng }
import ./real { Real, exact, integer }
import ./samples { draw, draw_any, infinity, landmarks, largest, nan, number }

// A term's exact value, or the float that it is if that's a zero, an infinity or NaN.
pub type ExactTerm = ordinary(Real) | special(F64)

pub fn term(x: DoubleDouble) -> ExactTerm {
  if x.is_finite() and x != zero { :ordinary(exact(x)) } else { :special(x.high) }
}

pub fn product(a: DoubleDouble, b: DoubleDouble) -> ExactTerm {
  match (term(a), term(b)) {
    (:ordinary(x), :ordinary(y)) => :ordinary(x.mul(y))
    else => :special(a.high * b.high)
  }
}

pub fn expected_sum(terms: [ExactTerm], divisor: Int = 1) -> DoubleDouble {
  var sum = integer(0), specials = List<F64>()
  for item in terms {
    match item {
      :ordinary(x) => sum = sum.add(x)
      :special(x) => specials.push(x)
    }
  }

  (is_up, is_down) = (specials.has(F64.infinity()), specials.has(-F64.infinity()))
  if specials.any(x => x.is_nan()) or (is_up and is_down) { return nan }
  if is_up or is_down {
    return if is_up { infinity } else { infinity.neg() }
  }

  if terms.size > 0 and specials.count(x => 1.0 / x < 0.0) == terms.size { return number(-0.0) }
  DoubleDouble.parse(digits_of(sum, divisor)) catch _ { infinity.mul_float(F64(sum.sign())) }
}

// Writes x / divisor. If the digits don't end by the last place that a product has, a final 1
// stands for the rest.
fn digits_of(x: Real, divisor: Int) -> Text {
  places = max(-x.exponent, 2148)
  scaled = x.whole.abs().shl(x.exponent + places).mul(Integer.from_int(5).pow(places))
  division = scaled.div_rem_floor(Integer.from_int(divisor)) else panic("division by zero")
  "{if x.sign() < 0 { "-" } else { "" }}{division.quotient}{division.remainder.sign()}e-{places + 1}"
}

// Returns up to a dozen numbers. Many cancel an earlier one, or are half a unit in the last place
// of one of its parts, which makes a tie for a smaller number to break.
pub fn draw_terms(edit rng: Rng) -> List<DoubleDouble> {
  var terms = List<DoubleDouble>()
  for _ in 0..rng.below(13) {
    earlier = rng.choice(terms) else largest
    sign = if rng.chance(0.5) { 1.0 } else { -1.0 }
    terms.push(match rng.below(40) {
      0 => number(landmarks[rng.below(landmarks.size)])
      1..=10 => earlier.neg()
      11..=13 => number(-earlier.high)
      14..=17 => number(sign.ldexp(earlier.high.frexp().1 - 54))
      18..=21 => number(sign.ldexp(earlier.low.frexp().1 - 54))
      22..=25 => draw(edit rng, -1074, -1000)
      else => draw_any(edit rng)
    })
  }

  terms
}

// Returns the factors of up to a dozen products. Many share a factor, so that they can cancel.
pub fn draw_factors(edit rng: Rng) -> List<(DoubleDouble, DoubleDouble)> {
  usual = draw_any(edit rng)
  others = draw_terms(edit rng)
  draw_terms(edit rng).map(x => {
    y = if rng.chance(0.8) { usual } else { rng.choice(others) else usual }
    if rng.chance(0.5) { (x, y) } else { (y, x) }
  })
}
