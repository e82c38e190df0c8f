// Writing decimal text. Digits are worked out from the number's exact value, and rounded once.
// "{x}" gets its digits from here too, but is declared in saving.stet.

part of doubledouble

// Every float is a multiple of 2^-1074, so it has only zeros past this decimal place.
const last_place_with_digits = 1074

// Writes `places` digits after the point, as in "-12.50". As in F64.to_fixed, the last digit is
// rounded to the nearest, a tie goes away from zero, and a tiny negative number gives "-0.00".
pub fn DoubleDouble.to_fixed(self, places: Size) -> Text {
  if not @is_finite() { return "{@high}" }
  @sign_text() + with_point(rounded_digits(self, -places), places)
}

// Writes `count` significant digits and an exponent, as in "-1.250e+1". It rounds as to_fixed does.
pub fn DoubleDouble.to_scientific(self, count: Size) -> Text {
  require count >= 1

  if not @is_finite() { return "{@high}" }
  if @high == 0.0 { return with_exponent("0".repeat(count), 0) }
  first_place = place_of_first_digit(self)
  digits = rounded_digits(self, first_place + 1 - count)

  // Rounding up a run of nines makes one digit more.
  @sign_text() + with_exponent(digits.first_bytes(count), first_place + digits.size - count)
}

// Returns digits, and the power of ten to multiply them by, for the size of a number that isn't
// zero.
fn digits_that_read_back(x: DoubleDouble) -> (Text, Int) {
  proved require x.is_finite()

  // The numbers that read as x span at most the gap between two corrections. A power of ten that's
  // larger than the gap has at most one multiple there, and any shorter form is that one without
  // its last zeros. So this starts from such a power, and has its answer within three passes.
  gap = x.low.abs().nextafter(F64.infinity()) - x.low.abs()
  coarsest = place_of_leading_bit(gap) + 1
  value = exact_value(x)
  for exponent in reverse -last_place_with_digits..coarsest + 1 {
    whole = value.in_units_of_ten_to(exponent, :half_even)
    if nearest_to_decimal(whole, exponent) == x { return without_last_zeros(whole, exponent) }
  }

  // These are the number's exact digits.
  without_last_zeros(
    value.in_units_of_ten_to(-last_place_with_digits, :down),
    -last_place_with_digits,
  )
}

fn without_last_zeros(whole: Integer, exponent: Exponent) -> (Text, Int) {
  digits = whole.magnitude.decimal()
  short = digits.trim_chars("0")
  (short, exponent + digits.size - short.size)
}

// Returns the largest n for which 10^n is at most the value of a float's leading bit.
fn place_of_leading_bit(x: F64) -> Int {
  claim -400 <= result <= 400

  // 0.30103 is close enough to log10(2) for every exponent that a float has.
  ((x.frexp().1 - 1) * 30_103).floor_div(100_000)
}

// Returns the digits of the whole number that's nearest to |x| / 10^exponent.
fn rounded_digits(x: DoubleDouble, exponent: Int) -> Text {
  proved require x.is_finite(), exponent <= 1 << 50

  last = max(exponent, -last_place_with_digits)
  exact_value(x).in_units_of_ten_to(last, :half_up).magnitude.decimal()
    + "0".repeat(last - exponent)
}

// Returns the n for which 10^n <= |x| < 10^(n + 1).
fn place_of_first_digit(x: DoubleDouble) -> Int {
  proved require x.is_finite()

  // The correction can take x just under its leading float's first bit.
  below = place_of_leading_bit(x.high) - 1
  below + exact_value(x).in_units_of_ten_to(below, :down).magnitude.decimal().size - 1
}

fn DoubleDouble.sign_text(self) -> Str {
  if @high < 0.0 { "-" } else { "" }
}

// Writes digits * 10^exponent. Like an F64, it shows an exponent below 1e-6 and from 1e21 up.
fn in_float_style(digits: Str, exponent: Exponent) -> Text {
  first_place = exponent + digits.size - 1
  if not (-6 <= first_place < 21) { return with_exponent(digits, first_place) }
  if exponent >= 0 { digits + "0".repeat(exponent) } else { with_point(digits, -exponent) }
}

fn with_exponent(digits: Str, first_place: Int) -> Text {
  "{with_point(digits, digits.size - 1)}e{if first_place < 0 { "" } else { "+" }}{first_place}"
}

// Puts a point before the last `places` digits, with zeros in front if there are too few.
fn with_point(digits: Str, places: Int) -> Text {
  proved require places <= 1 << 56

  if places <= 0 { return digits }
  padded = digits.pad_start(places + 1, '0')
  "{padded.first_bytes(padded.size - places)}.{padded.last_bytes(places)}"
}
