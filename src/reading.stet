// Reading decimal text.

part of doubledouble

// Every point at which a part's rounding changes is a multiple of 2^-1075, and so of 10^-1075. So
// all that matters about the digits past this place is whether any of them isn't zero.
const last_place_that_counts = 1075

// Reads a decimal number such as `2`, `-.5` or `+1.e-3`, with any number of digits. The leading
// float and its correction are each rounded to the nearest, so the relative error is at most 1e-32.
//
// Like Str.parse_float, it fails with `:too_large` for a number that overflows, and with
// `:malformed` for what isn't a number, including "NaN", "Infinity" and text with spaces around it.
pub fn DoubleDouble.parse(text: Str) -> DoubleDouble fails ParseError {
  claim succeeds == (text.to_float() is not none)

  // This checks the syntax and the range, so what follows never meets a huge power of ten.
  rough = text.parse_float()
  if rough == 0.0 { return DoubleDouble.from_float(rough) }

  // As in from_pair, only a slip could lead to this NaN.
  (digits, exponent) = digits_that_count(text) else return DoubleDouble.from_float(F64.nan())
  size = nearest_to_decimal(digits, exponent)
  if rough < 0.0 { size.neg() } else { size }
}

// Returns a whole number and a power of ten, whose product rounds as the text's size does. It may
// return none unless the text is a number whose nearest float is finite and isn't zero.
fn digits_that_count(text: Str) -> (Integer, Exponent)? {
  (mantissa, power) = text.cut(if text.has('E') { 'E' } else { 'e' })
  (whole, after_point) = mantissa.trim_prefix("-").trim_prefix("+").cut('.')
  places = after_point else ""
  written_exponent = try Exponent.of(try (power else "0").to_int())

  var digits = "{whole}{places}", exponent = written_exponent - places.size
  if exponent < -last_place_that_counts {
    kept = digits.first_bytes(digits.size + exponent + last_place_that_counts)
    has_more = digits.bytes[kept.size..].any(digit => digit != '0')
    digits = "{kept}{if has_more { "1" } else { "0" }}"
    exponent = -last_place_that_counts - 1
  }

  // At most 1,385 digits are left.
  significant = digits[digits.skip(0, "0")..]
  (try Integer.parse_decimal(significant), exponent)
}

// Returns the number nearest to digits * 10^exponent, or an infinity if that overflows.
fn nearest_to_decimal(digits: Integer, exponent: Exponent) -> DoubleDouble {
  from_pair(Ratio.from_scaled(digits, 10, exponent).nearest_pair())
}
