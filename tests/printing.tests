import doubledouble { DoubleDouble, one, zero }
import random
import ./real { decimal, error, exact }
import ./samples { draw_any, infinity, landmarks, largest, nan, number }

fn reprinted(text: Str) -> Text { "{DoubleDouble.parse(text)}" }

test reprinted {
  "0.1"                      => "0.1"
  "-1200.0"                  => "-1200"
  "-0"                       => "-0"
  "18446744073709551615"     => "18446744073709551615"
  "1e21"                     => "1e+21"
  "0.000001"                 => "0.000001"
  "0.00000012"               => "1.2e-7"
  "1e300"                    => "1e+300"
  "4.9e-324"                 => "5e-324"
  "1.0000000000000000000001" => "1.0000000000000000000001"
}

test "a zero is printed with its sign" {
  expect "{each(zero.mul_float(-9.81), DoubleDouble.parse("-0.3").ceil())}" == "-0"
  tenth = DoubleDouble.parse("0.1")
  expect "{each(zero, DoubleDouble.from_int(0), tenth.sub(tenth))}" == "0"
}

test "a negative zero equals zero, and has no sign in a fixed count of digits" {
  y = zero.mul_float(-9.81)
  expect y == zero and y.to_fixed(2) == "0.00" and y.to_scientific(3) == "0.00e+0"
}

test "a float shows the value that it really has" {
  expect "{number(0.1)}" == "0.1000000000000000055511151231257827021181583404541015625"
  expect "{one.div_float(3.0)}" == "0.333333333333333333333333333333332"
}

test "what's printed reads back as the same number" (seed: u64) {
  var rng = random.new(seed)
  for _ in 0..10 {
    x = draw_any(edit rng)
    expect DoubleDouble.parse("{x}") == x
  }
}

test "so do the numbers at the ends of the range" {
  x = each(largest, largest.neg(), DoubleDouble.from_sum(F64.max_value(), -5e-324), number(5e-324))
  expect DoubleDouble.parse("{x}") == x
}

test "any 31 digits are printed as they were read" (seed: u64) {
  var rng = random.new(seed), text = "{rng.below(9) + 1}."
  for _ in 0..29 { text.add_int(rng.below(10)) }
  text.add("{rng.below(9) + 1}e{if rng.chance(0.5) { "-" } else { "+" }}{rng.below(269) + 21}")
  expect reprinted(text) == text
  expect DoubleDouble.parse(text).to_scientific(31) == text
}

fn fixed(text: Str, places: Size) -> Text { DoubleDouble.parse(text).to_fixed(places) }

test fixed {
  "-12.5", 2                        => "-12.50"
  "0.125", 2                        => "0.13"
  "0.12499999999999999999999999", 2 => "0.12"
  "-2.5", 0                         => "-3"
  "999.9996", 3                     => "1000.000"
  "-0.001", 2                       => "-0.00"
  "1e30", 1                         => "1000000000000000000000000000000.0"
}

fn scientific(text: Str, count: Size) -> Text { DoubleDouble.parse(text).to_scientific(count) }

test scientific {
  "-12.5", 4                   => "-1.250e+1"
  "-12.5", 2                   => "-1.3e+1"
  "9.996", 3                   => "1.00e+1"
  "999.999999999999999999", 21 => "9.99999999999999999999e+2"
  "1000", 1                    => "1e+3"
  "0", 3                       => "0.00e+0"
  "5e-324", 5                  => "4.9407e-324"
}

test "a float is written as F64.to_fixed writes it" (x: F64, places: u8) {
  expect number(x).to_fixed(places % 101) == x.to_fixed(places % 101)
}

test "significant digits are within half a unit of the last one" (seed: u64) {
  var rng = random.new(seed)
  x = draw_any(edit rng).abs()
  count = rng.below(40) + 2
  text = x.to_scientific(count)
  (mantissa, power) = text.cut('e')
  expect mantissa.size == count + 1 and mantissa[0] != '0' and mantissa[1] == '.'

  // The extra digit allows for the rounding in `decimal`, which would otherwise decide a tie.
  half_unit = decimal("0.{"0".repeat(count - 1)}5{"0".repeat(40)}1e{power else ""}")
  expect decimal(text).sub(exact(x)).abs().compare(half_unit) <= 0
}

test "digits past the number's last one are zeros" {
  expect number(0.5).to_fixed(5000) == "0.5" + "0".repeat(4999)
  expect number(0.5).to_scientific(5000) == "5.{"0".repeat(4999)}e-1"
  expect number(5e-324).to_fixed(1076).ends_with("562500")
}

test "zeros, infinities and NaN are written as floats are, except that -0 prints its sign" {
  for a in landmarks {
    expect "{number(a)}" == if a.bits() == F64(-0.0).bits() { "-0" } else { "{a}" }
    expect number(a).to_fixed(2) == a.to_fixed(2)
  }

  expect infinity.neg().to_scientific(3) == "-Infinity" and nan.to_scientific(3) == "NaN"
}

// The first digit's place starts from the leading float's exponent, which is furthest out here.
test "the first digit is in the right place just under each power of two and of ten" {
  powers = List.filled_by(1900, n => one.ldexp(n - 900))
    + List.filled_by(560, n => DoubleDouble.parse("1e{n - 270}"))
  for power in powers {
    x = power.sub(power.ldexp(-80))
    text = x.to_scientific(35)
    expect text[0] != '0' and error(x, decimal(text)) <= 1e-34
  }
}
