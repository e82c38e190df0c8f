import big { Integer }
import doubledouble { DoubleDouble, one, zero }
import random
import ./bounds
import ./real { decimal, error, exact, float }
import ./samples { largest, number }

fn parts(text: Str) -> (F64, F64) {
  x = DoubleDouble.parse(text)
  (x.high, x.low)
}

// The expected parts are from Python's exact fractions.
test "numbers are read in each of their forms" {
  expect parts("0.1") == (0.1, -5.551115123125783e-18)
  expect parts("-1e23") == (-1e23, -8388608.0)
  expect parts("18446744073709551615") == (18446744073709551616.0, -1.0)
  expect parts("+1.e+3") == (1000.0, 0.0)
  expect parts("-.5") == (-0.5, 0.0)
  expect parts("0025E-0002") == (0.25, 0.0)
  expect parts("3e-324") == (5e-324, 0.0)
  expect parts("3.14159265358979323846264338327950288")
    == (3.141592653589793, 1.2246467991473532e-16)
}

test "each part is the nearest float" (seed: u64) {
  var rng = random.new(seed)
  for _ in 0..10 {
    var text = if rng.chance(0.5) { "-0." } else { "0." }
    for _ in 0..=rng.below(60) { text.add_int(rng.below(10)) }
    text.add("e{rng.below(640) - 332}")

    x = DoubleDouble.parse(text)
    truth = decimal(text)
    expect error(x, truth) <= bounds.parse
    rest = truth.sub(float(x.high))
    for toward in [F64.infinity(), -F64.infinity()] {
      neighbor = float(x.low.nextafter(toward))
      expect truth.sub(exact(x)).abs().compare(rest.sub(neighbor).abs()) <= 0
    }
  }
}

test "what isn't a number is refused" {
  text = each("", "-", ".", "e5", "1e", "1e+", " 1", "1 ", "1,000", "1_0", "0x10", "--1", "1.2.3")
  expect DoubleDouble.parse(text) fails :malformed
  expect DoubleDouble.parse(each("NaN", "Infinity", "١")) fails :malformed
}

test "a number past the range is refused, and one below it is zero" {
  expect DoubleDouble.parse("1.8e308") fails :too_large
  expect DoubleDouble.parse("-1e99999999999999999999999") fails :too_large
  expect DoubleDouble.parse("1e-99999999999999999999999") == zero
  expect DoubleDouble.parse("0e99999999999999999999999") == zero
  expect DoubleDouble.parse("-2e-324").high.bits() == F64(-0.0).bits()
}

test "the last whole number before overflow is read as the largest number" {
  overflow = Integer.from_int((1 << 54) - 1).shl(970)
  expect DoubleDouble.parse("{overflow.sub_int(1)}") == largest
  expect DoubleDouble.parse("{overflow}") fails :too_large
}

test "a digit however far out breaks a tie" {
  // This is 1 + 2^-1075, which is halfway between two corrections.
  tie = "1.{Integer.from_int(5).pow(1075).decimal().pad_start(1075, '0')}{"0".repeat(9000)}"
  expect DoubleDouble.parse(tie) == one
  expect DoubleDouble.parse("{tie}1") == DoubleDouble.from_sum(1.0, 5e-324)
}

test "a million digits are read" {
  zeros = "0".repeat(1_000_000)
  expect DoubleDouble.parse("0.{zeros}25e1000001") == number(2.5)
  expect DoubleDouble.parse("{zeros}25{zeros}e-1000001") == number(2.5)
  expect DoubleDouble.parse("25e-{zeros}1") == number(2.5)
  expect DoubleDouble.parse("0.{"3".repeat(1_000_000)}") == one.div_float(3.0)
}

// Random text is hardly ever a number, so this strings together the pieces of one.
test "whatever a float can read is read accurately" (seed: u64) {
  var rng = random.new(seed)
  runs: List<Text> = [
    "",
    "0",
    "5",
    "17976931348623158",
    "24703282292062327",
    "0".repeat(1100),
    "9".repeat(400),
  ]
  exponents: List<Text> = [
    "", "e0", "E+308", "e-324", "e-1100", "e1100", "e-1424", "e292", "e-99999999999999999999",
  ]
  signs: List<Text> = ["", "-", "+"]
  points: List<Text> = ["", "."]
  for _ in 0..20 {
    var text = ""
    for pieces in [signs, runs, runs, points, runs, runs, exponents] {
      text.add(rng.choice(pieces) else "")
    }

    x = DoubleDouble.parse(text) catch _ {
      expect text.to_float() is none
      continue
    }

    if text.to_float() == 0.0 {
      expect x == zero
    } else {
      expect error(x, decimal(text.lower_ascii())) <= bounds.parse
    }
  }
}
