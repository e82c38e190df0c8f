// Every operation, on numbers that nobody would mean to give it.
import doubledouble { DoubleDouble, max_angle, one, zero }
import random { Rng }
import ./samples { draw_any, is_same, landmarks, largest, nan, number }

fn answers_for_one(x: DoubleDouble) -> List<DoubleDouble> {
  var answers: List<DoubleDouble> = [x.neg(), x.abs(), x.floor(), x.ceil(), x.trunc(), x.round()]
  answers.extend([x.sqrt(), x.cbrt(), x.powi(3), x.powi(-2), x.ldexp(-1000), x.exp(), x.expm1()])
  answers.extend([x.ln(), x.log1p(), x.log2(), x.log10(), x.asin(), x.acos(), x.atan()])
  if not (x.abs() > max_angle) { answers.extend([x.sin(), x.cos(), x.tan(), x.wrap_angle()]) }
  answers
}

fn answers_for_two(x: DoubleDouble, y: DoubleDouble) -> List<DoubleDouble> {
  [x.add(y), x.sub(y), x.mul(y), x.div(y), x.pow(y), x.atan2(y)]
    + [x.add_float(y.high), x.sub_float(y.high), x.mul_float(y.high), x.div_float(y.high)]
}

// This goes by the gap to the next float on the correction's side, and not by the type's own rule.
fn has_small_correction(x: DoubleDouble) -> Bool {
  if x.low == 0.0 { return true }
  gap = x.high.nextafter(F64.infinity().copysign(x.low)) - x.high
  x.is_finite() and 2.0 * x.low.abs() <= gap.abs()
}

// An answer whose correction came out too large is turned into NaN, so each NaN needs a reason.
fn expect_nan_only_if_undefined(x: DoubleDouble, y: DoubleDouble) {
  var undefined = List<Text>()
  if x < zero { undefined.extend(["sqrt", "ln", "log2", "log10"]) }
  if x < one.neg() { undefined.push("log1p") }
  if x.abs() > one { undefined.extend(["asin", "acos"]) }
  if x == zero and y == zero { undefined.extend(["div", "div_float"]) }
  if x < zero and y.floor() != y { undefined.push("pow") }
  answers = answers_for_one(x) + answers_for_two(x, y)
  expect answers.count(answer => answer.is_nan()) == undefined.size
}

fn expect_well_formed(x: DoubleDouble, y: DoubleDouble) {
  if x.is_finite() and y.is_finite() { expect_nan_only_if_undefined(x, y) }
  for answer in answers_for_one(x) + answers_for_two(x, y) { expect has_small_correction(answer) }
  expect x.is_finite() == (x.to_scientific(31).to_float() is not none)
  expect x.is_finite() == (x.to_fixed(3).to_float() is not none)
}

test "no numbers cause a panic or an oversized correction" (a: F64, b: F64, c: F64, d: F64) {
  expect_well_formed(DoubleDouble.from_sum(a, b), DoubleDouble.from_sum(c, d))
}

test "nor do numbers with awkward bits" (seed: u64) {
  var rng = random.new(seed)
  for _ in 0..20 {
    x = draw_any(edit rng)
    expect_well_formed(x, draw_any(edit rng))
  }
}

test "nor do the extremes, in any pairing" {
  edges = [number(F64.max_value()), number(5e-324), one.add_float(5e-324), one.sub_float(5e-324)]
  numbers = edges + edges.map(x => x.neg()) + landmarks.map(number)
  for x in numbers {
    for y in numbers + [largest, largest.neg()] { expect_well_formed(x, y) }
  }

  for y in numbers {
    expect answers_for_two(largest, y).all(has_small_correction)
    if y.is_finite() { expect_nan_only_if_undefined(largest, y) }
  }

  expect (answers_for_one(largest) + answers_for_one(largest.neg())).all(has_small_correction)
}

// This goes by the answers, so it would notice anything that printing drops and an operation reads.
fn expect_same_answers_once_read_back(x: DoubleDouble, y: DoubleDouble) {
  copied = DoubleDouble.read_saved("{x}") else panic("{x} was refused")
  before = [x] + answers_for_one(x) + answers_for_two(x, y) + answers_for_two(y, x)
  after =
    [copied] + answers_for_one(copied) + answers_for_two(copied, y) + answers_for_two(y, copied)
  for i, answer in before { expect is_same(after[i], answer) }
}

test "a calculation carries on from a printed answer as if it had never stopped" (seed: u64) {
  var rng = random.new(seed)
  x = draw_operand(edit rng)
  y = draw_operand(edit rng)
  for answer in answers_for_one(x) + answers_for_two(x, y) {
    expect_same_answers_once_read_back(answer, draw_operand(edit rng))
  }
}

// Landmarks lead to zeros of both signs, in the leading float and in the correction.
fn draw_operand(edit rng: Rng) -> DoubleDouble {
  if rng.chance(0.5) { draw_any(edit rng) } else { number(landmarks[rng.below(landmarks.size)]) }
}

test "NaN never turns into an ordinary number" {
  expect answers_for_one(nan).all(answer => answer.is_nan())
  other = number(each(2.0, -1.0, 1e-320, F64.infinity()))
  expect (answers_for_two(nan, other) + answers_for_two(other, nan)).all(answer => answer.is_nan())
}
