// The bounds for the elementary functions are measured, so this measures them again, where each
// function is weakest.
import doubledouble { DoubleDouble, half_pi, ln_2, one }
import random { Rng }
import ./bounds
import ./functions { acos, asin, atan, atan2, cos, exp, expm1, ln, log1p, root, sin, wrap_angle }
import ./functions { true_ln_10, true_ln_2 }
import ./real { error, exact }
import ./search { Arguments, Worst, draw_hard, with_large_correction, worst_case }

table Function | bound: F64 {
  cbrt         | bounds.cbrt
  exp          | bounds.exp
  expm1        | bounds.expm1
  ln           | bounds.ln
  log1p        | bounds.log1p
  log2         | bounds.log2
  log10        | bounds.log10
  pow          | bounds.pow_per_unit
  sin          | bounds.sin
  cos          | bounds.cos
  tan          | bounds.tan
  wrap_angle   | bounds.wrap_angle
  atan         | bounds.atan
  atan2        | bounds.atan2
  asin         | bounds.asin
  acos         | bounds.acos
}

// Arguments that are out of range count as having no error.
fn Function.error_at(self, arguments: Arguments) -> F64 {
  x = arguments[0]
  value = exact(x)
  match self {
    :cbrt => error(x.abs().cbrt(), root(value.abs(), 3))
    :exp => error(x.exp(), exp(value))
    :expm1 => error(x.expm1(), expm1(value))
    :ln => error(x.ln(), ln(value))
    :log1p => if x > one.neg() { error(x.log1p(), log1p(value)) } else { 0.0 }
    :log2 => error(x.log2(), ln(value).div(true_ln_2))
    :log10 => error(x.log10(), ln(value).div(true_ln_10))
    :pow => pow_error(x, arguments[1])
    :sin => error(x.sin(), sin(value)) catch _ { 0.0 }
    :cos => error(x.cos(), cos(value)) catch _ { 0.0 }
    :tan => error(x.tan(), sin(value).div(cos(value))) catch _ { 0.0 }
    :wrap_angle => error(x.wrap_angle(), wrap_angle(value)) catch _ { 0.0 }
    :atan => error(x.atan(), atan(value))
    :atan2 => error(x.atan2(arguments[1]), atan2(value, exact(arguments[1])))
    :asin => if x.abs() < one { error(x.asin(), asin(value)) } else { 0.0 }
    :acos => if x.abs() < one { error(x.acos(), acos(value)) } else { 0.0 }
  }
}

// Returns the error for each of the bound's units.
fn pow_error(x: DoubleDouble, y: DoubleDouble) -> F64 {
  if y.floor() == y { return 0.0 }
  exponent = exact(y).mul(ln(exact(x)))
  error(x.pow(y), exp(exponent)) / bounds.pow_units(exponent.to_float())
}

fn Function.draw(self, edit rng: Rng) -> Arguments {
  match self {
    :cbrt => [draw_hard(edit rng, -3, 2)]
    :exp | :expm1 => [draw_exponent(edit rng)]
    :ln | :log2 | :log10 => [draw_ln_offset(edit rng).add(one).ldexp(draw_count(edit rng, 4) / 2)]
    :log1p => [draw_ln_offset(edit rng)]
    :pow => {
      x = draw_ln_offset(edit rng).add(one)
      [x, draw_hard(edit rng, -2, 6).div(x.ln())]
    }
    :sin | :cos | :tan => [draw_angle(edit rng)]
    :wrap_angle => [draw_turns(edit rng)]
    :atan | :asin | :acos => [draw_slope(edit rng)]
    :atan2 => {
      run = draw_hard(edit rng, 0, 0)
      [draw_slope(edit rng).mul(run), run]
    }
  }
}

// Returns a whole number from -most to most, that's often small.
fn draw_count(edit rng: Rng, most: Int) -> Int {
  size = rng.below(most + 1) >> rng.below(u64(most).bit_width())
  if rng.chance(0.5) { size } else { -size }
}

// Returns a number that's usually almost halfway between two multiples of `step`, where a series
// has the most to do. It's often among the first few, where a table's entry and the series cancel
// most.
fn draw_between(edit rng: Rng, step: F64, most: Int) -> DoubleDouble {
  // Within the first steps, the roundings cost most just above a power of two.
  if rng.chance(0.2) { return draw_hard(edit rng, -11, -7) }
  count = draw_count(edit rng, most)
  miss = (rng.float() - 0.5).ldexp(-rng.below(8))
  with_large_correction(edit rng, (F64(count) + 0.5 + miss) * step)
}

fn draw_exponent(edit rng: Rng) -> DoubleDouble {
  most = if rng.chance(0.8) { 300 } else { 240_000 }
  draw_between(edit rng, ln_2.high / 256.0, most)
}

fn draw_ln_offset(edit rng: Rng) -> DoubleDouble { draw_between(edit rng, 1.0 / 256.0, 150) }

fn draw_angle(edit rng: Rng) -> DoubleDouble {
  quarters = draw_count(edit rng, if rng.chance(0.5) { 4 } else { 636_000_000_000_000 })
  draw_between(edit rng, 1.0 / 128.0, 101).add(half_pi.mul_float(F64(quarters)))
}

// Returns an angle that's usually almost halfway between two multiples of a quarter turn, where the
// quarters that are put back cancel most. Among the largest, the count can be the further of the
// two.
fn draw_turns(edit rng: Rng) -> DoubleDouble {
  most = 636_000_000_000_000
  quarters = if rng.chance(0.5) { draw_count(edit rng, most) } else { rng.below(most) }
  draw_between(edit rng, half_pi.high, 1).add(half_pi.mul_float(F64(quarters)))
}

fn draw_slope(edit rng: Rng) -> DoubleDouble { draw_between(edit rng, 1.0 / 128.0, 256) }

fn Function.search(self, seed: u64, steps: Int) -> Worst {
  var rng = random.new(seed)
  worst_case(
    edit rng,
    steps,
    (edit drawing) => @draw(edit drawing),
    arguments => @error_at(arguments),
  )
}

test "a search finds no error over a function's bound" (seed: u64) {
  for function in Function.all { expect function.search(seed, 20).error <= function.bound }
}

// A search this short can miss the very worst case, which is what a bound's spare room is for. So a
// change that uses up the room fails here, even if no case over the bound has been found yet.
test "a longer search stays under two thirds of each bound" {
  function = each(Function.all)
  expect function.search(each(1, 2, 3, 4, 5, 6), 1500).error <= function.bound * 2.0 / 3.0
}

// These came from searches of millions of calls. Each argument is a leading float and a correction.
const worst_seen: List<(Function, F64, F64)> = [
  (:cbrt, -1.0371450954877972, -1.0625511968875426e-16),
  (:cbrt, 0.001972285492192949, -1.8927941987372597e-19),
  (:exp, 0.04738981958271112, 2.6088942268106654e-18),
  (:expm1, 0.0013543357795681942, -1.0698499607008847e-19),
  (:ln, 1.0009831986225193, 1.0497921218478973e-19),
  (:log1p, 0.0004886781076873778, -5.4067393735077393e-20),
  (:log1p, 0.00012363391014490877, -1.3441061440237662e-20),
  (:log2, 1.0004920719859525, -7.207846181859158e-18),
  (:log10, 1.000502540629902, 5.197319838978681e-20),
  (:sin, 0.003960639158045264, -1.098060125548411e-19),
  (:cos, 1.5668747483398862, 6.10111917261238e-17),
  (:tan, 0.003910924989989873, -4.1875603794263557e-19),
  (:wrap_angle, 428170729621881.4, -0.002222091499512788),
  (:atan, -0.003925789099397548, -1.9115493831939297e-19),
  (:asin, -0.001953726911018641, -2.156131966015807e-19),
  (:acos, 0.9650002740658947, -4.960791737960368e-17),
]

test "the worst arguments that have been seen keep their bounds" {
  for (function, high, low) in worst_seen {
    expect function.error_at([DoubleDouble.from_sum(high, low)]) <= function.bound
  }
}
