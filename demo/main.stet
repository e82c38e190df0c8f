// Follows the chaotic map x → 4x(1 - x), which doubles any error at each step. Floats have lost the
// trail by step 60, while double-doubles still have 15 digits.
//
// The map has a formula to check them by: if x starts as sin²(θ), then after n steps it's
// sin²(2^n θ). In the end that angle is too large, which is reported.
import doubledouble { DoubleDouble, one }

const places = 28

fn by_formula(start: DoubleDouble, steps: Int) -> Text {
  angle = start.sqrt().asin().ldexp(steps)
  sine = angle.sin() catch problem { return "{problem}" }
  sine.mul(sine).to_fixed(places)
}

fn main() {
  // Reading the text gives a tenth to 31 digits. from_float(0.1) would only have 16 of them.
  start = DoubleDouble.parse("0.1")

  var precise = start, plain = start.to_float()
  for step in 1..=60 {
    precise = precise.mul(one.sub(precise)).mul_float(4.0)
    plain = 4.0 * plain * (1.0 - plain)
    if step % 20 == 0 {
      Console.print("step {step}")
      Console.print("  float          {plain.to_fixed(16)}")
      Console.print("  double-double  {precise.to_fixed(places)}")
      Console.print("  formula        {by_formula(start, step)}")
    }
  }
}
