// Times each operation, beside a few of F64's for scale.
import doubledouble { DoubleDouble, Total, pi }
import random
import extra/timing

fn main() {
  var rng = random.new(1)
  numbers = List.filled_by(1024, _ => pi.mul_float(0.01 + 3.0 * rng.float()))
  xs = timing.inputs(numbers)
  pairs = timing.inputs(List.filled_by(numbers.size - 1, i => (numbers[i], numbers[i + 1])))
  fractions = timing.inputs(numbers.map(x => x.div_float(10.0)))
  angles = timing.inputs(numbers.map(x => x.mul_float(1e12)))
  multiples = timing.inputs(List.filled_by(1024, i => pi.mul_float(F64(i + 2))))
  ints = List.filled_by(1024, _ => Int.wrap(rng.next()) >> rng.below(20))
  integers = timing.inputs(ints)
  wholes = timing.inputs(ints.map(DoubleDouble.from_int))
  triples = timing.inputs(List.filled_by(numbers.size - 2, i => copy numbers[i..i + 3]))
  totals = timing.inputs(numbers.first_items(16).map(total_of_square))
  texts = timing.inputs(numbers.map(x => "{x}"))

  report = timing.run(timing.Options { time_per_case: 200ms }, (edit bench) => {
    bench.time("add", pairs, ((x, y)) => x.add(y))
    bench.time("mul", pairs, ((x, y)) => x.mul(y))
    bench.time("div", pairs, ((x, y)) => x.div(y))
    bench.time("sqrt", xs, x => x.sqrt())
    bench.time("cbrt", xs, x => x.cbrt())
    bench.time("exp", xs, x => x.exp())
    bench.time("ln", xs, x => x.ln())
    bench.time("pow", pairs, ((x, y)) => x.pow(y))
    bench.time("sin", xs, x => x.sin())
    bench.time("sin_cos", xs, x => x.sin_cos())
    bench.time("tan", xs, x => x.tan())
    bench.time("wrap_angle", xs, x => x.wrap_angle())
    bench.time("wrap_angle, many turns", angles, x => x.wrap_angle())
    bench.time("sin, many turns", angles, x => x.sin())
    bench.time("wrap_angle, multiple of pi", multiples, x => x.wrap_angle())
    bench.time("sin, multiple of pi", multiples, x => x.sin())
    bench.time("atan2", pairs, ((y, x)) => y.atan2(x))
    bench.time("asin", fractions, x => x.asin())
    bench.time("from_int", integers, n => DoubleDouble.from_int(n))
    bench.time("to_int", wholes, x => x.to_int())
    bench.time("parse", texts, text => DoubleDouble.parse(text))
    bench.time("print", xs, x => "{x}")
    bench.time("to_scientific", xs, x => x.to_scientific(31))
    bench.time("sum of three", triples, items => DoubleDouble.sum(items))
    bench.time("norm of three", triples, items => DoubleDouble.norm(items))
    bench.time("read a total", totals, total => total.value())
    bench.time("F64 exp", xs, x => x.high.exp())
    bench.time("F64 sin", xs, x => x.high.sin())
  })

  Console.print(report.text())
}

fn total_of_square(x: DoubleDouble) -> Total {
  var total = Total.new()
  total.add_product(x, x)
  total
}
