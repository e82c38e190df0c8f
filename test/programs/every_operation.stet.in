// Uses each operation, with each type that it takes. Any one of the lines that print can stand
// alone, as slow/each_operation_alone.sh needs.
import bytes
import csv { Csv }
import json
import local/doubledouble { AngleTooLarge, DoubleDouble, LengthsDiffer, SavedNumber, Total }
import local/doubledouble { e, half_pi, ln_10, ln_2, max_angle, max_terms, one, pi, tau, zero }

data Row is Csv { cell: DoubleDouble }

fn through_csv(cell: DoubleDouble) -> DoubleDouble {
  var sheet = csv.Writer.for_programs(',')
  sheet.write_header<Row>()
  sheet.write_record(Row { cell })
  csv.decode<Row>(sheet.take_text(), ',')[0].cell
}

fn sine_or_report(angle: DoubleDouble) -> Text {
  sine = angle.sin() catch AngleTooLarge(problem) { return "{problem}" }
  "{sine}"
}

fn dot_or_report(a: [F64], b: [F64]) -> Text {
  product = DoubleDouble.dot(a, b) catch LengthsDiffer(problem) { return "{problem}" }
  "{product}"
}

fn total(step: fn(edit Total)) -> Total {
  var sum = Total.new()
  step(edit sum)
  sum
}

fn doubled(take sum: Total) -> Total {
  sum.add_total(sum)
  sum
}

fn main() {
  // There are no arguments, but the compiler can't know that, so it can't work out the answers.
  n = Env.args().size + 2
  f = F64(n)
  (x, y) = (DoubleDouble.from_float(1.0 / f), DoubleDouble.from_float(f + 1.0))

  Console.print("{zero} {one} {max_angle} {max_terms}")  // 0 1 1000000000000000 1000000000000000000
  Console.print(pi.to_fixed(25))  // 3.1415926535897932384626434
  Console.print(half_pi.to_fixed(25))  // 1.5707963267948966192313217
  Console.print(tau.to_fixed(25))  // 6.2831853071795864769252868
  Console.print(e.to_fixed(25))  // 2.7182818284590452353602875
  Console.print(ln_2.to_fixed(25))  // 0.6931471805599453094172321
  Console.print(ln_10.to_fixed(25))  // 2.3025850929940456840179915

  Console.print("{DoubleDouble.from_sum(1e20, f)}")  // 100000000000000000002
  Console.print("{DoubleDouble.from_int(Int.max_value() - n)}")  // 9223372036854775805
  Console.print("{DoubleDouble.from_u64(u64.max_value() - u64(n))}")  // 18446744073709551613
  Console.print("{y.to_int() else 0}")  // 3
  Console.print("{y.to_u64() else 0}")  // 3
  Console.print("{x.to_float()} {x.high} {x.low}")  // 0.5 0.5 0
  Console.print("{x.is_finite()} {x.is_nan()} {x < y} {x == y}")  // true false true false
  Console.print("{x.neg()}")  // -0.5
  Console.print("{x.abs()}")  // 0.5
  Console.print("{x.floor()}")  // 0
  Console.print("{x.ceil()}")  // 1
  Console.print("{x.trunc()}")  // 0
  Console.print("{x.round()}")  // 1
  Console.print("{y.ldexp(n)}")  // 12

  Console.print("{x.add(y)}")  // 3.5
  Console.print("{x.sub(y)}")  // -2.5
  Console.print("{x.mul(y)}")  // 1.5
  Console.print(x.div(y).to_fixed(25))  // 0.1666666666666666666666667
  Console.print("{x.add_float(f)}")  // 2.5
  Console.print("{x.sub_float(f)}")  // -1.5
  Console.print("{x.mul_float(f)}")  // 1
  Console.print("{x.div_float(f)}")  // 0.25
  Console.print(y.sqrt().to_fixed(25))  // 1.7320508075688772935274463
  Console.print(y.cbrt().to_fixed(25))  // 1.4422495703074083823216383
  Console.print("{y.powi(n)}")  // 9

  Console.print(x.exp().to_fixed(25))  // 1.6487212707001281468486508
  Console.print(x.expm1().to_fixed(25))  // 0.6487212707001281468486508
  Console.print(y.ln().to_fixed(25))  // 1.0986122886681096913952452
  Console.print(y.log1p().to_fixed(25))  // 1.3862943611198906188344642
  Console.print(y.log2().to_fixed(25))  // 1.5849625007211561814537389
  Console.print(y.log10().to_fixed(25))  // 0.4771212547196624372950279
  Console.print(y.pow(x).to_fixed(25))  // 1.7320508075688772935274463
  Console.print(x.sin().to_fixed(25))  // 0.4794255386042030002732879
  Console.print(x.cos().to_fixed(25))  // 0.8775825618903727161162816
  Console.print(x.tan().to_fixed(25))  // 0.5463024898437905132551795
  Console.print(x.atan().to_fixed(25))  // 0.4636476090008061162142562
  Console.print(x.asin().to_fixed(25))  // 0.5235987755982988730771072
  Console.print(x.acos().to_fixed(25))  // 1.0471975511965977461542145
  Console.print(x.sin_cos().1.to_fixed(25))  // 0.8775825618903727161162816
  Console.print(x.atan2(y).to_fixed(25))  // 0.1651486774146268382791283
  Console.print(y.add_float(4.0).wrap_angle().to_fixed(25))  // 0.7168146928204135230747132
  Console.print(sine_or_report(y.mul_float(1e20)))  // an angle of 300000000000000000000 radians is too large to reduce accurately (the limit is 1000000000000000)

  Console.print(DoubleDouble.parse("0.1").to_fixed(25))  // 0.1000000000000000000000000
  Console.print(y.to_scientific(3))  // 3.00e+0
  Console.print("{json.decode<DoubleDouble>(json.encode(x))}")  // 0.5
  Console.print("{bytes.try_decode<DoubleDouble>(bytes.encode(x)) else zero}")  // 0.5
  Console.print("{json.decode<SavedNumber>(json.encode(SavedNumber { number: x })).number}")  // 0.5
  Console.print("{through_csv(x)}")  // 0.5

  Console.print("{DoubleDouble.sum([f, 1.5])}")  // 3.5
  Console.print("{DoubleDouble.mean([f, 1.5])}")  // 1.75
  Console.print(DoubleDouble.norm([f, 1.5]).to_fixed(25))  // 2.5000000000000000000000000
  Console.print("{DoubleDouble.sum([x, y])}")  // 3.5
  Console.print("{DoubleDouble.mean([x, y])}")  // 1.75
  Console.print(DoubleDouble.norm([x, y]).to_fixed(25))  // 3.0413812651491098444998421
  Console.print("{DoubleDouble.dot([f, 1.5], [f, 3.0])}")  // 8.5
  Console.print("{DoubleDouble.dot([f, 1.5], [x, y])}")  // 5.5
  Console.print("{DoubleDouble.dot([x, y], [f, 1.5])}")  // 5.5
  Console.print("{DoubleDouble.dot([x, y], [x, y])}")  // 9.25
  Console.print(dot_or_report([f], [f, f]))  // lists of lengths 1 and 2 have no dot product

  Console.print("{Total.new().value()}")  // 0
  Console.print("{total(t => t.add(f)).value()}")  // 2
  Console.print("{total(t => t.add(x)).value()}")  // 0.5
  Console.print("{total(t => t.add_product(f, f)).value()}")  // 4
  Console.print("{total(t => t.add_product(f, y)).value()}")  // 6
  Console.print("{total(t => t.add_product(x, f)).value()}")  // 1
  Console.print("{total(t => t.add_product(x, y)).value()}")  // 1.5
  Console.print("{doubled(total(t => t.add(f))).value()}")  // 4
  Console.print("{doubled(total(t => t.add_product(x, y))).value()}")  // 3
  Console.print("{json.decode<Total>(json.encode(total(t => t.add(f)))).value()}")  // 2
  Console.print("{bytes.try_decode<Total>(bytes.encode(total(t => t.add(x))))?.value() else zero}")  // 0.5
}
