// Prints each kind of sum over ten million terms, and how long it took.
import doubledouble { DoubleDouble, Total }

fn main() {
  floats = List.filled_by(10_000_000, i => F64(1 - 2 * (i % 2)) / F64(i + 1))
  backward = floats.reversed()
  time("sum", () => DoubleDouble.sum(floats))
  time("mean", () => DoubleDouble.mean(floats))
  time("norm", () => DoubleDouble.norm(floats))
  time("dot", () => DoubleDouble.dot(floats, backward))
  time("total", () => {
    var total = Total.new()
    for x in backward { total.add(x) }
    total.value()
  })

  time("a million totals", () => {
    var part = Total.new(), whole = Total.new()
    part.add(0.1)
    for _ in 0..1_000_000 { whole.add_total(part) }
    whole.value()
  })

  numbers = floats.map(x => DoubleDouble.from_sum(x, x.ldexp(-60)))
  time("sum of double-doubles", () => DoubleDouble.sum(numbers))
  time("norm of double-doubles", () => DoubleDouble.norm(numbers))
  time("dot of one of each", () => DoubleDouble.dot(numbers, backward))
  time("dot of double-doubles", () => DoubleDouble.dot(numbers, numbers))
}

fn time<E>(name: Str, f: fn() -> DoubleDouble fails E) fails E {
  start = Clock.monotonic()
  answer = f()
  Console.print("{name}: {answer.to_scientific(30)} in {Clock.monotonic() - start}")
}
