// Numbers as a command's options.
import cli
import doubledouble { DoubleDouble }
import ./records { One }

test "a command's option can't be NaN or an infinity" {
  expect cli.parse<One<DoubleDouble>>("tool", ["--x", "0.1"]).x.to_fixed(30)
    == "0.100000000000000000000000000000"
  expect cli.parse<One<DoubleDouble>>("tool", ["--x", each("nan", "Infinity")]) fails cli.Error {
    name: "--x",
    ..,
  }
}
