// Numbers as a command's options.
import cli { Cli }
import doubledouble { DoubleDouble, SavedNumber }
import ./records { Finite, One }

test "a command's option can't be NaN or an infinity" {
  expect cli.parse<One<DoubleDouble>>("tool", ["--x", "0.1"]).x.to_fixed(30)
    == "0.100000000000000000000000000000"
  expect cli.parse<One<DoubleDouble>>("tool", ["--x", each("nan", "Infinity")]) fails cli.Error {
    name: "--x",
    ..,
  }
}

// Returns how the option prints as a T, or why it's refused.
fn option<T: Cli + Shown + Owned + Copy>(text: Str) -> Text {
  "{cli.parse<One<T>>("tool", ["--x={text}"]).x}" catch problem { "{problem}" }
}

test "only a SavedNumber with no condition takes NaN or an infinity" {
  (text, printed) = each(("nan", "NaN"), ("-inf", "-Infinity"))
  expect option<SavedNumber>(text) == printed
  expect option<Finite>(text) == "--x isn't valid"
  expect option<DoubleDouble>(text) == "--x must be a decimal number"
}

fn in_each_kind(text: Str) -> List<Text> {
  [option<SavedNumber>(text), option<Finite>(text), option<DoubleDouble>(text)]
}

test "every kind of option takes a finite number, and refuses one that overflows" {
  expect in_each_kind("0.1") == ["0.1", "0.1", "0.1"]
  expect in_each_kind("-0") == ["-0", "-0", "-0"]
  expect in_each_kind("1e999").all(answer => answer == "--x must be a decimal number")
}
