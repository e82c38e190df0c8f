// NaN and the infinities, given to readers that may refuse them.
import cli { Cli }
import doubledouble { DoubleDouble }
import json { Json }

data One is Json { x: DoubleDouble }
data Maybe is Json { x: DoubleDouble? }
data Many is Json { x: List<DoubleDouble> }

One is Cli { x as "--x" }

const tenth = "0.100000000000000000000000000000"

fn untrusted<T: Json + Owned>(text: Str) -> T { json.decode<T>(text, accepts_non_finite: false) }

test "an untrusted message can't hold NaN or an infinity" {
  word = json.quote(each("NaN", "Infinity", "-Infinity", "nan", "inf"))
  expect untrusted<One>("\{\"x\":{word}}") fails json.Error { path: "x", .. }
  expect untrusted<Maybe>("\{\"x\":{word}}") fails json.Error { path: "x", .. }
  expect untrusted<Many>("\{\"x\":[1,{word}]}") fails json.Error { path: "x[1]", .. }
}

test "a finite number is read from JSON under either setting, in quotes or not" {
  accepts_non_finite = each(true, false)
  for text in [`{"x":"0.1"}`, `{"x":0.1}`] {
    expect json.decode<One>(text, accepts_non_finite).x.to_fixed(30) == tenth
  }

  for text in [`{"x":"-0"}`, `{"x":-0}`] {
    expect "{json.decode<One>(text, accepts_non_finite).x}" == "-0"
  }

  expect json.decode<One>(`{"x":1e999}`, accepts_non_finite) fails json.Error { path: "x", .. }
}

test "a command's option can't be NaN or an infinity" {
  expect cli.parse<One>("tool", ["--x", "0.1"]).x.to_fixed(30) == tenth
  expect cli.parse<One>("tool", ["--x", each("nan", "Infinity")]) fails cli.Error {
    name: "--x",
    ..,
  }
}
