// Numbers as values in JSON.
import doubledouble { DoubleDouble, SavedNumber }
import format
import json { Json }
import ./records { DefaultStar, Finite, One, Star }

test "a finite number is read under either setting, in quotes or not" {
  accepts_non_finite = each(true, false)
  for text in [`{"x":"0.1"}`, `{"x":0.1}`] {
    x = json.decode<One<DoubleDouble>>(text, accepts_non_finite).x
    expect x == DoubleDouble.parse("0.1") and x.to_fixed(30) == "0.100000000000000000000000000000"
  }

  for text in [`{"x":"-0"}`, `{"x":-0}`] {
    expect "{json.decode<One<DoubleDouble>>(text, accepts_non_finite).x}" == "-0"
  }

  expect json.decode<One<DoubleDouble>>(`{"x":1e999}`, accepts_non_finite) fails json.Error {
    path: "x",
    ..,
  }
}

test "JSON holds NaN and the infinities as a float's words" {
  text = "\{\"x\":\"{each("NaN", "Infinity", "-Infinity")}\"}"
  expect json.encode(json.decode<One<DoubleDouble>>(text)) == text
}

type Tagged = single(One<DoubleDouble>) | nothing

Tagged is Json { tag = :member("kind") }

data Nested is Json {
  tagged: Tagged,
  pair: (DoubleDouble, DoubleDouble),
  rest: format.Flat<One<DoubleDouble>>,
}

test "JSON goes on from the right place after NaN or an infinity" {
  nested = json.decode<Nested>(
    `{"tagged":{"x":"NaN","kind":"single"},"x":"Infinity","pair":["-Infinity",0.1]}`
  )
  expect json.encode(nested)
    == `{"tagged":{"kind":"single","x":"NaN"},"pair":["-Infinity","0.1"],"x":"Infinity"}`
}

test "JSON says why a value isn't a number" {
  (value, reason) = each(
    (`"ten"`, "must be a decimal number"),
    (`1e999`, "must be a decimal number"),
    (`true`, "must be a string"),
  )

  _ = json.decode<One<DoubleDouble>>("\{\"x\":{value}}") catch problem {
    expect "{problem}" == "\"x\": {reason}"
    return
  }

  panic("{value} was read")
}

// Returns how a mass prints as a T, or why it's refused.
fn mass_from<T: Json + Shown + Owned + Copy>(value: Str) -> Text {
  "{json.decode<Star<T>>(`{"name":"Sun","mass":` + value + "}").mass}" catch problem { "{problem}" }
}

test "only a SavedNumber takes other spellings of NaN and the infinities" {
  (value, printed) = each((`"nan"`, "NaN"), (`"inf"`, "Infinity"))
  expect mass_from<SavedNumber>(value) == printed
  expect mass_from<DoubleDouble>(value) == `"mass": must be a number`
}

test "both kinds of field refuse a word or an overflow, and read a large number" {
  (value, answer) = each(
    (`"ten"`, `"mass": must be a decimal number`),
    ("1e999", `"mass": must be a decimal number`),
    ("1.989e30", "1.989e+30"),
  )

  expect mass_from<SavedNumber>(value) == answer and mass_from<DoubleDouble>(value) == answer
}

// Untrusted messages.

fn untrusted<T: Json + Owned>(text: Str) -> T { json.decode<T>(text, accepts_non_finite: false) }

test "an untrusted message can't hold NaN or an infinity" {
  word = json.quote(each("NaN", "Infinity", "-Infinity", "nan", "inf"))
  expect untrusted<One<DoubleDouble>>("\{\"x\":{word}}") fails json.Error { path: "x", .. }
  expect untrusted<One<DoubleDouble?>>("\{\"x\":{word}}") fails json.Error { path: "x", .. }
  expect untrusted<One<List<DoubleDouble>>>("\{\"x\":[1,{word}]}") fails json.Error {
    path: "x[1]",
    ..,
  }
}

test "an untrusted message can hold NaN as a SavedNumber, but not as a double-double" {
  message = `{"name":"Sun","mass":"NaN"}`
  expect untrusted<Star<SavedNumber>>(message).mass.number.is_nan()
  expect untrusted<Star<DoubleDouble>>(message) fails json.Error { path: "mass", .. }
}

// What only a SavedNumber can do.

type Gain = exact(Finite) | automatic(Bool)

Gain is Json { tag = :untagged }

test "an untagged variant can hold a SavedNumber" {
  expect "{json.decode<Gain>(`"0.1"`)}" == "exact(0.1)"
}

test "a SavedNumber that's at its default can be left out" {
  expect json.encode(DefaultStar { name: "Sun" }) == `{"name":"Sun"}`
}
