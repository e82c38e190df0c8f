// Fields that are a SavedNumber.
import doubledouble { DoubleDouble, SavedNumber, zero }
import json { Json }
import ./saving/records { Finite, Star }

data DefaultStar { name: Text, mass: SavedNumber = SavedNumber { number: zero } }

DefaultStar is Json { omits_defaults = true }

type Gain = exact(Finite) | automatic(Bool)

Gain is Json { tag = :untagged }

test "an untagged variant can hold one" { expect "{json.decode<Gain>(`"0.1"`)}" == "exact(0.1)" }

test "JSON can leave out a default one" {
  expect json.encode(DefaultStar { name: "Sun" }) == `{"name":"Sun"}`
}

test "an untrusted message can hold NaN as a SavedNumber, but not as a double-double" {
  message = `{"name":"Sun","mass":"NaN"}`
  expect json.decode<Star<SavedNumber>>(message, accepts_non_finite: false).mass.number.is_nan()
  expect json.decode<Star<DoubleDouble>>(message, accepts_non_finite: false) fails json.Error {
    path: "mass",
    ..,
  }
}
