// Numbers as bytes, and as the plain text that those hold.
import bytes
import doubledouble { DoubleDouble, SavedNumber }
import random
import ../samples { draw_any, landmarks, number }

fn shown<T: Shown>(loaded: T?) -> Text {
  if loaded is some(x) { "{x}" } else { "none" }
}

fn read_and_read_saved(text: Str) -> (Text, Text) {
  (shown(DoubleDouble.read(text)), shown(DoubleDouble.read_saved(text)))
}

test read_and_read_saved {
  "NaN"       => ("none", "NaN")
  "nan"       => ("none", "NaN")
  "inf"       => ("none", "Infinity")
  "-Infinity" => ("none", "-Infinity")
  "-0"        => ("-0", "-0")
  "1e999"     => ("none", "none")
  "ten"       => ("none", "none")
  ""          => ("none", "none")
}

test "bytes hold a number as its text, as every earlier version's did" (seed: u64) {
  var rng = random.new(seed)
  for x in landmarks.map(number) + [draw_any(edit rng)] {
    expect bytes.encode(x) == bytes.encode("{x}")
  }
}

test "a tenth is saved as the same bytes in either kind of field" {
  tenth = DoubleDouble.parse("0.1")
  expect bytes.encode(tenth) == [0x43, 0x30, 0x2e, 0x31]
  expect bytes.encode(SavedNumber { number: tenth }) == [0x43, 0x30, 0x2e, 0x31]
}

test "either kind of field loads the bytes of a text that's a number or NaN, and no other" {
  (text, loaded) = each(("nan", "NaN"), ("ten", "none"), ("1e999", "none"), ("", "none"))
  saved = bytes.encode("{text}")
  expect shown(bytes.try_decode<DoubleDouble>(saved)) == loaded
  expect shown(bytes.try_decode<SavedNumber>(saved)) == loaded
}
