// Saves a record as bytes and as JSON, and the Sun as CSV, on its first run. It loads them on every
// run. The earliest versions had no totals and no SavedNumber, so the lines for those are tagged.
import bytes { Bytes }
import csv { Csv }  // +sun
import io
import json { Json }
import local/doubledouble { DoubleDouble, one, pi, zero }
import local/doubledouble { SavedNumber }  // +sun
import local/doubledouble { Total }  // +total

data State {
  x: DoubleDouble,
  xs: List<DoubleDouble>,
  total: Total,  // +total
}

State is Bytes
State is Json { is_saved = true }

data Star { name: Text, mass: SavedNumber }  // +sun

Star is Csv { is_saved = true }  // +sun

fn save() {
  var total = Total.new()  // +total
  total.add(2.0)  // +total
  state = State {
    x: one.div(zero),
    xs: [pi, zero.div(zero), one.neg().div(zero), zero.neg()],
    total,  // +total
  }

  io.save("data/state.bin", bytes.encode(state))
  io.save("data/state.json", json.encode(state))

  var sheet = csv.Writer.for_programs(',')  // +sun
  sheet.write_header<Star>()  // +sun
  sheet.write_record(Star { name: "Sun", mass: SavedNumber { number: DoubleDouble.parse("1.989e30") } })  // +sun
  io.save("data/stars.csv", sheet.take_text())  // +sun
}

fn main() {
  io.make_folders("data")
  if io.list_names("data").is_empty() { save() }
  from_bytes = bytes.try_decode<State>(io.read("data/state.bin")) else panic("the bytes were refused")
  from_json = json.decode_saved<State>(io.read("data/state.json"))

  // Some versions before totals saved -0 as 0, so that's only looked at along with the total.
  Console.print("{from_bytes.x} {from_bytes.xs[..3]}")  // Infinity [3.1415926535897932384626433832795, NaN, -Infinity]
  Console.print("{from_json.x} {from_json.xs[..3]}")  // Infinity [3.1415926535897932384626433832795, NaN, -Infinity]
  Console.print("{from_bytes.xs} {from_bytes.total.value()}")  // [3.1415926535897932384626433832795, NaN, -Infinity, -0] 2  // +total
  Console.print("{from_json.xs} {from_json.total.value()}")  // [3.1415926535897932384626433832795, NaN, -Infinity, -0] 2  // +total

  // f3ce605 refuses this file, and its run has to end well.  // +sun
  text = io.read("data/stars.csv").utf8_lossy()  // +sun
  Console.print("{csv.decode<Star>(text, ',')[0].mass}" catch _ { "refused" })  // 1.989e+30  // +sun
}
