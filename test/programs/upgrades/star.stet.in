// Saves the Sun as CSV, and as JSON that omits its defaults, on its first run, and loads it on every
// run.
import csv { Csv }
import io
import json { Json }
import local/doubledouble { DoubleDouble, zero }
// now: import local/doubledouble { DoubleDouble, SavedNumber, zero }

data State { name: Text, mass: DoubleDouble = zero }
// now: data State { name: Text, mass: SavedNumber = SavedNumber { number: zero } }

State is Csv { is_saved = true }
State is Json { omits_defaults = true; is_saved = true }

fn main() {
  mass = DoubleDouble.parse("1.989e30")
  // now: mass = SavedNumber { number: DoubleDouble.parse("1.989e30") }
  io.make_folders("data")
  if io.list_names("data").is_empty() {
    var sheet = csv.Writer.for_programs(',')
    sheet.write_header<State>()
    sheet.write_record(State { name: "Sun", mass })
    io.save("data/stars.csv", sheet.take_text())
    io.save("data/sun.json", json.encode(State { name: "Sun", mass }))
  }

  Console.print("{json.decode_saved<State>(io.read("data/sun.json")).mass}")  // 1.989e+30

  // f3ce605 refuses this file if the mass is a SavedNumber, and its run has to end well.
  text = io.read("data/stars.csv").utf8_lossy()
  Console.print("{csv.decode<State>(text, ',')[0].mass}" catch _ { "refused" })  // 1.989e+30
}
