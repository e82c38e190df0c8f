// Saves the Sun as CSV, and a number and a total as bytes and as JSON, on its first run. It loads
// them on every run.
import bytes { Bytes }
import csv { Csv }
import io
import json { Json }
import local/doubledouble { DoubleDouble, SavedNumber, Total, pi }

data State { name: Text, mass: SavedNumber }
data Progress { x: DoubleDouble, total: Total }

State is Csv { is_saved = true }
Progress is Bytes
Progress is Json { is_saved = true }

fn save() {
  mass = SavedNumber { number: DoubleDouble.parse("1.989e30") }
  var sheet = csv.Writer.for_programs(',')
  sheet.write_header<State>()
  sheet.write_record(State { name: "Sun", mass })
  io.save("data/stars.csv", sheet.take_text())

  var total = Total.new()
  total.add(2.0)
  io.save("data/progress.bin", bytes.encode(Progress { x: pi, total }))
  io.save("data/progress.json", json.encode(Progress { x: pi, total }))
}

fn Progress.text(self) -> Text { "{@x} {@total.value()}" }

fn main() {
  io.make_folders("data")
  if io.list_names("data").is_empty() { save() }

  // f3ce605 refuses this file, and its run has to end well.
  text = io.read("data/stars.csv").utf8_lossy()
  Console.print("{csv.decode<State>(text, ',')[0].mass}" catch _ { "refused" })  // 1.989e+30

  Console.print(bytes.try_decode<Progress>(io.read("data/progress.bin"))?.text() else "refused")  // 3.1415926535897932384626433832795 2
  Console.print(json.decode_saved<Progress>(io.read("data/progress.json")).text())  // 3.1415926535897932384626433832795 2
}
