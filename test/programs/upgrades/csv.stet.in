// Saves some numbers as CSV on its first run, and loads them on every run.
import csv { Csv }
import io
import local/doubledouble { DoubleDouble, one, pi, zero }
// now: import local/doubledouble { SavedNumber, one, pi, zero }

data State { x: DoubleDouble }
// now: data State { x: SavedNumber }

State is Csv { is_saved = true }

fn main() {
  io.make_folders("data")
  if io.list_names("data").is_empty() {
    var sheet = csv.Writer.for_programs(',')
    sheet.write_header<State>()
    for x in [pi, zero.div(zero), one.neg().div(zero)] { sheet.write_record(State { x }) }
    // now: for x in [pi, zero.div(zero), one.neg().div(zero)] { sheet.write_record(State { x: SavedNumber { number: x } }) }
    io.save("data/xs.csv", sheet.take_text())
  }

  text = io.read("data/xs.csv").utf8_lossy()
  Console.print("{csv.decode<State>(text, ',').map(row => row.x)}")  // [3.1415926535897932384626433832795, NaN, -Infinity]
}
