// Saves some numbers as JSON on its first run, and loads them on every run.
import io
import json { Json }
import local/doubledouble { DoubleDouble, one, pi, zero }
// now: import local/doubledouble { SavedNumber, one, pi, zero }

data State { xs: List<DoubleDouble> }
// now: data State { xs: List<SavedNumber> }

State is Json { is_saved = true }

fn main() {
  io.make_folders("data")
  if io.list_names("data").is_empty() {
    io.save("data/xs.json", json.encode(State { xs: [pi, zero.div(zero), one.neg().div(zero)] }))
    // now: io.save("data/xs.json", json.encode(State { xs: [pi, zero.div(zero), one.neg().div(zero)].map(number => SavedNumber { number }) }))
  }

  Console.print("{json.decode_saved<State>(io.read("data/xs.json")).xs}")  // [3.1415926535897932384626433832795, NaN, -Infinity]
}
