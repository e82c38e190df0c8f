// Saves numbers in an untagged variant, and in a record that omits its defaults.
import io
import json { Json }
import local/doubledouble { DoubleDouble, pi, zero }
// now: import local/doubledouble { SavedNumber, pi, zero }

type Gain = exact(DoubleDouble) | automatic(Bool)
// now: type Gain = exact(SavedNumber) | automatic(Bool)

Gain is Json { tag = :untagged }

data State { gains: List<Gain>, offset: DoubleDouble = zero }
// now: data State { gains: List<Gain>, offset: SavedNumber = SavedNumber { number: zero } }

State is Json { omits_defaults = true; is_saved = true }

fn main() {
  gains = [pi, zero.div(zero)].map(number => Gain.exact(number))
  // now: gains = [pi, zero.div(zero)].map(number => Gain.exact(SavedNumber { number }))
  io.make_folders("data")
  if io.list_names("data").is_empty() { io.save("data/state.json", json.encode(State { gains })) }

  Console.print(json.encode(json.decode_saved<State>(io.read("data/state.json"))))  // {"gains":["3.1415926535897932384626433832795","NaN"]}
}
