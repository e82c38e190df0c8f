// Saves some numbers as bytes and as JSON on its first run, and loads them on every run.
import bytes { Bytes }
import io
import json { Json }
import local/doubledouble { DoubleDouble, one, pi, zero }

data State { x: DoubleDouble }

State is Bytes
State is Json { is_saved = true }

fn loaded(name: Str, state: State) -> Text {
  io.make_folders("data")
  if not io.list_names("data").has("{name}.json") {
    io.save("data/{name}.bin", bytes.encode(state))
    io.save("data/{name}.json", json.encode(state))
  }

  from_bytes = bytes.try_decode<State>(io.read("data/{name}.bin")) else return "refused"
  "{from_bytes.x} {json.decode_saved<State>(io.read("data/{name}.json")).x}"
}

fn main() {
  Console.print(loaded("pi", State { x: pi }))  // 3.1415926535897932384626433832795 3.1415926535897932384626433832795
  Console.print(loaded("nan", State { x: zero.div(zero) }))  // NaN NaN
  Console.print(loaded("up", State { x: one.div(zero) }))  // Infinity Infinity
  Console.print(loaded("down", State { x: one.neg().div(zero) }))  // -Infinity -Infinity
}
