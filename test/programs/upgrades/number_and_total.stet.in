// Saves a number and a total as bytes and as JSON on its first run, and loads them on every run.
import bytes { Bytes }
import io
import json { Json }
import local/doubledouble { DoubleDouble, Total, pi }

data State { x: DoubleDouble, total: Total }

State is Bytes
State is Json { is_saved = true }

fn loaded(name: Str, state: State) -> Text {
  io.make_folders("data")
  if not io.list_names("data").has("{name}.json") {
    io.save("data/{name}.bin", bytes.encode(state))
    io.save("data/{name}.json", json.encode(state))
  }

  from_bytes = bytes.try_decode<State>(io.read("data/{name}.bin")) else return "refused"
  from_json = json.decode_saved<State>(io.read("data/{name}.json"))
  "{from_bytes.x} {from_bytes.total.value()} {from_json.x} {from_json.total.value()}"
}

fn main() {
  var total = Total.new()
  total.add(2.0)
  Console.print(loaded("pi", State { x: pi, total }))  // 3.1415926535897932384626433832795 2 3.1415926535897932384626433832795 2
}
