import bytes
import codec
import json
import local/doubledouble { Total }

// A total of 2 and -0.5, as the first version that had totals saved it.
const old_hex = "83503ba49156d2c01b5181603a7842" + "00".repeat(33) + "1c0000000018" + "00".repeat(32) + "02"

// The one limb that isn't zero counts units of 2^-36.
fn old_json(terms: Str, limb: i128 = 103079215104) -> Text {
  limbs = `"0",`.repeat(33) + "\"{limb}\"" + `,"0"`.repeat(32)
  `{"terms":` + terms + `,"kind":"finite","finite_sum":{"limbs":[` + limbs + "]}}"
}

fn from_json(text: Str) -> Text {
  total = json.decode<Total>(text) catch problem { return "refused: {problem}" }
  "{total.value()}"
}

fn from_bytes(saved: [u8]) -> Text {
  total = bytes.try_decode<Total>(saved) else return "refused"
  "{total.value()}"
}

fn main() {
  old_bytes = codec.from_hex(old_hex) else panic("it's hex")
  Console.print("{old_bytes.size}")  // 87
  Console.print(from_bytes(old_bytes[..86]))  // refused
  Console.print(from_json(old_json("0")))  // refused: holds more than its count of terms allows
  Console.print(from_json(old_json("-1")))  // refused: "terms": must be 0 to 1000000000000000000
  Console.print(from_json(old_json("1000000000000000001")))  // refused: "terms": must be 0 to 1000000000000000000
  Console.print(from_bytes(old_bytes))  // 1.5
  Console.print(from_json(old_json("2")))  // 1.5

  // A limb holds up to 2^67 for each term, of either sign.
  (terms, fullest) = ("1000000000000000000", i128(1_000_000_000_000_000_000) << 67)
  Console.print(from_json(old_json(terms, fullest)))  // 2.147483648e+27
  Console.print(from_json(old_json(terms, -fullest)))  // -2.147483648e+27
  Console.print(from_json(old_json(terms, fullest + 1)))  // refused: holds more than its count of terms allows
  Console.print(from_json(old_json(terms, -fullest - 1)))  // refused: holds more than its count of terms allows

  var total = Total.new()
  total.add(2.0)
  total.add(-0.5)
  Console.print("{bytes.encode(total) == old_bytes} {json.encode(total) == old_json("2")}")  // true true
}
