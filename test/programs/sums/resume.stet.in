import bytes { Bytes }
import json { Json }
import local/doubledouble { Total }

data Checkpoint is Json, Bytes { step: Int, total: Total }

fn reciprocals(first: Int, last: Int) -> Total {
  var total = Total.new()
  for k in first..=last { total.add(1.0 / F64(k)) }
  total
}

fn finish(checkpoint: Checkpoint?) -> Text {
  Checkpoint { step, total } = checkpoint else return "refused"
  var whole = total
  whole.add_total(reciprocals(step + 1, 1_000_000))
  whole.value().to_fixed(29)
}

fn main() {
  half = Checkpoint { step: 500_000, total: reciprocals(1, 500_000) }
  Console.print(half.total.value().to_fixed(29))  // 13.69958004230552826781471979561
  Console.print(finish(json.try_decode<Checkpoint>(json.encode(half))))  // 14.39272672286572357721839938516
  Console.print(finish(bytes.try_decode<Checkpoint>(bytes.encode(half))))  // 14.39272672286572357721839938516
}
