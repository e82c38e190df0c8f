import bytes
import local/doubledouble { Total }

fn after(rounds: Int) -> Text {
  var total = Total.new()
  total.add(1.0)
  for _ in 0..rounds {
    total.add_total(total)
    total = bytes.try_decode<Total>(bytes.encode(total)) else return "refused"
  }

  "{total.value()}"
}

fn main() {
  Console.print(after(59))  // 576460752303423488
  Console.print(after(60))  // NaN
}
