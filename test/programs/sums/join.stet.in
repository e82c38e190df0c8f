import local/doubledouble { Total }

fn main() {
  var first = Total.new(), second = Total.new()
  first.add(1.0)
  second.add(2.0)
  first.add_total(second)
  Console.print("{first.value()}")  // 3
}
