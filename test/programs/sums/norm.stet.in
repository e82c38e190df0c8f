import local/doubledouble { DoubleDouble }

fn main() {
  Console.print("{DoubleDouble.norm([3.0, 4.0])}")  // 5
}
