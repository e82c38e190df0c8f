import local/doubledouble { DoubleDouble }

fn main() {
  Console.print("{DoubleDouble.dot([3.0, 4.0], [1.0, 2.0])}")  // 11
}
