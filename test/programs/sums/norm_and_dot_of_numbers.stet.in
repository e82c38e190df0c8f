import local/doubledouble { DoubleDouble }

fn main() {
  sides = [DoubleDouble.parse("0.3"), DoubleDouble.parse("0.4")]
  Console.print(DoubleDouble.norm(sides).to_fixed(30))  // 0.500000000000000000000000000000
  Console.print(DoubleDouble.dot(sides, [1.0, 2.0]).to_fixed(30))  // 1.100000000000000000000000000000
}
