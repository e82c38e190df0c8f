import random

fn draw_bits(edit rng: random.Rng) -> u64 {
  fraction = rng.choice([0, 1, 2, (1 << 52) - 2, (1 << 52) - 1, rng.below(1 << 52)]) else 0
  u64((1076 + rng.below(11)) << 52) + u64(fraction)
}

test "the rule in integers agrees with the rule in floats" (seed: u64) {
  var rng = random.new(seed)
  size = if rng.chance(0.1) { two_to_64 } else { F64.from_bits(draw_bits(edit rng)) }
  for high in [size, -size] {
    for n in -2100..=2100 {
      expect is_rounded_whole(high, F64(n)) == (high + F64(n) == high)
      expect not is_rounded_whole(high, F64(n) + 0.25)
    }
  }
}

test "a float's bits give the same integer as converting it does" (seed: u64) {
  var rng = random.new(seed)
  bits = draw_bits(edit rng)
  for x in [F64.from_bits(bits), -F64.from_bits(bits), two_to_64, -2.9] {
    expect truncated(x) == i128(x)
  }
}
