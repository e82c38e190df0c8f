// Numbers as bytes, and as the plain text that those hold.
import bytes
import random
import ../samples { draw_any, landmarks, number }

test "bytes hold a number as its text, as every earlier version's did" (seed: u64) {
  var rng = random.new(seed)
  for x in landmarks.map(number) + [draw_any(edit rng)] {
    expect bytes.encode(x) == bytes.encode("{x}")
  }
}
