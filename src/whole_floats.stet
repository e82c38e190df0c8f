// Floats from 2^52 up, which are all whole numbers. They're made and read by their bits, which the
// prover can follow exactly, as it can't follow a float's rounding.

// Every integer below this is a float.
pub const two_to_53: u64 = 1 << 53
pub const two_to_64 = 18_446_744_073_709_551_616.0

// The bits of 2^52, where floats are 1 apart. Each further 2^52 doubles the float.
const first_whole: u64 = 1075 << 52

// The bits of a float from 2^52 up to 2^65. The next float has the next bits.
pub type WholeBits = u64 where first_whole <= it < first_whole + (13 << 52)

pub inline fn value_of(bits: WholeBits) -> i128 {
  doublings = Int((bits - first_whole) >> 52)
  i128(bits % (1 << 52) + (1 << 52)) << doublings
}

// Returns the nearest float, with a tie going to the even one, and what's left of n.
pub inline fn nearest_to(n: u64) -> (WholeBits, Int) {
  require n >= two_to_53

  claim F64(two_to_53) <= F64.from_bits(result.0) <= two_to_64
  claim result.1.abs() <= 1024
  claim value_of(result.0) + result.1 == n
  claim is_nearest(result.0, result.1)

  dropped = 11 - n.leading_zeros()
  kept = n >> dropped
  rest = Int(n - (kept << dropped))
  carry = Int(2 * rest + Int(kept % 2) > 1 << dropped)
  (first_whole + (u64(dropped - 1) << 52) + kept + u64(carry), rest - (carry << dropped))
}

// Whether a float from 2^53 to 2^64 is the nearest to itself plus `offset`. The offset has to be
// under half the gap to the next float on its side, or just half if this is the even one.
fn is_nearest(bits: WholeBits, offset: Int) -> Bool {
  require first_whole < bits <= first_whole + (12 << 52), -2048 <= offset <= 2048

  neighbor = if offset < 0 { bits - 1 } else { bits + 1 }
  2 * offset.abs() + Int(bits % 2) <= (value_of(neighbor) - value_of(bits)).abs()
}

// Whether `high` is the nearest float to the whole number high + low, from 2^53 to 2^64 in size.
pub fn is_rounded_whole(high: F64, low: F64) -> Bool {
  F64(two_to_53) <= high.abs() <= two_to_64
    and low.abs() <= 2048.0
    and F64(Int(low)) == low
    and is_nearest(high.abs().bits(), if high < 0.0 { -Int(low) } else { Int(low) })
}

// Drops the fraction. Returns none for NaN, or past 2^64 in size.
pub inline fn truncated(x: F64) -> i128? {
  if x.abs() < F64(two_to_53) { return Int(x) }
  if not (x.abs() <= two_to_64) { return none }
  size = value_of(x.abs().bits())
  if x < 0.0 { -size } else { size }
}
