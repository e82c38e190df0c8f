// A whole number of units, where the unit is so small and the number so wide that it holds any sum
// of floats and their products exactly.
//
// Nothing is ever carried from one limb to the next. The limbs are 64 bits apart but have 128 bits,
// so each has room for all that's added to it, and ends up the same whatever the order.
import big { Integer }

// The unit is 2^-2148, which is the square of the smallest float.
pub const unit_exponent = -2148

const limb_count = 66

// Limb i counts units of 2^(64 i), and may be negative. Totals are saved in this form.
pub data FixedPoint { limbs: [i128; limb_count] }

// Whether each limb is no larger than adding that many words could have made it. A float adds one
// word, and a product of floats adds two.
pub spec fn FixedPoint.holds_at_most(self, words: Int) -> Bool {
  every i in 0..limb_count { -(words << 64) <= @limbs[i] <= words << 64 }
}

pub fn FixedPoint.new() -> FixedPoint { FixedPoint { limbs: [0; limb_count] } }

// Adds a finite float.
pub inline fn FixedPoint.add_float(edit self, x: F64) { @add_word(mantissa(x), scale(x) + 1074) }

// Adds the product of two finite floats.
pub inline fn FixedPoint.add_product(edit self, a: F64, b: F64) {
  (low, high) = halves(i128(mantissa(a)) * mantissa(b))
  place = scale(a) + scale(b)
  @add_word(low, place)
  @add_word(high, place + 64)
}

pub fn FixedPoint.add(edit self, other: FixedPoint) {
  for i in 0..limb_count { @limbs[i] += other.limbs[i] }
}

// Returns the number of units.
pub fn FixedPoint.to_integer(self) -> Integer {
  var sum = Integer.from_int(0)
  for i, limb in @limbs {
    if limb != 0 { sum = sum.add(Integer.from_i128(limb).shl(64 * i)) }
  }

  sum
}

type Word = i128 where -(1 << 64) < it < 1 << 64
type Place = Int where 0 <= it < 64 * (limb_count - 1)

// Adds word * 2^place units.
inline fn FixedPoint.add_word(edit self, word: Word, place: Place) {
  (low, high) = halves(word << (place % 64))
  @limbs[place / 64] += low
  @limbs[place / 64 + 1] += high
}

// Splits n into low + high * 2^64.
inline fn halves(n: i128) -> (Word, Word) { (u64.wrap(n), n >> 64) }

type Mantissa = Int where -(1 << 53) < it < 1 << 53
type Scale = Int where 0 <= it <= 2046

// A finite float is its mantissa * 2^scale times the smallest float, which is 2^-1074.
inline fn mantissa(x: F64) -> Mantissa {
  fraction = Int(x.bits() % (1 << 52))
  size = if exponent_bits(x) == 0 { fraction } else { fraction + (1 << 52) }
  if x.bits() >> 63 == 0 { size } else { -size }
}

inline fn scale(x: F64) -> Scale { max(exponent_bits(x) - 1, 0) }

inline fn exponent_bits(x: F64) -> Int { Int(x.bits() >> 52) % 2048 }
