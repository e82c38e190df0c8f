// A whole number of units, where the unit is so small and the number so wide that it holds any sum
// of floats and their products exactly.
//
// Nothing is ever carried from one limb to the next. The limbs are 64 bits apart but have 128 bits,
// so each has room for all that's added to it, and ends up the same whatever the order.
part proofs/limbs

import big { Integer, power }

// The unit is 2^-2148, which is the square of the smallest float.
pub const unit_exponent = -2148

const limb_count = 66

// How many 64-bit words can be added to a limb before it might overflow.
const most_words = Int.max_value()

// Limb i counts units of 2^(64 i), and may be negative. Totals are saved in this form.
pub data FixedPoint { limbs: [i128; limb_count] }

// The number of units.
pub spec fn FixedPoint.units(self) -> Int {
  opaque
  limbs_below(@limbs, limb_count)
}

spec fn limbs_below(limbs: [i128], end: Int) -> Int {
  if not (0 < end <= limbs.size) { return 0 }
  limbs_below(limbs, end - 1) + limbs[end - 1] * power(2, 64 * (end - 1))
}

// A finite float's value as a multiple of the smallest one, as IEEE 754 defines it from the bits.
pub spec fn smallest_floats(x: F64) -> Int {
  opaque
  (exponent, fraction) = (Int(x.bits()) / (1 << 52) % 2048, Int(x.bits()) % (1 << 52))
  size = if exponent == 0 { fraction } else { ((1 << 52) + fraction) * power(2, exponent - 1) }
  if x.bits() >= 1 << 63 { -size } else { size }
}

// So a correction of zero, of either sign, can be skipped.
pub proof fn zero_has_no_smallest_floats(x: F64) {
  claim if x == 0.0 { smallest_floats(x) == 0 }
}

// Whether each limb is no larger than adding that many words could have made it. A float adds one
// word, and a product of floats adds two.
//
// This runs when a total is loaded, so its arithmetic has to fit an i128 for any Int.
pub spec fn FixedPoint.holds_at_most(self, words: Int) -> Bool {
  every i in 0..limb_count { -words * (1 << 64) <= @limbs[i] <= words * (1 << 64) }
}

// Whether each limb differs from an earlier one by no more than that many words.
//
// This repeats the bound in `holds_at_most`. Users have recorded that as part of a saved total, so
// rewording it to share a helper would make them run `stet accept`.
pub spec fn FixedPoint.is_near(self, earlier: FixedPoint, words: Int) -> Bool {
  every i in 0..limb_count {
    -words * (1 << 64) <= @limbs[i] - earlier.limbs[i] <= words * (1 << 64)
  }
}

pub fn FixedPoint.new() -> FixedPoint {
  claim result.units() == 0 and result.holds_at_most(0)

  FixedPoint { limbs: [0; limb_count] }
}

// Adds a finite float.
//
// Neither this nor `add_product` may be `inline`. It takes claims to show that a limb can't
// overflow, and a user's release doesn't use those for a guard in generic code, such as Total.add.
pub fn FixedPoint.add_float(edit self, x: F64) {
  proved require @holds_at_most(most_words - 1)

  claim @units() == (old self).units() + smallest_floats(x) * power(2, 1074)
  claim @is_near(old self, 1)

  proof float_in_place(x)
  @add_word(mantissa(x), scale(x) + 1074)
}

// Adds the product of two finite floats.
pub fn FixedPoint.add_product(edit self, a: F64, b: F64) {
  proved require @holds_at_most(most_words - 2)

  claim @units() == (old self).units() + smallest_floats(a) * smallest_floats(b)
  claim @is_near(old self, 2)

  (low, high) = halves(i128(mantissa(a)) * mantissa(b))
  place = scale(a) + scale(b)
  proof product_in_place(a, b, low, high)
  @add_word(low, place)
  @add_word(high, place + 64)
}

pub fn FixedPoint.add(edit self, other: FixedPoint) {
  proved require every i in 0..limb_count {
    i128.min_value() <= @limbs[i] + other.limbs[i] <= i128.max_value()
  }

  claim @units() == (old self).units() + other.units()
  claim every i in 0..limb_count { @limbs[i] == (old @limbs)[i] + other.limbs[i] }

  for i in 0..limb_count { @limbs[i] += other.limbs[i] }

  proof limbs_add_up(old @limbs, other.limbs, @limbs, limb_count)
}

// Returns the number of units.
pub fn FixedPoint.to_integer(self) -> Integer {
  claim result.value() == @units()

  var sum = Integer.from_int(0)
  for i, limb in @limbs {
    if limb != 0 { sum = sum.add(Integer.from_i128(limb).shl(64 * i)) }
  }

  sum
}

type Word = i128 where -(1 << 64) < it < 1 << 64
type Place = Int where 0 <= it < 64 * (limb_count - 1)

// Adds word * 2^place units.
inline fn FixedPoint.add_word(edit self, word: Word, place: Place) {
  proved require @holds_at_most(most_words - 1)

  claim @units() == (old self).units() + word * power(2, place)
  claim @is_near(old self, 1)

  (low, high) = halves(word << (place % 64))
  @limbs[place / 64] += low
  spec between = @limbs
  @limbs[place / 64 + 1] += high
  proof one_limb_changes(old @limbs, between, place / 64, low, limb_count)
  proof one_limb_changes(between, @limbs, place / 64 + 1, high, limb_count)
  proof word_in_place(word, place, low, high)
}

inline fn halves(n: i128) -> (Word, Word) {
  claim result.0 + result.1 * (1 << 64) == n

  (n & ((1 << 64) - 1), n >> 64)
}

type Mantissa = Int where -(1 << 53) < it < 1 << 53
type Scale = Int where 0 <= it <= 2046

// A finite float is its mantissa * 2^scale times the smallest float, which is 2^-1074.
inline fn mantissa(x: F64) -> Mantissa {
  fraction = Int(x.bits() % (1 << 52))
  size = if exponent_bits(x) == 0 { fraction } else { fraction + (1 << 52) }
  if x.bits() >> 63 == 0 { size } else { -size }
}

inline fn scale(x: F64) -> Scale { max(exponent_bits(x) - 1, 0) }

inline fn exponent_bits(x: F64) -> Int { Int(x.bits() >> 52) % 2048 }
