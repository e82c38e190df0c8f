// Logarithms, and powers that are made from them. An argument is split into a power of two, a
// number from a table and a factor very near 1, whose logarithm is a short series.

part of doubledouble

// The natural logarithm of 10. Relative error at most 1e-32.
pub const ln_10: DoubleDouble = from_pair(constants.ln(10, 1).nearest_pair())

const log2_e: Pair = constants.ln(2, 1).reciprocal().nearest_pair()
const log10_e: Pair = constants.ln(10, 1).reciprocal().nearest_pair()

// The table covers 1 + j / 256 for these j, which is from about √½ to √2. Having 1 in the middle
// keeps a small logarithm from being the difference of two large ones.
const ln_steps = 256
const first_ln_step = -75
const last_ln_step = 106
const least_ln_offset = F64(first_ln_step) / ln_steps
const most_ln_offset = F64(last_ln_step) / ln_steps

const step_logarithms: List<Pair> = List.filled_by(
  last_ln_step - first_ln_step + 1,
  i => constants.ln(ln_steps + first_ln_step + i, ln_steps).nearest_pair(),
)

// Up to this size, multiplying out a whole exponent loses about as little as a logarithm would.
const max_multiplied_exponent = 1024.0

// The natural logarithm. Relative error at most 2e-31, even beside 1. Zero gives minus infinity,
// and a negative number gives NaN.
pub fn DoubleDouble.ln(self) -> DoubleDouble {
  if not @has_logarithm() { return DoubleDouble.from_float(@high.ln()) }
  (doublings, rest) = split_logarithm(self)
  from_pair(ln_2.pair().mul_float(doublings).add(rest))
}

// Returns ln(1 + x), keeping the digits that adding would lose when x is small. Relative error at
// most 2e-31, for x above -1.
pub fn DoubleDouble.log1p(self) -> DoubleDouble {
  if @high == 0.0 { return self }
  if is_in_ln_table(@pair()) { return from_pair(ln_near_one(@pair())) }
  @add_float(1.0).ln()
}

// Relative error at most 3e-31, for numbers above zero. A power of two gives its exponent exactly.
pub fn DoubleDouble.log2(self) -> DoubleDouble {
  if not @has_logarithm() { return @ln() }
  (doublings, rest) = split_logarithm(self)
  from_pair(rest.mul(log2_e).add_float(doublings))
}

// Relative error at most 3e-31, for numbers above zero. A power of ten from 1e-290 up, as `parse`
// reads it, gives its exponent exactly.
pub fn DoubleDouble.log10(self) -> DoubleDouble {
  if not @has_logarithm() { return @ln() }
  log = from_pair(@ln().pair().mul(log10_e))

  // Without this, the floor of log10(1000) could be 2.
  is_nearly_whole = -290.0 <= log.high <= 308.0 and log.high == log.high.floor()
  if is_nearly_whole and nearest_to_decimal(Integer.from_int(1), Int(log.high)) == self {
    return DoubleDouble.from_float(log.high)
  }

  log
}

// Returns x^y. Relative error at most (1 + |y ln x|) × 3e-31, which is under 3e-28 for any answer
// that's in range. But a whole y from -1024 to 1024 goes to `powi` and has its bound, so that 2^10
// is exactly 1024. A finite x below zero gives NaN unless y is whole.
pub fn DoubleDouble.pow(self, y: DoubleDouble) -> DoubleDouble {
  if self == one { return one }
  is_whole = y.floor() == y
  if is_whole and y.high.abs() <= max_multiplied_exponent { return @powi(Int(y.high)) }
  if @high < 0.0 and @is_finite() and not is_whole { return DoubleDouble.from_float(F64.nan()) }

  // An infinite y times the logarithm of 1 would be NaN.
  size = if @abs() == one { one } else { @abs().ln().mul(y).exp() }
  is_odd = is_whole and (y.high % 2.0 + y.low % 2.0).abs() == 1.0
  if @has_minus_sign() and is_odd { size.neg() } else { size }
}

inline fn DoubleDouble.has_logarithm(self) -> Bool { 0.0 < @high <= F64.max_value() }

// Returns a whole k and a small r, such that ln(x) = k ln(2) + r.
inline fn split_logarithm(x: DoubleDouble) -> (F64, Pair) {
  proved require x.has_logarithm()

  (doublings, offset) = without_doublings(x)
  (F64(doublings), ln_near_one(offset))
}

// Returns a whole k and an offset, such that x = 2^k (1 + offset). The offset isn't normalized.
inline fn without_doublings(x: DoubleDouble) -> (Int, Pair) {
  proved require x.has_logarithm()

  claim is_in_ln_table(result.1)

  // The prover can't follow ldexp.
  tested claim result.1.low.abs() <= F64.epsilon() / 2.0

  (mantissa, exponent) = x.high.frexp()
  prove 0.5 <= mantissa < 1.0
  (doublings, near_one) = if mantissa < 1.0 + least_ln_offset {
    (exponent - 1, 2.0 * mantissa)
  } else {
    (exponent, mantissa)
  }

  (doublings, Pair { high: near_one - 1.0, low: x.low.ldexp(-doublings) })
}

inline fn is_in_ln_table(offset: Pair) -> Bool { least_ln_offset <= offset.high <= most_ln_offset }

// Returns ln(1 + offset).
inline fn ln_near_one(offset: Pair) -> Pair {
  proved require is_in_ln_table(offset)

  split = split_ln_offset(offset)
  step_logarithms[split.step].add(odd_sum(split.t, split.w))
}

// With c as the nearest entry, ln(1 + offset) is ln(c) + 2 atanh(s / 2), where s is the distance
// from c divided by the mean of c and 1 + offset.
inline fn split_ln_offset(offset: Pair) -> OddSplit {
  proved require is_in_ln_table(offset)

  claim 0 <= result.step < step_logarithms.size
  claim if offset.low.abs() <= F64.epsilon() / 2.0 { is_within(result.w, odd_reach) }

  j = (offset.high * ln_steps).round_half_even()
  distance = fast_two_sum(offset.high - j / ln_steps, offset.low)
  mean = distance.times_power(0.5).add_float(1.0 + j / ln_steps)
  s = distance.div(mean)
  spec is_scaled = offset.low.abs() <= F64.epsilon() / 2.0
  prove -75.0 <= j <= 106.0
  prove if is_scaled { is_within(distance, 0.001954) }
  prove if is_scaled { 0.7 <= mean.high <= 1.5 and mean.low.abs() <= 1e-14 }
  prove if is_scaled { is_within(s, 0.0028) }
  OddSplit { step: Int(j) - first_ln_step, t: s, w: s.mul(s).times_power(0.25) }
}
