// Running totals. Terms are added up exactly, and only a reading is rounded.

part of doubledouble

// A float or a double-double. No other type can be one.
trait Term { widened(self) -> DoubleDouble uses nothing }

F64 is Term {
  inline fn widened(self) -> DoubleDouble { DoubleDouble.from_float(self) }
}

pub DoubleDouble is Term {
  inline fn widened(self) -> DoubleDouble { self }
}

// A total that has taken more terms than this reads NaN. Those from other totals count too.
pub const max_terms = 1_000_000_000_000_000_000

type TermCount = Int where 0 <= it <= max_terms

// The exact sum of any terms, in about a kilobyte. `finite_sum` leaves out infinities and NaN.
pub type Total { terms: TermCount, kind: Kind, finite_sum: FixedPoint }
  // A product of double-doubles adds 8 words, which is what sets `max_terms`.
  claim @finite_sum.holds_at_most(8 * @terms), "holds more than its count of terms allows"
  claim (@kind is :empty) == (@terms == 0), "must be empty exactly if it has no terms"
  claim if @kind is :negative_zero { @finite_sum.holds_at_most(0) }, "must hold nothing if it's -0"

// Every field is saved as it is. A total that breaks one of the claims above is refused.
pub Total is Json, Bytes

// Returns a total with no terms, which reads 0.
pub fn Total.new() -> Total {
  claim result.holds(tally_of_all([]))

  Total { terms: 0, kind: :empty, finite_sum: FixedPoint.new() }
}

// Adds a float or a double-double. Exact.
pub fn Total.add<T: Term>(edit self, term: T) {
  claim @holds((old self).tally().plus(term_tally(term.widened())))

  x = term.widened()
  proof fixed_point.zero_has_no_smallest_floats(x.low)
  proof fixed_point.zero_has_no_smallest_floats(x.high)
  if not @count_in(1, kind_of(x.high)) or not x.is_finite() { return }
  @finite_sum.add_float(x.high)
  if x.low != 0.0 { @finite_sum.add_float(x.low) }
}

// Adds a * b as one term, where each is a float or a double-double. Exact, even if the product is
// out of range. A product with an infinity, a NaN or a zero in it is what it would be for floats.
pub fn Total.add_product<A: Term, B: Term>(edit self, a: A, b: B) {
  claim @holds((old self).tally().plus(product_tally(a.widened(), b.widened())))

  (x, y) = (a.widened(), b.widened())
  proof fixed_point.zero_has_no_smallest_floats(x.low)
  proof fixed_point.zero_has_no_smallest_floats(y.low)
  is_ordinary_product = is_ordinary(x.high) and is_ordinary(y.high)
  kind = if is_ordinary_product { Kind.finite } else { kind_of(x.high * y.high) }
  if not @count_in(1, kind) or not is_ordinary_product { return }
  @finite_sum.add_product(x.high, y.high)
  if x.low != 0.0 { @finite_sum.add_product(x.low, y.high) }
  if y.low != 0.0 { @finite_sum.add_product(x.high, y.low) }
  if x.low != 0.0 and y.low != 0.0 { @finite_sum.add_product(x.low, y.low) }
}

// Adds all the terms that another total holds. Exact.
pub fn Total.add_total(edit self, other: Total) {
  claim @holds((old self).tally().plus(other.tally()))

  if @count_in(other.terms, other.kind) { @finite_sum.add(other.finite_sum) }
}

// Records some more terms, all but their sum. Returns false if there's no room for them.
//
// The limit is on the count, because one on the size of the sum would depend on the order.
inline fn Total.count_in(edit self, terms: TermCount, kind: Kind) -> Bool {
  proved require (kind is :empty) == (terms == 0)

  if terms > max_terms - @terms {
    @kind = :nan
    return false
  }

  @terms += terms
  @kind = joined(@kind, kind)
  true
}

// Returns the exact sum of the terms so far, rounded once, as `parse` would round its digits. A sum
// that's too large gives an infinity of its sign, and one that's too small a zero of its sign.
//
// A NaN term gives NaN, and so do infinite terms of both signs. Otherwise an infinite term gives
// that infinity. A sum of exactly zero is 0, unless there are terms and all of them are -0.
pub fn Total.value(self) -> DoubleDouble {
  claim @tally().gives(result, 1)

  @divided_by(1)
}

fn Total.divided_by(self, divisor: Positive) -> DoubleDouble {
  claim @tally().gives(result, divisor)

  match @kind {
    :empty => zero
    :negative_zero => DoubleDouble.from_float(-0.0)
    :finite => nearest_to_units(@finite_sum.to_integer(), divisor)
    :infinity => DoubleDouble.from_float(F64.infinity())
    :negative_infinity => DoubleDouble.from_float(-F64.infinity())
    :nan => DoubleDouble.from_float(F64.nan())
  }
}

// Rounds units / divisor. Like `parse`, it rounds the size and then gives it its sign.
fn nearest_to_units(units: Integer, divisor: Positive) -> DoubleDouble {
  exact_size = Ratio.from_scaled(units.abs(), 2, unit_exponent).mul(fraction(1, divisor))
  size = from_pair(exact_size.nearest_pair())
  if units.negative { size.neg() } else { size }
}

// What some terms come to, as far as their exact sum can't say.
type Kind = empty | negative_zero | finite | infinity | negative_infinity | nan

inline fn kind_of(x: F64) -> Kind {
  if x.is_finite() {
    return if x.bits() == 1 << 63 { :negative_zero } else { :finite }
  }

  if x.is_nan() { :nan } else if x > 0.0 { :infinity } else { :negative_infinity }
}

// The kind of two sets of terms together.
table joined(a: Kind, b: Kind) -> Kind {
  :nan               | _                  => :nan
  _                  | :nan               => :nan
  :infinity          | :negative_infinity => :nan
  :negative_infinity | :infinity          => :nan
  :infinity          | _                  => :infinity
  _                  | :infinity          => :infinity
  :negative_infinity | _                  => :negative_infinity
  _                  | :negative_infinity => :negative_infinity
  :finite            | _                  => :finite
  _                  | :finite            => :finite
  :empty             | :empty             => :empty
  _                  | _                  => :negative_zero
}
