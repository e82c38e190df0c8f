// `stet accept` wrote this. Don't edit it (stet doc SCHEMAS).
stet 55
program src/main.stet
holds 7d63895507dd6d16 i128 in bytes

type ./src/main.Checkpoint in bytes by std/format.Coded<std/bytes.Format<std/bytes.Anywhere>>
  sum -	f6fe202a8c9f0a33d1d0c3ac7833a398 read
  step 1 b4d3fe57	-	565aaf18ac066cf1	new

copy from_deps/local_doubledouble/doubledouble.stet	import
  import bytes { Bytes }
  import json { Json }
  import ./src/fixed_point { FixedPoint }

copy from_deps/local_doubledouble/doubledouble.stet	max_terms
  pub const max_terms = 1_000_000_000_000_000_000

copy from_deps/local_doubledouble/doubledouble.stet	TermCount
  type TermCount = Int where 0 <= it <= max_terms

copy from_deps/local_doubledouble/doubledouble.stet	Total
  pub type Total { terms: TermCount, kind: Kind, finite_sum: FixedPoint }
    claim @finite_sum.holds_at_most(8 * @terms), "holds more than its count of terms allows"
    claim (@kind is :empty) == (@terms == 0), "must be empty exactly if it has no terms"
    claim if @kind is :negative_zero { @finite_sum.holds_at_most(0) }, "must hold nothing if it's -0"

copy from_deps/local_doubledouble/doubledouble.stet	Total is Json, Bytes
  pub Total is Json, Bytes

copy from_deps/local_doubledouble/doubledouble.stet	Kind
  type Kind = empty | negative_zero | finite | infinity | negative_infinity | nan

copy from_deps/local_doubledouble/src/fixed_point.stet	limb_count
  const limb_count = 66

copy from_deps/local_doubledouble/src/fixed_point.stet	FixedPoint
  pub data FixedPoint { limbs: [i128; limb_count] }

copy from_deps/local_doubledouble/src/fixed_point.stet	FixedPoint.holds_at_most
  pub spec fn FixedPoint.holds_at_most(self, words: Int) -> Bool {
    every i in 0..limb_count { -(words << 64) <= @limbs[i] <= words << 64 }
  }

copy src/main.stet	import
  import bytes { Bytes }
  import json { Json }
  import ../from_deps/local_doubledouble/doubledouble { Total }

copy src/main.stet	Checkpoint
  data Checkpoint is Json, Bytes { step: Int, total: Total }
