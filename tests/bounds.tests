// The error bounds that README.md and the operations' comments promise. A tolerance that a test
// doesn't take from here is its own, and isn't promised to anyone.
import doubledouble { DoubleDouble }

// The absolute error that every bound allows as well.
pub const underflow = 2e-323

// The others are on the relative error.
pub const add = 4e-32
pub const sub = 4e-32
pub const mul = 5e-32
pub const div = 1.5e-31
pub const add_float = 4e-32
pub const sub_float = 4e-32
pub const mul_float = 5e-32
pub const div_float = 4e-32

pub const sqrt = 4e-32
pub const cbrt = 1e-31
pub const norm = 5e-32

pub const exp = 1e-31
pub const expm1 = 2e-31
pub const ln = 2e-31
pub const log1p = 2e-31
pub const log2 = 3e-31
pub const log10 = 3e-31

pub const sin = 2e-31
pub const cos = 2e-31
pub const tan = 4e-31
pub const wrap_angle = 2e-31
pub const atan = 3e-31
pub const atan2 = 3e-31
pub const asin = 4e-31
pub const acos = 4e-31

pub const parse = 1e-32

// This is for `pi`, `e` and the like.
pub const constant = 1e-32

pub fn powi(n: Int) -> F64 {
  if n >= 0 { F64(n) * 5e-32 } else { -F64(n) * 2e-31 }
}

// The bound for x^y, where `exponent` is y ln |x|.
pub fn pow(y: DoubleDouble, exponent: F64) -> F64 {
  if y.floor() == y and y.to_int() is some(n) and -1024 <= n <= 1024 { return powi(n) }
  pow_units(exponent) * pow_per_unit
}

pub fn pow_units(exponent: F64) -> F64 { 1.0 + exponent.abs() }

pub const pow_per_unit = 3e-31
