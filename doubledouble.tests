// What can only be tested from inside the module. The tests in tests/ see just what a user does.
import random
import ./tests/functions
import ./tests/real { decimal, error, exact, integer }
import ./tests/search { draw_hard, with_large_correction }

test "a pair whose correction is too large gives NaN, and doesn't panic" {
  half_unit = F64.epsilon() / 2.0
  expect from_pair(Pair { high: 1.0, low: half_unit }).low == half_unit
  expect from_pair(Pair { high: 1.0, low: each(half_unit.nextafter(1.0), -half_unit, F64.nan()) })
    .is_nan()
}

// The proofs show that no argument gives a series more than its reach, and these tests show that
// it's still accurate there.

// Returns numbers of both signs, in the last hundredth of the way out to `reach`.
fn out_at(reach: F64) -> List<DoubleDouble> {
  var rng = random.new(1)
  List.filled_by(200, i => {
    size = reach * (1.0 - F64(i / 2) / 10_000.0)
    with_large_correction(edit rng, if i % 2 == 0 { size } else { -size })
  })
}

test "the exponential's series is accurate at its reach" {
  for r in out_at(exp_reach) {
    expect error(from_pair(expm1_near_zero(r.pair()).normalized()), functions.expm1(exact(r)))
      <= 3e-32
  }
}

test "the series for logarithms and arctangents is accurate at its reach" {
  for t in out_at(odd_reach.sqrt()) {
    square = t.mul(t).pair()
    atanh = functions.log1p(exact(t)).sub(functions.log1p(exact(t).neg())).scaled(-1)
    expect error(from_pair(odd_sum(t.pair(), square)), atanh) <= 3e-32
    expect error(from_pair(odd_sum(t.pair(), square.neg())), functions.atan(exact(t))) <= 3e-32
  }
}

test "the series for sines and cosines are accurate at their reach" {
  for r in out_at(wave_reach) {
    (sine, cosine_minus_one) = waves_near_zero(r.pair())
    expect error(from_pair(sine.normalized()), functions.sin(exact(r))) <= 3e-32
    expect error(from_pair(cosine_minus_one.add_float(1.0)), functions.cos(exact(r))) <= 1e-32
  }
}

// Pair.mul_add relies on this, when it adds a series' share to an entry.
test "a table's entry is zero, or is larger than all that a series adds to it" {
  for step in step_powers {
    share = step.power.high * F64(exp_reach).expm1()
    expect step.minus_one.high == 0.0 or step.minus_one.high.abs() > share
  }

  for waves in step_waves {
    expect waves.all(wave => wave.high == 0.0 or wave.high.abs() > 1.01 * wave_reach)
  }
}

// Arguments seldom or never get to the last entries, so the other tests don't try them.
test "each sine and cosine in the table is right" {
  for i, waves in step_waves {
    angle = exact(DoubleDouble.from_float(F64(i - last_angle_step) / angle_steps))
    expect error(from_pair(waves[0]), functions.sin(angle)) <= 1e-32
    expect error(from_pair(waves[1]), functions.cos(angle)) <= 1e-32
  }
}

// This is for the tested claim on `rough_cube_root`. A root just above 1 has the largest step.
test "a cube root's step is small, on every part of the range" (seed: u64) {
  var rng = random.new(seed)
  for _ in 0..500 {
    (root, step) = rough_cube_root(draw_hard(edit rng, -3, 1))
    expect step.abs() <= 1.7e-16 * root.abs()
  }
}

test "the place of a float's leading bit is exact, for every exponent" {
  for n in -1074..=1023 {
    place = place_of_leading_bit(F64(1).ldexp(n))
    bit = integer(1).scaled(n)
    expect decimal("1e{place}").compare(bit) <= 0 and bit.compare(decimal("1e{place + 1}")) < 0
  }
}
