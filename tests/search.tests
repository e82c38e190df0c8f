// Looks for the arguments on which an operation is least accurate. Several roundings all have to go
// the same way for that, which plain random numbers hardly ever manage.
import doubledouble { DoubleDouble }
import random { Rng }
import ./samples { draw_around }

pub type Arguments = List<DoubleDouble>

pub data Worst { arguments: Arguments, error: F64 }

// Starts from the worst of `steps` drawn arguments, and then tries as many small changes. It
// keeps each change that doesn't lessen the error, so the roundings line up one after another.
pub fn worst_case(
  edit rng: Rng,
  steps: Int,
  draw: fn(edit Rng) -> Arguments,
  error_at: fn(Arguments) -> F64,
) -> Worst {
  first = draw(edit rng)
  var worst = Worst { arguments: first, error: error_at(first) }
  for step in 0..2 * steps {
    arguments = if step < steps { draw(edit rng) } else { changed(edit rng, worst.arguments) }
    error = error_at(arguments)
    if error >= worst.error { worst = Worst { arguments, error } }
  }

  worst
}

fn changed(edit rng: Rng, arguments: Arguments) -> Arguments {
  chosen = rng.below(arguments.size)
  var copied = copy arguments
  copied[chosen] = nearby(edit rng, arguments[chosen])
  copied
}

fn nearby(edit rng: Rng, x: DoubleDouble) -> DoubleDouble {
  match rng.below(8) {
    0 => draw_around(edit rng, x.high)
    1..=3 => DoubleDouble.from_sum(with_new_last_bits(edit rng, x.high), x.low)
    else => DoubleDouble.from_sum(x.high, with_new_last_bits(edit rng, x.low))
  }
}

fn with_new_last_bits(edit rng: Rng, x: F64) -> F64 {
  if x == 0.0 { return x }
  count = 1 + rng.below(52)
  F64.from_bits(x.bits() ^ (rng.next() >> (64 - count)))
}

// Returns a float from 1 to 2 that's usually near one end. Just above a power of two a rounding
// costs the most, and just below one, an answer can land above it.
fn draw_near_power(edit rng: Rng) -> F64 {
  distance = rng.float().ldexp(-rng.below(if rng.chance(0.8) { 10 } else { 53 }))
  if rng.chance(0.7) { 1.0 + distance } else { 2.0 - distance }
}

// Returns `high` with a correction that's usually just under the largest that it can have.
pub fn with_large_correction(edit rng: Rng, high: F64) -> DoubleDouble {
  share = 1.0 - rng.float().ldexp(-rng.below(8))
  low = share.ldexp(high.frexp().1 - 54)
  DoubleDouble.from_sum(high, if rng.chance(0.5) { low } else { -low })
}

// Returns a number of either sign that's near a power of two and has a large correction. Its binary
// exponent is from `least` to `most`.
pub fn draw_hard(edit rng: Rng, least: Int, most: Int) -> DoubleDouble {
  exponent = least + rng.below(most - least + 1)
  size = draw_near_power(edit rng).ldexp(exponent)
  high = if rng.chance(0.5) { size } else { -size }
  with_large_correction(edit rng, high)
}
