// The bounds for arithmetic leave almost no room, so they're tested where the error is largest.
import doubledouble { DoubleDouble }
import random { Rng }
import ./bounds
import ./real { error, exact, float }
import ./functions { root }
import ./search { Arguments, Worst, draw_hard, worst_case }

// `within_reach` is an error that a search should get to.
table Operation | bound: F64       | within_reach: F64 {
  add           | bounds.add       | 2.4e-32
  sub           | bounds.sub       | 2.4e-32
  mul           | bounds.mul       | 4.5e-32
  div           | bounds.div       | 9e-32
  add_float     | bounds.add_float | 2.2e-32
  sub_float     | bounds.sub_float | 2.2e-32
  mul_float     | bounds.mul_float | 2.2e-32
  div_float     | bounds.div_float | 2.9e-32
  sqrt          | bounds.sqrt      | 3.5e-32
}

fn Operation.error_at(self, arguments: Arguments) -> F64 {
  (x, y) = (arguments[0], arguments[1])
  match self {
    :add => error(x.add(y), exact(x).add(exact(y)))
    :sub => error(x.sub(y), exact(x).sub(exact(y)))
    :mul => error(x.mul(y), exact(x).mul(exact(y)))
    :div => error(x.div(y), exact(x).div(exact(y)))
    :add_float => error(x.add_float(y.high), exact(x).add(float(y.high)))
    :sub_float => error(x.sub_float(y.high), exact(x).sub(float(y.high)))
    :mul_float => error(x.mul_float(y.high), exact(x).mul(float(y.high)))
    :div_float => error(x.div_float(y.high), exact(x).div(float(y.high)))
    :sqrt => error(x.abs().sqrt(), root(exact(x).abs(), 2))
  }
}

fn Operation.search(self, seed: u64, steps: Int) -> Worst {
  var rng = random.new(seed)
  worst_case(edit rng, steps, draw_two, arguments => @error_at(arguments))
}

fn draw_two(edit rng: Rng) -> Arguments {
  x = draw_hard(edit rng, 0, 1)
  [x, draw_hard(edit rng, -1, 2)]
}

test "a search finds no error over an operation's bound" (seed: u64) {
  for operation in Operation.all { expect operation.search(seed, 300).error <= operation.bound }
}

// If this finds too little, the search has lost its power, or else the operation has got better.
test "a longer search gets near each bound, and stays under it" {
  operation = each(Operation.all)
  errors = List.filled_by(20, seed => operation.search(u64(seed), 1000).error)
  expect operation.within_reach <= (errors.max() else 0.0) <= operation.bound
}

fn pair(high: F64, low: F64) -> DoubleDouble { DoubleDouble.from_sum(high, low) }

test "a product counts the product of the two corrections" {
  x = pair(1.0018494196295804, 1.0673632177191786e-16)
  y = pair(1.003864743606259, 1.1095939997729299e-16)
  expect Operation.mul.error_at([x, y]) <= bounds.mul
}

// This is Muller and Rideau's example, whose error is all but 3 u². No search has come close to it.
test "the worst sum there is keeps its bound" {
  u = F64.epsilon() / 2.0
  x = pair(1.0, u - u * u)
  y = pair(-0.5 + u / 2.0, -u * u / 2.0 + u * u * u)
  expect 3.6e-32 <= Operation.add.error_at([x, y]) <= bounds.add
  expect Operation.sub.error_at([x, y.neg()]) <= bounds.sub
}
