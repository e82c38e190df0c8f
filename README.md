# doubledouble
This package gives a Stet program numbers with about 31 decimal digits, which is twice what a float has. It's for a simulation that needs that precision, but can't afford numbers of unlimited size. It has arithmetic, roots, exponentials, logarithms and trigonometry. It can also add up long lists exactly, and read, print and save its numbers.

A number is a `DoubleDouble`, which is the sum of a leading float `high` and a tiny correction `low`. It takes 16 bytes, and has the range of an F64.

## Getting started
Add the package to your project by running this in the project's folder, where DIR is the folder that this page is in. If you have no project yet, `stet new . tool empty` makes one.

    stet add DIR local/doubledouble

Put this program in src/main.stet, and run it with `stet run`. The comment after each `print` shows what it prints.

```stet
import local/doubledouble { DoubleDouble, pi }

fn main() {
  tenth = DoubleDouble.parse("0.1")
  Console.print(tenth.mul_float(20.0).sqrt().to_fixed(30))  // 1.414213562373095048801688724210
  Console.print(tenth.exp().to_scientific(25))  // 1.105170918075647624811708e+0
  Console.print(DoubleDouble.from_int(Int.max_value()).add(tenth).to_fixed(1))  // 9223372036854775807.1

  // sin, cos, tan and wrap_angle fail with AngleTooLarge past 1e15 radians.
  Console.print(pi.div_float(6.0).sin().to_fixed(30))  // 0.500000000000000000000000000000
  Console.print(DoubleDouble.from_float(1e12).wrap_angle().to_fixed(28))  // -0.6576247591367864674792517289
}
```

Use `parse` for a decimal fraction. `from_float(0.1)` and `x.mul_float(0.1)` take the float's exact value, which is a tenth to only 16 digits. You do arithmetic by calling methods, but comparisons such as `==` and `<` work as they do on floats.

For a longer example, demo/main.stet follows a chaotic map in floats and in double-doubles. In this package's folder, build it with `stet build demo/main.stet -o tmp/demo`, and run tmp/demo.

## What's proved, and what's only tested
**No error bound is proved.** The accuracy of each operation is only tested, by comparing it with a slow, plain version on big integers. It's also only tested that `parse` reads the right value, that printed digits are correctly rounded, and that a number that's printed or saved reads back as the same number, including the sign of a zero.

**These rules are proved,** assuming the claims of Stet's `std` and `big`:
- Every 64-bit integer, signed or unsigned, converts in and back out unchanged. That it has the right value in between, for arithmetic and printing, is only tested.
- No operation panics or runs forever. The exception is a count of digits: `to_fixed` panics below 0, `to_scientific` panics below 1, and a huge count can run out of memory. So check a count that comes from your user.
- `sin`, `cos`, `sin_cos`, `tan` and `wrap_angle` report an angle as too large exactly when its size is over 1e15.
- `add`, `sub`, `mul`, `div` and their `_float` forms never turn an infinity or NaN into a finite number, except by dividing by an infinity. Dividing by zero never gives a finite number, and the square root of a negative number is NaN.
- A sum, a mean, a dot product or a running total gives the very same answer for the same terms, whatever their order and however they're shared among totals. That the answer is correctly rounded is only tested.

**Two rules are checked on every call.** An answer that broke one would become NaN, with no panic. It's proved that none gets past its check, but only tested that the checks never fail.
- The correction never exceeds half a unit in the leading float's last place.
- A wrapped angle is from `-pi` to `pi`, so wrapping it again changes nothing.

[More about the proofs and tests](#more-about-the-proofs-and-tests), at the end of this page, has the rest.

## Operations and their errors
Each bound is on the relative error, against the exact answer for the arguments as they're held. It applies over the whole range shown, as long as the answer doesn't overflow. Answers smaller than about 1e-290 gradually lose their correction to underflow, so every bound allows a further absolute error of 2e-323.

| Operation | Error at most | Range | Time |
|-|-|-|-|
| `from_float`, `from_sum`, `from_int`, `from_u64` | exact | all | |
| `to_int`, `to_u64` | drops the fraction | none if it doesn't fit | |
| `to_float` | the nearest float | all | |
| `neg`, `abs`, `floor`, `ceil`, `trunc`, `round`, `ldexp` | exact | all | |
| `add`, `sub`, `add_float`, `sub_float` | 4e-32 | all finite | 5 ns |
| `mul`, `mul_float` | 5e-32 | all finite | 4 ns |
| `div` | 1.5e-31 | divisor isn't 0 | 5 ns |
| `div_float` | 4e-32 | divisor isn't 0 | |
| `sqrt` | 4e-32 | x ≥ 0 | 5 ns |
| `cbrt` | 1e-31 | all finite | 60 ns |
| `powi(n)` | n × 5e-32, or \|n\| × 2e-31 if n < 0 | all finite | |
| `exp` | 1e-31 | x ≤ 709.78 | 30 ns |
| `expm1` | 2e-31 | x ≤ 709.78 | |
| `ln` | 2e-31 | x > 0 | 80 ns |
| `log1p` | 2e-31 | x > -1 | |
| `log2`, `log10` | 3e-31 | x > 0 | |
| `x.pow(y)` | (1 + \|y ln \|x\|\|) × 3e-31, or as `powi` for a whole y from -1024 to 1024 | x > 0, or y is whole | 160 ns |
| `sin`, `cos`, `sin_cos` | 2e-31 | \|x\| ≤ 1e15, and fails past that | 70 ns |
| `tan` | 4e-31 | the same | 80 ns |
| `wrap_angle` | 2e-31, and unchanged from `-pi` to `pi` | \|x\| ≤ 1e15, and fails past that | 30 ns |
| `atan`, `y.atan2(x)` | 3e-31 | all finite | 80 ns |
| `asin`, `acos` | 4e-31 | \|x\| ≤ 1 | 110 ns |
| `parse` | 1e-32 | any number of digits, and fails if it overflows | 600 ns |
| `to_fixed(places)`, `to_scientific(count)` | correctly rounded | all | 1 µs |
| `"{x}"`, JSON, CSV and bytes | reads back exactly, though CSV for people needs a setting (see below) | all, and -0 keeps its sign | 1.5 µs |
| `pi`, `half_pi`, `tau`, `e`, `ln_2`, `ln_10` | 1e-32 | | |

`wrap_angle` gives the angle that points the same way and lies from `-pi` to `pi`. One that's already there, either end included, comes back unchanged, and so does NaN. Any other loses the whole number of turns that leaves it nearest to zero, which also settles the end for an angle beside an odd multiple of π. A turn is the true 2π, so `tau` wraps to about 6e-33 and not to 0. The negative of an angle gives the negative of its answer.

There are also `zero`, `one`, `max_angle`, `is_finite` and `is_nan`. Apart from the failures in the table, an overflow or an argument that's out of range gives an infinity or NaN, as it does for an F64.

The times are from bench/main.stet on one Xeon core, where an F64's `exp` or `sin` takes about 10 ns. Products use a fused multiply-add, so they're slower where there's no instruction for it, as in JavaScript and Wasm. For an angle that matches a multiple of π/2 to about 30 digits, `sin`, `cos`, `tan` and `wrap_angle` use exact fractions, and take about 1 µs.

## Long sums
Adding one term at a time rounds at each step, so the answer depends on the order. These keep the exact sum and round only the answer, so the same terms always give the very same number. Each list may be of floats or of double-doubles, and so may each term and factor. *Rounded once* means that the answer is what `parse` reads from the exact answer's digits, which is within 1e-32.

| Operation | Error at most | Time for each float | For each double-double |
|-|-|-|-|
| `DoubleDouble.sum(items)`, `DoubleDouble.mean(items)` | rounded once | 13 ns | 22 ns |
| `DoubleDouble.dot(a, b)` | rounded once | 22 ns | 55 ns, or 35 ns with a float |
| `DoubleDouble.norm(items)` | 5e-32 | 20 ns | 55 ns |
| `total.add(x)` | exact | 13 ns | 22 ns |
| `total.add_product(a, b)` | exact | 22 ns | 55 ns, or 35 ns with a float |
| `total.add_total(other)` | exact | 100 ns in all | the same |
| `total.value()` | rounded once | 1.5 µs in all | the same |

So ten million floats take 0.1 to 0.25 s, as bench/sums.stet shows. Each call on a list also takes one reading, or about 4 µs for a norm, so `add` and `mul` are quicker for a few terms.

A `Total` is for terms that don't fit in memory, or that are split among cores or runs. It always takes about a kilobyte, and reading it doesn't change it. It's exact for `max_terms`, which is 10^18, counting those from other totals, and reads NaN past that. It can be saved as JSON or bytes, and a malformed one is refused. It has no checksum, so a changed digit may load as another total.

```stet
import json { Json }
import local/doubledouble { DoubleDouble, Total }

data Checkpoint is Json { step: Int, force: Total }

fn main() {
  // Each part could be built on its own core.
  var first = Total.new(), second = Total.new()
  for x in [1e40, 1.0] { first.add(x) }
  second.add(DoubleDouble.parse("0.1"))
  second.add_product(-2.0, 5e39)

  // One is saved, and carries on later.
  saved = json.encode(Checkpoint { step: 1, force: first })
  var whole = json.decode<Checkpoint>(saved).force
  whole.add_total(second)
  Console.print(whole.value().to_fixed(30))  // 1.100000000000000000000000000000

  // `dot` fails with LengthsDiffer, which has both lengths, unless they're the same.
  Console.print("{DoubleDouble.dot([1e200, 1e200, 3.0], [1e200, -1e200, 0.5])}")  // 1.5
}
```

- Only the answer can overflow, to an infinity of its sign, or underflow, to a zero of its sign. A total that's too large comes back into range if later terms cancel.
- A product with an infinity, a NaN or a zero in it is what it would be for floats.
- A NaN term gives NaN, and so do infinite terms of both signs. Otherwise an infinite term gives that infinity.
- An exact answer of zero is 0, unless there are terms and all of them are -0.
- A norm is NaN if any item is, and otherwise Infinity if any item is infinite. It's never -0.
- With no terms, a mean is NaN and the others are 0.

## Saving numbers, and reading untrusted ones
A reader takes or refuses NaN and the infinities as it does for an F64.

| Reader | NaN and the infinities |
|-|-|
| Ordinary JSON, bytes, CSV, a store or an SQL row | loaded |
| JSON with `accepts_non_finite: false` | refused |
| A server's JSON body | refused, unless it has `accepts_quoted_numbers` |
| A query, a form, a header, a path or a command's option | refused |

JSON holds a number as text in quotes, and reads a finite one without them too. It spells the others only as it does for a float, as "NaN", "Infinity" and "-Infinity", so mend a file that you wrote by hand with "nan" or "inf". To read text yourself, use `parse`, which refuses NaN and the infinities, or `DoubleDouble.read_saved`, which takes all that `"{x}"` prints.

`csv.Writer.for_people` puts a `'` before a number with over 15 significant digits, so that a spreadsheet won't round it. Read such a file with `unescape_formulas: true`, or it fails with "must be a number". `csv.Writer.for_programs` adds no mark.

```stet
import csv { Csv }
import local/doubledouble { DoubleDouble, one }

data Row is Csv { x: DoubleDouble }

fn main() {
  third = one.div(DoubleDouble.from_int(3))
  var sheet = csv.Writer.for_people(',')
  sheet.write_header<Row>()
  sheet.write_record(Row { x: third })
  text = sheet.take_text()
  Console.print(text.lines()[1])  // "'0.333333333333333333333333333333332"

  rows = csv.decode<Row>(text, ',', csv.RecordOptions { unescape_formulas: true })
  Console.print("{rows[0].x == third}")  // true
}
```

**A `Total` can load as NaN or an infinity under any setting.** If one comes from outside, give its field a type that refuses them:

```stet
import json { Json }
import local/doubledouble { DoubleDouble, Total }

type FiniteTotal = Total where it.value().is_finite()

data Order is Json { x: DoubleDouble }
data Report is Json { force: FiniteTotal }

fn verdict<T: Json + Owned>(message: Str) -> Text {
  _ = json.decode<T>(message, accepts_non_finite: false) catch problem { return "{problem.path} is refused" }
  "accepted"
}

fn main() {
  Console.print(verdict<Order>(`{"x":0.1}`))  // accepted
  Console.print(verdict<Order>(`{"x":"NaN"}`))  // x is refused

  var force = Total.new()
  force.add(F64.nan())
  Console.print(verdict<Total>(json.encode(force)))  // accepted
  Console.print(verdict<Report>(json.object().put("force", force).finish()))  // force is refused
}
```

**A `SavedNumber` loads NaN and the infinities in every reader, under any setting,** unless you give it a `where` as below. It holds a double-double in its field `number`, and is written as the same text. In CSV it takes just the cells that a `DoubleDouble` does, under every setting. So what you saved as a `DoubleDouble` still loads if you change its field, though for a recorded type Stet asks for a `stet accept`. Use it where Stet doesn't let a `DoubleDouble` both follow the reader's setting and do what you need:
- An `:untagged` JSON variant can't hold a `DoubleDouble`.
- `omits_defaults` doesn't leave one out.
- Some JSON readers track the names that a record doesn't have, and each `DoubleDouble` then takes time in proportion to how many they've met. So 10,000 such names and 10,000 numbers take 0.05 s, and 100,000 of each take 14 s. That's so with `ignores_unknown_names`, with a flattened Map, and with a `json.Unknown` under `decode_saved`.
- A format that isn't in the table, such as TOML, YAML or CBOR, may refuse a `DoubleDouble` that's NaN or infinite, even if it would load a float's. Those haven't been tried.

```stet
import json { Json }
import local/doubledouble { SavedNumber }

type Finite = SavedNumber where it.number.is_finite()
type Gain = exact(Finite) | automatic(Bool)

Gain is Json { tag = :untagged }

fn main() {
  Console.print("{json.decode<Gain>(`"0.1"`)}")  // exact(0.1)
  Console.print("{json.try_decode<Gain>(`"NaN"`) is none}")  // true
}
```

## Releasing your program
`stet build` and `stet release` need no options. The first release proves some of this package's claims again, which can take a minute. As for any saved type, a program that saves numbers or totals as bytes may be asked to run `stet accept` first.

`stet add` says that the package has 1 call of `panic`. Stet counts that for the way that JSON is read, and it's proved that no operation panics.

Your own code can say `must only panic explicitly`. It can't say `must not panic` and call most of this package, since Stet doesn't use the package's proofs for that line.

## Taking a newer version
[UPGRADING.md](UPGRADING.md) has the steps from each earlier version. Read it before you add the package again, since a program that saves numbers may need a `stet accept`, and that can take ten minutes or more. Coming from e1cd7a6 needs no step.

## More about the proofs and tests
This adds to [What's proved, and what's only tested](#whats-proved-and-whats-only-tested).

**These are proved too:**
- The report of an angle that's too large is at most 120 characters long. What it says is only tested.
- `wrap_angle` leaves an angle from `-pi` to `pi` just as it is, including the sign of a zero, and gives NaN for NaN.
- `parse` accepts exactly the texts that `Str.to_float` does.
- A converted integer needs no check of its correction, since it keeps the same rule worded in integers. A test compares the two wordings.
- A total, a sum, a mean or a dot product adds up its terms exactly, and follows the rules under "Long sums" if a term is infinite or NaN, or if all are -0. A total reads NaN past 10^18 terms. Two steps are only tested: converting a float term to a double-double, and turning the exact sum into the answer. That includes the answer's sign, its rounding and a mean's division.
- `dot` fails exactly when the lengths differ, and gives both.
- A total that this version saves as JSON or bytes loads as the very same total. That one from an earlier version loads is only tested.
- The elementary functions cut their argument down to a small remainder, and then use a short series. The remainder is never larger than this table shows. It's only tested that it's the right remainder, that the series is given it, and that the series is accurate up to that size.

| Series | Size at most | Where the proof stops |
|-|-|-|
| Exponential | 0.001354 | It covers every argument. |
| Sine and cosine | 0.003907 | It leaves out an angle that matches a multiple of π/2 to about 30 digits, whose remainder is found with exact fractions. |
| Logarithm and arctangent | 1.53e-5, for the remainder's square | It takes the argument to be correctly scaled by a power of two, which is only tested. |

**These are only tested:**
- Each operation keeps its error bound. The tests compare each operation with a plain version on big integers, at every table entry, at the ends of the range, and on random numbers with awkward bits. They also search for the worst cases of arithmetic, roots and the elementary functions, which random numbers miss.
  - The bounds for arithmetic and `sqrt` also follow from error analyses on paper (see src/pair.stet).
  - Those for `cbrt` and the elementary functions are measured. The worst error seen is 62% of its bound, and a test fails if its search gets past two thirds. `cbrt` also relies on the accuracy of `F64.cbrt`.
- A wrapped angle points the same way as the one given, to within its bound, and is at the right end of the range. The negative of an angle gives the negative of its answer. The tests include the numbers nearest to multiples of π, small and large. A search for the worst error has seen 15% of the bound.
- Comparing, `from_sum`, `ldexp`, rounding to a whole number, and `to_int` or `to_u64` of a number that didn't come from an integer are exact.
- A sum, a mean, a dot product or a total gives what `parse` reads from the exact answer, including overflow, underflow, ties and terms that cancel to 0. The tests write out that answer's digits and read them. It's also only tested that a norm keeps its bound, follows its special cases and doesn't depend on the order, and that the right saved totals are refused.
- A project of its own can build and release each example here, and a program that uses every operation, and can take a newer version by the steps in UPGRADING.md. `stet test --scripts` tries those, with five earlier versions from git's history. slow/every_upgrade.sh tries each earlier version with each way of saving, including the steps that take minutes, and slow/each_operation_alone.sh tries each operation by itself.
- A `SavedNumber` writes the same JSON, bytes and CSV as a `DoubleDouble`, and each reads what the other wrote. In CSV the two take the same cells, and give the same numbers. That's tried on drawn cells, with each decimal mark and each setting that changes a cell.
- Each reader takes or refuses NaN and the infinities as the table of readers says. JSON, CSV and options are compared with a float's in every mix of capitals, and test/server.sh tries a server.
- The report of an angle gives its leading float, and never names an accepted angle as the refused one.
- An overflow gives an infinity, though an answer within its error bound of the largest number may go either way. Apart from what's proved, zeros, infinities and NaN come out of each calculation as they do for an F64.
