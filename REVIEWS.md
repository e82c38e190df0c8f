# Reviews

## 2027-01-07, at 73f6a09
One small bug, in taking a newer version. No wrong answer was found.

### Bug: a program that recorded a saved number stops building, and README.md gives no step
**Input.** In a new project, add the package as it was at c346a73, before -0 kept its sign. Run `stet accept` on this program. Then take today's version by the same `stet add`, as README.md says.

```stet
import bytes { Bytes }
import local/doubledouble { DoubleDouble, pi }

data State is Bytes { x: DoubleDouble }

fn main() { Console.print("{bytes.try_decode<State>(bytes.encode(State { x: pi }))?.x else pi.neg()}") }
```

**Right answer.** It still builds, or README.md gives the step that it needs. That's rule 13 in NOTES.md.

**What happened.** `stet check`, `stet build` and `stet release` all stop with "old-bytes: `DoubleDouble` may not read back what it writes as it did". README.md only covers types that hold a `Total`, and its step, `stet accept saved:same`, is refused here with "Nothing was recorded". The check stops too for JSON or CSV with `is_saved = true`, and from 7e2b617. It passes from 03cf883 on. The error's own first suggestion does mend the program above, but the user has to vouch for the package's change to take it.

### For the owner to decide
Each is documented, and does as it says.
- **A damaged total can load as another one, with no warning.** In the JSON of a total of 2, change 137438953472 to 137438953473. It loads, and reads 2.0000000000145…. Should a saved total have a checksum?
- **`wrap_angle` refuses an angle over 1e15,** such as 1e16, though its ticket says "however many turns". This is the open question in NOTES.md.

### What was tried
All of it was from projects of their own that add the package.
- **Error bounds.** 30,000 arguments for each of 27 operations, against mpmath at 2,400 bits: subnormals, the edge of overflow, cancellation, table boundaries, corrections of just half a unit, and huge exponents. All were within their bounds. So were 15,000 each in a JavaScript build and a Wasm build.
- **Wrapping.** 120,000 numbers beside multiples of π/2, up to the limit, for the error, the range, the symmetry and wrapping twice. Also both sides of 1e15, and the ticket's million steps. In bench/main.stet it's no slower than a sine.
- **Exact answers.** Rounding to a whole number, 64-bit conversions, printing, and reading at ties and with five million digits, against exact fractions. Every `log2` of a power of two, and `log10` of a power of ten from 1e-290 up.
- **Zeros, infinities and NaN,** in the arithmetic, the functions and the comparisons, against floats and C's library.
- **Sums.** 8,000 lists that cancel, overflow or underflow, against exact fractions, with their products also shared between two saved totals. Four million terms shared among four tasks.
- **Formats.** JSON and bytes read back, and 30 odd CSV cells are read or refused as a float's are. A long number from `csv.Writer.for_people` gets a leading ', where a float doesn't, and is refused unless it's read with `unescape_formulas`.
- **Shipping.** Releases with every operation under `must only panic explicitly`, with constants and tasks, and as a Python library. Taking today's version from five earlier ones.

## 2027-01-07, at d80ffc4
A second review, of what the first didn't try. No new bug was found. The code hasn't changed since then, so the bug above is still open.

### For the owner to decide
**Should a reader that refuses NaN for a float refuse it for a `DoubleDouble` too?** NOTES.md says that formats read "NaN" and "Infinity" back. They do so even where the program has asked them not to, and README.md doesn't warn of it. So changing a field from an F64 to a `DoubleDouble` silently drops that check.
- With `data Order is Json { x: DoubleDouble }`, decode `{"x":"NaN"}` with `accepts_non_finite: false`, which is Stet's option for untrusted messages. It gives NaN, which then gets past `x < zero or x > one`. "Infinity" loads too. An F64 field refuses both, with "must be a finite number".
- A server refuses `{"angle":"NaN"}` with 400 if the angle is an F64, and accepts it if it's a `DoubleDouble`. In one that added each angle to a stored phase and `Total`, that one request left both as NaN, after a further good request and a restart.
- A command's option takes `nan` if it's a `DoubleDouble`, and refuses it if it's an F64.

### What was tried
All of it was from projects of their own that add the package, apart from the benchmarks and the demo.
- **Worst errors.** A hill-climbing search against 113-bit floats, with 27 to 233 million tries for each of 21 operations. None passed its bound. The closest were `mul` at 99% of it and `sqrt` at 96%. `cbrt` and the elementary functions reached 62%, as README.md says.
- **Other builds.** 14,000 cases of printing, reading, conversion to integers, sums, means, dot products, norms and joined totals, against exact fractions. All were right, and were the same in plain, `--dev`, `--min`, JavaScript and WASI builds. 3,000 answers in a constant matched those worked out at run time.
- **Saved totals.** 600 pairs written by hand, at 10^18 terms and one past it, with limbs at their limit and one past it. Six totals were cut short at every byte, as JSON and as bytes, and always refused. No flipped bit in their bytes caused a panic, but about two thirds of them loaded, which bears on the question of a checksum above.
- **Formats.** 2.8 million CSV cells and settings, each in a plain, an optional and a defaulted column, were read or refused just as a float's are. JSON numbers without quotes keep their digits, including through a tree, a tagged variant and a flattened record. A -0 isn't mistaken for a default of 0.
- **Other kinds of project.** A web app that keeps numbers and totals in its store and sends them to its page, with a kill and a restart. A library that uses the package, inside a program that uses it too, with `stet release --fresh` and `stet prove deps`. An `export fn` can't take or return a `DoubleDouble` or a `Total`, but README.md doesn't promise that, and the error says what to do.
- **Times and the demo.** The benchmarks are within README.md's times, and the demo's last answer has the 15 digits that it says.

SQL columns weren't tried, and this copy of Stet has no TOML, YAML or CBOR to try.
