# Reviews

## 2027-01-07, at 73f6a09
One small bug, in taking a newer version. No wrong answer was found.

### Bug: a program that recorded a saved number stops building, and README.md gives no step
**Input.** In a new project, add the package as it was at c346a73, before -0 kept its sign. Run `stet accept` on this program. Then take today's version by the same `stet add`, as README.md says.

```stet
import bytes { Bytes }
import local/doubledouble { DoubleDouble, pi }

data State is Bytes { x: DoubleDouble }

fn main() { Console.print("{bytes.try_decode<State>(bytes.encode(State { x: pi }))?.x else pi.neg()}") }
```

**Right answer.** It still builds, or README.md gives the step that it needs. That's rule 13 in NOTES.md.

**What happened.** `stet check`, `stet build` and `stet release` all stop with "old-bytes: `DoubleDouble` may not read back what it writes as it did". README.md only covers types that hold a `Total`, and its step, `stet accept saved:same`, is refused here with "Nothing was recorded". The check stops too for JSON or CSV with `is_saved = true`, and from 7e2b617. It passes from 03cf883 on. The error's own first suggestion does mend the program above, but the user has to vouch for the package's change to take it.

### For the owner to decide
Each is documented, and does as it says.
- **A damaged total can load as another one, with no warning.** In the JSON of a total of 2, change 137438953472 to 137438953473. It loads, and reads 2.0000000000145…. Should a saved total have a checksum?
- **`wrap_angle` refuses an angle over 1e15,** such as 1e16, though its ticket says "however many turns". This is the open question in NOTES.md.

### What was tried
All of it was from projects of their own that add the package.
- **Error bounds.** 30,000 arguments for each of 27 operations, against mpmath at 2,400 bits: subnormals, the edge of overflow, cancellation, table boundaries, corrections of just half a unit, and huge exponents. All were within their bounds. So were 15,000 each in a JavaScript build and a Wasm build.
- **Wrapping.** 120,000 numbers beside multiples of π/2, up to the limit, for the error, the range, the symmetry and wrapping twice. Also both sides of 1e15, and the ticket's million steps. In bench/main.stet it's no slower than a sine.
- **Exact answers.** Rounding to a whole number, 64-bit conversions, printing, and reading at ties and with five million digits, against exact fractions. Every `log2` of a power of two, and `log10` of a power of ten from 1e-290 up.
- **Zeros, infinities and NaN,** in the arithmetic, the functions and the comparisons, against floats and C's library.
- **Sums.** 8,000 lists that cancel, overflow or underflow, against exact fractions, with their products also shared between two saved totals. Four million terms shared among four tasks.
- **Formats.** JSON and bytes read back, and 30 odd CSV cells are read or refused as a float's are. A long number from `csv.Writer.for_people` gets a leading ', where a float doesn't, and is refused unless it's read with `unescape_formulas`.
- **Shipping.** Releases with every operation under `must only panic explicitly`, with constants and tasks, and as a Python library. Taking today's version from five earlier ones.
