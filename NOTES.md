# Notes

## Rules that must always hold
1. Every 64-bit integer, signed or unsigned, converts in and back out unchanged.
2. The correction never exceeds half a unit in the leading float's last place.
3. No answer is further from the truth than its operation's documentation says.
4. An overflow or an undefined result never looks like an ordinary number, and never crashes my program.
5. An angle that's too large to reduce accurately is reported, and no other angle is refused. The report is at most 120 characters long, and never contradicts itself.
6. A wrapped angle points the same way as the one that was given, to within its documented error. It's never outside the range from `-pi` to `pi`, so wrapping it again changes nothing.
7. The same terms give the very same answer, whatever their order, and however they're shared among totals. For a sum, a mean, a dot product or a total, that's the exact answer rounded once, which is the number that `parse` reads from its decimal text.
8. A number or a total that I print or save reads back as the same one, including NaN, the infinities and the sign of a zero, so no later answer changes. What an earlier version saved still loads as it did. That holds for the readers in README.md's table, whether a field is a double-double or a `SavedNumber`, and after I change it from the first to the second.
9. A reader that refuses NaN and the infinities for a float refuses them for a double-double, unless README.md names it.
10. A program in a project of its own can use any documented operations, alone or together, and be built and released. That includes each example in README.md, which prints what it shows. From any earlier version, the documented steps get my program building and releasing again.

## Other rules
- `round`, `to_fixed` and `to_scientific` send a tie away from zero, as F64's `round` and `to_fixed` do.
- `parse` reads a number that's too small to hold as zero.
- `"{x}"` shows an exponent below 1e-6 and from 1e21 up. A number that's exactly a float can print hundreds of digits, since fewer would read back with a correction.
- A negative zero is printed and saved as -0, so a 0 in any file is a positive zero. `to_fixed` and `to_scientific` show no sign for either.
- A CSV column takes the same cells as a column of F64s, such as 6.02E+23, and keeps the digits that a float would lose.
- The report of an angle gives its leading float, as an F64 prints it. If that's exactly 1e15 or -1e15, the report begins "an angle just past" in place of "an angle of". The failure's `angle` holds the whole angle.
- An infinite angle is reported as too large. A NaN angle gives NaN.
- `log2` of a power of two is exact, and so is `log10` of a power of ten from 1e-290 up.
- A double-double, a product and a zero each count as one of a total's terms. A total that has taken too many reads NaN for good, even if a term was infinite.
- A saved total is refused if a field is missing or of the wrong type, or if it holds more than its count of terms allows.
