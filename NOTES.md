# Notes

## Open questions
- **Is a slow upgrade acceptable?** From f3ce605, README.md's step 3 takes about ten minutes for a `DoubleDouble` in bytes or a store, while Stet tries a proof that it can't finish. A trial that sent bytes through a new type of their own cut that to under half a minute. I left it out, since it would change the words from every earlier version, and an SQL row would be just as slow. README.md warns of the wait.

## Rules that must always hold
1. Every 64-bit integer, signed or unsigned, converts in and back out unchanged.
2. The correction never exceeds half a unit in the leading float's last place.
3. An angle that's too large to reduce accurately is reported, and no other angle is refused. Wrapping is no exception.
4. No answer is further from the truth than its operation's documentation says.
5. A number that I print or save reads back as the same number, including the sign of a zero, whether its field is a double-double or a `SavedNumber`.
6. An overflow or an undefined result never looks like an ordinary number, and never crashes my program.
7. The report of an angle is at most 120 characters long, and never contradicts itself.
8. The same terms give the very same answer, whatever their order, and however they're shared among totals.
9. A sum, a mean, a dot product or a total is the exact answer, rounded once. That's the number that `parse` reads from the exact answer's decimal text.
10. Saving and loading a total changes no later answer.
11. A program in a project of its own can use any documented operations, alone or together, and be built and released.
12. Each example in README.md, copied into a new project, builds, releases, and prints what it shows.
13. Whatever I saved, with this version or an earlier one, still loads as it did, including NaN and the infinities. That covers the readers in README.md's table. From any earlier version, README.md's steps get my program building and releasing again.
14. A wrapped angle is never outside the range from `-pi` to `pi`, so wrapping it again changes nothing.
15. A wrapped angle points the same way as the angle that was given, to within its documented error.
16. A reader that refuses NaN and the infinities for a float refuses them for a double-double, unless README.md names it.
17. Changing a field from a double-double to a `SavedNumber` never stops what I saved from loading as it did.

## Other rules
- An angle is too large to reduce accurately if its size is over 1e15 radians. Past that, the rounding of the angle alone leaves its sine with no more correct digits than an ordinary float has.
- An overflow or an undefined result, such as a division by zero or the root of a negative number, is an infinity or NaN, as it is for an F64. So a formula needs no error handling at each step.
- `to_fixed` with a count below 0, and `to_scientific` with a count below 1, are a caller's mistake, and panic. So a program has to check a count that comes from its user.
- `round`, `to_fixed` and `to_scientific` send a tie away from zero, as F64's `round` and `to_fixed` do.
- `parse` reads a number that's too small to hold as zero.
- `"{x}"` shows an exponent below 1e-6 and from 1e21 up. A number that's exactly a float can print hundreds of digits, since fewer would read back with a correction.
- `"{x}"` prints a negative zero as -0, and formats save that text. A 0 in any file is a positive zero. The two zeros are equal under `==`, and `to_fixed` and `to_scientific` show no sign for either.
- A CSV column takes the same cells as a column of F64s, such as 6.02E+23, and keeps the digits that a float would lose.
- The report of an angle gives its leading float, as an F64 prints it. If that's exactly 1e15 or -1e15, the report begins "an angle just past" in place of "an angle of". The failure's `angle` holds the whole angle.
- An infinite angle is reported as too large. A NaN angle gives NaN.
- `log2` of a power of two is exact, and so is `log10` of a power of ten from 1e-290 up.
- A total holds up to 10^18 terms, counting those that came from other totals. Past that it reads NaN for good, even if a term was infinite. A double-double, a product and a zero each count as one term.
- A saved total is refused if a field is missing or of the wrong type, or if it holds more than its count of terms allows.
