# Taking a newer version
A version is named here by its commit in this package's git history.

## From e1cd7a6
This version needs no step. Run the same `stet add` again, and your program builds and releases with no `stet accept`.

## From any version before that
Take these steps before you change any saved type of your own, since step 3 would vouch for that change too.

1. Run the same `stet add` again.
2. If you have a `DoubleDouble` in an `:untagged` JSON variant, make it a `SavedNumber`, which is read and written there just as a `DoubleDouble` used to be. So for input that you don't trust, give it the `where` that [README.md](README.md#saving-numbers-and-reading-untrusted-ones) shows. Do the same wherever else README.md's list of uses for a `SavedNumber` matters to you. If you call `DoubleDouble.read` on text that may be NaN or an infinity, call `read_saved`.
3. If `stet accept` has recorded a type of yours that holds a number or a total, your next check may stop with `old-bytes`. Run `stet accept` once, with the words from every row below that applies to a recorded type, and commit saved/. `State` stands for each type of yours that has such a field. Use the last column if you're coming from f3ce605, which was the first version with `SavedNumber`.

| What your type holds | From before f3ce605 | From f3ce605 |
|-|-|-|
| A `DoubleDouble` in bytes or a store | `DoubleDouble=SavedNumber SavedNumber:same State:same` | `SavedNumber:same` |
| A `DoubleDouble` in JSON | `State:same` | `DoubleDouble:same` |
| A `DoubleDouble` in CSV or an SQL row | `DoubleDouble:same` | `DoubleDouble:same` |
| A number that step 2 changed, in bytes or a store | `DoubleDouble=SavedNumber SavedNumber:same` | `SavedNumber:same State:same` |
| A number that step 2 changed, in JSON | `DoubleDouble=SavedNumber SavedNumber:same` | `State:same` |
| A number that step 2 changed, in CSV or an SQL row | `DoubleDouble=SavedNumber SavedNumber:same` | `DoubleDouble=SavedNumber SavedNumber:same` |
| What was already a `SavedNumber`, in CSV | | `State:same` |
| What was already a `SavedNumber`, anywhere else | | `SavedNumber:same` |
| A default for any number, except in a store or an SQL row | `State:same` | `State:same` |
| Any number in CSV that was recorded before c346a73 | `State:same`, in place of the other rows for CSV | |
| A total that was recorded at 1ec21d4 | `saved:same` | |

So for a `State` that holds a `DoubleDouble`, and is saved as bytes and as JSON, run the first of these from before f3ce605. If it also holds a total, and was recorded at 1ec21d4, which was the first version with totals, run the second. From f3ce605, run the third, and add `Star:same` if you've also recorded a `Star` that has a `SavedNumber` in CSV.

    stet accept DoubleDouble=SavedNumber SavedNumber:same State:same
    stet accept DoubleDouble=SavedNumber SavedNumber:same State:same saved:same
    stet accept DoubleDouble:same SavedNumber:same

**Step 3 can take ten minutes or more, and prints nothing meanwhile.** That's so for a `DoubleDouble` in an SQL row, and from f3ce605 for one in bytes or a store. Stet spends the time on a proof that it can't finish, even when it has the words. A check or a build does the same until you've accepted, so accept first, and let it finish.

If `stet accept` says "Nothing was recorded", it also says which word is missing or isn't needed. It may ask for `:same` on a type of yours that puts a `where` on a number, and that's as safe as the rest. Don't take its suggestions of `:lost` or of deleting saved/.

## Why that's safe
The words convert nothing. They say that old data is read as it was, which Stet can't prove of code that has changed:
- Every version has saved a number as its decimal text, and all that they wrote loads as it did, including NaN and the infinities. The one difference is that versions up to c346a73 wrote -0 as 0, which still loads as 0.
- A `DoubleDouble`'s bytes go through `SavedNumber`, and are the same as they were before that.
- All that has changed since f3ce605 is that a `SavedNumber` takes more cells in CSV. Stet counts that as a change to both types, in every format.
- For an SQL row, Stet gives an infinity as an example that breaks. It's going by `read`, which now refuses one, but rows are loaded by `read_saved`, which takes all that `read` used to.
- The test for a malformed total was reworded after 1ec21d4, and Stet can't compare the two wordings. They accept just the same totals.

`stet accept` warns that an earlier release may refuse the data after this, so back up a store if you might go back.
