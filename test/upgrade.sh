#!/bin/sh
# Takes this version in a project that recorded its saved types with the first version that had
# totals, by the step that UPGRADING.md gives. `stet accept` wrote that record, for the same program.
set -eu
. test/lib/upgrading.sh
words=$(words_for 1ec21d4 "$first_total")

enter_new_project "$package/test/programs/sums/resume.stet.in"
cp -r "$package/test/programs/first_record" saved
quietly stet accept $words
expect_build_and_release
