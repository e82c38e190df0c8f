#!/bin/sh
# Takes this version in a project that recorded its saved types with the first version that had
# totals, by the step that README.md gives. `stet accept` wrote that record, for the same program.
set -eu
. test/lib/user_project.sh
words=$(words_for 1ec21d4 "A total that was recorded at 1ec21d4")

enter_new_project "$package/test/programs/sums/resume.stet.in"
cp -r "$package/test/programs/first_record" saved
quietly stet accept $words
expect_build_and_release
