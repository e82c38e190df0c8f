#!/bin/sh
# Takes this version in a project that recorded its saved types with the first version that had
# totals, by the step that README.md gives. `stet accept` wrote that record, for the same program.
set -eu
. test/lib/user_project.sh
step=$(grep -o 'stet accept saved:[a-z]*' README.md)

enter_new_project "$package/test/programs/sums/resume.stet.in"
cp -r "$package/test/programs/first_record" saved
quietly $step
expect_build_and_release
