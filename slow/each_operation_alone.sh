#!/bin/sh
# Builds and releases each line of the program that uses every operation as a program by itself,
# since what a release can prove depends on what else is in the program. Run it from the package's
# folder. It takes a few minutes.
set -eu
. test/lib/user_project.sh
program=test/programs/every_operation.stet.in

# A helper that isn't called would still be checked, so those are left out too.
for line in $(grep -n 'Console\.print' $program | cut -d: -f1); do
  awk -v line="$line" -v calls="main($(sed -n "${line}p" $program)" '
    /^fn / { is_unused = !index(calls, substr($2, 1, index($2, "("))) }
    !is_unused && (NR == line || !/Console\.print/)
  ' $program >"$scratch/line-$line.stet"
done

expect_each_to_ship "$scratch"/line-*.stet
