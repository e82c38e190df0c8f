#!/bin/sh
# Takes this version, by README.md's steps, in a project that saved numbers with an earlier one.
set -eu
. test/lib/upgrading.sh
step=$(grep -o 'stet accept saved:[a-z]*' README.md)

enter_old_project c346a73 number
quietly $step
expect_build_and_release
