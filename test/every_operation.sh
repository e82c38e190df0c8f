#!/bin/sh
# Builds and releases a program that uses all that the package offers, in a project of its own.
set -eu
. test/lib/user_project.sh
program=test/programs/every_operation.stet.in

# A new public name has to be added to that program. A method is looked for by its own name.
names=$(sed -nE 's/^pub (inline )?(fn|const|type|data) (\w+\.)?(\w+).*/\4/p' \
  doubledouble.stet $(grep -l '^part of doubledouble' src/*.stet))
for name in $names; do
  sed '/^import/d; s|//.*||' $program | grep -qw "$name" || { echo "$program doesn't use $name"; exit 1; }
done

expect_each_to_ship $program
